// The controls that choose a night.
import icons { Icon }
import widgets/tabs
import ./game
import ./guest_book { GuestBookButton }
import ./night { Occasion }

pub view Program() {
  <nav aria-label="Choose a dance">
    <tabs.Tabs
      id="occasions"
      aria-label="Occasion"
      items={Occasion.all}
      selected={game.night.occasion}
      on.select={game.open_occasion(value)}
    >
      view label(occasion) {
        <span class="occasion">
          {occasion.title} <small>"{occasion.guest_count} guests"</small>
        </span>
      }
    </tabs.Tabs>
    <div class="stepper">
      <button
        class="icon ghost"
        aria-label="Previous night"
        on.click={game.open(game.night.plus(-1))}
      >
        <Icon name={icons.chevron_left}/>
      </button>
      <span class="night-number">"Night {game.night.number}"</span>
      <button class="icon ghost" aria-label="Next night" on.click={game.open(game.night.plus(1))}>
        <Icon name={icons.chevron_right}/>
      </button>
      <GuestBookButton/>
    </div>
  </nav>
}
