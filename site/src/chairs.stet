// The guests along one wall of the hall. Each is a button, even while they're away dancing.
import ./figures { Sitter }
import ./game
import ./letters { carries, places }
import ./party { Guest }

pub view Chairs(guests: [Guest], ...ul) {
  <ul class="chairs" class.roomy={guests.size <= 3} ...>
    for guest in guests key game.names[guest] { <li><Chair guest={guest}/></li> }
  </ul>
}

view Chair(guest: Guest) {
  live name = game.names[guest]
  live dance = game.floor.dances[guest]
  live carries_typed = game.word.size >= 2 and carries(@name, game.word)

  <button
    type="button"
    class="guest plain"
    class.dancing={@dance is not none}
    class.carrier={@carries_typed}
    aria-label={@name}
    aria-describedby="whereabouts-{guest}"
    aria-pressed={game.chosen.has(guest)}
    on.click={pick(guest)}
  >
    <span class="portrait"><Sitter look={game.looks[guest]} is_away={@dance is not none}/></span>
    <span class="card-text">
      <Name name={@name} word={if @carries_typed { game.word } else { @dance?.word else "" }}/>
      <small id="whereabouts-{guest}">
        if @dance is some(dance) { "with {game.names[dance.partner]}" }
      </small>
    </span>
  </button>
}

// A name, with the letters of a word inside it marked.
view Name(name: Str, word: Str) {
  live marked = places(name, word)

  <span class="name">
    for at in 0..name.size {
      <span class.marked={@marked.has(at)}>{name[at..at + 1]}</span>
    }
  </span>
}

fn pick(guest: Guest) {
  game.toggle(guest)

  // On a touch screen, the keyboard would cover the guests while the player is still browsing them.
  if game.chosen.size == 2 and not Window.matches_media("(pointer: coarse)") {
    Window.focus("word")
  }
}
