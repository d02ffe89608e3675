// What's shown once nobody is left sitting.
import browser
import icons { Icon }
import widgets/toasts
import ./game
import ./night { Occasion }
import ./party { Guest, true_partner }
import ./wording

pub view Finale() {
  live grander = Occasion.all.get(Int(game.night.occasion) + 1)

  <section class="finale desk" aria-labelledby="finale-title">
    <h2 id="finale-title" tabindex="-1">"Nobody is left sitting."</h2>
    <p class="summary">{wording.sum_up(game.evening)}</p>
    <div class="row">
      <button class="primary" on.click={game.open(game.night.plus(1))}>
        "Play the next night"
      </button>
      if @grander is some(occasion) {
        <button on.click={game.open_occasion(occasion)}>"Try {occasion.guest_count} guests"</button>
      }
      <button on.click={await copy_link()}><Icon name={icons.link}/>"Copy link"</button>
    </div>
  </section>
}

fn copy_link() {
  link = "{page_address()}?night={game.night.code()}"
  if await Clipboard.write(link) {
    toasts.show("Copied. The link brings a friend these same guests.", kind: :success)
  } else {
    toasts.show("This browser wouldn't copy it. The link is {link}", kind: :error)
  }
}

fn page_address() -> Text { "{window.location.origin}{window.location.pathname}" }

// Walks through the party in its own order, which is the proof that no other pairing would do.
pub view Explanation() {
  <section class="paper light" aria-labelledby="explanation-title">
    <h2 id="explanation-title">"Why it had to be this way"</h2>
    <ol>
      for guest in 0..game.names.size by 2 { <Step guest={Size(guest)}/> }
    </ol>
  </section>
}

view Step(guest: Guest) {
  live partner = true_partner(guest)
  live flames = wording.old_flames(game.floor.party, @partner)

  <li>
    <span class="step">
      if guest == 0 {
        <b>{game.names[guest]}</b> " could only dance with " <b>{game.names[@partner]}</b> "."
      } else {
        "That left " <b>{game.names[guest]}</b> " with only " <b>{game.names[@partner]}</b> "."
      }
    </span>
    if @flames is some(flames) { <small class="flames">{flames}</small> }
  </li>
}
