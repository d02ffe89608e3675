// What's shown once nobody is left sitting.
import browser
import icons { Icon }
import widgets/toasts
import ./copier { Copier }
import ./game
import ./guest_book
import ./night { Occasion }
import ./party { Guest, true_partner }
import ./undo { UndoNews }
import ./unsaved { UnsavedNote }
import ./wording

pub view Finale() {
  // What the browser wouldn't copy. It stays, so that the player can copy it by hand.
  var uncopied: Text? = none
  live grander = Occasion.all.get(Int(game.night.occasion) + 1)

  fn copy_result(hints: Size) {
    result = "The Reunion of Long Words, {game.night.title()}: {wording.tell_result(hints)}"
    text = "{result}\n{page_address()}?night={game.night.code()}"
    if await Copier.write(text) is :copied {
      @uncopied = none
      toasts.show("Copied. The link brings a friend these same guests.", kind: :success)
    } else {
      @uncopied = text
    }
  }

  <section class="finale desk" aria-labelledby="finale-title">
    <h2 id="finale-title" tabindex="-1">"Nobody is left sitting."</h2>
    <p class="summary">{wording.sum_up(game.evening)}</p>
    if game.first_finish is some(hints) {
      <p class="result">"In the guest book: {wording.tell_result(hints)}"</p>
    }
    <UnsavedNote/>
    if game.next_unfinished is none {
      <p class="all-finished">"You've finished all 100 {game.night.occasion.title} nights."</p>
    }
    <div class="row">
      if game.next_unfinished is none {
        <button class="primary" on.click={guest_book.open()}>"Open the guest book"</button>
      } else {
        <button class="primary" on.click={game.open_next_unfinished()}>
          "Play the next night"
        </button>
      }
      if @grander is some(occasion) {
        <button on.click={game.open_occasion(occasion)}>"Try {occasion.guest_count} guests"</button>
      }
      if game.first_finish is some(hints) {
        <button on.click={await copy_result(hints)}>
          <Icon name={icons.clipboard_copy}/>"Copy result"
        </button>
      }
    </div>
    if game.remark.tone == :undo { <UndoNews/> }
    if @uncopied is some(text) {
      <div role="alert">
        <p>"This browser wouldn't copy it, so here it is."</p>
        <p class="uncopied">{text}</p>
      </div>
    }
  </section>
}

fn page_address() -> Text { "{window.location.origin}{window.location.pathname}" }

// Walks through the party in its own order, which is the proof that no other pairing would do.
pub view Explanation() {
  <section class="paper light" aria-labelledby="explanation-title">
    <h2 id="explanation-title">"Why it had to be this way"</h2>
    <ol>
      for guest in 0..game.names.size by 2 { <Step guest={Size(guest)}/> }
    </ol>
  </section>
}

view Step(guest: Guest) {
  live partner = true_partner(guest)
  live flames = wording.old_flames(game.floor.party, @partner)

  <li>
    <span class="step">
      if guest == 0 {
        <b>{game.names[guest]}</b> " could only dance with " <b>{game.names[@partner]}</b> "."
      } else {
        "That left " <b>{game.names[guest]}</b> " with only " <b>{game.names[@partner]}</b> "."
      }
    </span>
    if @flames is some(flames) { <small class="flames">{flames}</small> }
  </li>
}
