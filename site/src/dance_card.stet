// The matches that the player has found, so that none has to be remembered or typed twice.
import widgets/dialog
import ./floor { Couple }
import ./game

pub view DanceCard() {
  // It takes the focus when starting over empties it, which leaves the keyboard next to Undo.
  <section class="paper light" aria-labelledby="card-title" tabindex="-1">
    <h2 id="card-title">"Your dance card"</h2>
    if game.evening.card.is_empty() {
      <p class="muted">
        "Each couple that you find is penciled in here, in case you change your mind."
      </p>
    }
    <ul>
      for line, couple in game.evening.card key line { <CardLine couple={couple}/> }
    </ul>
    if not game.evening.card.is_empty() {
      <footer>
        <button type="button" class="link" on.click={await ask_to_start_over()}>
          "Start this night over"
        </button>
      </footer>
    }
  </section>
}

fn ask_to_start_over() {
  detail = "Everyone sits down, and tonight's card and hints are erased. "
    + "The guest book remembers every hint, and your first finish."
  if await dialog.confirm(
    "Start this night over?",
    detail: detail,
    accept: "Start over",
    is_destructive: true,
  ) {
    game.start_over()
  }
}

view CardLine(couple: Couple) {
  live who = "{game.names[couple.first]} and {game.names[couple.second]}"
  live is_dancing = game.evening.is_dancing(couple)
  live action = if @is_dancing { "Sit down" } else { "Dance again" }

  <li class="card-line" class.resting={not @is_dancing}>
    <b>{couple.word}</b>
    <span>{@who}</span>
    <button
      type="button"
      class="small"
      aria-label="{@action}: {@who}"
      on.click={if @is_dancing { game.sit_down(couple) } else { _ = game.start_dance(couple) }}
    >
      {@action}
    </button>
  </li>
}
