// The form in which two guests are introduced.
import icons { Icon }
import ./comparison { Comparison }
import ./game
import ./undo { UndoNews }

pub view Introduction() {
  live chosen_names = game.chosen.map(guest => copy game.names[guest])

  <form class="introduction desk" aria-label="Introduce two guests" on.submit={submit()}>
    <Comparison first={@chosen_names.get(0)} second={@chosen_names.get(1)} word={game.word}/>
    <div class="entry">
      <input
        id="word"
        aria-label="Childhood word"
        placeholder="Childhood word"
        maxlength="12"
        autocomplete="off"
        autocapitalize="characters"
        spellcheck="false"
        enterkeyhint="go"
        value={game.typed}
        on.input={game.set_typed(value)}
      />
      <button class="primary">"Dance"</button>
      <button type="button" disabled={game.is_won} on.click={game.ask_for_hint()}>
        <Icon name={icons.lightbulb}/>"Hint"
      </button>
    </div>
    <div class="remarks" role="status">
      if game.remark.tone == :undo {
        <UndoNews/>
        if game.hint_text is some(hint) { <p class="remark hint-news">{hint}</p> }
      } else {
        <p class="remark {game.remark.tone.name}-news">{game.remark.text}</p>
      }
      if game.is_stuck {
        <p class="stuck">
          "No two guests who are still sitting share a word. Someone will have to cut in."
        </p>
      }
    </div>
  </form>
}

// On a small screen the dance floor may be out of sight, and the player shouldn't miss the dance.
fn submit() {
  if not game.introduce() { return }
  if game.is_won {
    Window.focus("finale-title")
  } else if Window.matches_media("(pointer: coarse)") {
    Window.focus("ballroom")  // This puts the screen's keyboard away.
  }

  Window.scroll_into_view("ballroom")
}
