// What the page says for as long as this tab's progress isn't saved. None of it can be dismissed.
import icons { Icon }
import ./game

const sentence = "Your latest progress isn't saved."

pub view UnsavedWarning() {
  if game.is_unsaved {
    <p class="unsaved-strip" role="alert"><Icon name={icons.triangle_alert}/>{sentence}</p>
  }
}

// This goes with the guest book's results, which would otherwise seem to be written for good.
pub view UnsavedNote() {
  if game.is_unsaved { <p class="unsaved-note">{sentence}</p> }
}
