// The button that takes back the last move, and what the page then says.
import icons { Icon }
import ./game

pub view UndoButton() {
  <div class="undo">
    <button type="button" on.click={undo()}><Icon name={icons.undo_2}/>"Undo"</button>
  </div>
}

// The button goes, so the keyboard moves on to the news, where a further press does nothing.
fn undo() {
  game.undo()
  Window.focus("undo-news")
}

pub view UndoNews() {
  <p id="undo-news" class="undo-news" tabindex="-1">{game.remark.text}</p>
}
