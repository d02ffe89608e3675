// The rules, in a dialog.
import icons { Icon }
import widgets/dialog
import ./comparison { Comparison }

pub view HelpButton() {
  var is_open = false

  <button
    class="icon ghost"
    aria-label="How to play"
    title="How to play"
    on.click={@is_open = true}
  >
    <Icon name={icons.circle_question_mark}/>
  </button>
  if @is_open {
    <dialog.Dialog class="help" aria-labelledby="help-title" on.close={@is_open = false}>
      <h2 id="help-title" tabindex="-1" autofocus>"How to play"</h2>
      <Rules/>
      <footer><button class="primary" on.click={@is_open = false}>"To the dance"</button></footer>
    </dialog.Dialog>
  }
}

view Rules() {
  <p>
    "The guests have picked up many letters in eighty years, but PLANET and PAINTER both still "
    "carry PANT."
  </p>
  <Comparison first={"PLANET"} second={"PAINTER"} word="PANT"/>
  <ul>
    <li>
      <b>"Pick any two guests, and type a word"</b>
      " of four letters or more that's hidden in both. Gaps are fine, but the letters must be in order."
    </li>
    <li>
      <b>"Leave nobody sitting."</b>
      " Some guests suit several others, but just one pairing includes everyone, and everyday "
      "words are enough to find it."
    </li>
    <li>
      <b>"Cut in whenever you like."</b>
      " Pair a dancer with someone new, and their old partner sits down."
    </li>
    <li>
      <b>"Undo takes back your last move:"</b>
      " a pairing, sitting down, a hint or starting over. It goes back one move only, and not "
      "after a reload, a change of night or another tab's move on this night."
    </li>
    <li>
      <b>"Look for the wallflower,"</b>
      " a guest with only one possible partner. As you type, your word lights up in everyone who "
      "carries it."
    </li>
    <li>
      <b>"Fill the guest book."</b>
      " It lists all 400 nights, and opens any of them. Finish a night without ever taking a hint "
      "on it to earn a ★, or else the book notes how many you took. False leads cost nothing. "
      "A hint still counts after Undo or starting over, and your first finish stands for good."
    </li>
  </ul>
}
