import widgets/dialog
import widgets/tabs
import widgets/toasts
import ./ballroom { Ballroom }
import ./chairs { Chairs }
import ./copier { BrowserCopier, Copier }
import ./damage { DamageWarning }
import ./dance_card { DanceCard }
import ./diary { Diary }
import ./evening { Evening }
import ./finale { Explanation, Finale }
import ./game
import ./guest_book { GuestBook }
import ./help { HelpButton }
import ./introduction { Introduction }
import ./music { MusicButton }
import ./program { Program }
import ./undo { UndoButton }
import ./unsaved { UnsavedWarning }

with Copier = BrowserCopier {}

// A night only starts over once the player has said yes. The only other way for the page to get a
// new evening is to read it from the diary.
claim before game.start_over() { dialog.confirm returned true }
claim never uses Evening.new except [game.start_over, Diary.evening_of]

view Page() {
  <UnsavedWarning/>
  <main class="reunion dark" on.keydown.escape={game.clear_choice()}>
    <header class="masthead">
      <h1>"The Reunion " <em>"of"</em> " Long Words"</h1>
      <Program/>
      <div class="row"><MusicButton/><HelpButton/></div>
    </header>
    <tabs.Panel id="occasions"><Hall key={game.night.code()}/></tabs.Panel>
    <GuestBook/>
    <dialog.ConfirmDialog/>
    <toasts.ToastList/>
  </main>
}

view Hall() {
  live half = game.seating.size / 2

  <div class="hall" class.crowded={@half > 3} class.can-undo={game.can_undo} style.--rows={@half}>
    <Ballroom/>
    <DamageWarning/>
    <Chairs class="left-wall" aria-label="Guests on the left" guests={game.seating[..@half]}/>
    <Chairs class="right-wall" aria-label="Guests on the right" guests={game.seating[@half..]}/>
    if game.is_won and game.chosen.is_empty() { <Finale/> } else { <Introduction/> }
  </div>
  if game.can_undo { <UndoButton/> }
  <div class="papers">
    if game.is_won { <Explanation/> }
    <DanceCard/>
  </div>
}
