import ./ballroom { Ballroom }
import ./chairs { Chairs }
import ./dance_card { DanceCard }
import ./game
import ./introduction { Introduction }

view Page() {
  live half = game.seating.size / 2

  <main class="reunion dark" on.keydown.escape={game.clear_choice()}>
    <header class="masthead">
      <h1>"The Reunion " <em>"of"</em> " Long Words"</h1>
    </header>
    <div class="hall">
      <Chairs class="left-wall" aria-label="Guests on the left" guests={game.seating[..@half]}/>
      <Chairs class="right-wall" aria-label="Guests on the right" guests={game.seating[@half..]}/>
      <Ballroom/>
      <Introduction/>
    </div>
    <div class="papers"><DanceCard/></div>
  </main>
}
