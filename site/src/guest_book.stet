// The guest book, which shows every night's mark and opens any of them.
import icons { Icon }
import widgets/dialog
import widgets/tabs
import ./game
import ./marks { Mark }
import ./night { Night, NightNumber, Occasion, nights_per_occasion }
import ./presses
import ./unsaved { UnsavedNote }
import ./wording

var is_open = false

// The focus goes to tonight, which the rest of a double press would choose.
pub fn open() {
  game.catch_up()
  @is_open = true
  presses.ignore_repeats()
}

fn choose(night: Night) {
  @is_open = false
  game.open(night)
  presses.ignore_repeats()
}

pub view GuestBookButton() {
  <button class="opener ghost" on.click={open()}>
    <Icon name={icons.book_open}/>"Guest book"
  </button>
}

pub view GuestBook() {
  if @is_open { <OpenBook/> }
}

view OpenBook() {
  var occasion = game.night.occasion
  live marks = game.diary.marks_of(@occasion)

  <dialog.Dialog class="book light" aria-labelledby="book-title" on.close={@is_open = false}>
    <header>
      <h2 id="book-title">"The guest book"</h2>
      <button class="icon ghost" aria-label="Close" on.click={@is_open = false}>
        <Icon name={icons.x}/>
      </button>
    </header>
    <tabs.Tabs
      id="book-pages"
      aria-label="Occasion"
      items={Occasion.all}
      selected={@occasion}
      on.select={@occasion = value}
    >
      view label(page) { {page.title} }
    </tabs.Tabs>
    <p class="tally" role="status">{wording.tally(@marks)}</p>
    <UnsavedNote/>
    <tabs.Panel id="book-pages" class="page" tabindex="-1" key={@occasion.name}>
      <Nights occasion={@occasion} marks={@marks}/>
    </tabs.Panel>
    <ul class="legend" aria-hidden="true">
      <li><Sign mark={:starred}/>"Starred"</li>
      <li><Icon name={icons.check}/>"Finished, and its hints"</li>
      <li><Sign mark={:begun}/>"Begun"</li>
      <li><Sign mark={:unplayed}/>"Unplayed"</li>
    </ul>
  </dialog.Dialog>
}

// The Tab key stops at one night, and the arrow keys go on from there.
view Nights(occasion: Occasion, marks: [Mark]) {
  var stop: NightNumber = if occasion == game.night.occasion { game.night.number } else { 1 }

  <div
    class="nights"
    role="toolbar"
    aria-label="Nights"
    on.keydown={
      number = number_after(event.key, @stop) else return
      event.prevent_default()
      if NightNumber.of(number) is some(next) { Window.focus("night-{next}") }
    }
  >
    for i, mark in marks key i {
      night = Night { occasion, number: NightNumber(i + 1) }
      <button
        id="night-{night.number}"
        class="night plain"
        class.is-finished={mark.is_finished()}
        class.is-starred={mark == :starred}
        class.is-begun={mark == :begun}
        aria-label="{night.title()}: {wording.tell_mark(mark)}"
        aria-current={night == game.night}
        tabindex={if night.number == @stop { 0 } else { -1 }}
        autofocus={night == game.night}
        on.focus={@stop = night.number}
        on.click={choose(night)}
      >
        if night == game.night { <small class="tonight">"Tonight"</small> }
        <b>"{night.number}"</b>
        <Sign mark={mark}/>
      </button>
    }
  </div>
}

fn number_after(key: Str, number: NightNumber) -> Int? {
  // This has to agree with the style sheet.
  columns = if Window.matches_media("(max-width: 599px)") { 5 } else { 10 }
  match key {
    "ArrowLeft" => Int(number) - 1
    "ArrowRight" => Int(number) + 1
    "ArrowUp" => Int(number) - columns
    "ArrowDown" => Int(number) + columns
    "Home" => 1
    "End" => nights_per_occasion
    else => none
  }
}

view Sign(mark: Mark) {
  <span class="sign">
    match mark {
      :starred => "★"
      :finished(hints) => {
        <Icon name={icons.check}/>
        "{hints}"
      }
      :begun => <Icon name={icons.pencil}/>
      :unplayed => "·"
    }
  </span>
}
