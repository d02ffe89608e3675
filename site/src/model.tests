// Plays shuffled games in two tabs, and compares both with a plain model after every move. The
// model is written from README.md, and calls none of the rules' code.
import random
import test_tabs { BrowserTab, css, open_tab, wait }
import ./helpers/moves { introduce, start_over }
import ./helpers/reference { is_inside, published_guests }
import ./helpers/screen { card, mark_of, names_on_card, says_damaged }
import ./night { Night, NightNumber }
import ./word_lists { known_words }

with test_tabs

type Move =
  | true_match
  | any_match
  | wild_guess
  | press_card
  | hint
  | reload
  | step_out
  | change_tab
  | start_over
  | undo

data Line { first: Text, second: Text, word: Text, is_dancing: Bool = true }

fn Line.has(self, name: Str) -> Bool { @first == name or @second == name }

// Which tab made the last move, and how things stood before it.
data LastMove { tab: Int, card: List<Line>, clues: List<Int> }

type Model {
  names: List<Text>,
  matches: List<Line>,
  card: List<Line> = [],

  // How many hints each true couple has had since the night last started over.
  clues: List<Int> = [0, 0, 0],
  all_hints: Int = 0,
  result: Text? = none,
  last_move: LastMove? = none,
}

fn Model.new(take names: List<Text>) -> Model {
  var matches = List<Line>()
  for first in names {
    words = known_words.filter(word => is_inside(word, first))
    for second in names {
      for word in words {
        if first != second and is_inside(word, second) {
          matches.push(Line { first, second, word })
        }
      }
    }
  }

  Model { names, matches }
}

fn Model.pair(edit self, take line: Line) {
  if not @matches.has(line) { return }
  for edit other in @card {
    if other.has(line.first) or other.has(line.second) { other.is_dancing = false }
  }

  if @card.find_where(other => other.has(line.first) and other.has(line.second)) is some(at) {
    @card[at] = line
  } else {
    @card.push(line)
  }

  if @result is none and @names.all(name => @partner_of(name) is not none) {
    @result = if @all_hints == 0 { "no hints" } else { @all_hints.with_noun("hint", "hints") }
  }
}

fn Model.take_hint(edit self, guests: [Text]) {
  for couple in 0..3 {
    if @partner_of(guests[couple * 2]) == guests[couple * 2 + 1] { continue }
    if @clues[couple] < 4 {
      @clues[couple] += 1
      @all_hints += 1
    }

    return
  }
}

fn Model.mark(self) -> Text {
  if @result == "no hints" { return "starred, finished with no hints" }
  if @result is some(hints) { return "finished with {hints}" }
  if @card.is_empty() and @all_hints == 0 { "unplayed" } else { "begun" }
}

fn Model.partner_of(self, name: Str) -> Text? {
  line = try @card.first_where(line => line.is_dancing and line.has(name))
  if line.first == name { line.second } else { line.first }
}

fn expect_to_show(tab: BrowserTab, model: Model) {
  sitting = model.names.filter(name => model.partner_of(name) is none)
  dancers = model.names.filter(name => not sitting.has(name))
  expect tab.texts(css(".guest.dancing .name")) == dancers
  expect tab.texts(css(".guest.dancing small"))
    == dancers.map(name => "with {model.partner_of(name) else ""}")

  expect card(tab) == model.card.map(line => copy line.word)
  expect names_on_card(tab) == model.card.map(line => "{line.first} and {line.second}")
  expect tab.texts(css(".card-line button"))
    == model.card.map(line => Text(if line.is_dancing { "Sit down" } else { "Dance again" }))

  // Each of a couple's two names keeps the word's letters.
  words = model.card.filter(line => line.is_dancing).map(line => line.word.repeat(2))
  expect tab.count(css(".couple")) == words.size
  expect tab.texts(css(".kept")).join("").bytes.sorted() == words.join("").bytes.sorted()

  has_match = model.matches.any(line => sitting.has(line.first) and sitting.has(line.second))
  expect tab.count(css(".stuck")) == if sitting.is_empty() or has_match { 0 } else { 1 }
  expect tab.is_visible("Why it had to be this way") == sitting.is_empty()
  expect not says_damaged(tab)
}

fn try_line(tab: BrowserTab, edit model: Model, line: Line) {
  tab.press("escape")
  introduce(tab, line.first, line.second, line.word)
  model.pair(line)
}

fn Model.true_match(self, guests: [Text], couple: Int) -> Line {
  (first, second) = (guests[couple * 2], guests[couple * 2 + 1])
  @matches.first_where(line => line.has(first) and line.has(second)) else panic("no shared word")
}

// A page test is too slow for generated inputs, so each night's number seeds one game.
test "two tabs agree with a plain model of the game" {
  set_time_limit(4m)
  number = each(1..=8)
  var rng = random.new(number)
  guests = published_guests(Night { occasion: :tea, number: NightNumber(number) })
  var model = Model(guests.sorted()), active = 0
  tabs = [open_tab("/?night=tea-{number}"), open_tab("/?night=tea-{number}")]

  // Shuffled moves seldom fill the floor, so half of the games begin with it full.
  for couple in 0..3 * (number % 2) {
    model.last_move = LastMove { tab: 0, card: model.card, clues: model.clues }
    try_line(tabs[0], edit model, model.true_match(guests, couple))
    expect_to_show(tabs[0], model)
  }

  var moves = List<Move>.filled(8, :any_match)
    + List<Move>.filled(3, :wild_guess)
    + List<Move>.filled(3, :press_card)
    + List<Move>.filled(3, :undo)
  moves.extend(Move.all)
  rng.shuffle(edit moves)
  for move in moves {
    tab = tabs[active]
    line = copy model.matches[rng.below(model.matches.size)]
    before = LastMove { tab: active, card: model.card, clues: model.clues }
    match move {
      :true_match => try_line(tab, edit model, model.true_match(guests, rng.below(3)))
      :any_match => try_line(tab, edit model, line)
      :wild_guess => {
        picked = rng.sample(guests, 2)
        try_line(tab, edit model, Line { ..line, first: picked[0], second: picked[1] })
      }
      :press_card => if not model.card.is_empty() {
        wait(1s)  // Straight after a press on the same line, this would be a double press.
        at = rng.below(model.card.size)
        tab.click(css(".card-line:nth-child({at + 1}) button"))
        if model.card[at].is_dancing {
          model.card[at].is_dancing = false
        } else {
          model.pair(Line { ..model.card[at], is_dancing: true })
        }
      }
      :hint => if model.names.any(name => model.partner_of(name) is none) {
        tab.click("Hint")
        model.take_hint(guests)
      }
      :reload => tab.reload()
      :step_out => {
        tab.click("Next night")
        tab.click("Previous night")
      }
      :change_tab => active = 1 - active
      :start_over => if not model.card.is_empty() {
        start_over(tab)
        model.card.clear()
        model.clues.fill(0)
      }
      :undo => if copy model.last_move is some(last) and last.tab == active {
        tab.click("Undo")
        model.card = last.card
        model.clues = last.clues
      }
    }

    if move is :undo | :reload | :step_out {
      if model.last_move?.tab == active { model.last_move = none }
    } else if model.card != before.card or model.clues != before.clues {
      model.last_move = before
    }

    wait(10ms)
    for i, shown in tabs {
      expect_to_show(shown, model)
      expect shown.is_visible("Undo") == (model.last_move?.tab == i)
    }
  }

  // Every game ends with a full floor, so that the book has to show all the hints that were taken.
  expect mark_of(tabs[0], "Tea dance", number) == model.mark()
  for couple in 0..3 {
    try_line(tabs[active], edit model, model.true_match(guests, couple))
  }

  for shown in tabs { expect mark_of(shown, "Tea dance", number) == model.mark() }
}
