// What a player does on the page.
import test_tabs { BrowserTab, css, open_tab }
import ./screen { remark }

// Picks two guests and types their word, but doesn't press Dance.
pub fn prepare(tab: BrowserTab, first: Str, second: Str, word: Str) {
  tab.click(first)
  tab.click(second)
  tab.type("Childhood word", word)
}

pub fn introduce(tab: BrowserTab, first: Str, second: Str, word: Str) {
  prepare(tab, first, second, word)
  tab.click("Dance")
}

pub fn win_first_night(tab: BrowserTab) {
  introduce(tab, "PLANET", "PAINTER", "pant")
  introduce(tab, "CLARINET", "CHARIOT", "cart")
}

pub const ball_13_couples: List<(Text, Text, Text)> = [
  ("NEWSPAPER", "ENTERTAINER", "NEAR"),
  ("BRANDYWINE", "NIGHTINGALE", "NINE"),
  ("OBSTACLE", "PORTABLE", "TALE"),
  ("PERFORMER", "SEMAPHORE", "PORE"),
  ("MEMORABLE", "MARMALADE", "MALE"),
  ("MARIONETTE", "MOUNTAIN", "MAIN"),
]

// Takes all four hints for one couple, and types the word that the last gives away.
pub fn follow_hints(tab: BrowserTab) {
  for _ in 0..4 { tab.click("Hint") }
  told = remark(tab)
  tab.type("Childhood word", (told.cut_last(' ').1 else "").replace(".", ""))
  tab.click("Dance")
}

pub fn start_over(tab: BrowserTab) {
  tab.click("Start this night over")
  tab.click("Start over")
}

pub fn open_occasion(tab: BrowserTab, title: Str) { tab.click(css("[role=tab]", showing: title)) }

// For a test that's tried with each of several moves.
pub type PageMove =
  | pair(Text, Text, Text)
  | sit_down(Text, Text)
  | dance_again(Text, Text)
  | hint
  | start_over
  | undo

pub fn make_move(tab: BrowserTab, move: PageMove) {
  match move {
    :pair(first, second, word) => introduce(tab, first, second, word)
    :sit_down(first, second) => tab.click("Sit down: {first} and {second}")
    :dance_again(first, second) => tab.click("Dance again: {first} and {second}")
    :hint => tab.click("Hint")
    :start_over => start_over(tab)
    :undo => tab.click("Undo")
  }
}

// Leaves SUBMARINE and TRAMPOLINE dancing, and MAIN, RAMP and MINE on the card.
pub fn cut_in_on_tea_37() -> BrowserTab {
  tab = open_tab("/?night=tea-37")
  introduce(tab, "COMPANION", "SUBMARINE", "MAIN")
  introduce(tab, "TRAMPOLINE", "GRAMOPHONE", "RAMP")
  introduce(tab, "SUBMARINE", "TRAMPOLINE", "MINE")
  tab
}
