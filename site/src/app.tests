import test_tabs { css, open_blank_tab, open_tab }
import ./helpers/moves { introduce, prepare, start_over }
import ./helpers/screen { card, chosen, dancing, remark }

with test_tabs

test "a first night goes as README.md says" {
  tab = open_tab("/")
  for (first, second, word, said) in [
    (
      "PLANET",
      "CLARINET",
      "lane",
      "No two guests who are still sitting share a word. Someone will have to cut in.",
    ),
    ("PLANET", "PAINTER", "pant", "PLANET and PAINTER were both PANT once. CLARINET sits down."),
    ("CHARIOT", "CLARINET", "cart", "Nobody is left sitting."),
  ] {
    prepare(tab, first, second, word)
    tab.press("enter")
    expect tab.is_visible(said)
  }

  expect tab.is_visible("In the guest book: finished with no hints ★")
  tab.click("Play the next night")
  expect tab.address() == "/?night=rehearsal-2"
}

test "the guests sit in alphabetical order, which doesn't give the answer away" {
  tab = open_tab("/")
  expect tab.texts(css(".guest .name")) == ["CHARIOT", "CLARINET", "PAINTER", "PLANET"]
}

test "PLANET and PAINTER dance to PANT, however it's typed" {
  tab = open_tab("/")
  introduce(tab, "PLANET", "PAINTER", " pAnt ")
  expect remark(tab) == "PLANET and PAINTER were both PANT once."
  expect tab.texts(css(".guest.dancing small")) == ["with PLANET", "with PAINTER"]
  expect tab.texts(css(".guest .marked")).join("") == "PANTPANT"
  expect chosen(tab).is_empty() and tab.value("Childhood word") == ""
}

test "a refused word is explained, and stays to be corrected" {
  (word, reason) = each(
    ("", "A childhood word has at least four letters."),
    ("pan", "A childhood word has at least four letters."),
    ("plan", "PAINTER has no L."),
    ("pate", "PLANET has no E after PAT. The letters have to come in order."),
    ("paet", "PAINTER has no T after PAE. The letters have to come in order."),
    ("pa nt", "Use only the letters A to Z."),
    ("pané", "Use only the letters A to Z."),
  )

  tab = open_tab("/")
  introduce(tab, "PLANET", "PAINTER", word)
  expect remark(tab) == reason
  expect dancing(tab).is_empty() and chosen(tab).size == 2 and tab.value("Childhood word") == word
}

test "a refused word doesn't break up the couples who are dancing" {
  tab = open_tab("/")
  introduce(tab, "PLANET", "PAINTER", "pant")
  introduce(tab, "CHARIOT", "CLARINET", "cart")
  introduce(tab, "PLANET", "CLARINET", each("lan", "plan", "cart", "lant"))
  for _ in 0..2 {
    expect tab.texts(css(".guest.dancing small"))
      == ["with CLARINET", "with CHARIOT", "with PLANET", "with PAINTER"]
    expect card(tab) == ["PANT", "CART"]
    tab.reload()
  }
}

test "letters that both carry have to be a known word" {
  tab = open_tab("/")
  introduce(tab, "CHARIOT", "CLARINET", "cari")
  expect remark(tab) == "They both carry CARI, but it isn't a word that this game knows."
}

test "an uncommon word is accepted, however the night was opened" {
  tab = open_tab("/?night=ball-13")
  match each("link", "reload", "next", "start over") {
    "reload" => {
      tab.click("Hint")
      tab.reload()
    }
    "next" => {
      tab.visit("/?night=ball-12")
      tab.click("Next night")
    }
    "start over" => {
      introduce(tab, "OBSTACLE", "PORTABLE", "tale")
      start_over(tab)
    }
    else => {}
  }

  introduce(tab, "MEMORABLE", "MARMALADE", "rale")
  expect remark(tab) == "MEMORABLE and MARMALADE were both RALE once."
  expect dancing(tab) == ["MARMALADE", "MEMORABLE"]
}

test "a word needs two guests" {
  tab = open_tab("/")
  tab.click("PLANET")
  tab.type("Childhood word", "pant")
  tab.press("enter")
  expect remark(tab) == "Pick two guests first."
  tab.click("PAINTER")
  expect tab.is_focused("Childhood word")
  tab.press("enter")
  expect dancing(tab) == ["PAINTER", "PLANET"]
}

test "a third pick replaces the second, and a pick can be taken back" {
  tab = open_tab("/")
  for name in ["PLANET", "CHARIOT", "PAINTER"] { tab.click(name) }
  expect chosen(tab) == ["PAINTER", "PLANET"]
  tab.click("PLANET")
  expect chosen(tab) == ["PAINTER"]
  tab.press("escape")
  expect chosen(tab).is_empty()
}

test "Escape clears both picks and the word, wherever the focus is" {
  tab = open_tab("/")
  prepare(tab, "PLANET", "PAINTER", "pan")
  if each(true, false) { tab.click(css("h1")) }
  tab.press("escape")
  expect chosen(tab).is_empty() and tab.value("Childhood word") == ""
}

test "typing lights the word in every guest who carries it" {
  tab = open_tab("/")
  tab.type("Childhood word", "lane")
  expect tab.texts(css(".guest.carrier .name")) == ["CLARINET", "PLANET"]
  expect tab.texts(css(".guest .marked")).join("") == "LANELANE"
}

test "lighting starts with the second letter" {
  tab = open_tab("/")
  tab.type("Childhood word", "p")
  expect tab.count(css(".guest.carrier")) == 0
  tab.type("Childhood word", "pa")
  expect tab.texts(css(".guest.carrier .name")) == ["PAINTER", "PLANET"]
}

test "the comparison dims unshared letters, and threads those that are found in both" {
  tab = open_tab("/")
  tab.click("PLANET")
  tab.click("PAINTER")
  expect tab.texts(css(".tile.unshared")) == ["L", "I", "R"]
  tab.type("Childhood word", "pate")
  expect tab.texts(css(".tile.lit")).join("") == "PATPATE"
  expect tab.count(css(".thread")) == 3

  // The third thread joins the last of six tiles to the fifth of seven.
  expect tab.attribute(css(".thread:nth-of-type(3)"), "d") == "M337 37C337 51 279 51 279 65"
}

test "a false lead strands the others, until someone cuts in" {
  tab = open_tab("/")
  introduce(tab, "PLANET", "CLARINET", "lane")
  expect tab.count(css(".stuck")) == 1
  introduce(tab, "PLANET", "PAINTER", "pane")
  expect remark(tab) == "PLANET and PAINTER were both PANE once. CLARINET sits down."
  expect dancing(tab) == ["PAINTER", "PLANET"]
  expect tab.count(css(".stuck")) == 0
}

test "the page says who is left behind, and a change of word leaves nobody" {
  tab = open_tab("/")
  introduce(tab, "PLANET", "PAINTER", "pant")
  introduce(tab, "PLANET", "PAINTER", "pane")
  expect remark(tab) == "PLANET and PAINTER were both PANE once."
  introduce(tab, "CHARIOT", "CLARINET", "cart")
  introduce(tab, "PLANET", "CLARINET", "lane")
  expect remark(tab) == "PLANET and CLARINET were both LANE once. PAINTER and CHARIOT sit down."
}

test "the example is only offered where its guests are" {
  expect remark(open_tab("/")).contains("PLANET and PAINTER hide PANT")
  expect not remark(open_tab("/?night=tea-1")).contains("PLANET")
}

test "on a touch screen, the keyboard is only up while the player wants it" {
  tab = open_blank_tab()
  tab.add_touch_screen()
  tab.visit("/")
  tab.tap("PLANET")
  tab.tap("PAINTER")
  expect not tab.is_focused("Childhood word")
  tab.type("Childhood word", "pant")
  tab.press("enter")
  expect dancing(tab).size == 2 and not tab.is_focused("Childhood word")
}

test "random clicking and typing never breaks the page" {
  set_time_limit(2m)
  tab = open_tab(each("/", "/?night=ball-1"))
  tab.run_random_steps(60)
}
