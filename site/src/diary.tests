import test_tabs { css, open_tab, role, wait }
import ./helpers/moves { introduce, open_occasion, prepare, start_over }
import ./helpers/saves { published_save, put_save, save_in }
import ./helpers/screen { card, dancing, remark, says_damaged }

type Seat = Size where it < 6
type Move = pair(Seat, Seat) | part(Seat) | hint

test "an evening reads back as it was left, whatever was played" (moves: List<Move>) {
  set_time_limit(2m)
  night = Night { occasion: :tea, number: 1 }
  var evening = Diary {}.evening_of(night)
  party = copy evening.floor.party
  for move in moves {
    match move {
      :pair(first, second) => {
        word = party.dictionary.shared_word(party.names[first], party.names[second]) else continue
        if first != second { evening.pair(Couple { first, second, word }) }
      }
      :part(guest) => evening.part(guest)
      :hint => evening.take_hint()
    }
  }

  var diary = Diary {}
  diary.write(night, evening)
  restored = diary.evening_of(night)
  expect restored.floor.dances == evening.floor.dances
  expect restored.card == evening.card and restored.hints == evening.hints
}

test "a forged entry can't break a rule" {
  matches: List<Match> = [
    Match { first: "PLANET", second: "CLARINET", word: "LANE", is_dancing: true },
    Match { first: "PLANET", second: "PAINTER", word: "PANT", is_dancing: true },
    Match { first: "CHARIOT", second: "CLARINET", word: "CAT", is_dancing: true },
    Match { first: "CHARIOT", second: "CHARIOT", word: "CART", is_dancing: true },
    Match { first: "CHARIOT", second: "CARPET", word: "CART", is_dancing: true },
  ]

  diary = Diary { entries: [Entry { night: first_night, matches, hinted: ["NOBODY"] }] }
  evening = diary.evening_of(first_night)
  expect evening.floor.couples().map(couple => copy couple.word) == ["PANT"]
  expect evening.card.size == 2 and evening.hints.is_empty()
}

test "a save from the first release still opens" with test_tabs {
  tab = open_tab("/")
  put_save(tab, published_save)
  tab.visit("/")
  expect tab.address() == "/?night=ball-13"
  expect dancing(tab) == ["MARMALADE", "MEMORABLE"]
  expect card(tab) == ["RALE", "TALE"]
  expect remark(tab) == "NEWSPAPER is waiting for ENTERTAINER."
  expect not says_damaged(tab)
}

test "a saved match that no longer fits is dropped, and the rest are kept" with test_tabs {
  (good, stale) = each(("OBSTACLE", "OBELISK"), ("PORTABLE", "PLANET"), ("TALE", "OTAL"))
  tab = open_tab("/")
  put_save(tab, published_save.replace(good, stale))
  tab.visit("/")
  expect dancing(tab) == ["MARMALADE", "MEMORABLE"]
  expect card(tab) == ["RALE"]
}

test "a reload keeps the dancers, the card and the hint" with test_tabs {
  tab = open_tab("/")
  introduce(tab, "PLANET", "CLARINET", "lane")
  introduce(tab, "PLANET", "PAINTER", "pant")
  tab.reload()
  expect dancing(tab) == ["PAINTER", "PLANET"]
  expect card(tab) == ["LANE", "PANT"]
  tab.click("Hint")
  tab.reload()
  expect remark(tab) == "Only one guest in the hall shares a word with CHARIOT."
  tab.click("Sit down: PLANET and PAINTER")
  tab.reload()
  expect dancing(tab).is_empty()
}

test "the page, and each occasion, opens at the night last visited" with test_tabs {
  tab = open_tab("/?night=tea-6")
  tab.click("Next night")
  tab.visit("/")
  expect tab.is_visible("Night 7")
  open_occasion(tab, "Rehearsal")
  expect tab.is_visible("Night 1")
  open_occasion(tab, "Tea dance")
  expect tab.is_visible("Night 7")
}

test "two tabs play one evening, and don't erase each other's nights" with test_tabs {
  (first, second, third) = (open_tab("/"), open_tab("/"), open_tab("/?night=tea-1"))
  prepare(second, "CLARINET", "PLANET", "lane")
  introduce(first, "PLANET", "PAINTER", "pant")
  third.click("Hint")
  second.click("Dance")
  wait(1s)
  expect dancing(first) == ["CLARINET", "PLANET"]
  expect card(first) == ["PANT", "LANE"]
  third.reload()
  expect remark(third).starts_with("Only one guest")
}

test "the game can be played when nothing can be read or saved" with test_tabs {
  tab = open_tab("/")
  put_save(tab, "not a diary")
  tab.reload()
  tab.set_storage_full(true)
  introduce(tab, "PLANET", "PAINTER", "pant")
  expect dancing(tab) == ["PAINTER", "PLANET"]
}

test "starting over asks first" with test_tabs {
  tab = open_tab("/")
  introduce(tab, "PLANET", "PAINTER", "pant")
  tab.click("Start this night over")
  expect tab.has_text(css("dialog"), "The guest book remembers every hint, and your first finish.")
  tab.click("Cancel")
  expect dancing(tab).size == 2
  start_over(tab)
  tab.reload()
  expect dancing(tab).is_empty() and card(tab).is_empty()
}

test "starting over erases tonight's hints, and no other night" with test_tabs {
  tab = open_tab("/?night=ball-13")
  introduce(tab, "MEMORABLE", "MARMALADE", "rale")
  tab.visit("/?night=rehearsal-1")
  introduce(tab, "PLANET", "PAINTER", "pant")
  tab.click("Hint")
  start_over(tab)
  tab.reload()
  expect remark(tab).starts_with("Pick two guests")
  tab.visit("/?night=ball-13")
  expect dancing(tab) == ["MARMALADE", "MEMORABLE"]
}

test "with storage full, a night's progress lasts while the page is open" with test_tabs {
  tab = open_tab("/")
  tab.set_storage_full(true)
  introduce(tab, "PLANET", "PAINTER", "pant")
  tab.click("Next night")
  tab.click("Previous night")
  expect dancing(tab) == ["PAINTER", "PLANET"]
}

// A tab that's frozen, or in the back/forward cache, isn't told of another tab's saves.
test "a tab that missed another's moves doesn't erase them" with test_tabs {
  move = each("pair", "sit down", "hint", "next night", "occasion")
  tab = open_tab(match move {
    "next night" => "/?night=ball-12"
    "occasion" => "/?night=tea-1"
    else => "/?night=ball-13"
  })

  if move == "sit down" { introduce(tab, "MEMORABLE", "MARMALADE", "rale") }
  put_save(tab, published_save, is_heard: false)
  match move {
    "pair" => introduce(tab, "OBSTACLE", "PORTABLE", "tale")
    "sit down" => tab.click("Sit down: MEMORABLE and MARMALADE")
    "hint" => tab.click("Hint")
    "next night" => tab.click("Next night")
    else => open_occasion(tab, "Grand ball")
  }

  if move == "pair" {
    expect remark(tab) == "OBSTACLE and PORTABLE were both TALE once."
  }

  for _ in 0..2 {
    expect card(tab) == ["RALE", "TALE"]
    expect dancing(tab).size == match move {
      "pair" => 4
      "sit down" => 0
      else => 2
    }

    tab.reload()
  }
}

test "a stale button doesn't sit down a couple who have since cut in" with test_tabs {
  tab = open_tab("/?night=ball-13")
  introduce(tab, "MEMORABLE", "PORTABLE", "oral")
  put_save(tab, published_save, is_heard: false)
  tab.click("Sit down: MEMORABLE and PORTABLE")
  expect dancing(tab) == ["MARMALADE", "MEMORABLE"]
}

test "starting over works in a tab that missed another's moves" with test_tabs {
  tab = open_tab("/?night=ball-13")
  introduce(tab, "MEMORABLE", "MARMALADE", "rale")
  put_save(tab, published_save, is_heard: false)
  start_over(tab)
  expect dancing(tab).is_empty() and card(tab).is_empty()

  // The next save mustn't bring the erased evening back.
  tab.click("Hint")
  tab.reload()
  expect dancing(tab).is_empty() and card(tab).is_empty()
  expect remark(tab) == "Only one guest in the hall shares a word with NEWSPAPER."
}

// The controls are found with the Tab key, so that one that's added later is tried too.
test "whatever is pressed in a tab that missed a save, it shows what it saved" with test_tabs {
  set_time_limit(5m)
  is_won = each(false, true)
  elsewhere = open_tab("/", browser: "elsewhere")
  introduce(elsewhere, "PLANET", "PAINTER", "pant")
  if is_won { introduce(elsewhere, "CHARIOT", "CLARINET", "cart") }
  seen_save = save_in(elsewhere)
  control_count = elsewhere.count(css("button, input, [tabindex]"))
  introduce(elsewhere, "PLANET", "CLARINET", "lane")
  missed_save = save_in(elsewhere)

  tab = open_tab("/")
  var erasures = 0
  for steps in 0..control_count {
    put_save(tab, seen_save)
    tab.visit("/")
    if not is_won { prepare(tab, "CHARIOT", "CLARINET", "cart") }
    put_save(tab, missed_save, is_heard: false)
    tab.focus(role(:tab, "Rehearsal 4 guests"))
    for _ in 0..steps { tab.press("tab") }
    tab.press("enter")
    is_erased = tab.count(css("dialog button", text: "Start over")) == 1
    if is_erased {
      tab.click("Start over")
      erasures += 1
    }

    if save_in(tab) != missed_save {
      shown = (dancing(tab), tab.texts(css(".card-line")))
      tab.reload()
      expect shown == (dancing(tab), tab.texts(css(".card-line")))
    }

    // The match that the tab missed is only lost if the player said yes to that.
    tab.visit("/?night=rehearsal-1")
    expect card(tab).has("LANE") == not is_erased
  }

  // Starting over is the last control, so the Tab key has been past all the others.
  expect erasures > 0
}
