import test_tabs { BrowserTab, open_blank_tab, open_tab }
import ./helpers/moves { introduce, open_occasion }
import ./helpers/saves { open_with, published_save, put_save, save_in, set_aside_in }
import ./helpers/screen { card, dancing, remark, says_damaged }

with test_tabs

test "one damaged night doesn't wipe out another, and the page says that it couldn't be read" {
  tab = open_tab("/?night=rehearsal-1")
  introduce(tab, "PLANET", "PAINTER", "PANT")
  tab.visit("/?night=ball-13")
  introduce(tab, "MEMORABLE", "MARMALADE", "MALE")
  damaged = (save_in(tab) else "").replace("13", "130")
  put_save(tab, damaged)
  tab.visit("/?night=rehearsal-1")
  expect dancing(tab) == ["PAINTER", "PLANET"] and says_damaged(tab)
  tab.click("Hint")
  tab.reload()
  expect dancing(tab) == ["PAINTER", "PLANET"] and not says_damaged(tab)
  tab.visit("/?night=ball-13")
  expect dancing(tab).is_empty() and card(tab).is_empty()
  expect set_aside_in(tab) == damaged
}

test "a save that isn't a diary is reported, and play goes on" {
  tab = open_tab("/")
  expect not says_damaged(tab)
  put_save(tab, "not a diary")
  tab.visit("/")
  expect says_damaged(tab) and tab.address() == "/?night=rehearsal-1" and dancing(tab).is_empty()
  introduce(tab, "PLANET", "PAINTER", "PANT")
  expect dancing(tab) == ["PAINTER", "PLANET"] and not says_damaged(tab)
  expect set_aside_in(tab) == "not a diary"
}

// A night's part of the save, as every release has written it, and how the page shows that night.
data Part { code: Text, text: Text, shown: Text }

const parts: List<Part> = [
  Part {
    code: "rehearsal-1",
    text: `{"night":{"occasion":"rehearsal","number":1},"matches":[`
      + `{"first":"PLANET","second":"CLARINET","word":"LANE","is_dancing":false},`
      + `{"first":"PLANET","second":"PAINTER","word":"PANT","is_dancing":true}],"hinted":["CHARIOT"]}`,
    shown: "PAINTER PLANET; LANE PANT; Only one guest in the hall shares a word with CHARIOT.",
  },
  Part {
    code: "ball-13",
    text: `{"night":{"occasion":"ball","number":13},"matches":[`
      + `{"first":"MEMORABLE","second":"MARMALADE","word":"MALE","is_dancing":true}],`
      + `"hinted":["NEWSPAPER","NEWSPAPER"]}`,
    shown: "MARMALADE MEMORABLE; MALE; NEWSPAPER is waiting for ENTERTAINER.",
  },
  Part {
    code: "tea-1",
    text: `{"night":{"occasion":"tea","number":1},"matches":[`
      + `{"first":"SPARKLER","second":"OBSTACLE","word":"SALE","is_dancing":true}],`
      + `"hinted":["SOLITAIRE","SOLITAIRE"]}`,
    shown: "OBSTACLE SPARKLER; SALE; SOLITAIRE is waiting for STALACTITE.",
  },
]

fn save_of(texts: [Text]) -> Text { `{"entries":[` + texts.join(",") + "]}" }

fn shown(tab: BrowserTab) -> Text {
  "{dancing(tab).join(" ")}; {card(tab).join(" ")}; {remark(tab)}"
}

fn expect_as_left(tab: BrowserTab, sound: [Part]) {
  for part in sound {
    tab.visit("/?night={part.code}")
    expect shown(tab) == part.shown
  }
}

test "a sound save opens as it was left, with no warning" {
  part = parts[each(0..parts.size)]
  tab = open_with(save_of(parts.map(other => copy other.text)), "/?night={part.code}")
  expect shown(tab) == part.shown and not says_damaged(tab)
}

type Harm =
  | bad_number
  | bad_occasion
  | wrong_type
  | lost_field
  | misspelled_field
  | repeated_field
  | not_a_record
  | deep_nesting
  | takes_anothers_night

// Each of these leaves the save as a whole valid JSON.
fn harmed(text: Str, harm: Harm, other: Str) -> Text {
  match harm {
    :bad_number => text.replace(`},"matches"`, `01},"matches"`)
    :bad_occasion => text.replace(`"occasion":"`, `"occasion":"x`)
    :wrong_type => text.replace("true", `"yes"`)
    :lost_field => text.replace(`,"is_dancing":true`, "")
    :misspelled_field => text.replace("matches", "matchez")
    :repeated_field => text.replace(`"hinted":`, `"hinted":[],"hinted":`)
    :not_a_record => "null"
    :deep_nesting => "[".repeat(500) + "]".repeat(500)
    :takes_anothers_night => "{other.cut('}').0}}{text.cut('}').1 else ""}"
  }
}

test "whatever is wrong with one night's part, the others last, and the player is told" {
  set_time_limit(2m)
  harm = Harm.all[each(0..Harm.all.size)]
  victim = each(0..parts.size)
  var texts = parts.map(part => copy part.text)
  texts[victim] = harmed(parts[victim].text, harm, parts[(victim + 1) % parts.size].text)
  sound = parts.filter(part => part != parts[victim])

  tab = open_with(save_of(texts), "/")
  expect says_damaged(tab)
  expect_as_left(tab, sound)
  tab.visit("/?night=supper-1")
  expect says_damaged(tab)
  tab.click("Hint")
  expect not says_damaged(tab) and set_aside_in(tab) == save_of(texts)
  expect_as_left(tab, sound)
  expect not says_damaged(tab)
}

fn damaged_save() -> Text { save_of(parts.map(part => part.text.replace("13", "130"))) }

test "a tab that's open when the save is damaged keeps the sound nights, and says so" {
  tab = open_tab("/?night=rehearsal-1")
  is_heard = each(true, false)
  put_save(tab, damaged_save(), is_heard: is_heard)

  // A tab that wasn't told finds the damage by making a move, so that move mustn't end the warning.
  if not is_heard {
    match each("hint", "arrow", "occasion") {
      "hint" => tab.click("Hint")
      "arrow" => tab.click("Next night")
      else => open_occasion(tab, "Supper dance")
    }
  }

  expect says_damaged(tab)
  if tab.is_visible("PLANET") { expect dancing(tab) == ["PAINTER", "PLANET"] }
  tab.click("Hint")
  expect not says_damaged(tab) and set_aside_in(tab) == damaged_save()
  expect_as_left(tab, [parts[2]])
}

test "the warning stays until a move has really been saved" {
  tab = open_with(damaged_save(), "/?night=rehearsal-1")
  introduce(tab, "CHARIOT", "CLARINET", "cat")
  expect says_damaged(tab)
  tab.set_storage_full(true)
  tab.type("Childhood word", "cart")
  tab.press("enter")
  for step in ["Next night", "Previous night"] { tab.click(step) }
  expect says_damaged(tab) and dancing(tab).size == 4
  tab.set_storage_full(false)
  tab.click("Sit down: PLANET and PAINTER")
  expect not says_damaged(tab) and set_aside_in(tab) == damaged_save()
  tab.reload()
  expect dancing(tab) == ["CHARIOT", "CLARINET"]
  expect_as_left(tab, [parts[2]])
}

test "a move in either of two tabs ends the warning in both" {
  first = open_with(damaged_save(), "/?night=rehearsal-1")
  second = open_tab("/?night=tea-1")
  expect says_damaged(first) and says_damaged(second)
  second.click("Hint")
  expect shown(first) == parts[0].shown and not says_damaged(first) and not says_damaged(second)
}

test "nothing is guessed from a save that can't be parsed" {
  save = save_of(parts.map(part => copy part.text))
  tab = open_with(each(save[..save.size - 1], save.replace("entries", "entrees"), "[]", ""), "/")
  expect says_damaged(tab) and tab.address() == "/?night=rehearsal-1"
  expect card(tab).is_empty()
}

test "a match or a hint that doesn't fit its night is reported when that night opens" {
  (good, bad) = each(("MALE", "MULE"), ("MEMORABLE", "MEMORIAL"), ("NEWSPAPER", "NOBODY"))
  is_by_link = each(true, false)
  save = save_of(parts.map(part => part.text.replace(good, bad)))
  tab = open_with(save, if is_by_link { "/?night=ball-13" } else { "/?night=ball-12" })
  if not is_by_link { tab.click("Next night") }
  expect says_damaged(tab)
  tab.click("Hint")
  expect not says_damaged(tab)
}

test "each damaged save is set aside under a key of its own" {
  tab = open_blank_tab()
  for save in ["first", "second"] {
    put_save(tab, save)
    if save == "first" { tab.visit("/?night=rehearsal-1") } else { tab.reload() }
    expect says_damaged(tab)
    tab.click("Hint")
    expect not says_damaged(tab)
  }

  expect tab.stored(:local, "reunion.unread") == "first"
  expect tab.stored(:local, "reunion.unread.2") == "second"
}

test "a saved match that no longer fits is dropped, and the rest are kept" {
  (good, stale) = each(("OBSTACLE", "OBELISK"), ("PORTABLE", "PLANET"), ("TALE", "OTAL"))
  tab = open_tab("/")
  put_save(tab, published_save.replace(good, stale))
  tab.visit("/")
  expect dancing(tab) == ["MARMALADE", "MEMORABLE"]
  expect card(tab) == ["RALE"]
}

test "the game can be played when nothing can be read or saved" {
  tab = open_tab("/")
  put_save(tab, "not a diary")
  tab.reload()
  tab.set_storage_full(true)
  introduce(tab, "PLANET", "PAINTER", "pant")
  expect dancing(tab) == ["PAINTER", "PLANET"]
}
