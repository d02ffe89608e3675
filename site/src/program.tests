import random
import test_tabs { css, open_tab, wait }
import ./helpers/moves { introduce, open_occasion }
import ./helpers/screen { chosen, dancing }
import ./night { Night, first_night }

with test_tabs

test "each occasion has as many guests as its tab says" {
  (title, count) = each(("Rehearsal", 4), ("Tea dance", 6), ("Supper dance", 8), ("Grand ball", 12))
  tab = open_tab("/?night=tea-9")
  open_occasion(tab, title)
  expect tab.texts(css("[role=tab][aria-selected=true] small")) == ["{count} guests"]
  expect tab.count(css(".guest")) == count
}

test "a night's address brings a friend the same guests" {
  tab = open_tab("/?night=supper-100")
  tab.click("Next night")
  expect tab.is_visible("Night 1") and tab.address() == "/?night=supper-1"
  friend = open_tab(tab.address(), browser: "phone")
  expect friend.texts(css(".guest .name")) == tab.texts(css(".guest .name"))
}

test "an address that names no night opens the first" {
  tab = open_tab("/?night=tea-999")
  expect tab.is_visible("PLANET") and tab.address() == "/?night=rehearsal-1"
}

test "a half-made introduction doesn't follow the player to a smaller party" {
  tab = open_tab("/?night=ball-1")
  for name in tab.texts(css(".guest .name"))[10..] { tab.click(name) }
  tab.type("Childhood word", "pan")
  open_occasion(tab, "Rehearsal")
  expect chosen(tab).is_empty() and tab.value("Childhood word") == ""

  introduce(tab, "PLANET", "PAINTER", "pant")
  open_occasion(tab, "Rehearsal")
  expect dancing(tab).size == 2
}

test "the page, and each occasion, opens at the night last visited" {
  tab = open_tab("/?night=tea-6")
  tab.click("Next night")
  tab.visit("/")
  expect tab.is_visible("Night 7")
  open_occasion(tab, "Rehearsal")
  expect tab.is_visible("Night 1")
  open_occasion(tab, "Tea dance")
  expect tab.is_visible("Night 7")
}

test "a night that was opened by a link is remembered once it's left" {
  tab = open_tab("/?night=tea-37")
  open_occasion(tab, "Rehearsal")
  if each(true, false) { tab.reload() }
  open_occasion(tab, "Tea dance")
  expect tab.is_visible("Night 37")
}

test "opening a link and doing nothing leaves the player's place where it was" {
  tab = open_tab("/?night=tea-6")
  tab.click("Hint")
  tab.visit("/?night=tea-37")
  tab.visit("/")
  expect tab.address() == "/?night=tea-6"
}

type Step = link | plain_address | reload | occasion | next | previous | hint | leave_finale

fn place_in(visited: [Night], occasion: Occasion) -> Night {
  visited.last_where(night => night.occasion == occasion) else Night { occasion, number: 1 }
}

// `visited` is a plain model: each night that was played, or left or reached by a control.
test "however the player wanders, the page and each occasion keep their place" {
  set_time_limit(2m)
  var rng = random.new(each(1..=4))
  tab = open_tab("/")

  // The first night is won, so that the finale's controls are tried too.
  for (first, second, word) in [("PLANET", "PAINTER", "pant"), ("CHARIOT", "CLARINET", "cart")] {
    introduce(tab, first, second, word)
    wait(1s)
  }

  var here = first_night, visited: List<Night> = [first_night]
  var steps = List<Step>.filled(12, :link) + List<Step>.filled(12, :occasion)
  for _ in 0..3 { steps.extend(Step.all) }
  rng.shuffle(edit steps)
  for step in steps {
    occasion = Occasion.all[rng.below(3)]
    if step is :link | :leave_finale {
      here = if step == :link {
        Night { occasion, number: rng.below(100) + 1 }
      } else {
        first_night
      }

      tab.visit("/?night={here.code()}")
    }

    before = here
    match step {
      :link => {}
      :reload => tab.reload()
      :plain_address => {
        tab.visit("/")
        here = visited[visited.size - 1]
      }
      :occasion => {
        open_occasion(tab, occasion.title)
        if occasion != here.occasion { here = place_in(visited, occasion) }
      }
      :next | :previous => {
        tab.click(if step == :next { "Next night" } else { "Previous night" })
        here = here.plus(if step == :next { 1 } else { -1 })
      }
      :hint => if here != first_night {
        tab.click("Hint")
        visited.push(here)
      }
      :leave_finale => {
        is_staying = occasion == :rehearsal
        tab.click(if is_staying { "Play the next night" } else { "Try 6 guests" })
        here = if is_staying { here.plus(1) } else { place_in(visited, :tea) }
      }
    }

    if here != before and step != :plain_address { visited.extend([before, here]) }
    expect tab.address() == "/?night={here.code()}"
  }
}
