import ./dictionary { Dictionary }

const plank = 0
const planet = 1
const painter = 2
const pains = 3

// Each guest suits the next, so pairing the middle two leaves the other two stranded.
fn small_party() -> Party {
  dictionary = Dictionary(["PLAN", "PANT", "PANE", "PAIN", "PAN"])
  Party.of(dictionary, ["PLANK", "PLANET", "PAINTER", "PAINS"]) else panic("it should unravel")
}

fn partners(floor: Floor) -> List<Guest?> { floor.dances.map(dance => dance?.partner) }

test "a word has to be long enough, inside both guests and known" {
  var floor = Floor(small_party())
  expect floor.pair(planet, planet, "PLAN") fails Refusal.same_guest
  expect floor.pair(planet, painter, "PAN") fails Refusal.too_short
  expect floor.pair(planet, painter, "PAIN") fails Refusal.not_inside(planet)
  expect floor.pair(planet, painter, "PLAN") fails Refusal.not_inside(painter)
  expect floor.pair(plank, planet, "PLNA") fails Refusal.not_inside(plank)
  expect partners(floor) == [none, none, none, none]

  var forgetful =
    Floor(Party.of(Dictionary(["PANT"]), ["PLANET", "PAINTER"]) else panic("no party"))
  expect forgetful.pair(0, 1, "PANE") fails Refusal.unknown_word
}

test "the wrong couple strands the others, until someone cuts in" {
  var floor = Floor(small_party())
  expect not floor.is_stuck()
  floor.pair(planet, painter, "PANT")
  expect floor.is_stuck() and not floor.is_full()

  floor.pair(plank, planet, "PLAN")
  expect partners(floor) == [planet, plank, none, none]
  expect not floor.is_stuck()

  floor.pair(pains, painter, "PAIN")
  expect floor.is_full() and not floor.is_stuck()
}

test "cutting in on two couples at once sits two guests down" {
  var floor = Floor(small_party())
  floor.pair(plank, planet, "PLAN")
  floor.pair(painter, pains, "PAIN")
  floor.pair(painter, planet, "PANE")
  expect partners(floor) == [none, painter, planet, none]
  floor.part(planet)
  expect partners(floor) == [none, none, none, none]
}
