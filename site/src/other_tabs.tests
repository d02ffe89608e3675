import test_tabs { open_tab, wait }
import ./helpers/moves { introduce }
import ./helpers/screen { card, chosen, remark }

with test_tabs

test "a refusal lasts until another tab moves on this night, and the picks outlast that" {
  set_time_limit(2m)
  (first, second) = (open_tab("/?night=tea-37"), open_tab("/?night=tea-37"))
  third = open_tab("/?night=rehearsal-1")
  refusal = "COMPANION has no A after MO. The letters have to come in order."
  introduce(first, "COMPANION", "SUBMARINE", "MOAN")
  expect remark(first) == refusal
  introduce(third, "PLANET", "PAINTER", "PANT")
  wait(10ms)
  expect remark(first) == refusal

  introduce(second, "TRAMPOLINE", "GRAMOPHONE", "RAMP")
  wait(10ms)
  expect card(first) == ["RAMP"]
  expect remark(first) == "Type a word of four letters or more that's hidden, in order, in both."
  expect chosen(first) == ["COMPANION", "SUBMARINE"] and first.value("Childhood word") == "MOAN"
}
