import json
import ./diary { Diary }
import ./floor { Couple }
import ./helpers/saves { before_book }
import ./invitations { party_for }
import ./night { first_night }

type Move = first_couple | second_couple | false_lead | sit_down | hint | start_over | reload

// The model is written from README.md. On the first night, guests 0 and 1 are CHARIOT and
// CLARINET, and 2 and 3 are PLANET and PAINTER.
type Model {
  is_right: List<Bool> = [false, false],
  clues: List<Int> = [0, 0],
  has_match: Bool = false,
  hints: Size = 0,
  result: Size? = none,
}

fn Model.play(edit self, move: Move) {
  match move {
    :first_couple => @is_right[0] = true
    :second_couple => @is_right[1] = true
    :false_lead => @is_right = [false, false]
    :sit_down => @is_right[0] = false
    :hint => if @is_right.find(false) is some(couple) and @clues[couple] < 4 {
      @clues[couple] += 1
      @hints += 1
    }
    :start_over => self = Model { hints: @hints, result: @result }
    :reload => {}
  }

  if move is :first_couple | :second_couple | :false_lead { @has_match = true }
  if @result is none and not @is_right.has(false) { @result = @hints }
}

fn Model.mark(self) -> Mark {
  if @result is some(hints) {
    return if hints == 0 { :starred } else { :finished(hints) }
  }

  if @has_match or @hints > 0 { :begun } else { :unplayed }
}

fn play(edit diary: Diary, move: Move) {
  var evening = diary.evening_of(first_night)
  match move {
    :first_couple => evening.pair(Couple { first: 0, second: 1, word: "CART" })
    :second_couple => evening.pair(Couple { first: 2, second: 3, word: "PANT" })
    :false_lead => evening.pair(Couple { first: 1, second: 2, word: "LANE" })
    :sit_down => evening.part(0)
    :hint => evening.take_hint()
    :start_over => evening = Evening(party_for(first_night))
    :reload => diary = Diary.from_sound_text(json.encode(diary)) else panic("it can't be read")
  }

  diary.write(first_night, evening)
}

test "a night's mark agrees with a plain model, whatever is played" (moves: List<Move>) {
  set_time_limit(2m)
  var diary = Diary {}, model = Model {}
  for move in moves {
    play(edit diary, move)
    model.play(move)
    expect diary.record_of(first_night).mark() == model.mark()
    expect diary.record_of(first_night.plus(1)).mark() == :unplayed
  }
}

test "a night's mark agrees with a plain model, whichever moves are taken back" (
  steps: List<(Move, Bool)>,
) {
  set_time_limit(2m)
  var diary = Diary {}, model = Model {}
  for (move, is_undone) in steps {
    (before, earlier) = (diary.evening_of(first_night), copy model)
    play(edit diary, move)
    model.play(move)
    if is_undone {
      diary.take_back(diary.receipt_for(first_night, before))
      model = Model { ..earlier, hints: model.hints, result: model.result }
      expect not diary.has_more_than(first_night, before)
    }

    record = diary.record_of(first_night)
    expect record.mark() == model.mark() and record.all_hints == model.hints
  }
}

// The night was finished with a hint, and then again with none, so a lost record could be a star.
fn replayed_save() -> Text {
  var diary = Diary {}
  for opening in [Move.hint, :start_over] {
    for move in [opening, :first_couple, :second_couple] { play(edit diary, move) }
  }

  json.encode(diary)
}

test "damage to a record is noticed, and never makes a star" {
  (good, bad) = each(
    (`"first_finish":1`, `"first_finish":0`),
    (`"first_finish":1,`, ""),
    ("first_finish", "first_finizh"),
    (`"all_hints":1`, `"all_hints":0`),
    (`"all_hints":1`, `"all_hints":-1`),
    (`"all_hints":1`, `"all_hints":72057594037927936`),
    ("seal", "zeal"),
    (`"number":1`, `"number":2`),
    ("rehearsal", "tea"),
  )

  expect Diary.from_sound_text(replayed_save())?.record_of(first_night).mark() == :finished(1)
  damaged = replayed_save().replace(good, bad)
  expect Diary.from_sound_text(damaged) is none and Diary.salvage(damaged) == Diary {}
}

test "an old entry whose number is damaged doesn't displace a first finish" {
  var diary = Diary {}
  for move in [Move.first_couple, :second_couple, :start_over] { play(edit diary, move) }
  stray = `{"night":{"occasion":"rehearsal","number":1},"matches":[],"hinted":[]}`
  save = json.encode(diary).replace(`{"entries":[`, `{"entries":[` + stray + ",")
  expect Diary.salvage(save) == diary
}

test "an old save is finished if its floor is full, with its saved hints" (
  earlier: List<Move>,
  later: List<Move>,
) {
  set_time_limit(2m)
  var diary = Diary {}, model = Model {}
  for move in earlier {
    play(edit diary, move)
    model.play(move)
  }

  diary = before_book(diary)
  model.hints = Size(model.clues.sum())
  model.result = if model.is_right.has(false) { none } else { model.hints }
  for move in later {
    expect diary.record_of(first_night).mark() == model.mark()
    play(edit diary, move)
    model.play(move)
  }

  expect diary.record_of(first_night).mark() == model.mark()
}

test "an old entry that doesn't fit its night earns no star" {
  (good, bad, mark) = each(
    (`"number":1`, `"number":2`, Mark.unplayed),
    ("rehearsal", "ball", Mark.unplayed),
    ("PANT", "PAIN", Mark.begun),
    ("PANT", "PAN", Mark.begun),
    ("CART", "CARI", Mark.begun),
    ("PAINTER", "PLANET", Mark.begun),
    ("PAINTER", "PAINTERS", Mark.begun),
  )

  var diary = Diary {}
  for move in [Move.first_couple, :second_couple] { play(edit diary, move) }
  expect before_book(diary).record_of(first_night).mark() == :starred
  damaged = json.decode<Diary>(json.encode(before_book(diary)).replace(good, bad))
  expect damaged.record_of(damaged.latest_night()).mark() == mark
}

test "an old entry whose hints can't be read earns no star" {
  var diary = Diary {}
  for move in [Move.hint, :first_couple, :second_couple] { play(edit diary, move) }
  save = json.encode(before_book(diary))
  expect Diary.salvage(save)?.record_of(first_night).mark() == :finished(1)
  damaged = save.replace(`"hinted":["CHARIOT"]`, each(`"hintez":["CHARIOT"]`, `"hinted":null`))
  expect Diary.from_sound_text(damaged) is none and Diary.salvage(damaged) == Diary {}
}
