// What the guest book and the ending ask of the diary.
part of diary

pub fn Diary.record_of(self, night: Night) -> Record {
  entry = @entry_for(night) else return Record {}
  if entry.seal is none { return entry.record_before_book() }
  Record {
    all_hints: max(entry.all_hints, entry.hinted.size),
    present_hints: entry.hinted.size,
    has_match: not entry.matches.is_empty(),
    first_finish: entry.first_finish,
  }
}

pub fn Diary.marks_of(self, occasion: Occasion) -> List<Mark> {
  claim result.size == nights_per_occasion
  claim every night: Night {
    if night.occasion == occasion { result[night.number - 1] == @record_of(night).mark() }
  }

  List.filled_by(nights_per_occasion, i => @record_of(Night { occasion, number: i + 1 }).mark())
}

// The nearest night after this one that has never been finished, wrapping from the last to the
// first.
pub fn Diary.next_unfinished(self, night: Night) -> Night? {
  claim (result is none) == every other: Night {
    other.occasion != night.occasion or @record_of(other).first_finish is not none
  }

  claim if result is some(next) {
    next.occasion == night.occasion
      and @record_of(next).first_finish is none
      and every other: Night {
        if other.occasion == night.occasion and steps_to(night, other) < steps_to(night, next) {
          @record_of(other).first_finish is not none
        }
      }
  }

  for step in 1..=nights_per_occasion {
    next = night.plus(i8(step))
    if @record_of(next).first_finish is none { return next }
  }

  none
}

spec fn steps_to(from: Night, to: Night) -> Int {
  if to.number > from.number {
    to.number - from.number
  } else {
    to.number + nights_per_occasion - from.number
  }
}
