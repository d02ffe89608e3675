// What the guest book remembers of a night, and the mark that this earns. Both are only counts, so
// neither can give away a guest or a word.
import ./evening { Evening }

pub type Mark = unplayed | begun | finished(hints: Size) | starred

pub fn Mark.is_finished(self) -> Bool { self is :finished(_) | :starred }

pub data Record {
  // Every hint that the night has had, and how many of those are in the present attempt.
  all_hints: Size = 0,
  present_hints: Size = 0,
  has_match: Bool = false,

  // How many hints the night had had when it was first finished.
  first_finish: Size? = none,
} where present_hints <= all_hints

// The record once a move has left the night as `evening`. A move that leaves fewer hints than there
// were has erased them, and they still count.
pub fn Record.after(self, evening: Evening) -> Record {
  spec is_full = every dance in evening.floor.dances { dance is not none }
  claim result.present_hints == evening.hints.size
  claim result.has_match == (evening.card.size > 0)
  claim result.all_hints == @all_hints + max(Int(evening.hints.size) - @present_hints, 0)

  // The first finish is written when nobody is left sitting, and for good.
  claim if @first_finish is not none {
    result.first_finish == @first_finish
  } else if is_full {
    result.first_finish == result.all_hints
  } else {
    result.first_finish is none
  }

  // No hint, however long ago, is forgiven, and nothing else costs the star.
  claim if @first_finish is none {
    (result.mark() == :starred) == (is_full and @all_hints == 0 and evening.hints.is_empty())
  }

  present_hints = evening.hints.size
  all_hints = @all_hints + max(present_hints, @present_hints) - @present_hints
  var record = Record { ..self, all_hints, present_hints, has_match: not evening.card.is_empty() }
  if @first_finish is none and evening.floor.is_full() { record.first_finish = all_hints }
  record
}

pub fn Record.mark(self) -> Mark {
  claim match result {
    :starred => @first_finish == 0
    :finished(hints) => @first_finish == hints and hints > 0
    :begun => @first_finish is none and (@has_match or @all_hints > 0)
    :unplayed => @first_finish is none and not @has_match and @all_hints == 0
  }

  match @first_finish {
    some(0) => :starred
    some(hints) => :finished(hints)
    none => if @has_match or @all_hints > 0 { :begun } else { :unplayed }
  }
}
