// Taking a move back out of the diary. last_move.stet decides when there's one to take back.
part of diary

// What it takes to undo a move: the evening before it, and the entry that it wrote.
pub type Receipt { before: Evening, written: Entry }

// Call this once the move has been written.
pub fn Diary.receipt_for(self, night: Night, take before: Evening) -> Receipt {
  Receipt { before, written: @entry_for(night) else panic("the move hasn't been written") }
}

pub fn Diary.can_take_back(self, receipt: Receipt) -> Bool {
  @entry_for(receipt.written.night) == receipt.written
}

// The book's part stays as the move left it. A hint or an ending can't be unseen, and `write` would
// take the hints that come back after starting over for new ones.
pub fn Diary.take_back(edit self, receipt: Receipt) {
  spec night = receipt.written.night
  claim if old @entry_for(night) == receipt.written {
    @entry_for(night) is some(entry) and entry.records(receipt.before)
  } else {
    // Whatever else has been written for the night since, it isn't erased.
    identical(self, old self)
  }

  claim every other: Night { other == night or @entry_for(other) == old @entry_for(other) }

  if not @can_take_back(receipt) { return }
  Entry { matches, hinted, .. } = Entry.of(receipt.written.night, receipt.before)
  @entries.retain(entry => entry.night != receipt.written.night)
  @entries.push(Entry { ..receipt.written, matches, hinted })
}

// For the two proofs below: the diary after a move, and after that's been taken back.
fn move_and_undo(diary: Diary, night: Night, before: Evening, after: Evening) -> (Diary, Diary) {
  var moved = diary
  moved.write(night, after)
  var undone = moved
  undone.take_back(moved.receipt_for(night, before))
  (moved, undone)
}

// Whatever a move made of the evening, the one from before it reads back once it's undone.
pub proof fn undo_restores(diary: Diary, night: Night, before: Evening, after: Evening) {
  claim if move_and_undo(diary, night, before, after) returns (_, undone) {
    if undone.evening_of(night) returns restored {
      if identical(restored.floor.party, before.floor.party) {
        restored.floor.dances == before.floor.dances
          and restored.card == before.card
          and restored.hints == before.hints
      }
    }
  }
}

// Undo can't win a star back, lose a finish, count a hint twice or be mistaken for damage.
pub proof fn undo_leaves_the_book(diary: Diary, night: Night, before: Evening, after: Evening) {
  claim if move_and_undo(diary, night, before, after) returns (moved, undone) {
    were_counted = before.hints.size <= diary.record_of(night).all_hints
    (was, now) = (moved.record_of(night), undone.record_of(night))
    now.first_finish == was.first_finish
      and now.all_hints >= was.all_hints
      and (now.all_hints == was.all_hints or not were_counted)
      and (undone.entry_for(night) is some(entry) and entry.is_intact())
  }
}
