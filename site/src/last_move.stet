// When there's a move for Undo to take back. There is from the moment that this tab makes one,
// until it's taken back, the player opens another night, or another tab changes this one.
import ./diary { Diary, Receipt }
import ./evening { Evening }
import ./night { Night }
import ./save { browser_save, save_key, stored_text }
import ./wording { Move }

data LastMove { move: Move, night: Night, receipt: Receipt, stamp: Text? }

pub helper undoable_move(save: browser_save) {
  var last: LastMove? = none
  pub live exists = @last is not none

  // Call this once the move is in the diary. `is_stored` says whether other tabs can see it.
  pub fn remember(take move: Move, night: Night, take before: Evening, is_stored: Bool) {
    if is_stored { renew_stamp(night) }
    receipt = save.diary.receipt_for(night, before)
    @last = LastMove { move, night, receipt, stamp: stamp_of(night) }
  }

  // Returns the move that was taken back, if there was one.
  pub fn take_back() -> Move? {
    LastMove { move, night, receipt, stamp: _ } = try @last.take()
    if save.change(it => it.take_back(receipt)) { renew_stamp(night) }
    move
  }

  pub fn forget_if_stale(tonight: Night) {
    if @last is some(last) and (last.night != tonight or is_overtaken(last)) { @last = none }
  }

  // Whether another tab has changed the night since the move. No one sign shows every change.
  fn is_overtaken(last: LastMove) -> Bool {
    // This catches a change that left no stamp, because storage had no room for one or the other
    // tab runs an earlier version. It misses one that has been changed back, and sees nothing while
    // this tab is unsaved, since its diary then doesn't follow other tabs.
    if not save.diary.can_take_back(last.receipt) { return true }

    // This catches a change that has been changed back, and works while this tab is unsaved, but
    // only if the other tab left a stamp.
    if last.stamp != stamp_of(last.night) { return true }

    // This catches what's left for an unsaved tab, which is a change with no stamp.
    save.is_unsaved and not saves_agree_on(last.night, save.text_after_last_try, stored_text())
  }
}

// Each move or undo that's stored gives its night a new random stamp. The stamps are kept out of
// the diary because earlier versions would take a new field for damage.
fn renew_stamp(night: Night) {
  _ = Storage.set(:local, stamp_key(night), "{Random.below(1_000_000_000)}")
}

fn stamp_of(night: Night) -> Text? { Storage.get(:local, stamp_key(night)) }

// It starts with the save's key, so a tab that watches that hears of this too.
fn stamp_key(night: Night) -> Text { "{save_key}.stamp.{night.code()}" }

// Whether two saves have the same card and hints for a night, as they do if it was only visited.
fn saves_agree_on(night: Night, first: Text?, second: Text?) -> Bool {
  first == second or diary_in(first).play_on(night) == diary_in(second).play_on(night)
}

fn diary_in(text: Text?) -> Diary { Diary.salvage(text else "") else Diary {} }
