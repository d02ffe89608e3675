// The diary in the browser's storage, which all tabs share. `diary` is the only copy that the rest
// of the page reads, and where it comes from depends on how things stand.
//
// - The save is sound. The slot has it, and follows other tabs' saves.
// - The save is damaged. The slot won't read it, so the diary is what can be salvaged from
//   `damaged_text`. If that can't be parsed at all, the diary is whatever the slot had before.
// - This tab's last save failed, damaged or not. The slot has the diary with the unsaved moves in
//   it, and stops following other tabs.
import storage
import ./damage
import ./diary { Diary }
import ./evening { Evening }
import ./night { Night }

pub const save_key = "reunion"

// What's in the browser at this moment, whether or not this tab has read it.
pub fn stored_text() -> Text? { Storage.get(:local, save_key) }

// `on.outside_change` runs when `diary` has been replaced by one that this tab didn't write.
// `on.caught_up` runs after each look at the browser's storage, whatever was found.
pub helper browser_save(on.outside_change, on.caught_up) {
  // The slot sets a damaged save aside before it saves over it.
  live slot = storage.slot(
    save_key,
    Diary {},
    from_text: Diary.from_sound_text,
    shows_notice: false,
    on.outside_change: take_outside_change(),
  )

  // The slot doesn't report another tab's text if it can't read it.
  live other_tabs = storage.watch(save_key, on.outside_change: catch_up())

  var damaged_text = unreadable_text()

  // What was in the browser just after this tab last saved, or tried to.
  pub var text_after_last_try: Text? = none

  pub live is_unsaved = @slot.has_failed
  live salvaged = if @is_unsaved { none } else { Diary.salvage(try @damaged_text) }
  pub live diary = @salvaged else @slot.value

  // A move that reverses all that wasn't saved ends the failure without a save. The slot then
  // reports another tab's diary, but not if it's damaged.
  task catch_up_after_failure {
    run while not @is_unsaved

    catch_up()
  }

  // A frozen tab may not be told of other tabs' saves, so this looks for itself.
  pub fn catch_up() {
    @slot.read_again()
    if unreadable_text() != @damaged_text { take_outside_change() }
    on.caught_up()
  }

  // Returns whether the browser's save has changed. It hasn't if saving failed, or if this only
  // reversed a move that was never saved.
  pub fn change(make_change: pure fn(edit Diary)) -> Bool {
    (rescued, text_before) = (@salvaged, stored_text())
    @slot.change(it => {
      if rescued is some(nights) { it = nights }
      make_change(edit it)
    })

    @damaged_text = unreadable_text()
    @text_after_last_try = stored_text()
    if not @is_unsaved { damage.end_warning_if_seen() }
    @text_after_last_try != text_before
  }

  // `evening` has just been read from the diary. Only its night's entry is held against its guests,
  // since choosing every night's would take seconds.
  pub fn warn_of_any_damage(night: Night, evening: Evening) {
    if @damaged_text is not none or @diary.has_more_than(night, evening) { damage.warn() }
  }

  fn take_outside_change() {
    @damaged_text = unreadable_text()
    damage.end_warning()
    on.outside_change()
  }

  fn unreadable_text() -> Text? {
    if @slot.is_unreadable { stored_text() } else { none }
  }
}
