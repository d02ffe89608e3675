// The state of the game, and the things that a player can do to it.
import router
import storage
import ./diary { Diary, Receipt, saves_agree_on }
import ./evening { Evening }
import ./floor { Couple }
import ./invitations { party_for }
import ./looks { Look, look_of }
import ./night { Night, Occasion, first_night }
import ./party { Guest, true_partner }
import ./presses
import ./stamps
import ./wording { Move }

pub type Tone = plain | hint | glad | sorry | undo
pub data Remark { text: Text, tone: Tone }

// A warning is unseen until the move that found the damage is over, so only a later move ends it.
type Warning = off | unseen | seen

data LastMove { move: Move, receipt: Receipt, stamp: Text? }

const save_key = "reunion"

// The slot only reads a sound save, and sets any other aside before it saves over it.
live slot = storage.slot(
  save_key,
  Diary {},
  from_text: Diary.from_sound_text,
  shows_notice: false,
  on.outside_change: take_outside_change(),
)

pub live is_unsaved = @slot.has_failed

// The slot doesn't report another tab's text if it can't read it.
live other_tabs = storage.watch(save_key, on.outside_change: catch_up())
var damaged_text = unreadable_text()

// What the browser held when this tab last saved, or tried to.
var text_left: Text? = none

// After a failed save, the slot has what was salvaged and the moves since.
live salvaged = if @slot.has_failed { none } else { Diary.salvage(try @damaged_text) }
pub live diary = @salvaged else @slot.value

pub var night = Night.from_code(router.query("night") else "") else @diary.latest_night()
pub var evening = @diary.evening_of(@night)

var warning: Warning = if has_damage() { :seen } else { :off }
pub live warns_of_damage = @warning != :off

// The guests who are being introduced, of whom there are two at most.
pub var chosen: List<Guest> = []
pub var typed = ""

// The answer to the player's last move. It lasts until their next, or another tab's on this night.
var answer: Remark? = none

var last_move: LastMove? = none
pub live can_undo = @last_move is not none

pub live floor = @evening.floor
pub live names = @floor.party.names
pub live seating = @floor.party.seating()
pub live looks: List<Look> = @names.map(name => look_of(name, @names.count(other => other < name)))
pub live word = @typed.trim().upper_ascii()
pub live couples = @floor.couples()
pub live is_won = @floor.is_full()
pub live is_stuck = @floor.is_stuck()
pub live first_finish = @diary.record_of(@night).first_finish
pub live next_unfinished = @diary.next_unfinished(@night)
live is_newcomer = @night == first_night and @evening.card.is_empty()
pub live hint_text = @evening.current_hint().map(hint => wording.tell_hint(hint, @floor.party))

// A hint stays up until its couple is dancing, so it takes the place of the usual prompt.
pub live remark = @answer else Remark {
  text: @hint_text else wording.prompt(@chosen.size, @is_newcomer),
  tone: if @hint_text is none { :plain } else { :hint },
}

// The address follows the night, so that it can be sent to a friend, and a reload stays put.
task show_night_in_address {
  restart on @night

  router.replace("?night={@night.code()}")
}

// A move that reverses all that wasn't saved ends the failure without a save. The slot then reports
// another tab's diary, but not if it's damaged.
task catch_up_after_failure {
  run while not @is_unsaved

  catch_up()
}

task note_warning_seen {
  run while @warning == :unseen

  @warning = :seen
}

// The night that's left counts as visited too, since one that was opened by a link isn't saved yet.
pub fn open(next: Night) {
  catch_up()
  write_diary()
  clear_choice()
  if next != @night { @last_move = none }
  @night = next
  read_diary()
  write_diary()
}

pub fn open_occasion(occasion: Occasion) {
  catch_up()
  if occasion != @night.occasion { open(@diary.latest_night_of(occasion)) }
}

pub fn open_next_unfinished() {
  catch_up()
  if @diary.next_unfinished(@night) is some(next) { open(next) }
}

pub fn start_over() {
  catch_up()
  clear_choice()
  before = copy @evening
  @evening = Evening(party_for(@night))
  write_move(:start_over, before)
}

// A third guest takes the second one's place, so that one guest can be tried against each in turn.
pub fn toggle(guest: Guest) {
  @answer = none
  if @chosen.has(guest) {
    @chosen.retain(other => other != guest)
  } else {
    @chosen.truncate(min(@chosen.size, 1))
    @chosen.push(guest)
  }
}

pub fn set_typed(text: Str) {
  @typed = text
  @answer = none
}

pub fn clear_choice() {
  @chosen = []
  set_typed("")
}

// Tries the typed word on the chosen guests, and returns whether they got up to dance.
pub fn introduce() -> Bool {
  [first, second] = copy @chosen else {
    @answer = Remark { text: "Pick two guests first.", tone: :sorry }
    return false
  }

  start_dance(Couple { first, second, word: @word })
}

// Returns false, and tells the player why, if the couple's word won't do.
pub fn start_dance(couple: Couple) -> Bool {
  catch_up()
  announcement = wording.announce(couple, @floor)
  before = copy @evening
  @evening.pair(couple) catch refusal {
    @answer = Remark { text: wording.explain_refusal(refusal, couple.word, @names), tone: :sorry }
    return false
  }

  write_move(:dance(couple), before)
  clear_choice()
  @answer = Remark { text: announcement, tone: :glad }
  presses.ignore_repeats()
  true
}

pub fn sit_down(couple: Couple) {
  catch_up()
  before = copy @evening
  if @evening.is_dancing(couple) { @evening.part(couple.first) }
  write_move(:sit_down(couple), before)
  @answer = none
  presses.ignore_repeats()
}

// Takes a further hint if there is one, and picks the guests that it names.
pub fn ask_for_hint() {
  catch_up()
  before = copy @evening
  @evening.take_hint()
  write_move(:hint, before)
  given = @evening.current_hint() else return
  clear_choice()
  @chosen.push(given.guest)
  if given.clue != :guest { @chosen.push(true_partner(given.guest)) }
}

pub fn undo() {
  catch_up()
  presses.ignore_repeats()
  LastMove { move, receipt, stamp: _ } = @last_move.take() else {
    @answer = Remark {
      text: "Nothing was taken back: another tab changed this night.",
      tone: :undo,
    }

    return
  }

  if change_diary(it => it.take_back(receipt)) { stamps.renew(@night) }
  read_diary()
  clear_choice()
  @answer = Remark { text: wording.tell_undo(move, @names), tone: :undo }
}

// A frozen tab may not be told of other tabs' saves. If there's a newer diary, this runs
// `read_diary`. Call it before any change to the evening: saving would run `read_diary` too, and
// that would take the change off the screen.
pub fn catch_up() {
  @slot.read_again()
  if unreadable_text() != @damaged_text { take_outside_change() }
  if @last_move is some(last) and is_overtaken(last) { @last_move = none }
}

// Whether another tab has changed tonight in a way that the slot doesn't show. After a failed save
// the slot shows nothing of theirs, and there may be no room for their stamp either.
fn is_overtaken(last: LastMove) -> Bool {
  last.stamp != stamps.latest(@night)
    or (@slot.has_failed and not saves_agree_on(@night, @text_left, saved_text()))
}

fn take_outside_change() {
  @damaged_text = unreadable_text()
  @warning = :off
  read_diary()
}

fn read_diary() {
  before = replace(edit @evening, @diary.evening_of(@night))
  if @evening.differs_from(before) { @answer = none }
  if has_damage() { @warning = :unseen }
  if @last_move is some(last) and not @diary.can_take_back(last.receipt) { @last_move = none }
}

// A press that changed nothing isn't a move, so the one before it can still be taken back.
fn write_move(take move: Move, take before: Evening) {
  has_written = write_diary()
  if not @evening.differs_from(before) { return }
  if has_written { stamps.renew(@night) }
  receipt = @diary.receipt_for(@night, before)
  @last_move = LastMove { move, receipt, stamp: stamps.latest(@night) }
}

fn write_diary() -> ignorable Bool {
  (tonight, so_far) = (@night, @evening)
  change_diary(it => it.write(tonight, so_far))
}

// Returns whether the browser's save has changed. It hasn't if saving failed, or if this only
// reversed a move that was never saved.
fn change_diary(change: pure fn(edit Diary)) -> Bool {
  (rescued, text_before) = (@salvaged, saved_text())
  @slot.change(it => {
    if rescued is some(nights) { it = nights }
    change(edit it)
  })

  @damaged_text = unreadable_text()
  if @warning == :seen and not @slot.has_failed { @warning = :off }
  @text_left = saved_text()
  @text_left != text_before
}

fn saved_text() -> Text? { Storage.get(:local, save_key) }

fn unreadable_text() -> Text? {
  if @slot.is_unreadable { saved_text() } else { none }
}

// Only tonight's entry is held against its guests, since choosing every night's would take seconds.
fn has_damage() -> Bool {
  @damaged_text is not none or @diary.has_more_than(@night, @evening)
}
