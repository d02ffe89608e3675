// The state of the game, and the things that a player can do to it.
import router
import storage
import ./diary { Diary }
import ./evening { Evening }
import ./floor { Couple }
import ./invitations { party_for }
import ./looks { Look, look_of }
import ./night { Night, Occasion, first_night }
import ./party { Guest, true_partner }
import ./presses
import ./wording

pub type Tone = plain | hint | glad | sorry
pub data Remark { text: Text, tone: Tone }

// A warning is unseen until the move that found the damage is over, so only a later move ends it.
type Warning = off | unseen | seen

const save_key = "reunion"

// The slot only reads a sound save, and sets any other aside before it saves over it.
live slot = storage.slot(
  save_key,
  Diary {},
  from_text: Diary.from_sound_text,
  on.outside_change: take_outside_change(),
)

// The slot doesn't report another tab's text if it can't read it.
live other_tabs = storage.watch(save_key, on.outside_change: catch_up())
var damaged_text = unreadable_text()

// After a failed save, the slot has what was salvaged and the moves since.
live salvaged = if @slot.has_failed { none } else { Diary.salvage(try @damaged_text) }
pub live diary = @salvaged else @slot.value

pub var night = Night.from_code(router.query("night") else "") else @diary.latest_night()
pub var evening = @diary.evening_of(@night)

var warning: Warning = if has_damage() { :seen } else { :off }
pub live warns_of_damage = @warning != :off

// The guests who are being introduced, of whom there are two at most.
pub var chosen: List<Guest> = []
pub var typed = ""

// The answer to the player's last move. It lasts until their next.
var answer: Remark? = none

pub live floor = @evening.floor
pub live names = @floor.party.names
pub live seating = @floor.party.seating()
pub live looks: List<Look> = @names.map(name => look_of(name, @names.count(other => other < name)))
pub live word = @typed.trim().upper_ascii()
pub live couples = @floor.couples()
pub live is_won = @floor.is_full()
pub live is_stuck = @floor.is_stuck()
pub live first_finish = @diary.record_of(@night).first_finish
pub live next_unfinished = @diary.next_unfinished(@night)
live is_newcomer = @night == first_night and @evening.card.is_empty()
live hint = @evening.current_hint()

// A hint stays up until its couple is dancing, so it takes the place of the usual prompt.
pub live remark = @answer else Remark {
  text: if @hint is some(hint) {
    wording.tell_hint(hint, @floor.party)
  } else {
    wording.prompt(@chosen.size, @is_newcomer)
  },
  tone: if @hint is none { :plain } else { :hint },
}

// The address follows the night, so that it can be sent to a friend, and a reload stays put.
task show_night_in_address {
  restart on @night

  router.replace("?night={@night.code()}")
}

task note_warning_seen {
  run while @warning == :unseen

  @warning = :seen
}

// The night that's left counts as visited too, since one that was opened by a link isn't saved yet.
pub fn open(next: Night) {
  catch_up()
  write_diary()
  clear_choice()
  @night = next
  read_diary()
  write_diary()
}

pub fn open_occasion(occasion: Occasion) {
  catch_up()
  if occasion != @night.occasion { open(@diary.latest_night_of(occasion)) }
}

pub fn open_next_unfinished() {
  catch_up()
  if @diary.next_unfinished(@night) is some(next) { open(next) }
}

pub fn start_over() {
  catch_up()
  clear_choice()
  @evening = Evening(party_for(@night))
  write_diary()
}

// A third guest takes the second one's place, so that one guest can be tried against each in turn.
pub fn toggle(guest: Guest) {
  @answer = none
  if @chosen.has(guest) {
    @chosen.retain(other => other != guest)
  } else {
    @chosen.truncate(min(@chosen.size, 1))
    @chosen.push(guest)
  }
}

pub fn set_typed(text: Str) {
  @typed = text
  @answer = none
}

pub fn clear_choice() {
  @chosen = []
  set_typed("")
}

// Tries the typed word on the chosen guests, and returns whether they got up to dance.
pub fn introduce() -> Bool {
  [first, second] = copy @chosen else {
    @answer = Remark { text: "Pick two guests first.", tone: :sorry }
    return false
  }

  start_dance(Couple { first, second, word: @word })
}

// Returns false, and tells the player why, if the couple's word won't do.
pub fn start_dance(couple: Couple) -> Bool {
  catch_up()
  announcement = wording.announce(couple, @floor)
  @evening.pair(couple) catch refusal {
    @answer = Remark { text: wording.explain_refusal(refusal, couple.word, @names), tone: :sorry }
    return false
  }

  write_diary()
  clear_choice()
  @answer = Remark { text: announcement, tone: :glad }
  presses.ignore_repeats()
  true
}

pub fn sit_down(couple: Couple) {
  catch_up()
  if @evening.is_dancing(couple) { @evening.part(couple.first) }
  write_diary()
  @answer = none
}

// Takes a further hint if there is one, and picks the guests that it names.
pub fn ask_for_hint() {
  catch_up()
  @evening.take_hint()
  write_diary()
  given = @evening.current_hint() else return
  clear_choice()
  @chosen.push(given.guest)
  if given.clue != :guest { @chosen.push(true_partner(given.guest)) }
}

// A frozen tab may not be told of other tabs' saves. If there's a newer diary, this runs
// `read_diary`. Call it before any change to the evening: saving would run `read_diary` too, and
// that would take the change off the screen.
pub fn catch_up() {
  @slot.read_again()
  if unreadable_text() != @damaged_text { take_outside_change() }
}

fn take_outside_change() {
  @damaged_text = unreadable_text()
  @warning = :off
  read_diary()
}

fn read_diary() {
  @evening = @diary.evening_of(@night)
  @answer = none
  if has_damage() { @warning = :unseen }
}

fn write_diary() {
  (tonight, so_far, rescued) = (@night, @evening, @salvaged)
  @slot.change(it => {
    if rescued is some(nights) { it = nights }
    it.write(tonight, so_far)
  })

  @damaged_text = unreadable_text()
  if @warning == :seen and not @slot.has_failed { @warning = :off }
}

fn unreadable_text() -> Text? {
  if @slot.is_unreadable { Storage.get(:local, save_key) } else { none }
}

// Only tonight's entry is held against its guests, since choosing every night's would take seconds.
fn has_damage() -> Bool {
  @damaged_text is not none or @diary.has_more_than(@night, @evening)
}
