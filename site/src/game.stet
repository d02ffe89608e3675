// The night on show, and the things that a player can do to it.
import router
import ./evening { Evening }
import ./floor { Couple }
import ./invitations { party_for }
import ./last_move { undoable_move }
import ./looks { Look, look_of }
import ./night { Night, Occasion, first_night }
import ./party { Guest, true_partner }
import ./presses
import ./save { browser_save }
import ./wording { Move }

pub type Tone = plain | hint | glad | sorry | undo
pub data Remark { text: Text, tone: Tone }

live save =
  browser_save(on.outside_change: read_tonight(), on.caught_up: @last_move.forget_if_stale(@night))

pub live diary = @save.diary
pub live is_unsaved = @save.is_unsaved

pub var night = Night.from_code(router.query("night") else "") else @diary.latest_night()
pub var evening = @diary.evening_of(@night)

// The guests who are being introduced, of whom there are two at most.
pub var chosen: List<Guest> = []
pub var typed = ""

// The answer to the player's last move. It lasts until their next, or another tab's on this night.
var answer: Remark? = none

live last_move = undoable_move(@save)
pub live can_undo = @last_move.exists

pub live floor = @evening.floor
pub live names = @floor.party.names
pub live seating = @floor.party.seating()
pub live looks: List<Look> = @names.map(name => look_of(name, @names.count(other => other < name)))
pub live word = @typed.trim().upper_ascii()
pub live couples = @floor.couples()
pub live is_won = @floor.is_full()
pub live is_stuck = @floor.is_stuck()
pub live first_finish = @diary.record_of(@night).first_finish
pub live next_unfinished = @diary.next_unfinished(@night)
live is_newcomer = @night == first_night and @evening.card.is_empty()
pub live hint_text = @evening.current_hint().map(hint => wording.tell_hint(hint, @floor.party))

// A hint stays up until its couple is dancing, so it takes the place of the usual prompt.
pub live remark = @answer else Remark {
  text: @hint_text else wording.prompt(@chosen.size, @is_newcomer),
  tone: if @hint_text is none { :plain } else { :hint },
}

// The address follows the night, so that it can be sent to a friend, and a reload stays put.
task show_night_in_address {
  restart on @night

  router.replace("?night={@night.code()}")
}

task look_for_damage_at_start { @save.warn_of_any_damage(@night, @evening) }

// The night that's left counts as visited too, since one that was opened by a link isn't saved yet.
pub fn open(next: Night) {
  catch_up()
  write_tonight()
  clear_choice()
  @night = next
  read_tonight()
  write_tonight()
}

pub fn open_occasion(occasion: Occasion) {
  catch_up()
  if occasion != @night.occasion { open(@diary.latest_night_of(occasion)) }
}

pub fn open_next_unfinished() {
  catch_up()
  if @diary.next_unfinished(@night) is some(next) { open(next) }
}

pub fn start_over() {
  tonight = @night
  play(:start_over, it => it = Evening(party_for(tonight)))
  clear_choice()
}

// A third guest takes the second one's place, so that one guest can be tried against each in turn.
pub fn toggle(guest: Guest) {
  @answer = none
  if @chosen.has(guest) {
    @chosen.retain(other => other != guest)
  } else {
    @chosen.truncate(min(@chosen.size, 1))
    @chosen.push(guest)
  }
}

pub fn set_typed(text: Str) {
  @typed = text
  @answer = none
}

pub fn clear_choice() {
  @chosen = []
  set_typed("")
}

// Tries the typed word on the chosen guests, and returns whether they got up to dance.
pub fn introduce() -> Bool {
  [first, second] = copy @chosen else {
    @answer = Remark { text: "Pick two guests first.", tone: :sorry }
    return false
  }

  start_dance(Couple { first, second, word: @word })
}

// Returns false, and tells the player why, if the couple's word won't do.
pub fn start_dance(couple: Couple) -> Bool {
  before = play(:dance(couple), it => it.pair(couple)) catch refusal {
    @answer = Remark { text: wording.explain_refusal(refusal, couple.word, @names), tone: :sorry }
    return false
  }

  clear_choice()
  @answer = Remark { text: wording.announce(couple, before.floor), tone: :glad }
  presses.ignore_repeats()
  true
}

pub fn sit_down(couple: Couple) {
  play(:sit_down(couple), it => if it.is_dancing(couple) { it.part(couple.first) })
  @answer = none
  presses.ignore_repeats()
}

// Takes a further hint if there is one, and picks the guests that it names.
pub fn ask_for_hint() {
  play(:hint, it => it.take_hint())
  given = @evening.current_hint() else return
  clear_choice()
  @chosen.push(given.guest)
  if given.clue != :guest { @chosen.push(true_partner(given.guest)) }
}

pub fn undo() {
  catch_up()
  presses.ignore_repeats()
  move = @last_move.take_back() else {
    @answer = Remark {
      text: "Nothing was taken back: another tab changed this night.",
      tone: :undo,
    }

    return
  }

  read_tonight()
  clear_choice()
  @answer = Remark { text: wording.tell_undo(move, @names), tone: :undo }
}

// Every move is made here, on the evening as other tabs have left it. Returns the evening as it was
// just before the move. If `change` fails, nothing is saved.
fn play<E>(take move: Move, change: pure fn(edit Evening) fails E) -> ignorable Evening fails E {
  catch_up()
  before = copy @evening
  change(edit @evening)
  is_stored = write_tonight()

  // A press that changed nothing isn't a move, so the one before it can still be taken back.
  if @evening.differs_from(before) { @last_move.remember(move, @night, before, is_stored) }
  before
}

// Takes in whatever other tabs have saved, which may replace the evening.
pub fn catch_up() { @save.catch_up() }

fn read_tonight() {
  before = replace(edit @evening, @diary.evening_of(@night))
  if @evening.differs_from(before) { @answer = none }
  @save.warn_of_any_damage(@night, @evening)
  @last_move.forget_if_stale(@night)
}

// Returns whether the browser's save has changed.
fn write_tonight() -> ignorable Bool {
  (tonight, so_far) = (@night, @evening)
  @save.change(it => it.write(tonight, so_far))
}
