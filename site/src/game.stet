// The state of the game, and the things that a player can do to it.
import ./floor { Floor }
import ./invitations { party_for }
import ./looks { Look, look_of }
import ./night { first_night }
import ./party { Guest }
import ./wording

pub type Tone = plain | glad | sorry
pub data Remark { text: Text, tone: Tone }

pub var floor = Floor(party_for(first_night))

// The guests who are being introduced, of whom there are two at most.
pub var chosen: List<Guest> = []
pub var typed = ""

// The answer to the player's last move. It lasts until their next.
var answer: Remark? = none

pub live names = @floor.party.names
pub live seating = @floor.party.seating()
pub live looks: List<Look> = @names.map(name => look_of(name, @names.count(other => other < name)))
pub live word = @typed.trim().upper_ascii()
pub live couples = @floor.couples()
pub live is_stuck = @floor.is_stuck()
pub live remark = @answer else Remark { text: wording.prompt(@chosen.size), tone: :plain }

// A third guest takes the second one's place, so that one guest can be tried against each in turn.
pub fn toggle(guest: Guest) {
  @answer = none
  if @chosen.has(guest) {
    @chosen.retain(other => other != guest)
  } else {
    @chosen.truncate(min(@chosen.size, 1))
    @chosen.push(guest)
  }
}

pub fn set_typed(text: Str) {
  @typed = text
  @answer = none
}

pub fn clear_choice() {
  @chosen = []
  set_typed("")
}

// Tries the typed word on the chosen guests, and returns whether they got up to dance.
pub fn introduce() -> Bool {
  [first, second] = copy @chosen else {
    @answer = Remark { text: "Pick two guests first.", tone: :sorry }
    return false
  }

  offered = copy @word
  @floor.pair(first, second, offered) catch refusal {
    @answer = Remark { text: wording.explain_refusal(refusal, offered, @names), tone: :sorry }
    return false
  }

  clear_choice()
  @answer = Remark { text: "{@names[first]} and {@names[second]} were both {offered} once.", tone: :glad }
  true
}
