// The warning that some saved progress couldn't be read. The save says when it starts and ends.

// It's unseen until the move that found the damage is over, so that only a later move ends it.
type State = off | unseen | seen

var state = State.off

task note_seen {
  run while @state == :unseen

  @state = :seen
}

pub fn warn() { @state = :unseen }

pub fn end_warning() { @state = :off }

pub fn end_warning_if_seen() {
  if @state == :seen { @state = :off }
}

pub view DamageWarning() {
  if @state != :off {
    <p class="alert warning damage" role="alert">
      "Some saved progress couldn't be read, but you can play on."
    </p>
  }
}
