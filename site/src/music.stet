// Plays the tune. It's silent until the player asks for it.
import browser
import icons { Icon }
import ./game
import ./tune { Band, Note, notes_in }

// Three of these make a bar, which is as long as one sway of the dancers.
const beat_seconds = 0.4

// Each bar is scheduled this far ahead, so that a late timer doesn't make the band stumble.
const lead_seconds = 0.25

var audio: AudioContext? = none

live band: Band = if game.is_won {
  :bells
} else if game.couples.is_empty() {
  :rhythm
} else {
  :melody
}

pub view MusicButton() {
  live is_on = @audio is not none

  <button
    class="icon ghost"
    aria-label="Music"
    title="Music"
    aria-pressed={@is_on}
    on.click={await toggle()}
  >
    <Icon name={if @is_on { icons.volume_2 } else { icons.volume_x }}/>
  </button>
}

// Closing the context silences the notes that have already been scheduled.
fn toggle() {
  if @audio.take() is some(context) {
    await context.close()
  } else if window.supports("AudioContext") {
    @audio = AudioContext()
  }
}

task play {
  run while @audio is not none

  context = @audio else return
  var bar = 0, start = 0.0
  loop {
    start = max(start, context.current_time + 0.05)
    for note in notes_in(bar, @band) { schedule(context, note, start) }
    bar += 1
    start += 3.0 * beat_seconds
    seconds_to_wait = start - context.current_time - lead_seconds
    await sleep(Duration.from_ms((seconds_to_wait * 1000.0).to_int_clamped(0, 60_000)))
  }
}

fn schedule(context: AudioContext, note: Note, bar_start: F64) {
  start = bar_start + F64(note.beat) * beat_seconds
  tone = OscillatorNode(context, frequency: note.frequency(), type: :triangle)
  volume = GainNode(context)
  volume.gain.set_value_at_time(0.0, start)
  volume.gain.linear_ramp_to_value_at_time(note.volume, start + 0.01)
  volume.gain.exponential_ramp_to_value_at_time(0.001, start + note.seconds)
  tone.connect(volume)
  volume.connect(context.destination)
  tone.start(start)
  tone.stop(start + note.seconds)
}
