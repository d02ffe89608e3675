// The chorus of "Daisy Bell" (Harry Dacre, 1892), as a waltz. Pitches are MIDI numbers.

// More of the band joins in as the floor fills.
pub type Band = rhythm | melody | bells

pub data Note { beat: Int, pitch: Int, volume: F64, seconds: F64 }

table Chord | bass: Int | low: Int | high: Int {
  c         | 48        | 60       | 64
  d         | 50        | 60       | 66
  f         | 53        | 57       | 60
  g         | 43        | 59       | 62
  a_minor   | 45        | 60       | 64
}

// Each bar has a chord, and the melody's pitch on each beat, or 0 where the last note rings on.
const bars: List<(Chord, [Int; 3])> = [
  (:c, [79, 0, 0]), (:c, [76, 0, 0]), (:c, [72, 0, 0]), (:c, [67, 0, 0]),
  (:f, [69, 71, 72]), (:f, [69, 0, 72]), (:c, [67, 0, 0]), (:c, [0, 0, 0]),
  (:g, [74, 0, 0]), (:g, [79, 0, 0]), (:c, [76, 0, 0]), (:a_minor, [72, 0, 0]),
  (:d, [69, 71, 72]), (:d, [74, 0, 76]), (:g, [74, 0, 0]), (:g, [0, 0, 76]),
  (:g, [77, 76, 74]), (:g, [79, 0, 76]), (:c, [74, 72, 0]), (:c, [0, 0, 74]),
  (:c, [76, 0, 72]), (:f, [69, 0, 72]), (:c, [69, 67, 0]), (:g, [0, 0, 67]),
  (:c, [72, 0, 76]), (:g, [74, 0, 67]), (:c, [72, 0, 76]), (:g, [74, 76, 77]),
  (:c, [79, 76, 72]), (:g, [74, 0, 67]), (:c, [72, 0, 0]), (:c, [0, 0, 0]),
]

// The tune repeats, so any bar can be asked for.
pub fn notes_in(bar: Int, band: Band) -> List<Note> {
  (chord, melody) = bars[bar.floor_mod(bars.size)]
  var notes: List<Note> = [Note { beat: 0, pitch: chord.bass, volume: 0.14, seconds: 1.0 }]
  for beat in 1..=2 {
    for pitch in [chord.low, chord.high] {
      notes.push(Note { beat, pitch, volume: 0.04, seconds: 0.4 })
    }
  }

  for beat, pitch in melody {
    if pitch == 0 or band == :rhythm { continue }
    notes.push(Note { beat, pitch, volume: 0.12, seconds: 1.8 })
    if band == :bells {
      notes.push(Note { beat, pitch: pitch + 12, volume: 0.04, seconds: 2.2 })
    }
  }

  notes
}

pub fn Note.frequency(self) -> F64 { 440.0 * 2.0.pow(F64(@pitch - 69) / 12.0) }
