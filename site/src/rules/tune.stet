// A tune in the manner of a halling, written for this page. It has the raised fourth that's common
// in music for the Hardanger fiddle.
import ./beat

// Each word is a beat, of four sixteenths. A hex digit is a step of the scale, where 1 is the
// keynote and 8 is its octave, and a dash holds the note before it.
const score = """
  5-88 a-98 9-75 6-5- 5-88 a-9a c-ba 9---
  5-88 a-98 9-75 6-54 3-53 4-24 1-1- 1---
  5-88 a-98 9-75 6-5- 5-88 a-9a c-ba 9---
  5-88 a-98 9-75 6-54 3-53 4-24 1-1- 8---
  c-cb a-cb a98a 9-5- c-cb a-cb a989 8---
  8-a8 7-97 6-86 5-45 3-53 4-24 1-1- 8-5-
  """

const steps = score.replace(" ", "").replace("\n", "")
const step_time = beat.length / 4

const keynote_hertz = 293.66
const scale_semitones = [0, 2, 4, 6, 7, 9, 11]

// The times are in milliseconds, on the dance's clock.
pub data Note { start: Int, length: Int, degree: Int }

// The notes that start at `from` or later, and before `to`. The tune repeats for ever.
pub fn notes_between(from: Int, to: Int) -> List<Note> {
  require from >= 0

  var notes = List<Note>()
  for step in from.ceil_div(step_time)..to.ceil_div(step_time) {
    degree = steps[step % steps.size].to_digit(16) else continue
    var held = 1
    while steps[(step + held) % steps.size] == '-' { held += 1 }
    notes.push(Note { start: step * step_time, length: held * step_time, degree })
  }

  notes
}

pub fn hertz(degree: Int) -> F64 {
  semitones = 12 * (degree - 1).floor_div(7) + scale_semitones[(degree - 1).floor_mod(7)]
  keynote_hertz * (F64(semitones) / 12.0).exp2()
}
