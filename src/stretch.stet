// What it takes for a chord to explain a stretch of notes, each note's job there, and the score.
import ./music { Chord, Pitch }

// The beats from `start` up to `end`, without `end`. They're counted from 0.
pub data Stretch { start: Size, end: Size }

pub fn Stretch.has(self, beat: Size) -> Bool { @start <= beat < @end }

pub table Job | points: Int {
  root        | 1
  third       | 1
  fifth       | 1
  seventh     | 1
  passing     | 2  // stepped into and out of, in one direction
  neighbor    | 2  // a step away from a chord note, and back to it
  approach    | 2  // any other way into a note that steps to a chord note
  lead_in     | 2  // the note that steps into a stretch, from the beat before it
}

const root_bonus = 1  // for a stretch that begins on its chord's root

// The rule in SPEC.md's words: the stretch begins on a chord note, and every outside note in it
// moves by step to a chord note.
pub spec fn is_explained(notes: [Pitch], stretch: Stretch, chord: Chord) -> Bool {
  stretch.start < stretch.end <= notes.size
    and chord.has(notes[stretch.start])
    and every beat in stretch.start..stretch.end {
      if not chord.has(notes[beat]) {
        beat + 1 < stretch.end
          and music.is_step(notes[beat], notes[beat + 1])
          and chord.has(notes[beat + 1])
      }
    }
}

pub fn explains(notes: [Pitch], stretch: Stretch, chord: Chord) -> Bool {
  claim result == is_explained(notes, stretch, chord)

  Stretch { start, end } = stretch
  if not (start < end <= notes.size) { return false }
  if not (chord.has(notes[start]) and chord.has(notes[end - 1])) { return false }
  for beat in start..end - 1 {
    resolves = chord.has(notes[beat + 1]) and music.is_step(notes[beat], notes[beat + 1])
    if not (chord.has(notes[beat]) or resolves) { return false }
  }

  true
}

// What each job's name means for a note in a stretch, as README.md gives it.
pub spec fn describes(name: Job, notes: [Pitch], beat: Int, chord: Chord) -> Bool {
  note = notes.get(beat) else return false
  is_outside = not chord.has(note)
  match name {
    :root => note == chord.notes()[0]
    :third => note == chord.notes()[1]
    :fifth => note == chord.notes()[2]
    :seventh => note == chord.notes()[3]
    :passing => is_outside and is_passed_through(notes, beat)
    :neighbor => is_outside and is_stepped_to_and_back(notes, beat)
    :approach =>
      is_outside and not is_passed_through(notes, beat) and not is_stepped_to_and_back(notes, beat)
    :lead_in => false  // It's never inside a stretch.
  }
}

spec fn steps_up(from: Pitch, to: Pitch) -> Bool { to == (from + 1) % 12 or to == (from + 2) % 12 }

spec fn is_passed_through(notes: [Pitch], beat: Int) -> Bool {
  0 < beat < notes.size - 1
    and ((steps_up(notes[beat - 1], notes[beat]) and steps_up(notes[beat], notes[beat + 1]))
      or (steps_up(notes[beat + 1], notes[beat]) and steps_up(notes[beat], notes[beat - 1])))
}

spec fn is_stepped_to_and_back(notes: [Pitch], beat: Int) -> Bool {
  0 < beat < notes.size - 1
    and music.is_step(notes[beat - 1], notes[beat])
    and notes[beat + 1] == notes[beat - 1]
}

// The job of a note in a stretch that the chord explains, where an outside note is never at an end.
pub fn job(notes: [Pitch], beat: Size, chord: Chord) -> Job {
  require beat < notes.size, chord.has(notes[beat]) or 0 < beat < notes.size - 1

  claim never panics
  claim every span: Stretch {
    if is_explained(notes, span, chord) and span.start <= beat < span.end {
      describes(result, notes, beat, chord)
    }
  }

  note = notes[beat]
  above = music.interval(chord.root, note)
  if above == 0 { return :root }
  if above == chord.quality.third { return :third }
  if above == chord.quality.fifth { return :fifth }
  if above == chord.quality.seventh { return :seventh }

  before = notes[beat - 1]
  after = notes[beat + 1]
  if before == after { return :neighbor }
  keeps_direction = is_rise(before, note) == is_rise(note, after)
  if music.is_step(before, note) and keeps_direction { :passing } else { :approach }
}

fn is_rise(from: Pitch, to: Pitch) -> Bool { music.interval(from, to) < 6 }

pub fn points(notes: [Pitch], stretch: Stretch, chord: Chord) -> Int {
  require explains(notes, stretch, chord)

  claim result == worth(notes, stretch, chord) and result > 0

  var total = 0
  for beat in stretch.start..stretch.end { total += job(notes, beat, chord).points }

  if notes[stretch.start] == chord.root { total + root_bonus } else { total }
}

// A chord note is worth one point and an outside note two, and beginning on the root adds one.
pub spec fn worth(notes: [Pitch], stretch: Stretch, chord: Chord) -> Int {
  points_between(notes, stretch.start, stretch.end, chord)
    + if notes.get(stretch.start) == chord.root { 1 } else { 0 }
}

pub spec fn points_between(notes: [Pitch], start: Int, end: Int, chord: Chord) -> Int {
  if not (0 <= start < end <= notes.size) { return 0 }
  points_between(notes, start, end - 1, chord) + if chord.has(notes[end - 1]) { 1 } else { 2 }
}
