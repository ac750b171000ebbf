// Notes and chords, and the distances between them. Octaves play no part in the game.

// Semitones above C.
pub type Pitch = Int where 0 <= it < 12

// Semitones upward, within an octave.
pub type Interval = Int where 0 <= it < 12

// Each column is an interval above the root. The rows are in the order that breaks a tie between
// two best moves.
pub table Quality | third: Interval | fifth: Interval | seventh: Interval {
  major           | 4               | 7               | 11
  dominant        | 4               | 7               | 10
  minor           | 3               | 7               | 10
  half_diminished | 3               | 6               | 10
}

pub data Chord { root: Pitch, quality: Quality }

pub fn shift(pitch: Pitch, amount: Interval) -> Pitch {
  claim result == (pitch + amount) % 12

  if pitch + amount < 12 { pitch + amount } else { pitch + amount - 12 }
}

pub fn interval(from: Pitch, to: Pitch) -> Interval {
  claim shift(from, result) == to

  if from <= to { to - from } else { to - from + 12 }
}

// Semitones between two pitches, by the shorter way.
pub fn distance(a: Pitch, b: Pitch) -> Int {
  claim result == min((a - b).abs(), 12 - (a - b).abs())

  min(interval(a, b), interval(b, a))
}

// A step is a semitone or a whole tone, up or down.
pub fn is_step(from: Pitch, to: Pitch) -> Bool {
  claim result
    == (to == shift(from, 1)
      or to == shift(from, 2)
      or from == shift(to, 1)
      or from == shift(to, 2))

  1 <= distance(from, to) <= 2
}

pub fn Chord.shifted(self, amount: Interval) -> Chord {
  Chord { root: shift(@root, amount), quality: @quality }
}

// The root, third, fifth and seventh.
pub fn Chord.notes(self) -> [Pitch; 4] {
  // A chord is a stack of major and minor thirds, of 4 and 3 semitones.
  claim result[0] == @root
  claim match @quality {
    :major => is_stack(result, 4, 3, 4)
    :dominant => is_stack(result, 4, 3, 3)
    :minor => is_stack(result, 3, 4, 3)
    :half_diminished => is_stack(result, 3, 3, 4)
  }

  [
    @root,
    shift(@root, @quality.third),
    shift(@root, @quality.fifth),
    shift(@root, @quality.seventh),
  ]
}

spec fn is_stack(notes: [Pitch; 4], low: Int, middle: Int, high: Int) -> Bool {
  notes[1] == (notes[0] + low) % 12
    and notes[2] == (notes[1] + middle) % 12
    and notes[3] == (notes[2] + high) % 12
}

pub fn Chord.has(self, pitch: Pitch) -> Bool {
  claim result == @notes().has(pitch)

  above = interval(@root, pitch)
  above == 0 or above == @quality.third or above == @quality.fifth or above == @quality.seventh
}

// The fewest semitones that four voices move in all, to get from one chord to the other. Voices
// gain nothing by crossing, so only the four inversions of `to` are tried.
pub fn motion(from: Chord, to: Chord) -> Int {
  claim 0 <= result <= 24

  voices = from.notes()
  [root, third, fifth, seventh] = to.notes()
  min(
    min(moves(voices, [root, third, fifth, seventh]), moves(voices, [third, fifth, seventh, root])),
    min(moves(voices, [fifth, seventh, root, third]), moves(voices, [seventh, root, third, fifth])),
  )
}

fn moves(from: [Pitch; 4], to: [Pitch; 4]) -> Int {
  distance(from[0], to[0])
    + distance(from[1], to[1])
    + distance(from[2], to[2])
    + distance(from[3], to[3])
}

// The less that a sequence of chords moves, the smoother it is.
pub fn total_motion(chords: [Chord]) -> Int {
  claim result == motion_before(chords, chords.size)

  var total = 0
  for at in 0..chords.size {
    if at > 0 { total += motion(chords[at - 1], chords[at]) }
  }

  total
}

pub spec fn motion_before(chords: [Chord], end: Int) -> Int {
  if not (2 <= end <= chords.size) { return 0 }
  motion_before(chords, end - 1) + motion(chords[end - 2], chords[end - 1])
}
