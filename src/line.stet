// The shared bass line, and who has captured which stretch of it.
import ./music { Chord, Pitch }
import ./stretch { Stretch }

pub const min_beats = 3  // in a capture

// A player's place in the order of turns.
pub type Seat = Size

pub data Capture { span: Stretch, chord: Chord, owner: Seat }

pub type Line { pub readonly notes: List<Pitch> = [], pub readonly captures: List<Capture> = [] }
  // A captured stretch begins on a chord note, and its outside notes move by step to chord notes.
  claim every capture in @captures { stretch.is_explained(@notes, capture.span, capture.chord) }
  // Each capture ends before the later ones begin, so a beat belongs to one at most.
  claim is_in_order(@captures)

spec fn is_in_order(captures: [Capture]) -> Bool {
  every later in 0..captures.size {
    every earlier in 0..later { captures[earlier].span.end <= captures[later].span.start }
  }
}

pub fn Line.new() -> Line { Line {} }

pub fn Line.add_note(edit self, note: Pitch) {
  claim @notes == old @notes + [note] and @captures == old @captures

  @notes.push(note)
}

fn overlaps(a: Stretch, b: Stretch) -> Bool { a.start < b.end and b.start < a.end }

fn Line.can_capture(self, span: Stretch, chord: Chord) -> Bool {
  span.end - span.start >= min_beats
    and stretch.explains(@notes, span, chord)
    and @captures.all(held => not overlaps(held.span, span))
}

// Of the stretches that the chord can capture, returns the longest of those that end latest.
pub fn Line.target(self, chord: Chord) -> Stretch? {
  claim if result is some(span) { @can_capture(span, chord) }
  claim every other: Stretch {
    if @can_capture(other, chord) {
      result is some(span)
        and (other.end < span.end or (other.end == span.end and other.start >= span.start))
    }
  }

  for end in reverse 0..@notes.size + 1 {
    for start in 0..end {
      if @can_capture(Stretch { start, end }, chord) { return Stretch { start, end } }
    }
  }

  none
}

// Lays a chord on its target. If it has none, nothing changes.
pub fn Line.lay(edit self, chord: Chord, owner: Seat) -> Capture? {
  claim @notes == old @notes

  span = try @target(chord)
  capture = Capture { span, chord, owner }
  earlier = @captures.filter(held => held.span.end <= span.start)
  later = @captures.filter(held => held.span.start >= span.end)
  @captures = earlier + [capture] + later
  capture
}

pub fn Line.points(self, capture: Capture) -> Int {
  stretch.points(@notes, capture.span, capture.chord)
}

pub fn Line.score(self, seat: Seat) -> Int {
  @captures.filter(held => held.owner == seat).sum(held => @points(held))
}
