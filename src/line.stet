// The shared bass line, and who has captured which stretch of it.
part transposition

import ./music { Chord, Interval, Pitch }
import ./stretch { Job, Stretch }

pub const min_beats = 3  // in a capture's stretch

// A player's place in the order of turns.
pub type Seat = Size

// A lead-in is the beat just before the stretch. It belongs to the capture, so it isn't free.
pub data Capture { span: Stretch, chord: Chord, owner: Seat, has_lead_in: Bool }

// The stretch, and the lead-in if there is one.
pub fn Capture.extent(self) -> Stretch {
  claim result.start == @first_beat() and result.end == @span.end

  Stretch { start: if @has_lead_in { @span.start - 1 } else { @span.start }, end: @span.end }
}

pub spec fn Capture.first_beat(self) -> Int {
  @span.start - if @has_lead_in { 1 } else { 0 }
}

// What came of laying a chord.
pub data Laid { capture: Capture, stolen: Capture? }

pub type Line { pub readonly notes: List<Pitch> = [], pub readonly captures: List<Capture> = [] }
  // A captured stretch begins on a chord note, and its outside notes move by step to chord notes.
  claim every capture in @captures { stretch.is_explained(@notes, capture.span, capture.chord) }
  // A lead-in moves by step to the first note of its capture's stretch.
  claim every capture in @captures {
    if capture.has_lead_in { is_stepped_into(@notes, capture.span.start) }
  }
  // Each capture ends before the later ones or their lead-ins, so a beat belongs to one at most.
  claim is_in_order(@captures)

spec fn is_stepped_into(notes: [Pitch], beat: Int) -> Bool {
  0 < beat < notes.size and music.is_step(notes[beat - 1], notes[beat])
}

spec fn is_in_order(captures: [Capture]) -> Bool {
  every later in 0..captures.size {
    every earlier in 0..later { captures[earlier].span.end <= captures[later].first_beat() }
  }
}

pub fn Line.new() -> Line { Line {} }

pub fn Line.add_note(edit self, note: Pitch) {
  claim @notes == old @notes + [note] and @captures == old @captures

  @notes.push(note)
}

pub fn Line.with_note(self, note: Pitch) -> Line {
  claim result.notes == @notes + [note] and result.captures == @captures

  var next = copy self
  next.add_note(note)
  next
}

fn overlaps(a: Stretch, b: Stretch) -> Bool { a.start < b.end and b.start < a.end }

fn covers(outer: Stretch, inner: Stretch) -> Bool {
  outer.start <= inner.start and inner.end <= outer.end
}

pub fn Line.chords(self) -> List<Chord> { @captures.map(held => held.chord) }

// The sequence as it would be with this chord in the place of one capture's.
fn Line.chords_with(self, place: Size, chord: Chord) -> List<Chord> {
  var changed = @chords()
  changed[place] = chord
  changed
}

fn Line.is_smoother(self, place: Size, chord: Chord) -> Bool {
  claim result == @moves_less_with(place, chord)

  music.total_motion(@chords_with(place, chord)) < music.total_motion(@chords())
}

// The place of the first capture that shares a beat with the stretch.
fn Line.place_under(self, span: Stretch) -> Size? {
  @captures.find_where(held => overlaps(held.extent(), span))
}

// The total motion over all the changes goes down, with this chord in the place of one capture's.
spec fn Line.moves_less_with(self, place: Int, chord: Chord) -> Bool {
  sequence = @captures.map(held => held.chord)
  0 <= place < sequence.size
    and music.motion_before(sequence.with_item_at(place, chord), sequence.size)
      < music.motion_before(sequence, sequence.size)
}

// The rule as README.md gives it: an explained stretch of three beats or more is either all free,
// or takes in the whole stretch of just one capture, which is a rival's, with a smoother chord.
pub spec fn Line.is_open_to(self, span: Stretch, chord: Chord, seat: Seat) -> Bool {
  span.end - span.start >= 3
    and stretch.is_explained(@notes, span, chord)
    and every place, held in @captures {
      held.span.end <= span.start
        or span.end <= held.first_beat()
        or (held.owner != seat
          and span.start <= held.span.start
          and held.span.end <= span.end
          and @moves_less_with(place, chord)
          and every elsewhere, other in @captures {
            elsewhere == place or other.span.end <= span.start or span.end <= other.first_beat()
          })
    }
}

// The stretch is open to the chord, and no other that is ends later, or as late but goes further
// back.
pub spec fn Line.is_latest_open(self, span: Stretch, chord: Chord, seat: Seat) -> Bool {
  @is_open_to(span, chord, seat) and every other: Stretch {
    if @is_open_to(other, chord, seat) {
      other.end < span.end or (other.end == span.end and other.start >= span.start)
    }
  }
}

pub spec fn Line.is_closed_to(self, chord: Chord, seat: Seat) -> Bool {
  every span: Stretch { not @is_open_to(span, chord, seat) }
}

fn Line.can_capture(self, span: Stretch, chord: Chord, seat: Seat) -> Bool {
  claim result == @is_open_to(span, chord, seat)

  if span.end - span.start < min_beats or not stretch.explains(@notes, span, chord) { return false }
  place = @place_under(span) else return true
  if @captures.get(place + 1) is some(next) and overlaps(next.extent(), span) { return false }
  held = @captures[place]
  held.owner != seat and covers(span, held.span) and @is_smoother(place, chord)
}

// Of the stretches that the chord can capture, returns the longest of those that end latest.
pub fn Line.target(self, chord: Chord, seat: Seat) -> Stretch? {
  claim if result is some(span) {
    @is_latest_open(span, chord, seat)
  } else {
    @is_closed_to(chord, seat)
  }

  for end in reverse 0..@notes.size + 1 {
    for start in 0..end - min_beats + 1 {
      if @can_capture(Stretch { start, end }, chord, seat) { return Stretch { start, end } }
    }
  }

  none
}

// The beat before the stretch steps into it, and no capture has that beat, unless it's the stolen
// one.
spec fn Line.has_lead_in_for(self, span: Stretch, stolen: Capture?) -> Bool {
  is_stepped_into(@notes, span.start) and every held in @captures {
    held == stolen or not (held.first_beat() <= span.start - 1 < held.span.end)
  }
}

// The capture that a chord makes of its target. Only a stretch can hold the beat before that, since
// a lead-in there would belong to the capture that's being stolen.
fn Line.capture_of(self, span: Stretch, chord: Chord, owner: Seat) -> Capture {
  has_lead_in = span.start > 0
    and music.is_step(@notes[span.start - 1], @notes[span.start])
    and not @captures.any(held => held.span.end == span.start)
  Capture { span, chord, owner, has_lead_in }
}

// The seat's chord has taken the latest stretch that was open to it, with any lead-in. The only
// other change is that a capture that had a beat there is gone, and is reported as stolen.
pub spec fn is_outcome(laid: Laid, before: Line, after: Line, chord: Chord, seat: Seat) -> Bool {
  span = laid.capture.span
  laid.capture == Capture {
    span,
    chord,
    owner: seat,
    has_lead_in: before.has_lead_in_for(span, laid.stolen),
  }
    and before.is_latest_open(span, chord, seat)
    and after.notes == before.notes
    and after.captures.has(laid.capture)
    and after.captures.size == before.captures.size + if laid.stolen is none { 1 } else { 0 }
    and (every held in after.captures { held == laid.capture or before.captures.has(held) })
    and (every held in before.captures { after.captures.has(held) == (laid.stolen != held) })
    and if laid.stolen is some(lost) { before.captures.has(lost) }
}

// What would come of laying a chord.
pub fn Line.foresee(self, chord: Chord, owner: Seat) -> Laid? {
  claim (result is none) == @is_closed_to(chord, owner)

  span = try @target(chord, owner)
  capture = @capture_of(span, chord, owner)
  place = @place_under(span) else return Laid { capture, stolen: none }
  Laid { capture, stolen: @captures[place] }
}

// Lays a chord on its target. If it has none, nothing changes.
pub fn Line.lay(edit self, chord: Chord, owner: Seat) -> Laid? {
  claim @notes == old @notes
  claim result == (old self).foresee(chord, owner)
  claim if result is some(laid) {
    is_outcome(laid, old self, self, chord, owner)
  } else {
    (old self).is_closed_to(chord, owner) and @captures == old @captures
  }

  // No capture is lost except the one that's reported as stolen.
  claim every held in old @captures { @captures.has(held) or result?.stolen == held }

  // That one was a rival's, the thief explains all of it, and the tune has become smoother.
  claim if result is some(laid) and laid.stolen is some(lost) {
    lost.owner != owner
      and laid.capture.span.start <= lost.span.start
      and lost.span.end <= laid.capture.span.end
      and music.total_motion(@chords()) < music.total_motion((old self).chords())
  }

  laid = try @foresee(chord, owner)
  place = @captures.find_where(held => held.span.end > laid.capture.span.start) else @captures.size

  // In a steal, the first capture that doesn't end before the stretch is the stolen one.
  prove if laid.stolen is not none { @place_under(laid.capture.span) == place }
  if laid.stolen is none {
    @captures.insert(place, laid.capture)
  } else {
    @captures[place] = laid.capture
  }

  laid
}

// A note of the chord is never passed off as its lead-in, for an outside note's points.
pub proof fn lead_in_is_outside(before: Line, span: Stretch, chord: Chord, seat: Seat) {
  require before.is_latest_open(span, chord, seat)
  require before.capture_of(span, chord, seat).has_lead_in

  claim not chord.has(before.notes[span.start - 1])

  // Otherwise the stretch would have gone a beat further back.
  longer = Stretch { start: span.start - 1, end: span.end }
  prove if chord.has(before.notes[longer.start]) { before.is_open_to(longer, chord, seat) }
}

// The job of the note on a beat of the capture's extent.
pub fn Line.job(self, capture: Capture, beat: Size) -> Job {
  if beat < capture.span.start { :lead_in } else { stretch.job(@notes, beat, capture.chord) }
}

// A lead-in adds two points to those of the stretch.
pub spec fn Line.worth(self, capture: Capture) -> Int {
  stretch.worth(@notes, capture.span, capture.chord) + if capture.has_lead_in { 2 } else { 0 }
}

pub fn Line.points(self, capture: Capture) -> Int {
  claim result == @worth(capture)

  points = stretch.points(@notes, capture.span, capture.chord)
  if capture.has_lead_in { points + Job.lead_in.points } else { points }
}

// The worth of each capture that the seat holds now. One that was stolen counts for nothing.
pub spec fn Line.total(self, seat: Int) -> Int {
  @captures.sum(held => if held.owner == seat { @worth(held) } else { 0 })
}

pub fn Line.score(self, seat: Seat) -> Int {
  claim result == @total(seat)

  @captures.filter(held => held.owner == seat).sum(held => @points(held))
}
