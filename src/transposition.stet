// The proof that shifting all notes and chords into another key changes no verdict.
part of line

pub spec fn are_notes_shifted(from: [Pitch], to: [Pitch], amount: Interval) -> Bool {
  from.size == to.size
    and every beat in 0..from.size { to[beat] == music.shift(from[beat], amount) }
}

pub spec fn are_chords_shifted(from: [Chord], to: [Chord], amount: Interval) -> Bool {
  from.size == to.size and every at in 0..from.size { to[at] == from[at].shifted(amount) }
}

// The same line in another key, with the same beats captured by the same players.
pub spec fn is_shifted(from: Line, to: Line, amount: Interval) -> Bool {
  are_notes_shifted(from.notes, to.notes, amount)
    and from.captures.size == to.captures.size
    and every at in 0..from.captures.size {
      to.captures[at].span == from.captures[at].span
        and to.captures[at].has_lead_in == from.captures[at].has_lead_in
        and to.captures[at].owner == from.captures[at].owner
        and to.captures[at].chord == from.captures[at].chord.shifted(amount)
    }
}

// A chord is refused in both keys, or captures the same beats and steals from the same capture.
pub proof fn target_ignores_key(from: Line, to: Line, amount: Interval, chord: Chord, seat: Seat) {
  require is_shifted(from, to, amount)

  claim to.target(chord.shifted(amount), seat) == from.target(chord, seat)
  claim every span: Stretch { to.place_under(span) == from.place_under(span) }

  prove every span: Stretch {
    to.can_capture(span, chord.shifted(amount), seat) == from.can_capture(span, chord, seat)
  } by {
    can_capture_ignores_key(from, to, amount, span, chord, seat)
  }
}

pub spec fn is_same_capture(
  from: Line,
  to: Line,
  amount: Interval,
  a: Capture,
  b: Capture,
) -> Bool {
  b.span == a.span
    and b.chord == a.chord.shifted(amount)
    and b.has_lead_in == a.has_lead_in
    and to.worth(b) == from.worth(a)
}

// What a chord would capture and steal is the same, lead-ins included, and is worth as much.
pub proof fn foresight_ignores_key(
  from: Line,
  to: Line,
  amount: Interval,
  chord: Chord,
  seat: Seat,
) {
  require is_shifted(from, to, amount)

  claim if from.foresee(chord, seat) is some(a) {
    to.foresee(chord.shifted(amount), seat) is some(b)
      and is_same_capture(from, to, amount, a.capture, b.capture)
      and if a.stolen is some(lost) {
        b.stolen is some(other) and is_same_capture(from, to, amount, lost, other)
      } else {
        b.stolen is none
      }
  } else {
    to.foresee(chord.shifted(amount), seat) is none
  }

  target_ignores_key(from, to, amount, chord, seat)
  if from.foresee(chord, seat) is some(laid) {
    analysis_ignores_key(from.notes, to.notes, amount, laid.capture.span, chord)
    if laid.stolen is some(lost) {
      analysis_ignores_key(from.notes, to.notes, amount, lost.span, lost.chord)
    }
  }
}

// Each note of a captured stretch has the same job, and the stretch scores the same.
pub proof fn analysis_ignores_key(
  from: [Pitch],
  to: [Pitch],
  amount: Interval,
  span: Stretch,
  chord: Chord,
) {
  require are_notes_shifted(from, to, amount), stretch.is_explained(from, span, chord)

  claim every beat in span.start..span.end {
    stretch.job(to, beat, chord.shifted(amount)) == stretch.job(from, beat, chord)
  }

  claim stretch.points(to, span, chord.shifted(amount)) == stretch.points(from, span, chord)
}

proof fn can_capture_ignores_key(
  from: Line,
  to: Line,
  amount: Interval,
  span: Stretch,
  chord: Chord,
  seat: Seat,
) {
  require is_shifted(from, to, amount)

  claim to.can_capture(span, chord.shifted(amount), seat) == from.can_capture(span, chord, seat)

  explanation_ignores_key(from.notes, to.notes, amount, span, chord)
  if from.place_under(span) is some(place) {
    smoothness_ignores_key(from, to, amount, place, chord)
  }
}

proof fn smoothness_ignores_key(from: Line, to: Line, amount: Interval, place: Size, chord: Chord) {
  require is_shifted(from, to, amount), place < from.captures.size

  claim to.is_smoother(place, chord.shifted(amount)) == from.is_smoother(place, chord)

  size = from.captures.size
  total_motion_ignores_key(from.chords(), to.chords(), amount, size)
  total_motion_ignores_key(
    from.chords_with(place, chord),
    to.chords_with(place, chord.shifted(amount)),
    amount,
    size,
  )
}

proof fn explanation_ignores_key(
  from: [Pitch],
  to: [Pitch],
  amount: Interval,
  span: Stretch,
  chord: Chord,
) {
  require are_notes_shifted(from, to, amount)

  claim stretch.is_explained(to, span, chord.shifted(amount))
    == stretch.is_explained(from, span, chord)
}

proof fn total_motion_ignores_key(from: [Chord], to: [Chord], amount: Interval, end: Int) {
  require are_chords_shifted(from, to, amount)

  claim music.motion_before(to, end) == music.motion_before(from, end)

  if 2 <= end <= from.size {
    total_motion_ignores_key(from, to, amount, end - 1)
    motion_ignores_key(from[end - 2], from[end - 1], amount)
  }
}

proof fn motion_ignores_key(a: Chord, b: Chord, amount: Interval) {
  claim music.motion(a.shifted(amount), b.shifted(amount)) == music.motion(a, b)
}
