import ./cards

const ann = 0
const bob = 1

fn Line.add(edit self, names: Str) {
  for note in cards.notes(names) { @add_note(note) }
}

fn line_of(names: Str) -> Line {
  var line = Line()
  line.add(names)
  line
}

// Lays the chord, and returns the beats that it captured.
fn Line.put(edit self, name: Str, owner: Seat) -> (Int, Int)? {
  span = (try @lay(cards.chord(name), owner)).capture.span
  (span.start, span.end)
}

test "a chord takes the latest stretch, even if an earlier one is longer" {
  var line = line_of("C D E F G Db Db E G C F#")
  expect line.put("Cmaj7", ann) == (7, 10)
  expect line.put("Cmaj7", bob) == (0, 5)
  expect line.put("Cmaj7", bob) is none
  expect line.captures.map(held => held.owner) == [bob, ann]
  expect line.score(ann) == 3 and line.score(bob) == 8
}

test "a capture needs three beats" {
  var line = line_of("C E")
  expect line.put("Cmaj7", ann) is none
  line.add("G")
  expect line.put("Cmaj7", ann) == (0, 3)
}

test "a stretch stops at a beat that's taken" {
  var line = line_of("C E G")
  expect line.put("Cmaj7", ann) == (0, 3)
  line.add("A C E")
  expect line.put("Am7", bob) == (3, 6)
}

// Ann holds Dm7 and then G7, which are three semitones apart.
fn two_five(first_notes: Str, last_notes: Str) -> Line {
  var line = line_of(first_notes)
  _ = line.put("Dm7", ann)
  line.add(last_notes)
  _ = line.put("G7", ann)
  expect line.chords() == cards.chords("Dm7 G7")
  line
}

test "a smoother chord steals a rival's stretch, with the free beats that it explains" {
  var line = two_five("D C A", "B D F")
  line.add("G A")
  expect line.put("Bm7b5", bob) == (3, 8)
  expect line.chords() == cards.chords("Dm7 Bm7b5")
  expect line.score(ann) == 4 and line.score(bob) == 7
}

test "nobody steals from themselves, or with a chord that's only as smooth" {
  var line = two_five("D C A", "B D F")
  expect line.put("Bm7b5", ann) is none
  expect line.put("G7", bob) is none
}

test "a rougher chord can't steal" {
  var line = two_five("D C A", "B D B")
  expect line.put("Gmaj7", bob) is none
}

test "a thief has to explain the whole stretch" {
  var line = two_five("D C A", "G B D F")
  expect line.put("Bm7b5", bob) is none
}

test "a lone chord has no motion to improve on" {
  var line = line_of("B D F")
  _ = line.put("G7", ann)
  expect line.put("Bm7b5", bob) is none
}

test "a chord that explains two captures steals only the later" {
  var line = two_five("D F A", "D F D")
  expect line.put("Bbmaj7", bob) == (3, 6)
  expect line.captures.map(held => held.owner) == [ann, bob]
}

test "the chord that follows a stretch counts toward smoothness too" {
  var line = two_five("D C A", "B D F")
  line.add("G B E")
  expect line.put("Em7", ann) == (6, 9)

  // Bm7b5 is a semitone nearer to Dm7 than G7 is, but two further from Em7.
  expect line.put("Bm7b5", bob) is none
}

// The beats that are lead-ins.
fn Line.lead_ins(self) -> List<Int> {
  @captures.filter(held => held.has_lead_in).map(held => held.extent().start)
}

test "a free note is a lead-in if it's one or two semitones from the stretch, up or down" {
  before = each(0..12)
  var line = Line()
  line.add_note(before)
  line.add("B D F")
  expect line.put("G7", ann) is some((_, 4))
  expect line.lead_ins() == if cards.notes("A Bb C Db").has(before) { [0] } else { [] }
}

test "a capture has one lead-in at most, and none on beat 1 or from another's stretch" {
  var line = line_of("D F A")
  expect line.put("Dm7", ann) == (0, 3)
  line.add("G B D")
  expect line.put("G7", bob) == (3, 6)
  line.add("Db D C E G")
  expect line.put("Cmaj7", ann) == (8, 11)
  expect line.lead_ins() == [7]
}

test "a lead-in isn't one of a capture's three beats" {
  var line = line_of("Eb D F")
  expect line.put("Dm7", ann) is none
}

test "a later chord can't take a lead-in, even for the same player" {
  seat = each(ann, bob)
  var short = line_of("C E G F Ab C"), long = line_of("C C E G F Ab C")
  expect short.put("Fm7", ann) == (3, 6) and long.put("Fm7", ann) == (4, 7)
  expect short.put("Cmaj7", seat) is none
  expect long.put("Cmaj7", seat) == (0, 3)
  expect short.lead_ins() == [2] and long.lead_ins() == [3]
}

test "a thief's lead-in is the beat before its own stretch" {
  (notes, start, lead_ins) = each<(Str, Int, List<Int>)>(
    ("Bb B D F", 4, [3]),    // the same one
    ("Eb A B D F", 4, []),   // The old one is now in the stretch.
    ("Ab A B D F", 4, [3]),  // So it is here, and the beat before it leads in.
  )
  var line = two_five("D C D", notes)
  line.add("E")
  expect line.lead_ins() == [line.captures[1].span.start - 1]
  expect line.put("Bm7b5", bob) == (start, line.notes.size - 1)
  expect line.lead_ins() == lead_ins
}

test "a steal stops short of the next capture's lead-in" {
  var line = two_five("D C A", "B D F")
  line.add("B C E A")
  expect line.put("Am7", ann) == (7, 10)
  expect line.put("Bm7b5", bob) == (3, 6)
  expect line.lead_ins() == [6]
}
