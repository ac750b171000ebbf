// Reads and writes the names of notes and chords. F# and Gb are one card, so spelling never
// affects a verdict, but a name is written as it would be in the tune's key.
import ./music { Chord, Pitch, Quality }

// A spelling is a place on the line of fifths, where F is -1, C is 0, G is 1 and F# is 6.
type Fifths = Int

const g_flat = -6
const a_sharp = 10

// In semitones. The longer come first, so that "bb" isn't read as "b".
const accidentals: List<(Text, Int)> = [("##", 2), ("bb", -2), ("#", 1), ("b", -1)]

table suffix(quality: Quality) -> Str {
  :major           => "maj7"
  :dominant        => "7"
  :minor           => "m7"
  :half_diminished => "m7b5"
}

// Case matters here, since CM7 and Cm7 are different chords.
fn parse_quality(text: Str) -> Quality? {
  match text {
    "maj7" | "Maj7" | "MAJ7" | "M7" => :major
    "7" => :dominant
    "m7" | "min7" | "-7" => :minor
    "m7b5" | "min7b5" | "-7b5" => :half_diminished
    else => none
  }
}

pub fn parse_note(text: Str) -> Pitch? {
  (pitch, rest) = try split_note(text)
  if rest.is_empty() { pitch } else { none }
}

pub fn parse_chord(text: Str) -> Chord? {
  (root, rest) = try split_note(text)
  Chord { root, quality: try parse_quality(rest) }
}

// Returns the note that the text begins with, and what follows it.
fn split_note(text: Str) -> (Pitch, Str)? {
  natural = try "c.d.ef.g.a.b".find((try text.get(0)).lower_ascii())
  if not text[0].is_letter() { return none }
  rest = text[1..]
  for (sign, semitones) in accidentals {
    if rest.strip_prefix(sign) is some(after) {
      return ((natural + semitones).floor_mod(12), after)
    }
  }

  (natural, rest)
}

// The one spelling of the pitch among the twelve that begin at `lowest`.
fn spell_from(lowest: Fifths, pitch: Pitch) -> Fifths {
  lowest + (7 * pitch - lowest).floor_mod(12)
}

// The keys run from Db to F#, and a key's notes from its flat second to its sharp fourth. But a
// note from outside the scale is never given an odd name, so the key of Eb has an E and not an Fb.
fn spell_in_key(key: Pitch, pitch: Pitch) -> Fifths {
  tonic = spell_from(-5, key)
  place = spell_from(tonic - 5, pitch)
  if tonic - 1 <= place <= tonic + 5 { return place }
  if place < g_flat { place + 12 } else if place > a_sharp { place - 12 } else { place }
}

fn write(place: Fifths) -> Text {
  letter = Char("FCGDAEB"[(place + 1).floor_mod(7)])
  sharps = (place + 1).floor_div(7)
  "{letter}{if sharps < 0 { "b".repeat(-sharps) } else { "#".repeat(sharps) }}"
}

pub fn note_name(key: Pitch, pitch: Pitch) -> Text { write(spell_in_key(key, pitch)) }

pub fn chord_name(key: Pitch, chord: Chord) -> Text {
  note_name(key, chord.root) + suffix(chord.quality)
}

// A chord's own notes are spelled from its root, so E7 has a G# even where the card says Ab.
pub fn note_name_under(key: Pitch, chord: Chord, pitch: Pitch) -> Text {
  if not chord.has(pitch) { return note_name(key, pitch) }
  write(spell_from(spell_in_key(key, chord.root) - 6, pitch))
}
