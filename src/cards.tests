// Lets tests write cards by name.
import ./deck { Deck }
import ./game { Move }
import ./line { Line, Seat }
import ./music { Chord, Pitch }
import ./spelling

pub fn note(name: Str) -> Pitch { spelling.parse_note(name) else panic("not a note") }

pub fn notes(names: Str) -> List<Pitch> { names.words().map(name => note(name)) }

pub fn chord(name: Str) -> Chord { spelling.parse_chord(name) else panic("not a chord") }

pub fn chords(names: Str) -> List<Chord> { names.words().map(name => chord(name)) }

// As in "F#" or "F# D7".
pub fn move(words: Str) -> Move {
  (first, second) = words.cut(' ')
  Move { note: note(first), chord: second.map(name => chord(name)) }
}

// A deck in C with these cards on top. Each player in turn is dealt five notes and three chords.
pub fn stacked(note_names: Str, chord_names: Str) -> Deck {
  var pile = deck.in_key(0)
  pile.notes.append(notes(note_names).reversed())
  pile.chords.append(chords(chord_names).reversed())
  pile
}

// Each phrase's notes are added, and then its chord, if it has one, is laid. The seats take the
// phrases in turn.
pub fn tune(phrases: [(Str, Str)], seats: [Seat]) -> Line {
  var played = Line()
  for at, (note_names, chord_name) in phrases {
    for pitch in notes(note_names) { played.add_note(pitch) }
    if chord_name != "" {
      expect played.lay(chord(chord_name), seats[at % seats.size]) is not none
    }
  }

  played
}
