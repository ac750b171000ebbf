fn scale(key: Pitch) -> Text {
  [0, 2, 4, 5, 7, 9, 11].map(degree => note_name(key, music.shift(key, degree))).join(" ")
}

fn notes_in_c(name: Str) -> Text {
  chord = parse_chord(name) else panic("not a chord")
  chord.notes().map(pitch => note_name_under(0, chord, pitch)).join(" ")
}

expect scale(3) == "Eb F G Ab Bb C D"
expect scale(6) == "F# G# A# B C# D# E#"
expect note_name(3, 4) == "E" and note_name(3, 11) == "B" and note_name(6, 0) == "C"
expect notes_in_c("Ebm7b5") == "Eb Gb Bbb Db"
expect notes_in_c("E7") == "E G# B D"
expect notes_in_c("Db7") == "Db F Ab Cb"
expect notes_in_c("Dm7b5") == "D F Ab C"
expect notes_in_c("Bmaj7") == "B D# F# A#"

expect parse_note("b") == 11 and parse_note("bb") == 10 and parse_note("B#") == 0
expect parse_note("C##") == 2 and parse_note("bbb") == 9
expect parse_note("F#") == parse_note("Gb")
expect parse_note(each("", ".", "H", "C7", "C###", "é")) is none
expect parse_chord("bb7") == Chord { root: 10, quality: :dominant }
expect parse_chord("CM7") == Chord { root: 0, quality: :major }
expect parse_chord(each("Cmaj7", "CMaj7", "CMAJ7")) == Chord { root: 0, quality: :major }

expect parse_chord(each("Bm7b5", "Bmin7b5", "B-7b5"))
  == Chord { root: 11, quality: :half_diminished }

expect parse_chord(each("C", "7", "Cm", "C7b9")) is none

test "every name that's shown can be typed back" {
  key = each(0..12)
  for root in 0..12 {
    for quality in Quality.all {
      chord = Chord { root, quality }
      expect parse_chord(chord_name(key, chord)) == chord
      for pitch in 0..12 {
        expect parse_note(note_name_under(key, chord, pitch)) == pitch
      }
    }
  }
}
