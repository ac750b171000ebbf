// Draws the line as a lead sheet, four bars to a row, with each note's job under it.
import ./game { Board, beats_per_bar }
import ./line { Capture }
import ./music
import ./spelling
import ./stretch { Job }

const beats_per_row = 4 * beats_per_bar
const changes_per_row = 6
const margin = 8      // for a row's title and its first bar line
const beat_width = 4  // So a chord's name, or a player's, fits within the shortest capture.

pub const legend = """
  Jobs: R root, 3 third, 5 fifth, 7 seventh, pas passing, nbr neighbor,
        app approach, led lead-in, - free (in no capture).

  """

table abbreviation(job: Job) -> Str {
  :root     => "R"
  :third    => "3"
  :fifth    => "5"
  :seventh  => "7"
  :passing  => "pas"
  :neighbor => "nbr"
  :approach => "app"
  :lead_in  => "led"
}

fn full_name(job: Job) -> Str {
  if job is :lead_in { "lead-in" } else { job.name }
}

pub fn draw(board: Board) -> Text {
  size = board.line.notes.size
  var rows = List<Text>()
  for start in 0..size by beats_per_row {
    rows.push(draw_row(board, start, min(start + beats_per_row, size)))
  }

  rows.join("\n")
}

fn draw_row(board: Board, start: Size, end: Size) -> Text {
  var beats = "beat", chords = "chord", notes = "note", jobs = "job", owners = "by"
  for beat in start..end {
    at = column(beat)
    if beat % beats_per_bar == 0 {
      write_at(edit beats, at, "{beat + 1}")
      write_at(edit notes, at - 2, "|")
    }

    pitch = board.line.notes[beat]
    held = board.line.captures.first_where(each => each.extent().has(beat)) else {
      write_at(edit notes, at, spelling.note_name(board.key, pitch))
      write_at(edit jobs, at, "-")
      continue
    }

    write_at(edit notes, at, spelling.note_name_under(board.key, held.chord, pitch))
    write_at(edit jobs, at, abbreviation(board.line.job(held, beat)))

    // The chord is drawn over the stretch alone.
    if not held.span.has(beat) { continue }
    if beat == held.span.start {
      write_at(edit chords, at, spelling.chord_name(board.key, held.chord))
      write_at(edit owners, at, board.players[held.owner].name)
    } else if beat == start {
      write_at(edit chords, at, "_")
    }

    chords = chords.pad_end(at + beat_width - 1, '_')
  }

  if end % beats_per_bar == 0 { write_at(edit notes, column(end - 1) + beat_width, "|") }
  "{beats}\n{chords}\n{notes}\n{jobs}\n{owners}\n"
}

// Each bar line takes two columns.
fn column(beat: Size) -> Int {
  place = beat % beats_per_row
  margin + beat_width * place + 2 * (place / beats_per_bar)
}

fn write_at(edit row: Text, at: Int, text: Str) { row = row.pad_end(at) + text }

// As in "Dm7 on beats 2-4 for 7 points: Eb lead-in, D root, E passing, F third."
pub fn analysis(board: Board, capture: Capture) -> Text {
  Capture { span, chord, .. } = capture
  var labels = List<Text>()
  for beat in capture.extent().start..span.end {
    name = spelling.note_name_under(board.key, chord, board.line.notes[beat])
    labels.push("{name} {full_name(board.line.job(capture, beat))}")
  }

  "{spelling.chord_name(board.key, chord)} on beats {span.start + 1}-{span.end}"
    + " for {board.line.points(capture)} points: {labels.join(", ")}."
}

// The chords in order, with the semitones that each change moves. It's empty until there are two.
pub fn changes(board: Board) -> Text {
  chords = board.line.chords()
  if chords.size < 2 { return "" }
  var text = "Changes:"
  for at, chord in chords {
    if at > 0 and at % changes_per_row == 0 { text.add("\n        ") }
    if at > 0 { text.add(" -{music.motion(chords[at - 1], chord)}-") }
    text.add(" {spelling.chord_name(board.key, chord)}")
  }

  "{text}\n"
}

pub fn scores(board: Board) -> Text {
  var entries = List<Text>()
  for seat, player in board.players {
    is_away = player.is_away() and not board.is_over()
    kind = if player.level is some(level) { " {level.label}" } else { "" }
    status = if player.has_left { " (left)" } else if is_away { " (away)" } else { "" }
    entries.push("{player.name} {board.line.score(seat)}{kind}{status}")
  }

  "Score: {entries.join(", ")}\n"
}
