// Reads the printed text of whole games back, and compares it with the proved jobs and scores.
import ./cards
import ./game { Game }
import ./line { Line }
import ./robot { everyone }
import ./stretch

// The words of every row of the sheet that has this title.
fn row(tune: Str, title: Str) -> List<Text> {
  tune.lines()
    .filter_map(each => each.strip_prefix("{title} "))
    .flat_map(cells => cells.words().filter(word => word != "|").map(word => copy word))
}

fn job_name(played: Line, capture: Capture, beat: Size) -> Text {
  if beat < capture.span.start { return "lead-in" }
  stretch.job(played.notes, beat, capture.chord).name
}

// The legend's short name for the job of the note on this beat.
fn label(played: Line, beat: Size) -> Text {
  held =
    played.captures.first_where(each => each.extent().start <= beat < each.span.end) else return "-"
  name = job_name(played, held, beat)
  entry = sheet.legend.split(',').first_where(each => each.ends_with(" {name}"))
    else panic("no such job in the legend")
  words = entry.words().list()
  words[words.size - 2]
}

// Reads "Dm7 on beats 2-4 for 7 points: Eb lead-in, D root, E passing, F third."
fn expect_analysis(text: Str, played: Line, capture: Capture) {
  Capture { span, chord, .. } = capture
  (name, rest) = text.cut(' ')
  expect cards.chord(name) == chord
  heading = "on beats {span.start + 1}-{span.end} for {played.points(capture)} points: "
  labels = (rest else "").strip_prefix(heading)?.strip_suffix(".") else panic("it reads: {text}")
  entries = labels.split(',').map(entry => entry.words().list())
  first = capture.extent().start
  expect entries.map(entry => cards.note(entry[0])) == played.notes[first..span.end]
  for at, entry in entries { expect entry[1] == job_name(played, capture, first + at) }
}

fn points_in(text: Str) -> Int {
  text.cut_text(" points: ").0.words().last()?.to_int() else panic("it reads: {text}")
}

fn expect_tune(board: Board) {
  tune = finished_tune(board)
  played = board.line
  expect row(tune, "note").map(name => cards.note(name)) == played.notes
  expect row(tune, "job") == List.filled_by(48, beat => label(played, beat))
  expect row(tune, "by") == played.captures.map(held => everyone[held.owner])
  expect row(tune, "chord")
      .map(cell => cell.trim_chars("_"))
      .filter(name => name != "")
      .map(name => cards.chord(name))
    == played.chords()

  listed = tune.lines().filter(each => each.contains(" points: "))
  expect listed.size == played.captures.size
  for at, held in played.captures {
    expect_analysis(listed[at].trim_prefix("{everyone[held.owner]}: "), played, held)
  }

  totals = List.filled_by(board.players.size, seat => played.score(seat))
  for seat, total in totals {
    own = listed.filter(each => each.starts_with("{everyone[seat]}: "))
    expect own.sum(each => points_in(each)) == total
  }

  scores = List.filled_by(totals.size, seat => "{everyone[seat]} {totals[seat]}")
  best = List.filled_by(totals.size, seat => seat).filter(seat => totals[seat] == totals.max())
  verdict = best.map(seat => everyone[seat]).join(" and ")
    + if best.size == 1 { " wins!" } else { " share the win!" }
  expect tune.contains("\nScore: {scores.join(", ")}\n{verdict}")
}

fn expect_news(board: Board, seat: Seat, move: Move, laid: Laid?) {
  lines = move_made(board, seat, move, laid).lines().map(each => copy each)
  [name, "plays", note, "on", "beat", beat] =
    lines[0].words().list() else panic("it reads: {lines[0]}")
  expect name == everyone[seat]
    and cards.note(note) == move.note
    and beat == "{board.line.notes.size}."
  expect lines.size == if laid is none { 1 } else { 2 }
  Laid { capture, stolen } = laid else return
  opening = if stolen is some(lost) {
    "{name} steals {everyone[lost.owner]}'s {spelling.chord_name(board.key, lost.chord)} with a smoother "
  } else {
    "{name} captures with "
  }

  expect_analysis(lines[1].trim_prefix(opening), board.line, capture)
}

test "in every key, the news and the finished tune give the true notes, jobs, scores and winner" {
  key = each(0..12)
  players = each(2..5)
  var current = Game(everyone[..players], robot.seeded_deck(key * 10 + players, key))
  while not current.board.is_over() {
    seat = current.board.turn
    move = robot.greedy_move(current)
    laid = current.play(seat, move)
    expect_news(current.board, seat, move, laid)
  }

  expect_tune(current.board)
}
