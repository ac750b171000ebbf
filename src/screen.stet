// The words that players read during a game. Only the public board and one player's secrets ever
// come in here.
import ./game { Board, Hand, Move, Name, tune_beats }
import ./line { Capture, Laid, Seat }
import ./seat_code { SeatCode }
import ./sheet
import ./spelling

pub const rules = """
  Two to four players build one bass line of twelve bars, a note to each beat.
  You hold five notes and three secret chords. On your turn, add a note. You
  may lay a chord in the same move. You draw a card for each one that you play.

  A chord explains a stretch that begins on one of its notes, if each outside
  note moves by step (1 or 2 semitones) to a chord note on the stretch's next
  beat. So Dm7 explains D E F, but not D E A or D F G.

  Your chord captures the latest stretch of three or more beats that it can,
  going back as far as it can. The beats have to be free, unless you steal.

  To steal, explain all of one rival's stretch with a chord that makes the
  changes smoother. "Dm7 -3- G7" means that four voices move 3 semitones in all
  from Dm7 to G7. Your chord has to lower the total of those numbers.

  If the beat just before your stretch is free, and its note is a step from the
  stretch's first, it's your lead-in, as Eb is in Eb D F A under Dm7. It isn't
  one of the three beats, but it's no longer free, and you lose it in a steal.

  A chord note scores 1, and an outside note or a lead-in 2. A stretch that
  begins on its root scores 1 more. The best score at the end wins.


  """

pub fn opening(board: Board) -> Text {
  "A new tune in {spelling.note_name(board.key, board.key)} major, {tune_beats} beats long."
    + " Turns go: {board.players.map(player => player.name).join(", ")}.\n"
}

pub fn way_back(room: Name, name: Name, code: SeatCode) -> Text {
  "If you're cut off, reconnect and type: rejoin {room} {name} {code}\n"
}

// Tells of a move, given the board that it led to.
pub fn move_made(board: Board, seat: Seat, move: Move, laid: Laid?) -> Text {
  name = board.players[seat].name
  played =
    "{name} plays {spelling.note_name(board.key, move.note)} on beat {board.line.notes.size}.\n"
  Laid { capture, stolen } = laid else return played
  analysis = sheet.analysis(board, capture)
  lost = stolen else return "{played}{name} captures with {analysis}\n"
  "{played}{name} steals {theft(board, lost)} with a smoother {analysis}\n"
}

// Tells of a move that was only tried, given the board that it would lead to.
pub fn move_tried(board: Board, laid: Laid?) -> Text {
  Laid { capture, stolen } = laid else return "That would only add a note.\n"
  analysis = sheet.analysis(board, capture)
  lost = stolen else return "That would capture with {analysis}\n"
  "That would steal {theft(board, lost)} with a smoother {analysis}\n"
}

pub fn hint(board: Board, move: Move) -> Text {
  note = spelling.note_name(board.key, move.note)
  chord = move.chord else return "Hint: play {note}\n"
  "Hint: play {note} {spelling.chord_name(board.key, chord)}\n"
}

fn theft(board: Board, lost: Capture) -> Text {
  "{board.players[lost.owner].name}'s {spelling.chord_name(board.key, lost.chord)}"
}

// The game so far, as the player with this hand sees it.
pub fn position(board: Board, seat: Seat, hand: Hand) -> Text {
  notes = hand.notes.sorted().map(note => spelling.note_name(board.key, note))
  chords = hand.chords.map(chord => {
    tones = chord.notes().map(note => spelling.note_name_under(board.key, chord, note))
    "{spelling.chord_name(board.key, chord)} ({tones.join(" ")})"
  })

  "\n{sheet.draw(board)}{sheet.changes(board)}{sheet.scores(board)}"
    + "Your notes: {notes.join(" ")}\n"
    + "Your chords: {chords.join(", ")}\n"
    + whose_turn(board, seat)
}

pub fn whose_turn(board: Board, seat: Seat) -> Text {
  if seat != board.turn { return "Waiting for {board.players[board.turn].name}.\n" }
  "Your turn, on beat {board.line.notes.size + 1} of {tune_beats}.\n"
}

pub fn finished_tune(board: Board) -> Text {
  var text = "\nThe finished tune, in {spelling.note_name(board.key, board.key)} major:\n\n"
  text.add("{sheet.draw(board)}\n{sheet.legend}{sheet.changes(board)}")
  for capture in board.line.captures {
    text.add("{board.players[capture.owner].name}: {sheet.analysis(board, capture)}\n")
  }

  winners = board.winners()
  verdict = if winners.size == 1 { "wins" } else { "share the win" }
  "{text}{sheet.scores(board)}{winners.join(" and ")} {verdict}! Type start for another tune.\n"
}
