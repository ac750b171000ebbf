// Finds the best move, for a hint or a computer. Only the public board and the hand of the player
// whose turn it is ever come in here.
import ./game { Board, Hand, Level, Move }
import ./line { Laid }
import ./music { Pitch }

pub fn best_move(board: Board, hand: Hand, level: Level) -> Move {
  require not hand.notes.is_empty()

  var best = Move { note: hand.notes[0] }, best_gain = 0
  for move in moves_of(hand) {
    gained = gain(board, move, level) else continue
    if gained > best_gain
        or (gained == best_gain and tie_rank(board, move) < tie_rank(board, best)) {
      best = move
      best_gain = gained
    }
  }

  best
}

// Each note alone, and with each chord.
fn moves_of(hand: Hand) -> List<Move> {
  var moves = List<Move>()
  for note in hand.notes {
    moves.push(Move { note })
    for chord in hand.chords { moves.push(Move { note, chord }) }
  }

  moves
}

// Returns none if the move would be refused, or isn't one that's played at this level.
fn gain(board: Board, move: Move, level: Level) -> Int? {
  chord = move.chord else return 0
  next = board.line.with_note(move.note)
  Laid { capture, stolen } = try next.foresee(chord, board.turn)
  is_easy = stolen is none and next.notes[capture.span.start] == chord.root
  if level is :easy and not is_easy { return none }
  lost = stolen else return next.points(capture)
  next.points(capture) + next.points(lost)
}

// Of two moves that gain as much, the lower ranked is played. Only intervals count, so that it's
// the same move in any key.
fn tie_rank(board: Board, move: Move) -> (Int, Int, Int) {
  chord = move.chord else return (note_rank(board, move.note), 0, 0)
  (note_rank(board, move.note), music.interval(board.key, chord.root), Int(chord.quality))
}

// From the last note, the order is a semitone up, a semitone down, two up, and so on.
fn note_rank(board: Board, note: Pitch) -> Int {
  last = board.line.notes.last() else return music.interval(board.key, note)
  up = music.interval(last, note)
  if up == 0 { 12 } else if up <= 6 { 2 * up - 1 } else { 2 * (12 - up) }
}
