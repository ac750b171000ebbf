// Finds the best move, for a hint or a computer. Only the public board and the hand of the player
// whose turn it is ever come in here.
part strategy_keys

import ./game { Board, Hand, Level, Move }
import ./line { Laid, Line }
import ./music { Chord, Interval, Pitch, Quality }

pub spec fn is_held(move: Move, hand: Hand) -> Bool {
  hand.notes.has(move.note) and if move.chord is some(chord) { hand.chords.has(chord) }
}

// The move's chord has a stretch to take. At the easy level, it also steals nothing, and that
// stretch begins on the chord's root.
pub spec fn is_playable(move: Move, board: Board, level: Level) -> Bool {
  chord = move.chord else return true
  next = board.line.with_note(move.note)
  next.foresee(chord, board.turn) is some(laid)
    and if level is :easy {
      laid.stolen is none and next.notes.get(laid.capture.span.start) == chord.root
    }
}

// The capture's points, and those of the one that it steals. A note alone gains nothing.
pub spec fn worth(move: Move, board: Board) -> Int {
  chord = move.chord else return 0
  next = board.line.with_note(move.note)
  laid = next.foresee(chord, board.turn) else return 0
  next.worth(laid.capture) + if laid.stolen is some(lost) { next.worth(lost) } else { 0 }
}

// The nearer note comes first, up before down, and a repeated note last. On beat 1, it's the one
// that's fewer semitones above the key note.
spec fn is_note_before(a: Pitch, b: Pitch, board: Board) -> Bool {
  last = board.line.notes.last() else return (a + 12 - board.key) % 12 < (b + 12 - board.key) % 12
  near = music.distance(last, a)
  far = music.distance(last, b)
  a != b and a != last and (b == last or near < far or (near == far and a == (last + near) % 12))
}

// The root that's fewer semitones above the key note comes first, and then maj7, 7, m7 and m7b5.
spec fn is_chord_before(a: Chord, b: Chord, key: Pitch) -> Bool {
  if a.root != b.root { return (a.root + 12 - key) % 12 < (b.root + 12 - key) % 12 }
  match a.quality {
    :major => b.quality is :dominant | :minor | :half_diminished
    :dominant => b.quality is :minor | :half_diminished
    :minor => b.quality is :half_diminished
    :half_diminished => false
  }
}

pub spec fn is_better_than(a: Move, b: Move, board: Board) -> Bool {
  if worth(a, board) != worth(b, board) { return worth(a, board) > worth(b, board) }
  if a.note != b.note { return is_note_before(a.note, b.note, board) }
  a.chord is some(first) and b.chord is some(second) and is_chord_before(first, second, board.key)
}

pub spec fn is_best(move: Move, board: Board, hand: Hand, level: Level) -> Bool {
  is_held(move, hand) and is_playable(move, board, level) and every other: Move {
    if is_held(other, hand) and is_playable(other, board, level) {
      other == move or is_better_than(move, other, board)
    }
  }
}

pub fn best_move(board: Board, hand: Hand, level: Level) -> Move {
  proved require not hand.notes.is_empty()

  claim is_best(result, board, hand, level)

  moves = moves_of(hand)
  var best = Move { note: hand.notes[0] }, best_gain = 0
  for at, move in moves {
    invariant is_held(best, hand)
      and is_playable(best, board, level)
      and best_gain == worth(best, board)
    invariant (best_gain > 0) == (best.chord is not none) and best_gain >= 0
    invariant every other in moves[..at] {
      if is_playable(other, board, level) {
        worth(other, board) < best_gain
          or (worth(other, board) == best_gain
            and (other.chord is none) == (best.chord is none)
            and tie_rank(board, best) <= tie_rank(board, other))
      }
    }

    gained = gain(board, move, level) else continue
    if gained > best_gain
        or (gained == best_gain and tie_rank(board, move) < tie_rank(board, best)) {
      best = move
      best_gain = gained
    }
  }

  best
}

// Each note alone, and with each chord.
fn moves_of(hand: Hand) -> List<Move> {
  claim every move: Move { result.has(move) == is_held(move, hand) }

  var moves = List<Move>()
  for note in hand.notes {
    moves.push(Move { note })
    for chord in hand.chords { moves.push(Move { note, chord }) }
  }

  moves
}

// Returns none if the move would be refused, or isn't one that's played at this level.
fn gain(board: Board, move: Move, level: Level) -> Int? {
  claim (result is not none) == is_playable(move, board, level)
  claim if result is some(points) {
    points == worth(move, board) and points >= 0 and (points > 0) == (move.chord is not none)
  }

  chord = move.chord else return 0
  next = board.line.with_note(move.note)
  Laid { capture, stolen } = try next.foresee(chord, board.turn)
  is_easy = stolen is none and next.notes[capture.span.start] == chord.root
  if level is :easy and not is_easy { return none }
  lost = stolen else return next.points(capture)
  next.points(capture) + next.points(lost)
}

// Of two moves that gain as much, the lower ranked is played. Only intervals count, so that it's
// the same move in any key.
fn tie_rank(board: Board, move: Move) -> (Int, Int, Int) {
  chord = move.chord else return (note_rank(board, move.note), 0, 0)
  (note_rank(board, move.note), music.interval(board.key, chord.root), Int(chord.quality))
}

// From the last note, the order is a semitone up, a semitone down, two up, and so on.
fn note_rank(board: Board, note: Pitch) -> Int {
  last = board.line.notes.last() else return music.interval(board.key, note)
  up = music.interval(last, note)
  if up == 0 { 12 } else if up <= 6 { 2 * up - 1 } else { 2 * (12 - up) }
}
