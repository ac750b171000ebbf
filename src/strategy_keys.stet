// The proof that in another key, the best move is the same, shifted.
part of strategy

spec fn shifted(move: Move, amount: Interval) -> Move {
  Move { note: music.shift(move.note, amount), chord: move.chord?.shifted(amount) }
}

spec fn is_board_shifted(from: Board, to: Board, amount: Interval) -> Bool {
  from.line.notes.size <= game.tune_beats
    and to.key == music.shift(from.key, amount)
    and to.turn == from.turn
    and line.is_shifted(from.line, to.line, amount)
}

spec fn is_hand_shifted(from: Hand, to: Hand, amount: Interval) -> Bool {
  line.are_notes_shifted(from.notes, to.notes, amount)
    and line.are_chords_shifted(from.chords, to.chords, amount)
}

pub proof fn best_move_ignores_key(
  from: Board,
  to: Board,
  hands: (Hand, Hand),
  amount: Interval,
  level: Level,
) {
  require is_board_shifted(from, to, amount), is_hand_shifted(hands.0, hands.1, amount)
  require not hands.0.notes.is_empty()

  claim best_move(to, hands.1, level) == shifted(best_move(from, hands.0, level), amount)

  // Each key's best move is also a move in the other, and they can't each beat the other.
  best = best_move(from, hands.0, level)
  other = shifted(best_move(to, hands.1, level), (12 - amount) % 12)
  holding_ignores_key(hands.0, hands.1, amount, best)   // The other key's hand holds this one.
  holding_ignores_key(hands.0, hands.1, amount, other)  // The same goes for the way back.
  worth_ignores_key(from, to, amount, best, level)
  worth_ignores_key(from, to, amount, other, level)
  order_ignores_key(from, to, amount, other, best)
  order_is_one_way(from, best, other)
}

proof fn holding_ignores_key(from: Hand, to: Hand, amount: Interval, move: Move) {
  require is_hand_shifted(from, to, amount)

  claim is_held(shifted(move, amount), to) == is_held(move, from)
}

proof fn worth_ignores_key(from: Board, to: Board, amount: Interval, move: Move, level: Level) {
  require is_board_shifted(from, to, amount)

  claim is_playable(shifted(move, amount), to, level) == is_playable(move, from, level)
  claim worth(shifted(move, amount), to) == worth(move, from)

  if move.chord is some(chord) {
    line.foresight_ignores_key(
      from.line.with_note(move.note),
      to.line.with_note(music.shift(move.note, amount)),
      amount,
      chord,
      from.turn,
    )
  }
}

proof fn order_ignores_key(from: Board, to: Board, amount: Interval, a: Move, b: Move) {
  require is_board_shifted(from, to, amount)

  claim is_better_than(shifted(a, amount), shifted(b, amount), to) == is_better_than(a, b, from)

  worth_ignores_key(from, to, amount, a, :full)
  worth_ignores_key(from, to, amount, b, :full)
}

proof fn order_is_one_way(board: Board, a: Move, b: Move) {
  claim not (is_better_than(a, b, board) and is_better_than(b, a, board))
}
