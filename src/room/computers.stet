// The computers' moves.
part of room

// Call this after anything that may pass the turn. It plays for each computer that the turn
// reaches, until a person has it or the game is over.
pub fn Room.play_computers(edit self, now: MonotonicTime) -> List<Notice> {
  claim terminates
  claim not @waits_for_computer()
  claim before Room.play(room, name, move, _) { room.is_computers_best(name, move) }
  claim if not (old self).waits_for_computer() { result.is_empty() and identical(self, old self) }

  var notices = List<Notice>()
  while @computer_move() is some((name, move)) {
    decreases game.tune_beats - (@latest?.board.line.notes.size else 0)

    // allow(slow-guard): `play` checks that the computer is in the room, among four names at most.
    notices += @play(name, move, now) catch _ {
      prove false  // A computer's move is never refused.
      panic("the best move is an allowed one")
    }
  }

  notices
}

// If it's a computer's turn, returns its name and its move.
fn Room.computer_move(self) -> (Name, Move)? {
  claim (result is not none) == @waits_for_computer()
  claim if result is some((name, move)) { @is_computers_best(name, move) }

  current = try @current()
  player = current.board.players[current.board.turn]
  level = try player.level
  (player.name, strategy.best_move(current.board, current.hand(current.board.turn), level))
}
