// Showing a player their best move.
part of room

pub fn Room.hint(edit self, name: Name) -> List<Notice> fails Refusal {
  require @names.has(name)

  claim succeeds
    == (old @latest is some(latest) and not latest.board.is_over() and has_turn(latest.board, name))

  claim if not (old self).is_playing() { fails :no_game } else if fails { fails :not_your_turn }

  // It costs nothing, plays nothing and leaves the timer running.
  claim if fails {
    identical(self, old self)
  } else {
    old @turn is some(turn)
      and self == Room { ..old self, turn: Turn { ..turn, has_had_hint: true } }
  }

  // The player reads their best move, and then what `try` says of it.
  claim if succeeds {
    result.size >= 2 and result[0].to == name and result[1].to == name
  }

  claim if succeeds and old @latest is some(latest) {
    any move: Move {
      is_best_in(latest, move, :full)
        and result[0].text == screen.hint(latest.board, move)
        and (old self).preview(name, move) returns tried
        and tried.first() == result[1]
    }
  }

  // The others are told that there was a hint and no more, and only once in a turn.
  claim if succeeds {
    others = (old self).connected().filter(other => other != name)
    result.size == 2 + if old @turn?.has_had_hint == true { 0 } else { others.size }
      and every at in 2..result.size {
        result[at] == Notice { to: others[at - 2], text: "{name} takes a hint.\n" }
      }
  }

  current = @current() else fail Refusal.no_game
  seat = seat_of(current.board, name)
  if seat != current.board.turn { fail Refusal.not_your_turn }
  move = strategy.best_move(current.board, current.hand(seat), :full)
  advice = [Notice { to: name, text: screen.hint(current.board, move) }] + @preview(name, move)
  edit turn = @turn else panic("a deal begins a turn")
  if turn.has_had_hint { return advice }
  turn.has_had_hint = true
  others = @connected().filter(other => other != name)
  advice + others.map(to => Notice { to, text: "{name} takes a hint.\n" })
}
