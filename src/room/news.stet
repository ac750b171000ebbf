// Who is told what.
part of room

pub data Notice { to: Name, text: Text }

pub fn Room.show(self, name: Name) -> List<Notice> fails Refusal {
  require @names.has(name)

  [Notice { to: name, text: @view(@latest else fail Refusal.no_game, name) }]
}

// A seat's code is only ever told here.
fn Room.view(self, latest: Game, name: Name) -> Text {
  proved require latest.board.is_over()
    or any player in latest.board.players { player.name == name }

  if latest.board.is_over() { return screen.finished_tune(latest.board) }
  seat = seat_of(latest.board, name)
  code = @codes.get(name) else panic("a computer is shown nothing")
  screen.way_back(@title, name, code) + screen.position(latest.board, seat, latest.hand(seat))
}

fn Room.tell_all(self, text: Str) -> List<Notice> { @connected().map(to => Notice { to, text }) }

// Tells of a change to the game, which may have just ended it.
fn Room.announce(self, news: Str) -> List<Notice> {
  proved require @latest is some(latest) and every name in @names {
    any player in latest.board.players { player.name == name }
  }

  claim @is_announced(result, news)

  latest = @latest else panic("there's a game to tell of")
  @connected().map(to => {
    seat = seat_of(latest.board, to)
    Notice { to, text: news + prompt(latest.board, seat, latest.hand(seat)) }
  })
}

// The next player sees the position, and everyone sees the tune once the game is over.
fn prompt(board: Board, seat: Seat, hand: Hand) -> Text {
  if board.is_over() { return screen.finished_tune(board) }
  if seat == board.turn {
    screen.position(board, seat, hand)
  } else {
    screen.whose_turn(board, seat)
  }
}
