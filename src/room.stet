// One room, its players and their game. Each rule returns what to tell them, and sends nothing.
part room/seats, room/absence, room/turns, room/terms, secrecy

import sha256
import ./deck { Deck }
import ./game { Board, Game, Hand, Level, Move, Name, Player, max_players, min_players }
import ./line { Laid, Seat }
import ./refusal { Refusal }
import ./screen
import ./seat_code { SeatCode }
import ./strategy

pub data Notice { to: Name, text: Text }

data Turn { began: MonotonicTime, has_had_hint: Bool = false }

pub type Room {
  title: Name,
  // Everyone in the room, including the computers, and during a game, the players who are away.
  // They're in the order of the next game's turns, so each deal moves the first to the back.
  pub readonly names: List<Name> = [],
  // These stay from game to game. A deal copies each level into its Player, since the sheet is
  // drawn from the board alone, and the last tune marks a computer even after it's dismissed.
  pub readonly computers: Map<Name, Level> = Map(),
  // A finished game is kept until the next begins, so that its tune can be shown again.
  latest: Game? = none,
  codes: Map<Name, SeatCode> = Map(),  // for each person who has been dealt in since they joined
  turn: Turn? = none,
}
  claim @names.size <= 4 and are_distinct(@names)
  claim if @latest is some(latest) and not latest.board.is_over() {
    are_seated(@names, latest.board.players)
  }
  claim every name, _ in @computers { @names.has(name) }
  // A code ends as its person leaves the room, and a computer has none.
  claim every name, _ in @codes {
    @names.has(name) and not @computers.has(name) and @latest is not none
  }
  // A computer plays at the level that it was invited at, and is never away.
  claim if @latest is some(latest) and not latest.board.is_over() {
    every player in latest.board.players {
      player.level == @computers.get(player.name)
        and if player.level is not none { not player.is_away() }
    }
  }
  // Whatever happens, nobody's code changes or ends while they stay in the room.
  claim every method except [current] {
    every name, code in old @codes { not @names.has(name) or @codes.get(name) == code }
  }

pub fn Room.new(title: Name) -> Room { Room { title } }

pub fn Room.is_playing(self) -> Bool { @latest is some(latest) and not latest.board.is_over() }

// Whether anyone but computers is in the room, even if they're away.
pub fn Room.has_people(self) -> Bool { @names.any(name => not @computers.has(name)) }

// The people in the room who aren't away. All of the room's news goes to these.
pub fn Room.connected(self) -> List<Name> {
  claim every name in result { @names.has(name) and not @computers.has(name) }
  claim are_distinct(result)
  claim if @latest is some(latest) and not latest.board.is_over() {
    every player in latest.board.players {
      result.has(player.name)
        == not (player.level is not none or player.has_left or player.away_since is not none)
    }
  } else {
    result == @names.filter(name => not @computers.has(name))
  }

  people = @names.filter(name => not @computers.has(name))
  current = @current() else return people
  people.filter(name => not current.board.is_away(name))
}

fn seat_of(board: Board, name: Name) -> Seat {
  proved require any player in board.players { player.name == name }

  claim never panics
  claim result < board.players.size and board.players[result].name == name

  board.players.find_where(player => player.name == name)
    else panic("nobody joins in the middle of a game")
}

pub fn Room.show(self, name: Name) -> List<Notice> fails Refusal {
  require @names.has(name)

  [Notice { to: name, text: @view(@latest else fail Refusal.no_game, name) }]
}

// Call this after anything that may pass the turn. It plays for each computer that the turn
// reaches, until a person has it or the game is over.
pub fn Room.play_computers(edit self, now: MonotonicTime) -> List<Notice> {
  claim terminates
  claim not @waits_for_computer()
  claim before Room.play(room, name, move, _) { room.is_computers_best(name, move) }
  claim if not (old self).waits_for_computer() { result.is_empty() and identical(self, old self) }

  var notices = List<Notice>()
  while @computer_move() is some((name, move)) {
    decreases game.tune_beats - (@latest?.board.line.notes.size else 0)

    notices += @play(name, move, now) catch _ {
      prove false  // A computer's move is never refused.
      panic("the best move is an allowed one")
    }
  }

  notices
}

// If it's a computer's turn, returns its name and its move.
fn Room.computer_move(self) -> (Name, Move)? {
  claim (result is not none) == @waits_for_computer()
  claim if result is some((name, move)) { @is_computers_best(name, move) }

  current = try @current()
  player = current.board.players[current.board.turn]
  level = try player.level
  (player.name, strategy.best_move(current.board, current.hand(current.board.turn), level))
}

pub fn Room.hint(edit self, name: Name) -> List<Notice> fails Refusal {
  require @names.has(name)

  claim succeeds
    == (old @latest is some(latest) and not latest.board.is_over() and has_turn(latest.board, name))

  claim if not (old self).is_playing() { fails :no_game } else if fails { fails :not_your_turn }

  // It costs nothing, plays nothing and leaves the timer running.
  claim if fails {
    identical(self, old self)
  } else {
    old @turn is some(turn)
      and self == Room { ..old self, turn: Turn { ..turn, has_had_hint: true } }
  }

  // The player reads their best move, and then what `try` says of it.
  claim if succeeds {
    result.size >= 2 and result[0].to == name and result[1].to == name
  }

  claim if succeeds and old @latest is some(latest) {
    any move: Move {
      is_best_in(latest, move, :full)
        and result[0].text == screen.hint(latest.board, move)
        and (old self).preview(name, move) returns tried
        and tried.first() == result[1]
    }
  }

  // The others are told that there was a hint and no more, and only once in a turn.
  claim if succeeds {
    others = (old self).connected().filter(other => other != name)
    result.size == 2 + if old @turn?.has_had_hint == true { 0 } else { others.size }
      and every at in 2..result.size {
        result[at] == Notice { to: others[at - 2], text: "{name} takes a hint.\n" }
      }
  }

  current = @current() else fail Refusal.no_game
  seat = seat_of(current.board, name)
  if seat != current.board.turn { fail Refusal.not_your_turn }
  move = strategy.best_move(current.board, current.hand(seat), :full)
  advice = [Notice { to: name, text: screen.hint(current.board, move) }] + @preview(name, move)
  edit turn = @turn else panic("a deal begins a turn")
  if turn.has_had_hint { return advice }
  turn.has_had_hint = true
  others = @connected().filter(other => other != name)
  advice + others.map(to => Notice { to, text: "{name} takes a hint.\n" })
}

// The game that's in progress.
fn Room.current(self) -> edit Game? {
  if @is_playing() { @latest } else { none }
}

fn Room.tell_all(self, text: Str) -> List<Notice> { @connected().map(to => Notice { to, text }) }

// A seat's code is only ever told here.
fn Room.view(self, latest: Game, name: Name) -> Text {
  proved require latest.board.is_over()
    or any player in latest.board.players { player.name == name }

  if latest.board.is_over() { return screen.finished_tune(latest.board) }
  seat = seat_of(latest.board, name)
  code = @codes.get(name) else panic("a computer is shown nothing")
  screen.way_back(@title, name, code) + screen.position(latest.board, seat, latest.hand(seat))
}

// Tells of a change to the game, which may have just ended it.
fn Room.announce(self, news: Str) -> List<Notice> {
  proved require @latest is some(latest) and every name in @names {
    any player in latest.board.players { player.name == name }
  }

  claim @is_announced(result, news)

  latest = @latest else panic("there's a game to tell of")
  @connected().map(to => {
    seat = seat_of(latest.board, to)
    Notice { to, text: news + prompt(latest.board, seat, latest.hand(seat)) }
  })
}

// The next player sees the position, and everyone sees the tune once the game is over.
fn prompt(board: Board, seat: Seat, hand: Hand) -> Text {
  if board.is_over() { return screen.finished_tune(board) }
  if seat == board.turn {
    screen.position(board, seat, hand)
  } else {
    screen.whose_turn(board, seat)
  }
}
