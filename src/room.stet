// One room, its players and their game. Each rule returns what to tell them, and sends nothing.
part room/seats
part room/absence
part room/turns
part room/computers
part room/hints
part room/news
part room/terms
part secrecy

import sha256
import ./deck { Deck }
import ./game { Board, Game, Hand, Level, Move, Name, Player, max_players, min_players }
import ./line { Laid, Seat }
import ./refusal { Refusal }
import ./screen
import ./seat_code { SeatCode }
import ./strategy

data Turn { began: MonotonicTime, has_had_hint: Bool = false }

pub type Room {
  title: Name,
  // Everyone in the room, including the computers, and during a game, the players who are away.
  // They're in the order of the next game's turns, so each deal moves the first to the back.
  pub readonly names: List<Name> = [],
  // These stay from game to game. A deal copies each level into its Player, since the sheet is
  // drawn from the board alone, and the last tune marks a computer even after it's dismissed.
  pub readonly computers: Map<Name, Level> = Map(),
  // A finished game is kept until the next begins, so that its tune can be shown again.
  latest: Game? = none,
  codes: Map<Name, SeatCode> = Map(),  // for each person who has been dealt in since they joined
  turn: Turn? = none,
}
  claim @names.size <= 4 and are_distinct(@names)
  claim if @latest is some(latest) and not latest.board.is_over() {
    are_seated(@names, latest.board.players)
  }
  claim every name, _ in @computers { @names.has(name) }
  // A code ends as its person leaves the room, and a computer has none.
  claim every name, _ in @codes {
    @names.has(name) and not @computers.has(name) and @latest is not none
  }
  // A computer plays at the level that it was invited at, and is never away.
  claim if @latest is some(latest) and not latest.board.is_over() {
    every player in latest.board.players {
      player.level == @computers.get(player.name)
        and if player.level is not none { not player.is_away() }
    }
  }
  // Whatever happens, nobody's code changes or ends while they stay in the room.
  claim every method except [current] {
    every name, code in old @codes { not @names.has(name) or @codes.get(name) == code }
  }

pub fn Room.new(title: Name) -> Room { Room { title } }

pub fn Room.is_playing(self) -> Bool { @latest is some(latest) and not latest.board.is_over() }

// Whether anyone but computers is in the room, even if they're away.
pub fn Room.has_people(self) -> Bool { @names.any(name => not @computers.has(name)) }

// The people in the room who aren't away. All of the room's news goes to these.
pub fn Room.connected(self) -> List<Name> {
  claim every name in result { @names.has(name) and not @computers.has(name) }
  claim are_distinct(result)
  claim if @latest is some(latest) and not latest.board.is_over() {
    every player in latest.board.players {
      result.has(player.name)
        == not (player.level is not none or player.has_left or player.away_since is not none)
    }
  } else {
    result == @names.filter(name => not @computers.has(name))
  }

  people = @names.filter(name => not @computers.has(name))
  current = @current() else return people
  people.filter(name => not current.board.is_away(name))
}

fn seat_of(board: Board, name: Name) -> Seat {
  proved require any player in board.players { player.name == name }

  claim never panics
  claim result < board.players.size and board.players[result].name == name

  board.players.find_where(player => player.name == name)
    else panic("nobody joins in the middle of a game")
}

// The game that's in progress.
fn Room.current(self) -> edit Game? {
  if @is_playing() { @latest } else { none }
}
