// One room, its players and their game. Each rule returns what to tell them, and sends nothing.
part room/seats, room/absence, room/terms, secrecy

import sha256
import ./deck { Deck }
import ./game { Board, Game, Hand, Level, Move, Name, Player, max_players, min_players }
import ./line { Laid, Seat }
import ./refusal { Refusal }
import ./screen
import ./seat_code { SeatCode }
import ./strategy

const thinking_time = 2m   // After this, a rival may skip the player's turn.
const time_to_return = 2m  // A skip puts out a player who has been away for this long.

pub data Notice { to: Name, text: Text }

data Turn { began: MonotonicTime, has_had_hint: Bool = false }

pub type Room {
  title: Name,
  // Everyone in the room, including the computers, and during a game, the players who are away.
  // They're in the order of the next game's turns, so each deal moves the first to the back.
  pub readonly names: List<Name> = [],
  // These stay from game to game. A deal copies each level into its Player, since the sheet is
  // drawn from the board alone, and the last tune marks a computer even after it's dismissed.
  pub readonly computers: Map<Name, Level> = Map(),
  // A finished game is kept until the next begins, so that its tune can be shown again.
  latest: Game? = none,
  codes: Map<Name, SeatCode> = Map(),  // for each person who has been dealt in since they joined
  turn: Turn? = none,
}
  claim @names.size <= 4 and are_distinct(@names)
  claim if @latest is some(latest) and not latest.board.is_over() {
    are_seated(@names, latest.board.players)
  }
  claim every name, _ in @computers { @names.has(name) }
  // A code ends as its person leaves the room, and a computer has none.
  claim every name, _ in @codes {
    @names.has(name) and not @computers.has(name) and @latest is not none
  }
  // A computer plays at the level that it was invited at, and is never away.
  claim if @latest is some(latest) and not latest.board.is_over() {
    every player in latest.board.players {
      player.level == @computers.get(player.name)
        and if player.level is not none { not player.is_away() }
    }
  }
  // Whatever happens, nobody's code changes or ends while they stay in the room.
  claim every method except [current] {
    every name, code in old @codes { not @names.has(name) or @codes.get(name) == code }
  }

pub fn Room.new(title: Name) -> Room { Room { title } }

pub fn Room.is_playing(self) -> Bool { @latest is some(latest) and not latest.board.is_over() }

// Whether anyone but computers is in the room, even if they're away.
pub fn Room.has_people(self) -> Bool { @names.any(name => not @computers.has(name)) }

// The people in the room who aren't away. All of the room's news goes to these.
pub fn Room.connected(self) -> List<Name> {
  claim every name in result { @names.has(name) and not @computers.has(name) }
  claim are_distinct(result)
  claim if @latest is some(latest) and not latest.board.is_over() {
    every player in latest.board.players {
      result.has(player.name)
        == not (player.level is not none or player.has_left or player.away_since is not none)
    }
  } else {
    result == @names.filter(name => not @computers.has(name))
  }

  people = @names.filter(name => not @computers.has(name))
  current = @current() else return people
  people.filter(name => not current.board.is_away(name))
}

fn seat_of(board: Board, name: Name) -> Seat {
  proved require any player in board.players { player.name == name }

  claim never panics
  claim result < board.players.size and board.players[result].name == name

  board.players.find_where(player => player.name == name)
    else panic("nobody joins in the middle of a game")
}

// A code is offered for each seat, and is given only to a person who has none yet.
pub fn Room.start(edit self, take pile: Deck, codes: [SeatCode], now: MonotonicTime) -> List<Notice>
    fails Refusal {
  require codes.size == @names.size

  claim succeeds == (not (old self).is_playing() and old @names.size >= 2)
  claim if (old self).is_playing() {
    fails :game_in_progress
  } else if fails {
    fails :too_few_players
  }

  claim if fails {
    identical(self, old self)
  } else {
    @is_playing() and @turn == Turn { began: now }
  }

  // Players sit in the order of `names`, and the lead goes round.
  claim if succeeds {
    @latest?.board.players == (old @names).map(name => Player { name, level: @computers.get(name) })
      and @latest?.board.turn == 0
      and @names == (old @names)[1..] + [(old @names)[0]]
  }

  claim @title == old @title and identical(@computers, old @computers)
  claim if succeeds and @latest is some(dealt) {
    dealt.board.key == old pile.key
      and dealt.board.line.notes.is_empty()
      and dealt.board.line.captures.is_empty()
  }

  // Every person now has a code, which is the one that they had, if any.
  claim if succeeds {
    every seat, name in old @names {
      @computers.has(name) or @codes.get(name) == ((old @codes).get(name) else codes[seat])
    }
  }

  // Each person reads the opening, their own code and their own cards.
  claim if succeeds { @has_told_of_deal(result) }

  if @is_playing() { fail Refusal.game_in_progress }
  if @names.size < min_players { fail Refusal.too_few_players }
  dealt = Game(@names, pile, @computers)
  for seat, name in @names {
    invariant every at, other in @names {
      kept = (old @codes).get(other)
      is_new = at < seat and kept is none and not @computers.has(other)
      @codes.get(other) == if is_new { codes[at] } else { kept }
    }

    if not @computers.has(name) and not @codes.has(name) { @codes[name] = codes[seat] }
  }

  @names.push(@names.remove(0))
  @latest = dealt
  @turn = Turn { began: now }
  opening = screen.opening(dealt.board)
  @connected().map(to => Notice { to, text: opening + @view(dealt, to) })
}

pub fn Room.show(self, name: Name) -> List<Notice> fails Refusal {
  require @names.has(name)

  [Notice { to: name, text: @view(@latest else fail Refusal.no_game, name) }]
}

pub fn Room.play(edit self, name: Name, move: Move, now: MonotonicTime) -> List<Notice>
    fails Refusal {
  require @names.has(name)

  // A name stands for its own seat, so nobody moves for another player or with their cards.
  claim succeeds
    == (old @latest is some(before)
      and has_turn(before.board, name)
      and before.allows(before.board.turn, move))
  claim if succeeds {
    old @latest is some(before) and @latest is some(after) and any laid: Laid? {
      game.is_played(move, before.board.turn, before.board.line, after.board.line, laid)
    }
  }

  claim if fails { identical(self, old self) } else { has_passed_turn(old self, self, now) }
  claim @names == (old @names).filter(other => not was_away_at_end(old self, self, other))
  claim has_same_setup(old self, self) and has_same_hands(old self, self, old @latest?.board.turn)

  // The move does what a try of it foresees, and that's what everyone is told.
  claim if succeeds and old @latest is some(before) and @latest is some(after) {
    before.preview(before.board.turn, move) returns (next, laid)
      and identical(after.board.line, next)
      and screen.move_made(after.board, before.board.turn, move, laid) returns _
      and @is_announced(result, screen.move_made(after.board, before.board.turn, move, laid))
  }

  edit current = @current() else fail Refusal.no_game
  seat = seat_of(current.board, name)
  laid = current.play(seat, move)
  news = screen.move_made(current.board, seat, move, laid)
  @turn = Turn { began: now }
  @drop_absent_if_over()
  prove @latest is some(after)
    and if after.board.is_over() {
      @names == (old @names).filter(other => not after.board.is_away(other))
    } else {
      @names == old @names
    }

  @announce(news)
}

// Call this after anything that may pass the turn. It plays for each computer that the turn
// reaches, until a person has it or the game is over.
pub fn Room.play_computers(edit self, now: MonotonicTime) -> List<Notice> {
  claim terminates
  claim not @waits_for_computer()
  claim before Room.play(room, name, move, _) { room.is_computers_best(name, move) }
  claim if not (old self).waits_for_computer() { result.is_empty() and identical(self, old self) }

  var notices = List<Notice>()
  while @computer_move() is some((name, move)) {
    decreases game.tune_beats - (@latest?.board.line.notes.size else 0)

    notices += @play(name, move, now) catch _ {
      prove false  // A computer's move is never refused.
      panic("the best move is an allowed one")
    }
  }

  notices
}

// If it's a computer's turn, returns its name and its move.
fn Room.computer_move(self) -> (Name, Move)? {
  claim (result is not none) == @waits_for_computer()
  claim if result is some((name, move)) { @is_computers_best(name, move) }

  current = try @current()
  player = current.board.players[current.board.turn]
  level = try player.level
  (player.name, strategy.best_move(current.board, current.hand(current.board.turn), level))
}

// No clock runs by itself, so a class can stop to talk, but one absent player can't block a game.
// Skipping a player who has long been away puts them out, so that nobody keeps waiting for them.
pub fn Room.skip(edit self, name: Name, now: MonotonicTime) -> List<Notice> fails Refusal {
  require @names.has(name)

  claim succeeds
    == (old @latest is some(before)
      and not before.board.is_over()
      and not has_turn(before.board, name)
      and old @turn is some(turn)
      and now - turn.began >= 2m)
  claim if fails { identical(self, old self) }
  claim @latest?.board.line == old @latest?.board.line
  claim has_same_setup(old self, self) and has_same_hands(old self, self, none)
  claim if not (old self).is_playing() {
    fails :no_game
  } else if old @latest is some(before) and has_turn(before.board, name) {
    fails :own_turn
  } else if fails {
    fails :too_soon
  }

  // A player who has been away for two minutes drops out. Any other loses only the turn.
  claim if succeeds {
    old @latest is some(before)
      and if waits_for_long_away(before.board, now) {
        slow = before.board.players[before.board.turn].name
        is_put_out(old self, self, slow, now)
          and @names == (old @names)
            .filter(other => other != slow)
            .filter(other => not was_away_at_end(old self, self, other))
      } else {
        has_passed_turn(old self, self, now) and @names == old @names
      }
  }

  claim if succeeds and old @latest is some(before) {
    @is_announced(result, news_of_skip(name, before.board, now))
  }

  has_had_time = @turn is some(turn) and now - turn.began >= thinking_time
  edit current = @current() else fail Refusal.no_game
  slow = current.board.players[current.board.turn]
  if slow.name == name { fail Refusal.own_turn }
  if not has_had_time { fail Refusal.too_soon }
  news = "{name} skips {slow.name}'s turn.\n"
  if slow.away_since is some(since) and now - since >= time_to_return {
    @put_out(slow.name, now)
    return @announce("{news}{slow.name} leaves.\n")
  }

  current.pass_turn()
  @turn = Turn { began: now }
  @announce(news)
}

// A player may try a move at any time, on the line as it stands.
pub fn Room.preview(self, name: Name, move: Move) -> List<Notice> fails Refusal {
  require @names.has(name)

  claim succeeds
    == (@latest is some(latest) and any seat, player in latest.board.players {
      player.name == name and latest.allows(seat, move)
    })

  claim if succeeds { result.size == 1 and result[0].to == name }

  current = @current() else fail Refusal.no_game
  (next, laid) = current.preview(seat_of(current.board, name), move)
  [Notice { to: name, text: screen.move_tried(Board { ..current.board, line: next }, laid) }]
}

pub fn Room.hint(edit self, name: Name) -> List<Notice> fails Refusal {
  require @names.has(name)

  claim succeeds
    == (old @latest is some(latest) and not latest.board.is_over() and has_turn(latest.board, name))

  claim if not (old self).is_playing() { fails :no_game } else if fails { fails :not_your_turn }

  // It costs nothing, plays nothing and leaves the timer running.
  claim if fails {
    identical(self, old self)
  } else {
    old @turn is some(turn)
      and self == Room { ..old self, turn: Turn { ..turn, has_had_hint: true } }
  }

  // The player reads their best move, and then what `try` says of it.
  claim if succeeds {
    result.size >= 2 and result[0].to == name and result[1].to == name
  }

  claim if succeeds and old @latest is some(latest) {
    any move: Move {
      is_best_in(latest, move, :full)
        and result[0].text == screen.hint(latest.board, move)
        and (old self).preview(name, move) returns tried
        and tried.first() == result[1]
    }
  }

  // The others are told that there was a hint and no more, and only once in a turn.
  claim if succeeds {
    others = (old self).connected().filter(other => other != name)
    result.size == 2 + if old @turn?.has_had_hint == true { 0 } else { others.size }
      and every at in 2..result.size {
        result[at] == Notice { to: others[at - 2], text: "{name} takes a hint.\n" }
      }
  }

  current = @current() else fail Refusal.no_game
  seat = seat_of(current.board, name)
  if seat != current.board.turn { fail Refusal.not_your_turn }
  move = strategy.best_move(current.board, current.hand(seat), :full)
  advice = [Notice { to: name, text: screen.hint(current.board, move) }] + @preview(name, move)
  edit turn = @turn else panic("a deal begins a turn")
  if turn.has_had_hint { return advice }
  turn.has_had_hint = true
  others = @connected().filter(other => other != name)
  advice + others.map(to => Notice { to, text: "{name} takes a hint.\n" })
}

// The game that's in progress.
fn Room.current(self) -> edit Game? {
  if @is_playing() { @latest } else { none }
}

fn Room.tell_all(self, text: Str) -> List<Notice> { @connected().map(to => Notice { to, text }) }

// A seat's code is only ever told here.
fn Room.view(self, latest: Game, name: Name) -> Text {
  proved require latest.board.is_over()
    or any player in latest.board.players { player.name == name }

  if latest.board.is_over() { return screen.finished_tune(latest.board) }
  seat = seat_of(latest.board, name)
  code = @codes.get(name) else panic("a computer is shown nothing")
  screen.way_back(@title, name, code) + screen.position(latest.board, seat, latest.hand(seat))
}

// Tells of a change to the game, which may have just ended it.
fn Room.announce(self, news: Str) -> List<Notice> {
  proved require @latest is some(latest) and every name in @names {
    any player in latest.board.players { player.name == name }
  }

  claim @is_announced(result, news)

  latest = @latest else panic("there's a game to tell of")
  @connected().map(to => {
    seat = seat_of(latest.board, to)
    Notice { to, text: news + prompt(latest.board, seat, latest.hand(seat)) }
  })
}

// The next player sees the position, and everyone sees the tune once the game is over.
fn prompt(board: Board, seat: Seat, hand: Hand) -> Text {
  if board.is_over() { return screen.finished_tune(board) }
  if seat == board.turn {
    screen.position(board, seat, hand)
  } else {
    screen.whose_turn(board, seat)
  }
}
