// The terms in which the room's claims are written. None of this is built, and it stays apart from
// the code that it checks, so that one slip can't change both.
part of room

spec fn are_distinct(names: [Name]) -> Bool {
  every later in 0..names.size {
    every earlier in 0..later { names[earlier] != names[later] }
  }
}

// The names are exactly those of the players who haven't left, and no two seats have one name.
spec fn are_seated(names: [Name], players: [Player]) -> Bool {
  (every name in names {
    any player in players { player.name == name }
  })
    and (every player in players { names.has(player.name) == not player.has_left })
    and are_distinct(players.map(player => player.name))
}

// There's no game on, a seat is free, and so is the name, in any case.
spec fn Room.has_seat_for(self, name: Name) -> Bool {
  not @is_playing()
    and @names.size < 4
    and not @names.any(other => other.equals_no_case_ascii(name))
}

// Apart from the list of names, all that has changed is which computer, if any, has this one.
spec fn is_only_relisted(before: Room, after: Room, name: Name, level: Level?) -> Bool {
  after.title == before.title
    and after.latest == before.latest
    and after.codes == before.codes
    and after.turn == before.turn
    and after.computers.get(name) == level
    and every other: Name {
      other == name or after.computers.get(other) == before.computers.get(other)
    }
}

spec fn has_dropped_out(name: Name, before: [Player], after: [Player]) -> Bool {
  after.size == before.size and every seat, player in before {
    after[seat].name == player.name
      and after[seat].level == player.level
      and after[seat].has_left == (player.has_left or player.name == name)
      and after[seat].away_since == if player.name == name { none } else { player.away_since }
  }
}

// This player alone has dropped out, and the turn and its timer have moved only if it was theirs.
spec fn is_put_out(before: Room, after: Room, name: Name, now: MonotonicTime) -> Bool {
  before.latest is some(was)
    and after.latest is some(latest)
    and has_dropped_out(name, was.board.players, latest.board.players)
    and if has_turn(was.board, name) {
      latest.board.is_next_after(was.board.turn, latest.board.turn)
        and after.turn == Turn { began: now }
    } else {
      latest.board.turn == was.board.turn and after.turn == before.turn
    }
}

// The code is this person's own, in either case.
spec fn Room.has_code(self, name: Name, code: Str) -> Bool {
  @codes.get(name) is some(own) and own == code.upper_ascii()
}

// Whoever is still in the room has the code that they had, if any.
spec fn keeps_codes(before: Room, after: Room) -> Bool {
  every name: Name {
    after.codes.get(name) == if after.names.has(name) { before.codes.get(name) } else { none }
  }
}

// Nothing has changed but whether this player is away, and since when.
pub spec fn differs_only_in_absence(
  before: Room,
  after: Room,
  name: Name,
  away_since: MonotonicTime?,
) -> Bool {
  after == Room { ..before, latest: after.latest }
    and before.latest is some(was)
    and after.latest is some(latest)
    and any seat, player in was.board.players {
      player.name == name and latest.differs_only_in_absence(was, seat, away_since)
    }
}

// The player was away as the room's game ended.
spec fn was_away_at_end(before: Room, after: Room, name: Name) -> Bool {
  before.is_playing()
    and not after.is_playing()
    and after.latest is some(latest)
    and latest.board.is_away(name)
}

// The player whose turn it is has been away for two minutes or more.
spec fn waits_for_long_away(board: Board, now: MonotonicTime) -> Bool {
  board.players.get(board.turn)?.away_since is some(since) and now - since >= 2m
}

spec fn has_turn(board: Board, name: Name) -> Bool { board.players.get(board.turn)?.name == name }

// It's the next player's turn, and their time has just begun.
spec fn has_passed_turn(before: Room, after: Room, now: MonotonicTime) -> Bool {
  before.latest is some(was)
    and after.latest is some(latest)
    and latest.board.players == was.board.players
    and latest.board.is_next_after(was.board.turn, latest.board.turn)
    and after.turn == Turn { began: now }
}

// What no turn changes.
spec fn has_same_setup(before: Room, after: Room) -> Bool {
  after.title == before.title
    and keeps_codes(before, after)
    and identical(after.computers, before.computers)
    and after.latest?.board.key == before.latest?.board.key
}

// No hand has changed, unless it's this seat's.
spec fn has_same_hands(before: Room, after: Room, but: Seat?) -> Bool {
  if before.latest is some(was) and after.latest is some(latest) {
    every seat, _ in was.board.players { seat == but or latest.held_by(seat) == was.held_by(seat) }
  }
}

pub spec fn Room.waits_for_computer(self) -> Bool {
  @latest is some(latest)
    and not latest.board.is_over()
    and latest.board.players.get(latest.board.turn) is some(player)
    and @computers.has(player.name)
}

// The game allows the move to the player whose turn it is, and it's the best of their own hand.
spec fn is_best_in(current: Game, move: Move, level: Level) -> Bool {
  current.allows(current.board.turn, move)
    and current.held_by(current.board.turn) is some(hand)
    and strategy.is_best(move, current.board, hand, level)
}

// It's this computer's turn, and the move is its best at the level that it was invited at.
spec fn Room.is_computers_best(self, name: Name, move: Move) -> Bool {
  @latest is some(latest)
    and has_turn(latest.board, name)
    and @computers.get(name) is some(level)
    and is_best_in(latest, move, level)
}

spec fn Room.has_told_of_deal(self, notices: [Notice]) -> Bool {
  @latest is some(dealt) and notices.size == @connected().size and every at, notice in notices {
    notice.to == @connected()[at]
      and @codes.get(notice.to) is some(code)
      and dealt.board.players.find_where(player => player.name == notice.to) is some(seat)
      and dealt.held_by(seat) is some(hand)
      and notice.text
        == screen.opening(dealt.board)
          + (screen.way_back(@title, notice.to, code) + screen.position(dealt.board, seat, hand))
  }
}

spec fn news_of_skip(name: Name, board: Board, now: MonotonicTime) -> Str {
  slow = board.players.get(board.turn)?.name else return ""
  skipped = "{name} skips {slow}'s turn.\n"
  if waits_for_long_away(board, now) { "{skipped}{slow} leaves.\n" } else { skipped }
}

// Everyone who is connected gets the news, and a prompt that's made from their own hand.
spec fn Room.is_announced(self, notices: [Notice], news: Str) -> Bool {
  @latest is some(latest) and notices.size == @connected().size and every at, notice in notices {
    notice.to == @connected()[at]
      and latest.board.players.find_where(player => player.name == notice.to) is some(seat)
      and latest.held_by(seat) is some(hand)
      and notice.text == news + prompt(latest.board, seat, hand)
  }
}
