// The deal, which also gives out the codes, and then moves, tries and skips.
part of room

const thinking_time = 2m   // After this, a rival may skip the player's turn.
const time_to_return = 2m  // A skip puts out a player who has been away for this long.

// A code is offered for each seat, and is given only to a person who has none yet.
pub fn Room.start(edit self, take pile: Deck, codes: [SeatCode], now: MonotonicTime) -> List<Notice>
    fails Refusal {
  require codes.size == @names.size

  claim succeeds == (not (old self).is_playing() and old @names.size >= 2)
  claim if (old self).is_playing() {
    fails :game_in_progress
  } else if fails {
    fails :too_few_players
  }

  claim if fails {
    identical(self, old self)
  } else {
    @is_playing() and @turn == Turn { began: now }
  }

  // Players sit in the order of `names`, and the lead goes round.
  claim if succeeds {
    @latest?.board.players == (old @names).map(name => Player { name, level: @computers.get(name) })
      and @latest?.board.turn == 0
      and @names == (old @names)[1..] + [(old @names)[0]]
  }

  claim @title == old @title and identical(@computers, old @computers)
  claim if succeeds and @latest is some(dealt) {
    dealt.board.key == old pile.key
      and dealt.board.line.notes.is_empty()
      and dealt.board.line.captures.is_empty()
  }

  // Every person now has a code, which is the one that they had, if any.
  claim if succeeds {
    every seat, name in old @names {
      @computers.has(name) or @codes.get(name) == ((old @codes).get(name) else codes[seat])
    }
  }

  // Each person reads the opening, their own code and their own cards.
  claim if succeeds { @has_told_of_deal(result) }

  if @is_playing() { fail Refusal.game_in_progress }
  if @names.size < min_players { fail Refusal.too_few_players }
  dealt = Game(@names, pile, @computers)
  for seat, name in @names {
    invariant every at, other in @names {
      kept = (old @codes).get(other)
      is_new = at < seat and kept is none and not @computers.has(other)
      @codes.get(other) == if is_new { codes[at] } else { kept }
    }

    if not @computers.has(name) and not @codes.has(name) { @codes[name] = codes[seat] }
  }

  @names.push(@names.remove(0))
  @latest = dealt
  @turn = Turn { began: now }
  opening = screen.opening(dealt.board)
  @connected().map(to => Notice { to, text: opening + @view(dealt, to) })
}

pub fn Room.play(edit self, name: Name, move: Move, now: MonotonicTime) -> List<Notice>
    fails Refusal {
  require @names.has(name)

  // A name stands for its own seat, so nobody moves for another player or with their cards.
  claim succeeds
    == (old @latest is some(before)
      and has_turn(before.board, name)
      and before.allows(before.board.turn, move))
  claim if succeeds {
    old @latest is some(before) and @latest is some(after) and any laid: Laid? {
      game.is_played(move, before.board.turn, before.board.line, after.board.line, laid)
    }
  }

  claim if fails { identical(self, old self) } else { has_passed_turn(old self, self, now) }
  claim @names == (old @names).filter(other => not was_away_at_end(old self, self, other))
  claim has_same_setup(old self, self) and has_same_hands(old self, self, old @latest?.board.turn)

  // The move does what a try of it foresees, and that's what everyone is told.
  claim if succeeds and old @latest is some(before) and @latest is some(after) {
    before.preview(before.board.turn, move) returns (next, laid)
      and identical(after.board.line, next)
      and screen.move_made(after.board, before.board.turn, move, laid) returns _
      and @is_announced(result, screen.move_made(after.board, before.board.turn, move, laid))
  }

  edit current = @current() else fail Refusal.no_game
  seat = seat_of(current.board, name)
  laid = current.play(seat, move)
  news = screen.move_made(current.board, seat, move, laid)
  @turn = Turn { began: now }
  @drop_absent_if_over()
  prove @latest is some(after)
    and if after.board.is_over() {
      @names == (old @names).filter(other => not after.board.is_away(other))
    } else {
      @names == old @names
    }

  @announce(news)
}

// A player may try a move at any time, on the line as it stands.
pub fn Room.preview(self, name: Name, move: Move) -> List<Notice> fails Refusal {
  require @names.has(name)

  claim succeeds
    == (@latest is some(latest) and any seat, player in latest.board.players {
      player.name == name and latest.allows(seat, move)
    })

  claim if succeeds { result.size == 1 and result[0].to == name }

  current = @current() else fail Refusal.no_game
  (next, laid) = current.preview(seat_of(current.board, name), move)
  [Notice { to: name, text: screen.move_tried(Board { ..current.board, line: next }, laid) }]
}

// No clock runs by itself, so a class can stop to talk, but one absent player can't block a game.
// Skipping a player who has long been away puts them out, so that nobody keeps waiting for them.
pub fn Room.skip(edit self, name: Name, now: MonotonicTime) -> List<Notice> fails Refusal {
  require @names.has(name)

  claim succeeds
    == (old @latest is some(before)
      and not before.board.is_over()
      and not has_turn(before.board, name)
      and old @turn is some(turn)
      and now - turn.began >= 2m)
  claim if fails { identical(self, old self) }
  claim @latest?.board.line == old @latest?.board.line
  claim has_same_setup(old self, self) and has_same_hands(old self, self, none)
  claim if not (old self).is_playing() {
    fails :no_game
  } else if old @latest is some(before) and has_turn(before.board, name) {
    fails :own_turn
  } else if fails {
    fails :too_soon
  }

  // A player who has been away for two minutes drops out. Any other loses only the turn.
  claim if succeeds {
    old @latest is some(before)
      and if waits_for_long_away(before.board, now) {
        slow = before.board.players[before.board.turn].name
        is_put_out(old self, self, slow, now)
          and @names == (old @names)
            .filter(other => other != slow)
            .filter(other => not was_away_at_end(old self, self, other))
      } else {
        has_passed_turn(old self, self, now) and @names == old @names
      }
  }

  claim if succeeds and old @latest is some(before) {
    @is_announced(result, news_of_skip(name, before.board, now))
  }

  has_had_time = @turn is some(turn) and now - turn.began >= thinking_time
  edit current = @current() else fail Refusal.no_game
  slow = current.board.players[current.board.turn]
  if slow.name == name { fail Refusal.own_turn }
  if not has_had_time { fail Refusal.too_soon }
  news = "{name} skips {slow.name}'s turn.\n"
  if slow.away_since is some(since) and now - since >= time_to_return {
    @put_out(slow.name, now)
    return @announce("{news}{slow.name} leaves.\n")
  }

  current.pass_turn()
  @turn = Turn { began: now }
  @announce(news)
}
