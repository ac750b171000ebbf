// The proof that nobody sees a rival's code, or a card until it's played. Each function does one
// thing in two rooms that differ in all that a viewer mustn't know, and shows that the viewer is
// told the same in both. The rooms then still look alike, so this goes for a whole game. Nothing
// calls this code.
part of room

pub type Twins { a: Room, b: Room, viewer: Name }

// The rooms may differ in every rival's hand and code, and in all of the undrawn cards.
spec fn Twins.look_alike(self) -> Bool { @agree_in_public() and @have_same_own_secrets() }

spec fn Twins.agree_in_public(self) -> Bool {
  @a.title == @b.title
    and @a.names == @b.names
    and identical(@a.computers, @b.computers)
    and @a.turn == @b.turn
    and identical(@a.latest?.board, @b.latest?.board)
}

spec fn Twins.have_same_own_secrets(self) -> Bool {
  @a.codes.get(@viewer) == @b.codes.get(@viewer)
    and if @a.latest is some(in_a) and @b.latest is some(in_b) {
      every seat, player in in_a.board.players {
        player.name != @viewer or in_a.held_by(seat) == in_b.held_by(seat)
      }
    }
}

// A refusal could give a card away too, so it's compared like any other reply.
type Reply = told(List<Notice>) | refused(Refusal)

// Every rule here is called through this, even one that can't be refused.
fn reply(rule: fn() -> List<Notice> fails Refusal) -> Reply {
  :told(rule() catch reason { return :refused(reason) })
}

// Both are the same refusal, or go to the same players and tell the viewer the same.
spec fn sound_alike(in_a: Reply, in_b: Reply, viewer: Name) -> Bool {
  :told(notices) = in_a else return in_a == in_b
  :told(others) = in_b else return false
  notices.size == others.size and every at, notice in notices {
    notice.to == others[at].to and (notice.to != viewer or notice.text == others[at].text)
  }
}

spec fn Room.has_announced(self, said: Reply, news: Str) -> Bool {
  said is :told(notices) and @is_announced(notices, news)
}

proof fn announcements_sound_alike(twins: Twins, in_a: Reply, in_b: Reply, news: Str) {
  require twins.look_alike(), twins.a.has_announced(in_a, news), twins.b.has_announced(in_b, news)
  claim sound_alike(in_a, in_b, twins.viewer)
}

proof fn same_names_stay(before: Twins, after: Twins, names: [Name]) {
  require before.agree_in_public(), identical(after.a.latest?.board, after.b.latest?.board)
  claim names.filter(other => not was_away_at_end(before.a, after.a, other))
    == names.filter(other => not was_away_at_end(before.b, after.b, other))
}

proof fn previews_agree(a: Game, b: Game, move: Move) {
  require identical(a.board, b.board)
  claim if a.preview(a.board.turn, move) returns in_a
      and b.preview(b.board.turn, move) returns in_b {
    identical(in_a, in_b)
  }
}

proof fn tries_agree(twins: Twins, move: Move) {
  require twins.look_alike(), twins.a.names.has(twins.viewer)
  claim if twins.a.preview(twins.viewer, move) returns in_a
      and twins.b.preview(twins.viewer, move) returns in_b {
    in_a == in_b
  }
}

pub fn Twins.join_reveals_nothing(edit self, name: Name) -> ProofOnly<Bool> fails nothing {
  proved require @look_alike()
  claim result

  in_a = reply(() => @a.join(name))
  in_b = reply(() => @b.join(name))
  proof_only(@look_alike() and sound_alike(in_a, in_b, @viewer))
}

pub fn Twins.invite_reveals_nothing(edit self, name: Name, level: Level) -> ProofOnly<Bool>
    fails nothing {
  proved require @look_alike()
  claim result

  in_a = reply(() => @a.invite(name, level))
  in_b = reply(() => @b.invite(name, level))
  proof_only(@look_alike() and sound_alike(in_a, in_b, @viewer))
}

pub fn Twins.dismiss_reveals_nothing(edit self, name: Str) -> ProofOnly<Bool> fails nothing {
  proved require @look_alike()
  claim result

  in_a = reply(() => @a.dismiss_computer(name))
  in_b = reply(() => @b.dismiss_computer(name))
  proof_only(@look_alike() and sound_alike(in_a, in_b, @viewer))
}

pub fn Twins.leave_reveals_nothing(edit self, name: Name, now: MonotonicTime) -> ProofOnly<Bool>
    fails nothing {
  proved require @look_alike()
  claim result

  spec before = self
  in_a = reply(() => @a.leave(name, now))
  in_b = reply(() => @b.leave(name, now))
  prove @a.latest?.board.players == @b.latest?.board.players
  prove @a.latest?.board.turn == @b.latest?.board.turn
  prove identical(@a.latest?.board, @b.latest?.board)
  prove @a.names == @b.names by {
    same_names_stay(before, self, before.a.names.filter(other => other != name))
  }

  prove @have_same_own_secrets()
  prove @look_alike()
  prove @a.connected() == @b.connected()
  prove if before.a.is_playing() { sound_alike(in_a, in_b, @viewer) } by {
    announcements_sound_alike(self, in_a, in_b, "{name} leaves.\n")
  }

  proof_only(@look_alike() and sound_alike(in_a, in_b, @viewer))
}

pub fn Twins.cut_off_reveals_nothing(edit self, name: Name, now: MonotonicTime) -> ProofOnly<Bool>
    fails nothing {
  proved require @look_alike()
  claim result

  in_a = reply(() => @a.cut_off(name, now))
  in_b = reply(() => @b.cut_off(name, now))
  proof_only(@look_alike() and sound_alike(in_a, in_b, @viewer))
}

// The player types the code that they have in each room. A refusal is always the same and changes
// nothing, by the claim on `Room.rejoin`, so there's nothing to compare.
pub fn Twins.rejoin_reveals_nothing(edit self, name: Str, codes: (Str, Str)) -> ProofOnly<Bool>
    fails nothing {
  proved require @look_alike()
  claim result

  in_a = reply(() => @a.rejoin(name, codes.0).1)
  in_b = reply(() => @b.rejoin(name, codes.1).1)
  if in_a is :refused(_) or in_b is :refused(_) { return proof_only(true) }

  prove @a.names == @b.names
  prove @a.latest?.board.players == @b.latest?.board.players
  prove identical(@a.latest?.board, @b.latest?.board)
  prove @have_same_own_secrets()
  prove @look_alike()
  proof_only(@look_alike() and sound_alike(in_a, in_b, @viewer))
}

pub fn Twins.show_reveals_nothing(self, name: Name) -> ProofOnly<Bool> fails nothing {
  proved require @look_alike()
  claim result

  in_a = reply(() => @a.show(name))
  in_b = reply(() => @b.show(name))
  proof_only(sound_alike(in_a, in_b, @viewer))
}

pub fn Twins.skip_reveals_nothing(edit self, name: Name, now: MonotonicTime) -> ProofOnly<Bool>
    fails nothing {
  proved require @look_alike()
  claim result

  spec before = self
  in_a = reply(() => @a.skip(name, now))
  in_b = reply(() => @b.skip(name, now))
  prove (in_a is :told(_)) == (in_b is :told(_))
  prove @a.latest?.board.players == @b.latest?.board.players
  prove @a.latest?.board.turn == @b.latest?.board.turn
  prove @a.names == @b.names by {
    if before.a.latest is some(was) {
      slow = was.board.players[was.board.turn].name
      same_names_stay(before, self, before.a.names.filter(other => other != slow))
    }
  }

  prove @have_same_own_secrets()
  prove sound_alike(in_a, in_b, @viewer) by {
    if in_a is :told(_) and before.a.latest is some(was) {
      announcements_sound_alike(self, in_a, in_b, news_of_skip(name, was.board, now))
    }
  }

  proof_only(@look_alike() and sound_alike(in_a, in_b, @viewer))
}

// The viewer learns the key, their own cards and their own code, and nothing else.
pub fn Twins.start_reveals_nothing(
  edit self,
  piles: (Deck, Deck),
  codes: (List<SeatCode>, List<SeatCode>),
  now: MonotonicTime,
) -> ProofOnly<Bool> fails nothing {
  proved require @look_alike(), piles.0.key == piles.1.key
  claim result

  in_a = reply(() => @a.start(piles.0, codes.0, now))
  in_b = reply(() => @b.start(piles.1, codes.1, now))
  if in_a is :refused(_) or in_b is :refused(_) {
    return proof_only(@look_alike() and in_a == in_b)
  }

  prove identical(@a.latest?.board, @b.latest?.board)
  prove @a.connected() == @b.connected()
  proof_only(
    @agree_in_public() and if @have_same_own_secrets() { sound_alike(in_a, in_b, @viewer) }
  )
}

// A rival's try tells the viewer nothing at all, by the claim on `Room.preview`.
pub fn Twins.own_try_reveals_nothing(self, move: Move) -> ProofOnly<Bool> fails nothing {
  proved require @look_alike()
  claim result

  in_a = reply(() => @a.preview(@viewer, move))
  in_b = reply(() => @b.preview(@viewer, move))
  proof_only(sound_alike(in_a, in_b, @viewer))
}

// Makes one player's move in both rooms, for the two proofs below.
fn Twins.play_in_both(edit self, name: Name, move: Move, now: MonotonicTime) -> (Reply, Reply)
    fails nothing {
  proved require @look_alike()

  claim @viewer == old @viewer
  claim if result is (:told(_), :told(_)) {
    @agree_in_public()
      and (name == @viewer or @have_same_own_secrets())
      and if @have_same_own_secrets() { sound_alike(result.0, result.1, @viewer) }
  } else if name == @viewer {
    @look_alike() and result.0 == result.1
  }

  spec before = self
  in_a = reply(() => @a.play(name, move, now))
  in_b = reply(() => @b.play(name, move, now))
  if in_a is :refused(_) or in_b is :refused(_) { return (in_a, in_b) }

  // Each room made the move as a try foresees it, and the two tries agree.
  prove before.a.latest is some(was_a) and was_a.preview(was_a.board.turn, move) returns _
  prove before.b.latest is some(was_b) and was_b.preview(was_b.board.turn, move) returns _
  prove before.a.latest is some(was_a)
      and before.b.latest is some(was_b)
      and was_a.preview(was_a.board.turn, move) returns one
      and was_b.preview(was_b.board.turn, move) returns other
      and identical(one, other) by {
    if before.a.latest is some(was_a) and before.b.latest is some(was_b) {
      previews_agree(was_a, was_b, move)
    }
  }

  prove @a.latest?.board.line == @b.latest?.board.line
  prove @a.latest?.board.turn == @b.latest?.board.turn
  prove identical(@a.latest?.board, @b.latest?.board)
  prove @a.names == @b.names by { same_names_stay(before, self, before.a.names) }
  prove name == @viewer or @have_same_own_secrets()
  prove @a.connected() == @b.connected()
  (in_a, in_b)
}

// The viewer learns only the cards that they draw, which come off the top of the deck.
pub fn Twins.own_move_reveals_nothing(edit self, move: Move, now: MonotonicTime) -> ProofOnly<Bool>
    fails nothing {
  proved require @look_alike()
  claim result

  (in_a, in_b) = @play_in_both(@viewer, move, now)
  if in_a is :refused(_) or in_b is :refused(_) {
    return proof_only(@look_alike() and in_a == in_b)
  }

  proof_only(
    @agree_in_public() and if @have_same_own_secrets() { sound_alike(in_a, in_b, @viewer) }
  )
}

// A rival's move shows only the cards that it plays. One that's refused has no notices and changes
// nothing, so there's nothing to compare.
pub fn Twins.rival_move_reveals_nothing(
  edit self,
  name: Name,
  move: Move,
  now: MonotonicTime,
) -> ProofOnly<Bool> fails nothing {
  proved require @look_alike(), name != @viewer
  claim result

  (in_a, in_b) = @play_in_both(name, move, now)
  if in_a is :refused(_) or in_b is :refused(_) { return proof_only(true) }
  proof_only(@look_alike() and sound_alike(in_a, in_b, @viewer))
}

// Whoever takes the hint, the viewer or a rival, it shows the viewer no card but their own.
pub fn Twins.hint_reveals_nothing(edit self, name: Name) -> ProofOnly<Bool> fails nothing {
  proved require @look_alike()
  claim result

  spec before = self
  in_a = reply(() => @a.hint(name))
  in_b = reply(() => @b.hint(name))
  prove @look_alike()
  prove @a.connected() == @b.connected()
  prove if name != @viewer { sound_alike(in_a, in_b, @viewer) }

  // The viewer's own hint is the one best move of their hand, and then a try of that move.
  prove every move: Move {
    if name == @viewer
        and in_a is :told(_)
        and before.a.latest is some(game_a)
        and before.b.latest is some(game_b)
        and is_best_in(game_a, move, :full) {
      every other: Move { other == move or not is_best_in(game_b, other, :full) }
    }
  }

  prove every move: Move {
    if name == @viewer
        and before.a.preview(name, move) returns one
        and before.b.preview(name, move) returns other {
      one == other
    }
  } by {
    tries_agree(before, move)
  }

  prove if name == @viewer and in_a is :told(notices) and in_b is :told(others) {
    notices[0] == others[0] and notices[1] == others[1]
  }

  prove if name == @viewer { sound_alike(in_a, in_b, @viewer) }
  proof_only(@look_alike() and sound_alike(in_a, in_b, @viewer))
}

// Here the viewer is the computer whose turn it is. Its move is then made by `Room.play`, so it
// shows the others no more than any rival's move.
pub fn Twins.computer_sees_nothing(self) -> ProofOnly<Bool> fails nothing {
  proved require @look_alike(), @a.latest is some(latest) and has_turn(latest.board, @viewer)
  claim result

  in_a = @a.computer_move()
  in_b = @b.computer_move()
  proof_only(in_a == in_b)
}
