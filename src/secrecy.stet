// The proof that nobody sees a rival's code, or a card until it's played. Each function does one
// thing in two rooms that differ in all that a viewer mustn't know, and shows that the viewer is
// told the same in both. The rooms then still look alike, so this goes for a whole game. Nothing
// calls this code.
part of room

pub type Twins { a: Room, b: Room, viewer: Name }

// The rooms may differ in every rival's hand and code, and in all of the undrawn cards.
spec fn Twins.look_alike(self) -> Bool { @agree_in_public() and @have_same_own_secrets() }

spec fn Twins.agree_in_public(self) -> Bool {
  @a.title == @b.title
    and @a.names == @b.names
    and @a.turn == @b.turn
    and identical(@a.latest?.board, @b.latest?.board)
}

spec fn Twins.have_same_own_secrets(self) -> Bool {
  if @a.latest is some(in_a) and @b.latest is some(in_b) {
    every seat, player in in_a.board.players {
      player.name != @viewer
        or (in_a.held_by(seat) == in_b.held_by(seat) and @a.codes.get(seat) == @b.codes.get(seat))
    }
  }
}

// A refusal could give a card away too, so it's compared like any other reply.
type Reply = told(List<Notice>) | refused(Refusal)

fn reply(rule: fn() -> List<Notice> fails Refusal) -> Reply {
  :told(rule() catch reason { return :refused(reason) })
}

// Both are the same refusal, or go to the same players and tell the viewer the same.
spec fn sound_alike(in_a: Reply, in_b: Reply, viewer: Name) -> Bool {
  :told(notices) = in_a else return in_a == in_b
  :told(others) = in_b else return false
  notices.size == others.size and every at, notice in notices {
    notice.to == others[at].to and (notice.to != viewer or notice.text == others[at].text)
  }
}

spec fn Room.has_announced(self, said: Reply, news: Str) -> Bool {
  said is :told(notices) and @latest is some(latest) and is_announced(notices, latest, news)
}

proof fn announcements_sound_alike(twins: Twins, in_a: Reply, in_b: Reply, news: Str) {
  require twins.look_alike(), twins.a.has_announced(in_a, news), twins.b.has_announced(in_b, news)
  claim sound_alike(in_a, in_b, twins.viewer)
}

pub fn Twins.join_reveals_nothing(edit self, name: Name) -> ProofOnly<Bool> fails nothing {
  proved require @look_alike()
  claim result

  in_a = reply(() => @a.join(name))
  in_b = reply(() => @b.join(name))
  proof_only(@look_alike() and sound_alike(in_a, in_b, @viewer))
}

pub fn Twins.leave_reveals_nothing(edit self, name: Name, now: MonotonicTime) -> ProofOnly<Bool>
    fails nothing {
  proved require @look_alike()
  claim result

  spec was_playing = @a.is_playing()
  in_a = Reply.told(@a.leave(name, now))
  in_b = Reply.told(@b.leave(name, now))
  prove identical(@a.latest?.board, @b.latest?.board)
  prove @a.names == @b.names
  prove @have_same_own_secrets()
  prove @look_alike()
  prove if was_playing { sound_alike(in_a, in_b, @viewer) } by {
    announcements_sound_alike(self, in_a, in_b, "{name} leaves.\n")
  }

  proof_only(@look_alike() and sound_alike(in_a, in_b, @viewer))
}

pub fn Twins.cut_off_reveals_nothing(edit self, name: Name, now: MonotonicTime) -> ProofOnly<Bool>
    fails nothing {
  proved require @look_alike()
  claim result

  in_a = Reply.told(@a.cut_off(name, now))
  in_b = Reply.told(@b.cut_off(name, now))
  proof_only(@look_alike() and sound_alike(in_a, in_b, @viewer))
}

// The player types the code that they have in each room. A refusal is always the same and changes
// nothing, by the claim on `Room.rejoin`, so there's nothing to compare.
pub fn Twins.rejoin_reveals_nothing(edit self, name: Str, codes: (Str, Str)) -> ProofOnly<Bool>
    fails nothing {
  proved require @look_alike()
  claim result

  (_, in_a) = @a.rejoin(name, codes.0) catch _ { return proof_only(true) }
  (_, in_b) = @b.rejoin(name, codes.1) catch _ { return proof_only(true) }
  proof_only(@look_alike() and sound_alike(:told(in_a), :told(in_b), @viewer))
}

pub fn Twins.show_reveals_nothing(self, name: Name) -> ProofOnly<Bool> fails nothing {
  proved require @look_alike()
  claim result

  in_a = reply(() => @a.show(name))
  in_b = reply(() => @b.show(name))
  proof_only(sound_alike(in_a, in_b, @viewer))
}

pub fn Twins.skip_reveals_nothing(edit self, name: Name, now: MonotonicTime) -> ProofOnly<Bool>
    fails nothing {
  proved require @look_alike()
  claim result

  spec puts_out = @a.latest is some(latest) and waits_for_away(latest.board)
  in_a = reply(() => @a.skip(name, now))
  in_b = reply(() => @b.skip(name, now))
  prove identical(@a.latest?.board, @b.latest?.board)
  prove @a.names == @b.names
  prove @have_same_own_secrets()
  prove @look_alike()
  prove if not puts_out { sound_alike(in_a, in_b, @viewer) }
  prove if puts_out { sound_alike(in_a, in_b, @viewer) }
  proof_only(@look_alike() and sound_alike(in_a, in_b, @viewer))
}

// The viewer learns the key, their own cards and their own code, and nothing else.
pub fn Twins.start_reveals_nothing(
  edit self,
  piles: (Deck, Deck),
  codes: (List<SeatCode>, List<SeatCode>),
  now: MonotonicTime,
) -> ProofOnly<Bool> fails nothing {
  proved require @look_alike(), piles.0.key == piles.1.key
  claim result

  in_a = reply(() => @a.start(piles.0, codes.0, now))
  in_b = reply(() => @b.start(piles.1, codes.1, now))
  prove @agree_in_public()
  proof_only(
    @agree_in_public() and if @have_same_own_secrets() { sound_alike(in_a, in_b, @viewer) }
  )
}

// A rival's try tells the viewer nothing at all, by the claim on `Room.preview`.
pub fn Twins.own_try_reveals_nothing(self, move: Move) -> ProofOnly<Bool> fails nothing {
  proved require @look_alike()
  claim result

  in_a = reply(() => @a.preview(@viewer, move))
  in_b = reply(() => @b.preview(@viewer, move))
  proof_only(sound_alike(in_a, in_b, @viewer))
}

// The viewer learns only the cards that they draw, which come off the top of the deck.
pub fn Twins.own_move_reveals_nothing(edit self, move: Move, now: MonotonicTime) -> ProofOnly<Bool>
    fails nothing {
  proved require @look_alike()
  claim result

  in_a = reply(() => @a.play(@viewer, move, now))
  in_b = reply(() => @b.play(@viewer, move, now))
  proof_only(
    @agree_in_public() and if @have_same_own_secrets() { sound_alike(in_a, in_b, @viewer) }
  )
}

// A rival's move shows only the cards that it plays. One that's refused has no notices and changes
// nothing, so there's nothing to compare.
pub fn Twins.rival_move_reveals_nothing(
  edit self,
  name: Name,
  move: Move,
  now: MonotonicTime,
) -> ProofOnly<Bool> fails nothing {
  proved require @look_alike(), name != @viewer
  claim result

  in_a = Reply.told(@a.play(name, move, now) catch _ { return proof_only(true) })
  in_b = Reply.told(@b.play(name, move, now) catch _ { return proof_only(true) })
  prove @look_alike()
  proof_only(@look_alike() and sound_alike(in_a, in_b, @viewer))
}
