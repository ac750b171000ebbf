// Taking a seat in the room, and giving it up.
part of room

pub fn Room.join(edit self, name: Name) -> List<Notice> fails Refusal {
  claim succeeds == (old self).has_seat_for(name)
  claim self == if succeeds { Room { ..old self, names: old @names + [name] } } else { old self }

  @add_name(name)
  @tell_all("{name} joins. In the room: {@names.join(", ")}.\n")
}

pub fn Room.invite(edit self, name: Name, level: Level) -> List<Notice> fails Refusal {
  claim succeeds == (old self).has_seat_for(name)
  claim if fails { identical(self, old self) }
  claim if succeeds {
    @names == old @names + [name] and is_only_relisted(old self, self, name, level)
  }

  @add_name(name)
  @computers[name] = level
  @tell_all("{name} {level.label} joins. In the room: {@names.join(", ")}.\n")
}

pub fn Room.dismiss_computer(edit self, typed_name: Str) -> List<Notice> fails Refusal {
  claim succeeds
    == (not (old self).is_playing()
      and any name, _ in old @computers { name.equals_no_case_ascii(typed_name) })

  claim if fails { identical(self, old self) }

  // One computer goes, and nobody else.
  claim if succeeds {
    any name in old @names {
      name.equals_no_case_ascii(typed_name)
        and (old @computers).has(name)
        and @names == (old @names).filter(other => other != name)
        and is_only_relisted(old self, self, name, none)
    }
  }

  if @is_playing() { fail Refusal.game_in_progress }
  name = @computers.keys().first_where(each => each.equals_no_case_ascii(typed_name))
    else fail Refusal.no_computer
  @remove_name(name)
  @tell_all("{name} leaves.\n")
}

pub fn Room.leave(edit self, name: Name, now: MonotonicTime) -> List<Notice> {
  require @names.has(name), not @computers.has(name)

  claim @names == (old @names)
    .filter(other => other != name)
    .filter(other => not was_away_at_end(old self, self, other))
  claim has_same_setup(old self, self) and has_same_hands(old self, self, none)
  claim @latest?.board.line == old @latest?.board.line

  // Between games, leaving changes neither the last tune nor who won it.
  claim if not (old self).is_playing() { identical(@latest, old @latest) and @turn == old @turn }
  claim if (old self).is_playing() { is_put_out(old self, self, name, now) }

  claim if (old self).is_playing() {
    @is_announced(result, "{name} leaves.\n")
  } else {
    result.size == @connected().size and every at, notice in result {
      notice.to == @connected()[at] and notice.text == "{name} leaves.\n"
    }
  }

  news = "{name} leaves.\n"
  if @is_playing() {
    @put_out(name, now)
    @announce(news)
  } else {
    @remove_name(name)
    @tell_all(news)
  }
}

// Takes a person out of the game that's on, and out of the room.
fn Room.put_out(edit self, name: Name, now: MonotonicTime) {
  proved require @is_playing(), @names.has(name), not @computers.has(name)

  claim is_put_out(old self, self, name, now)
  claim @names == (old @names)
    .filter(other => other != name)
    .filter(other => not was_away_at_end(old self, self, other))
  claim has_same_setup(old self, self) and has_same_hands(old self, self, none)
  claim @latest?.board.line == old @latest?.board.line

  edit current = @current() else panic("a game is on")
  seat = seat_of(current.board, name)
  had_turn = seat == current.board.turn
  current.leave(seat)
  if had_turn { @turn = Turn { began: now } }
  @names.retain(other => other != name)
  @codes.swap_remove(name)
  spec stayed = @names
  @drop_absent_if_over()
  prove @latest is some(after)
    and if after.board.is_over() {
      @names == stayed.filter(other => not after.board.is_away(other))
    } else {
      @names == stayed
    }

  prove @names == stayed.filter(other => not was_away_at_end(old self, self, other))
}

fn Room.add_name(edit self, name: Name) fails Refusal {
  if @is_playing() { fail Refusal.game_in_progress }
  if @names.any(other => other.equals_no_case_ascii(name)) { fail Refusal.name_taken }
  if @names.size >= max_players { fail Refusal.room_full }
  @names.push(name)
}

// Between games, this takes a person or a computer out of the room.
fn Room.remove_name(edit self, name: Name) {
  proved require not @is_playing()

  @names.retain(other => other != name)
  @codes.swap_remove(name)
  @computers.swap_remove(name)
}
