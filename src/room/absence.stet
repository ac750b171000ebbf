// Being cut off, and coming back with a seat's code.
part of room

// The player's connection has ended without a `quit`.
pub fn Room.cut_off(edit self, name: Name, now: MonotonicTime) -> List<Notice> {
  require @names.has(name), not @computers.has(name)

  claim if (old self).is_playing() {
    differs_only_in_absence(old self, self, name, now)
  } else {
    @names == (old @names).filter(other => other != name) and @latest == old @latest
  }

  edit current = @current() else return @leave(name, now)
  current.set_away_since(seat_of(current.board, name), now)
  @tell_all("{name} is away.\n")
}

// Returns the player's name as the room spells it. They needn't be away, since a connection that's
// lost can look open for a long time, even until the game is over.
pub fn Room.rejoin(edit self, typed_name: Str, code: Str) -> (Name, List<Notice>) fails Refusal {
  claim succeeds
    == ((old @names).first_where(each => each.equals_no_case_ascii(typed_name)) is some(name)
      and (old self).has_code(name, code))
  claim if fails { fails :no_seat and identical(self, old self) }

  // Only its own code gives a seat back, and only its player is told more than that they're back.
  claim if succeeds {
    (name, notices) = result
    name.equals_no_case_ascii(typed_name)
      and not @computers.has(name)
      and (old self).has_code(name, code)
      and if (old self).is_playing() {
        differs_only_in_absence(old self, self, name, none)
      } else {
        identical(self, old self)
      }
      and every notice in notices { notice.to == name or notice.text == "{name} is back.\n" }
  }

  name = @names.first_where(each => each.equals_no_case_ascii(typed_name)) else fail Refusal.no_seat
  own_code = @codes.get(name) else fail Refusal.no_seat
  if not sha256.constant_time_eq(own_code, code.upper_ascii()) { fail Refusal.no_seat }
  if edit @current() is some(current) { current.set_away_since(seat_of(current.board, name), none) }
  (name, @tell_all("{name} is back.\n") + @show(name))
}

// Call this only as a game ends, or during one. Later, a newcomer may have one of those names.
fn Room.drop_absent_if_over(edit self) {
  proved require @latest is some(latest)
    and every name, _ in @computers { not latest.board.is_away(name) }

  claim identical(self, Room { ..old self, names: @names, codes: @codes })
  claim keeps_codes(old self, self)
  claim if @latest is some(latest) and latest.board.is_over() {
    @names == (old @names).filter(name => not latest.board.is_away(name))
  } else {
    @names == old @names
  }

  if @latest is some(latest) and latest.board.is_over() {
    @names.retain(name => not latest.board.is_away(name))
    @codes.retain((name, _) => @names.has(name))
  }
}
