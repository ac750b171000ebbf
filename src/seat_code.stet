// The secret with which a player gets their seat back.
import clock

const size = 8
const radix = 36  // the digits and the letters

pub type SeatCode = Text where it.size == size

pub fn random() -> SeatCode {
  clock.random_id(radix.pow(size)).to_radix(radix, size).upper_ascii()
}

test "codes don't repeat, and any letter or digit can be in any place" {
  codes = List.filled_by(1000, _ => random())
  expect Set.of(codes).size == codes.size
  for at in 0..size {
    expect Set.of(codes.map(code => code[at])).keys().sorted()
      == "0123456789ABCDEFGHIJKLMNOPQRSTUVWXYZ".bytes
  }
}
