const d_minor = Chord { root: 2, quality: :minor }
const g_dominant = Chord { root: 7, quality: :dominant }
const c_major = Chord { root: 0, quality: :major }

expect g_dominant.notes() == [7, 11, 2, 5]
expect is_step(11, 0) and is_step(1, 11) and not is_step(4, 4) and not is_step(0, 3)

// From Dm7 to G7, D and F stay, while A falls to G and C falls to B.
expect motion(d_minor, g_dominant) == 3
expect total_motion([d_minor, g_dominant, c_major]) == 6
expect total_motion([c_major]) == 0 and total_motion([]) == 0

// The 24 ways to give each of four voices a note of its own.
fn voice_orders() -> List<[Int; 4]> {
  List
    .filled_by(256, code => [code % 4, code / 4 % 4, code / 16 % 4, code / 64])
    .filter(order => Set.of(order).size == 4)
}

fn semitones_moved(from: Chord, to: Chord, order: [Int; 4]) -> Int {
  var total = 0
  for voice, target in order {
    gap = (from.notes()[voice] - to.notes()[target]).abs()
    total += min(gap, 12 - gap)
  }

  total
}

test "for every two chords, no way of leading the voices beats motion, even with crossings" {
  from = Chord { root: each(0..12), quality: each(Quality.all) }
  orders = voice_orders()
  for root in 0..12 {
    for quality in Quality.all {
      to = Chord { root, quality }
      expect orders.map(order => semitones_moved(from, to, order)).min() == motion(from, to)
    }
  }
}
