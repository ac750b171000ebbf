const d_minor = Chord { root: 2, quality: :minor }
const g_dominant = Chord { root: 7, quality: :dominant }
const c_major = Chord { root: 0, quality: :major }

expect g_dominant.notes() == [7, 11, 2, 5]
expect is_step(11, 0) and is_step(1, 11) and not is_step(4, 4) and not is_step(0, 3)

// From Dm7 to G7, D and F stay, while A falls to G and C falls to B.
expect motion(d_minor, g_dominant) == 3
expect total_motion([d_minor, g_dominant, c_major]) == 6
expect total_motion([c_major]) == 0 and total_motion([]) == 0

test "no way of leading the voices beats motion, even with crossings" {
  from = Chord { root: 0, quality: each(Quality.all) }
  to = Chord { root: each(0..12), quality: each(Quality.all) }
  var totals = List<Int>()
  for code in 0..256 {
    order = [code % 4, code / 4 % 4, code / 16 % 4, code / 64]
    if Set.of(order).size < 4 { continue }
    var total = 0
    for voice, target in order {
      gap = (from.notes()[voice] - to.notes()[target]).abs()
      total += min(gap, 12 - gap)
    }

    totals.push(total)
  }

  expect totals.min() == motion(from, to)
}
