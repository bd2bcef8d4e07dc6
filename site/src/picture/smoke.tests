import ../rules/helpers { life_of_wick, parted_at }

test "only a wick that has gone out smokes, upward and downwind, and not for ever" {
  (draft, side) = each((parted_at(90), F32(-1)), (parted_at(5), F32(1)))
  (unlit, burning, drowned) = life_of_wick()
  var smoke = Smoke()
  for wick in [unlit, burning] {
    for _ in 0..60 { smoke.tick([wick], draft, 0) }
    expect smoke.puffs.is_empty()
  }

  for _ in 0..60 { smoke.tick([drowned], draft, 0) }
  (oldest, newest) = (smoke.puffs[0].at, smoke.puffs[59].at)
  expect (newest - vec2(10.5, 11)).length() < 1
  expect oldest.y > 25 and (oldest.x - 10.5) * side > 15

  for _ in 0..12 * 60 { smoke.tick([drowned], draft, 0) }
  expect smoke.puffs.is_empty()
}

test "each wick smokes for itself" {
  (unlit, burning, drowned) = life_of_wick()
  var smoke = Smoke()
  smoke.tick([burning, unlit, burning, burning, burning], Draft.even(0), 0)
  smoke.tick([burning, unlit, burning, burning, drowned], Draft.even(0), 0)
  expect smoke.puffs.size == 1
}
