test "a scoop has each dye in proportion" {
  var pot = Blend.plain(:honey, 300)
  pot.add(Blend.plain(:ocean, 100))
  scooped = pot.scoop(40)
  expect (scooped.of(:honey), scooped.of(:ocean)) == (30, 10)
  expect (pot.of(:honey), pot.of(:ocean)) == (270, 90)
}

test "no dye is more than a speck from its fair share of a scoop" (
  amounts: [u16; dye_count],
  wanted: u16,
) {
  var pot = Blend()
  for dye in Dye.all { pot.add(Blend.plain(dye, amounts[Int(dye)])) }
  whole = pot.total
  scooped = pot.scoop(wanted)
  for dye in Dye.all {
    expect (scooped.of(dye) * whole - scooped.total * amounts[Int(dye)]).abs() <= whole
  }
}
