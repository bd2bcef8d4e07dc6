import ./helpers { add_block, add_liquid, all_liquid, parted_at }

fn run(edit body: Body, steps: Int, draft: Draft = Draft.even(0)) {
  for _ in 0..steps { step(edit body, body.lively_cells(), draft) }
}

test "wax melts only once it's past the melting point, and melting uses up the heat" {
  var body = Body()
  add_block(edit body, (10, 20), (0, 10))
  at = grid.cell(15, 5)
  body.add_heat(at, 0.9)
  change_phase(edit body, at)
  expect all_liquid(body) == 0

  body.add_heat(at, 0.1 + latent_heat / 2)
  change_phase(edit body, at)
  expect (body.wax.liquid(at) - full / 2).abs() <= 1
  expect (body.warmth[at] - melting_point).abs() < 0.001
}

test "heat spreads through wax, but not across a gap" {
  var body = Body()
  add_block(edit body, (10, 11), (0, 10))
  add_block(edit body, (13, 13), (0, 10))
  body.add_heat(grid.cell(11, 5), 0.9)
  run(edit body, 30)
  expect body.warmth[grid.cell(10, 5)] > 0.05 and body.warmth[grid.cell(13, 5)] == 0
}

test "a puddle sets, and in the end it's cold" {
  var body = Body()
  add_liquid(edit body, (10, 20), (0, 1), :honey, 1.5)
  run(edit body, 30)
  expect all_liquid(body) > 20 * full
  run(edit body, 3000)
  expect all_liquid(body) == 0 and body.lively_cells().is_empty()
}

test "a draft cools the side that faces it" {
  (draft, facing, away) = each((Draft.even(1), 10, 30), (parted_at(90), 30, 10))
  var body = Body()
  add_block(edit body, (10, 30), (0, 10))
  (windward, sheltered) = (grid.cell(facing, 5), grid.cell(away, 5))
  body.add_heat(windward, 0.9)
  body.add_heat(sheltered, 0.9)
  run(edit body, 60, draft)
  expect body.warmth[windward] < body.warmth[sheltered] * 0.97
}
