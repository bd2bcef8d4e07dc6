import ./rules/shapes { Shape }

test "a trial that's run unseen is stopped at its limit, to the step" {
  var rig = pour(json.encode(Mold(:pillar, :sunset, :thick)), 0.5, 250)
  expect burn(edit rig, 200) is none
  outcome = burn(edit rig, 200) else panic("no outcome")
  expect rig.studio.candle.steps == 250 and outcome.is_stopped and not outcome.is_by_hand
}

test "a whole trial in a draft has the same outcome unseen, at 1×, at 3× and at 8×" {
  set_time_limit(900s)
  mold = Mold(each(Shape.taper, Shape.trio), :sunset, :thin)
  var rig = pour(json.encode(mold), 0.6, 108_000)
  outcome = burn(edit rig, 200_000) else panic("it has a limit")
  expect not outcome.is_stopped and not outcome.is_by_hand and outcome.report.burn_steps > 20_000
  for speed in [1, 3, 8] {
    var studio = Studio.pouring(mold)
    while not studio.trial.is_over { studio.tick(Settings { breeze: 0.6, speed }, none) }
    expect studio.trial.ending == outcome
  }
}
