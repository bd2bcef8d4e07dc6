// Turns frames, which come at the screen's own rate, into 60 ticks a second.
import ./rules/candle { steps_per_second }

const tick_ms = 1000.0 / steps_per_second

// On most screens a frame is one tick long, give or take a little. With no time in hand, a frame
// that came early would get no tick and the next would get two, so the picture would stutter.
const slack_ms = tick_ms / 4

// A hidden tab gets no frames, and a slow one gets few. Time beyond this is dropped, since catching
// up would only make the next frame later still.
const most_ticks_per_frame = 4

// Times are in milliseconds. `unspent` is what has passed, but hasn't yet made a tick.
pub type Ticker { last_frame: F64, unspent: F64 = slack_ms }

pub fn Ticker.new(now: F64) -> Ticker { Ticker { last_frame: now } }

// How many ticks this frame gets.
pub fn Ticker.take_ticks(edit self, now: F64) -> Size {
  @unspent = min(@unspent + now - @last_frame, most_ticks_per_frame * tick_ms + slack_ms)
  @last_frame = now
  var ticks = 0
  while @unspent >= tick_ms {
    ticks += 1
    @unspent -= tick_ms
  }

  ticks
}

test "frames that come a little early or late get one tick each" {
  var ticker = Ticker(0)
  for frame in 1..=60 {
    expect ticker.take_ticks(F64(frame) * 1000 / 60 + (if frame % 2 == 0 { 2 } else { -2 })) == 1
  }
}

test "a second has 60 ticks on a slower or a faster screen" {
  rate = each(30, 75, 144)
  var ticker = Ticker(0), ticks = 0
  for frame in 1..=rate { ticks += ticker.take_ticks(F64(frame) * 1000 / F64(rate)) }
  expect ticks == 60
}

test "a long gap gets four ticks, and the rest of it is dropped" {
  var ticker = Ticker(0)
  expect ticker.take_ticks(60_000) == 4
  expect ticker.take_ticks(60_015) == 1
}
