// The page. It moves the studio on 60 times a second, and draws it on each frame.
import browser
import gpu
import graphics
import site
import ./controls { Controls }
import ./design
import ./hand
import ./picture/scene
import ./readout
import ./rules/candle { steps_per_second }
import ./studio { Studio }
import ./trial_log { Clerk }

const config = site.Config { wasm: ["site/src/unseen"] }

const tick_ms = 1000.0 / steps_per_second
const readout_ms = 250.0

var screen: HTMLCanvasElement? = none
var has_gpu: Bool? = none

// A browser may take its GPU away, as after a long sleep, and then have none for a while.
task find_gpu {
  loop {
    @has_gpu = await gpu.start()
    if @has_gpu == true {
      await gpu.lost()
      @has_gpu = none
    }

    await sleep(2s)
  }
}

// Nothing is kept on the GPU between frames, so the candle outlives a lost one.
task play {
  run while @screen is some(canvas)

  var pour_number = controls.pour.number, bench = Studio.alight(controls.pour.design.mold)

  // The candle that's alight when the page opens isn't a trial.
  var clerk: Clerk? = none
  var previewed = design.current, preview = Studio(previewed)
  var last_frame = await Window.next_frame(), unspent = tick_ms / 4, next_readout = 0.0
  loop {
    now = await Window.next_frame()

    shows_design = controls.mode != :burn
    if shows_design and previewed != design.current {
      (previewed, preview) = (design.current, Studio(design.current))
    }

    if pour_number != controls.pour.number {
      if edit clerk is some(last) { last.log(bench.trial.stopped(bench.candle)) }
      poured = controls.pour.design
      (pour_number, bench) = (controls.pour.number, Studio.pouring(poured.mold))
      clerk = if poured.mold.has_wax_and_wick() { Clerk(poured) } else { none }
      next_readout = now
    }

    if hand.take_spoon_move() is some(at) { bench.carry_spoon(at) }
    edit studio = if shows_design { preview } else { bench }

    // A hidden tab gets no frames, so the gap is limited.
    unspent = min(unspent + now - last_frame, 4.25 * tick_ms)
    last_frame = now
    while unspent >= tick_ms {
      studio.tick(controls.settings, hand.pressed_at)
      unspent -= tick_ms
    }

    if now >= next_readout and not shows_design {
      readout.update(studio)
      next_readout = now + readout_ms
    }

    if @has_gpu == true {
      graphics.resize_to_display(canvas, most_pixels: 2_500_000)
      scene.draw(studio, canvas, shows_design, hand.crosshair)
    }

    if edit clerk is some(own) { own.log(bench.trial.ending) }
  }
}

view Page() {
  <main class="dark" class.comparing={controls.mode == :trials}>
    <canvas
      role="application"
      tabindex="0"
      aria-describedby="keys"
      aria-label="A layered candle, cut in half"
      on.mount={@screen = element}
      on.pointerdown={hand.press_pointer(event)}
      on.pointermove={hand.move_pointer(event)}
      on.pointerup={hand.lift_pointer(event)}
      on.pointercancel={hand.lift_pointer(event)}
      on.pointerleave={hand.lift_pointer(event)}
      on.keydown={hand.press_key(event)}
      on.keyup={hand.lift_key(event)}
      on.blur={hand.put_keys_away()}
    ></canvas>
    <p id="keys" hidden={hand.crosshair is none}>
      "The arrow keys move the tool, and faster with Shift. Hold Space to use it."
    </p>
    if @has_gpu == false { <p role="alert">"This page needs WebGPU."</p> }
    <Controls/>
  </main>
}
