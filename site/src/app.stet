// The page. It moves the studio on 60 times a second, and draws it on each frame.
import browser
import gpu
import graphics
import site
import ./bench { Bench }
import ./controls { Controls }
import ./design
import ./hand
import ./picture/scene
import ./readout
import ./rules/mold { Mold }
import ./studio { Studio }
import ./ticker { Ticker }

const config = site.Config { wasm: ["site/src/unseen"] }

// The design as an unlit candle, which is shown in place of the bench's on the other two tabs.
data Preview { mold: Mold, studio: Studio }

fn Preview.new(mold: Mold) -> Preview { Preview { mold, studio: Studio(mold) } }

var screen: HTMLCanvasElement? = none
var has_gpu: Bool? = none

// A browser may take its GPU away, as after a long sleep, and then have none for a while.
task find_gpu {
  loop {
    @has_gpu = await gpu.start()
    if @has_gpu == true {
      await gpu.lost()
      @has_gpu = none
    }

    await sleep(2s)
  }
}

// Nothing is kept on the GPU between frames, so the candle outlives a lost one.
task play {
  run while @screen is some(canvas)

  var bench = Bench(controls.pour), preview = Preview(design.current)
  var ticker = Ticker(await Window.next_frame())
  loop {
    now = await Window.next_frame()

    shows_design = controls.mode != :burn
    if shows_design and preview.mold != design.current { preview = Preview(design.current) }
    if bench.pour_number != controls.pour.number {
      bench.replace_candle(controls.pour)
      readout.make_due()
    }

    if hand.take_spoon_move() is some(at) { bench.studio.carry_spoon(at) }
    edit studio = if shows_design { preview.studio } else { bench.studio }
    for _ in 0..ticker.take_ticks(now) { studio.tick(controls.settings, hand.pressed_at) }
    if not shows_design { readout.update_if_due(studio, now) }
    if @has_gpu == true { draw(studio, canvas, shows_design) }
    bench.log_ending()
  }
}

fn draw(studio: Studio, canvas: HTMLCanvasElement, shows_design: Bool) {
  graphics.resize_to_display(canvas, most_pixels: 2_500_000)
  scene.draw(studio, canvas, shows_design, hand.crosshair)
}

view Page() {
  <main class="dark" class.comparing={controls.mode == :trials}>
    <canvas
      role="application"
      tabindex="0"
      aria-describedby="keys"
      aria-label="A layered candle, cut in half"
      on.mount={@screen = element}
      on.pointerdown={hand.press_pointer(event)}
      on.pointermove={hand.move_pointer(event)}
      on.pointerup={hand.lift_pointer(event)}
      on.pointercancel={hand.lift_pointer(event)}
      on.pointerleave={hand.lift_pointer(event)}
      on.keydown={hand.press_key(event)}
      on.keyup={hand.lift_key(event)}
      on.blur={hand.put_keys_away()}
    ></canvas>
    <p id="keys" hidden={hand.crosshair is none}>
      "The arrow keys move the tool, and faster with Shift. Hold Space to use it."
    </p>
    if @has_gpu == false { <p role="alert">"This page needs WebGPU."</p> }
    <Controls/>
  </main>
}
