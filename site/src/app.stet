// The page. It moves the studio on 60 times a second, and draws it on each frame.
import browser
import gpu
import graphics
import shading { vec2 }
import ./controls { Controls }
import ./design
import ./picture/scene
import ./readout
import ./rules/candle { steps_per_second }
import ./studio { Hand, Studio }

const tick_ms = 1000.0 / steps_per_second
const readout_ms = 250.0

var screen: HTMLCanvasElement? = none
var has_gpu: Bool? = none
var hand: Hand? = none

fn follow(event: PointerEvent, is_pressed: Bool) {
  size = vec2(F32(max(event.width, 1.0)), F32(max(event.height, 1.0)))
  view = scene.camera(size.x / size.y)
  at = view.top_left + vec2(F32(event.x), F32(event.y)) / size * view.size
  move_hand(Hand { at, is_pressed })
}

fn move_hand(moved: Hand?) {
  if moved is some(held) and held.is_pressed {
    design.touch(held.at, controls.settings.tool, controls.settings.dye, @hand?.is_pressed != true)
  } else {
    design.end_stroke()
  }

  @hand = moved
}

// A browser may take its GPU away, as after a long sleep, and then have none for a while.
task find_gpu {
  loop {
    @has_gpu = await gpu.start()
    if @has_gpu == true {
      await gpu.lost()
      @has_gpu = none
    }

    await sleep(2s)
  }
}

// Nothing is kept on the GPU between frames, so the candle outlives a lost one.
task play {
  run while @screen is some(canvas)

  var mold = design.current, mode = controls.mode
  var studio = Studio.alight(mold), next_readout = 0.0
  var last_frame = await Window.next_frame(), unspent = tick_ms / 4
  loop {
    now = await Window.next_frame()

    if mode != controls.mode or (mode == :design and mold != design.current) {
      (mold, mode) = (design.current, controls.mode)
      studio = if mode == :design { Studio(mold) } else { Studio.pouring(mold) }
    }

    // A hidden tab gets no frames, so the gap is limited.
    unspent = min(unspent + now - last_frame, 4.25 * tick_ms)
    last_frame = now
    while unspent >= tick_ms {
      studio.tick(controls.settings, @hand)
      unspent -= tick_ms
    }

    if now >= next_readout {
      readout.update(studio.candle)
      next_readout = now + readout_ms
    }

    if @has_gpu == true {
      graphics.resize_to_display(canvas, most_pixels: 2_500_000)
      scene.draw(studio, canvas, mode == :design)
    }
  }
}

view Page() {
  <main class="dark">
    <canvas
      role="img"
      aria-label="A layered candle, cut in half"
      on.mount={@screen = element}
      on.pointerdown={follow(event, event.button == 0)}
      on.pointermove={follow(event, @hand?.is_pressed == true)}
      on.pointerup={follow(event, false)}
      on.pointercancel={move_hand(none)}
      on.pointerleave={move_hand(none)}
    ></canvas>
    if @has_gpu == false { <p role="alert">"This page needs WebGPU."</p> }
    <Controls/>
  </main>
}
