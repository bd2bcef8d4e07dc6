// The page. It moves the studio on 60 times a second, and draws it on each frame.
import browser
import gpu
import graphics
import ./picture/scene
import ./rules/candle { steps_per_second }
import ./studio { Studio }

const tick_ms = 1000.0 / steps_per_second

var screen: HTMLCanvasElement? = none
var has_gpu: Bool? = none

// A browser may take its GPU away, as after a long sleep, and then have none for a while.
task find_gpu {
  loop {
    @has_gpu = await gpu.start()
    if @has_gpu == true {
      await gpu.lost()
      @has_gpu = none
    }

    await sleep(2s)
  }
}

// Nothing is kept on the GPU between frames, so the candle outlives a lost one.
task play {
  run while @screen is some(canvas)

  var studio = Studio()
  var last_frame = await Window.next_frame(), unspent = tick_ms / 4
  loop {
    now = await Window.next_frame()

    // A hidden tab gets no frames, so the gap is limited.
    unspent = min(unspent + now - last_frame, 4.25 * tick_ms)
    last_frame = now
    while unspent >= tick_ms {
      studio.tick()
      unspent -= tick_ms
    }

    if @has_gpu == true {
      graphics.resize_to_display(canvas, most_pixels: 2_500_000)
      scene.draw(studio, canvas)
    }
  }
}

view Page() {
  <main>
    <canvas
      role="img"
      aria-label="A layered candle, cut in half"
      on.mount={@screen = element}
    ></canvas>
    if @has_gpu == false { <p>"This page needs WebGPU."</p> }
  </main>
}
