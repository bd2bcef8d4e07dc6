// The mold that the person is working on, and the controls that start a new one.
import shading { Vec2 }
import ./rules/blend { Dye }
import ./rules/grid
import ./rules/mold { Mold }
import ./rules/shapes { Scheme, Shape }
import ./rules/thickness { Thickness }
import ./studio { Tool }

const brush_radius: F32 = 6
const layer_reach: F32 = 3

var shape = Shape.pillar
var scheme = Scheme.sunset
var thickness = Thickness.thick

pub var current = Mold(:pillar, :sunset, :thick)

// `is_new_press` is false for the rest of a drag.
pub fn touch(at: Vec2, tool: Tool, dye: Dye, is_new_press: Bool) {
  match tool {
    :build | :carve => @current.reshape(at, brush_radius, tool == :build)
    :dye => @current.dye_layer(at.y, layer_reach, dye)
    :wick if is_new_press => {
      cell = grid.cell_at(at) else return
      @current.toggle_wick(grid.column_of(cell), @thickness)
    }
    else => return
  }
}

fn choose_shape(choice: Shape) {
  @shape = choice
  @current = Mold(choice, @scheme, @thickness)
}

fn choose_scheme(choice: Scheme) {
  @scheme = choice
  @current.apply_scheme(choice)
}

fn choose_thickness(choice: Thickness) {
  @thickness = choice
  @current.set_thickness(choice)
}

pub view Presets() {
  <h2>"Shape"</h2>
  <div class="choices" role="group" aria-label="Shapes">
    for choice in Shape.all {
      <button aria-pressed={@shape == choice} on.click={choose_shape(choice)}>
        {choice.label}
      </button>
    }
  </div>
  <h2>"Layers"</h2>
  <div class="choices" role="group" aria-label="Color schemes">
    for choice in Scheme.all {
      <button aria-pressed={@scheme == choice} on.click={choose_scheme(choice)}>
        {choice.label}
      </button>
    }
  </div>
  <h2>"Wicks"</h2>
  <div class="choices" role="group" aria-label="Thickness">
    for choice in Thickness.all {
      <button aria-pressed={@thickness == choice} on.click={choose_thickness(choice)}>
        {choice.label}
      </button>
    }
  </div>
}
