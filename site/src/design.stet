// The mold that the person is working on, and the controls that start a new one.
import json { Json }
import shading { Vec2 }
import storage
import extra/undo
import ./rules/blend { Dye }
import ./rules/grid
import ./rules/mold { Mold }
import ./rules/shapes { Scheme, Shape }
import ./rules/thickness { Thickness }
import ./studio { Tool }

const brush_radius: F32 = 6
const layer_reach: F32 = 3

// A mold, the shape and scheme that it started from, and the thickness for its next wick.
pub data Design { shape: Shape, scheme: Scheme, thickness: Thickness, mold: Mold }
pub Design is Json { is_saved = true }

fn Design.new(shape: Shape, scheme: Scheme, thickness: Thickness) -> Design {
  Design { shape, scheme, thickness, mold: Mold(shape, scheme, thickness) }
}

fn Design.has_only(self, thickness: Thickness) -> Bool {
  not @mold.wicks.is_empty() and @mold.wicks.all(wick => wick.thickness == thickness)
}

pub fn Design.with_wicks(self, thickness: Thickness) -> Design {
  var changed = Design { ..self, thickness }
  changed.mold.set_thickness(thickness)
  changed
}

pub fn Design.describe(self) -> Text { "A design that began as the {@shape.label}" }

var history = undo.History<Design>.new()

// Every tab shares the design, so Undo mustn't reach back past another one's work.
live saved = storage.slot(
  "design",
  Design(:pillar, :sunset, :thick),
  area: :unsent,
  on.outside_change: @history.clear(),
)

live design = @saved.value

// The mold partway through a stroke, which is kept as one change when it ends.
var sketch: Mold? = none

pub live current = @sketch else @design.mold

pub fn snapshot() -> Design { Design { ..@design, mold: @current } }

// Every change goes through here, so that it's saved and can be undone.
pub fn keep(take changed: Design) {
  if changed == @design { return }
  @history.record(@design)
  @saved.set(changed)
}

fn undo_change() {
  var shown = copy @design
  if @history.undo(edit shown) { @saved.set(shown) }
}

fn redo_change() {
  var shown = copy @design
  if @history.redo(edit shown) { @saved.set(shown) }
}

// `last` is where the stroke was before this, unless it has just begun.
pub fn touch(last: Vec2?, at: Vec2, tool: Tool, dye: Dye) {
  var mold = copy @current
  path = points_along(last else at, at)
  match tool {
    :build | :carve => for point in path { mold.reshape(point, brush_radius, tool == :build) }
    :dye => for point in path { mold.dye_layer(point.y, layer_reach, dye) }
    :wick if last is none => {
      cell = grid.cell_at(at) else return
      mold.toggle_wick(grid.column_of(cell), @design.thickness)
    }
    else => return
  }

  @sketch = mold
}

// A browser reports only a few places in a quick stroke. These fill it in, a millimeter apart.
fn points_along(from: Vec2, to: Vec2) -> List<Vec2> {
  count = max((to - from).length().ceil().to_int() else panic("a pointer is somewhere"), 1)
  List.filled_by(count, k => from.mix(to, F32(k + 1) / F32(count)))
}

pub fn end_stroke() {
  if @sketch.take() is some(mold) { keep(Design { ..@design, mold }) }
}

fn choose_shape(shape: Shape) { keep(Design(shape, @design.scheme, @design.thickness)) }

fn choose_scheme(scheme: Scheme) {
  var changed = Design { ..@design, scheme }
  changed.mold.apply_scheme(scheme)
  keep(changed)
}

fn choose_thickness(thickness: Thickness) { keep(@design.with_wicks(thickness)) }

pub view UndoAndRedo() {
  <div class="choices">
    <button disabled={not @history.can_undo()} on.click={undo_change()}>"Undo"</button>
    <button disabled={not @history.can_redo()} on.click={redo_change()}>"Redo"</button>
  </div>
}

pub view Presets() {
  <h2>"Shape"</h2>
  <div class="choices" role="group" aria-label="Shapes">
    for choice in Shape.all {
      <button aria-pressed={@design.shape == choice} on.click={choose_shape(choice)}>
        {choice.label}
      </button>
    }
  </div>
  <h2>"Layers"</h2>
  <div class="choices" role="group" aria-label="Color schemes">
    for choice in Scheme.all {
      <button aria-pressed={@design.scheme == choice} on.click={choose_scheme(choice)}>
        {choice.label}
      </button>
    }
  </div>
  <h2>"All wicks"</h2>
  <div class="choices" role="group" aria-label="Thickness">
    for choice in Thickness.all {
      <button aria-pressed={@design.has_only(choice)} on.click={choose_thickness(choice)}>
        {choice.label}
      </button>
    }
  </div>
}

pub view NextWick() {
  <div class="choices" role="group" aria-label="Next wick">
    for thickness in Thickness.all {
      <button
        aria-label="{thickness.label}, for the next wick"
        aria-pressed={@design.thickness == thickness}
        on.click={keep(Design { ..@design, thickness })}
      >
        {thickness.label}
      </button>
    }
  </div>
}
