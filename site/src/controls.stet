// The panel beside the picture, and the choices that are made in it.
import widgets/tabs
import ./design { Design, NextWick, Presets, UndoAndRedo }
import ./readout { Readout }
import ./rules/blend { Dye }
import ./studio { Settings, Tool }
import ./tally
import ./trial_log { SaveWarning }
import ./trials { Trials }
import ./wick_test

pub table Mode | label: Str {
  design       | "Design"
  burn         | "Burn"
  trials       | "Trials"
}

// The candle on the bench: how many were poured before it, and from what design.
pub data Pour { number: Int, design: Design }

pub var mode = Mode.burn
pub var pour = Pour { number: 0, design: design.snapshot() }

var tool = Tool.blow
var dye = Dye.jade
var breeze_percent = 20
var speed = 1

// Whether the person has opened the Design tab, or clicked "Use this design" in the log, since they
// last saw the candle.
var has_designed = false

pub live settings = Settings {
  tool: @tool,
  dye: @dye,
  breeze: F32(@breeze_percent) / 100,
  // Time stands still in a design, so that a piece that isn't yet joined on doesn't fall.
  speed: if @mode == :burn { @speed } else { 0 },
}

fn switch_to(choice: Mode) {
  if choice == @mode { return }
  @mode = choice
  if choice != :trials { @has_designed = choice == :design }
  @tool = if choice == :design { :build } else { :blow }
}

// The candle waits during a design, and goes on afterward unless a new one would differ. Only
// reading the log never replaces it, whatever another browser tab does to the design.
fn choose_tab(choice: Mode) {
  if @has_designed and choice == :burn and not design.current.pours_like(@pour.design.mold) {
    pour_and_light()
  } else {
    switch_to(choice)
  }
}

fn pour_and_light() {
  @pour = Pour { number: @pour.number + 1, design: design.snapshot() }
  @speed = 1
  switch_to(:burn)
}

fn use_design(chosen: Design) {
  design.keep(chosen)
  @has_designed = true
}

pub view Controls() {
  <aside>
    <h1>"A Candle Burning Down"</h1>
    <tabs.Tabs
      id="modes"
      aria-label="Mode"
      items={Mode.all}
      selected={@mode}
      on.select={choose_tab(value)}
    >
      view label(choice) { {choice.label} }
    </tabs.Tabs>
    <SaveWarning/>
    <tabs.Panel id="modes">
      match @mode {
        :design => <Designing/>
        :burn => <Burning/>
        :trials => <Comparing/>
      }
      if @mode != :trials { <wick_test.Progress/> }
    </tabs.Panel>
  </aside>
}

view Designing() {
  <Presets/>
  <h2>"By hand"</h2>
  <Tools tools={[Tool.build, Tool.carve, Tool.dye, Tool.wick]}/>
  <UndoAndRedo/>
  <button class="primary" on.click={pour_and_light()}>"Pour and light"</button>
}

view Burning() {
  <Tools tools={[Tool.blow, Tool.match, Tool.ladle, Tool.spoon]}/>
  <label>
    <span class="draft">
      if @breeze_percent != 0 { "Draft: " }
      {tally.describe_breeze(@settings.breeze)}
    </span>
    <input
      type="range"
      aria-label="Draft"
      min="-100"
      max="100"
      step="10"
      value={edit @breeze_percent}
    />
  </label>
  <div class="choices" role="group" aria-label="Speed">
    for choice in [0, 1, 3, 8] {
      <button aria-pressed={@speed == choice} on.click={@speed = choice}>
        if choice == 0 { "Pause" } else { "{choice}×" }
      </button>
    }
  </div>
  <Readout/>
}

view Comparing() {
  <wick_test.Start breeze={@settings.breeze}/>
  <wick_test.Progress/>
  <Trials on.use={use_design(value)}/>
}

view Tools(tools: [Tool]) {
  <div class="choices" role="group" aria-label="Tool">
    for choice in tools {
      <button aria-pressed={@tool == choice} on.click={@tool = choice}>{choice.label}</button>
    }
  </div>
  <p class="hint">{@tool.hint}</p>
  if @tool == :wick { <NextWick/> }
  if @tool is :ladle | :dye {
    <div class="choices" role="group" aria-label="Color">
      for choice in Dye.all {
        <button
          class="swatch dye-{choice.name}"
          aria-label={choice.name}
          aria-pressed={@dye == choice}
          on.click={@dye = choice}
        ></button>
      }
    </div>
  }
}
