// Heat spreads through the wax and leaks into the room, and the wax melts or sets as it does.
// The rates here are all for one step.
import ./body { Body, melting_point }
import ./draft { Draft }
import ./grid { Cell }
import ./wax { full }

// The heat that it takes to melt a full cell, which is given back when it sets.
const latent_heat = 0.8

// A pool churns, so heat above the melting point travels much faster than the rest. Hot wax floats,
// so little of it goes down.
const solid_conduction = 0.005
const churn_across = 0.4
const churn_up = 0.3
const churn_down = 0.04

const trickle_setting_point = 0.4

const air_cooling = 0.0012
const tray_cooling = 0.012

// Below this, solid wax counts as cold and is left alone.
const negligible_warmth = 0.004

pub fn step(edit body: Body, cells: [Cell], draft: Draft) {
  claim body.wax.is_only_rearranged(old body.wax)

  for at in cells {
    if body.wax.amount(at) == 0 {
      body.warmth[at] = 0
      continue
    }

    rightward = F64(draft.across(grid.column_of(at)))
    shed(edit body, at, grid.beside(at, -1), churn_across, facing_draft: max(rightward, 0))
    shed(edit body, at, grid.beside(at, 1), churn_across, facing_draft: max(-rightward, 0))
    shed(edit body, at, grid.above(at), churn_up)
    shed(edit body, at, grid.below(at), churn_down)
    if grid.row_of(at) == 0 { body.add_heat(at, -tray_cooling * body.warmth[at]) }

    change_phase(edit body, at)
  }
}

// Loses heat through one face of a cell, to the wax and the air that are beyond it.
fn shed(edit body: Body, at: Cell, beyond: Cell?, churn: F64, facing_draft: F64 = 0) {
  neighbor = beyond else return
  exposure = 1 - body.fullness(neighbor)
  if exposure > 0 {
    body.add_heat(at, -air_cooling * (1 + facing_draft) * exposure * body.warmth[at])
  }

  difference = body.warmth[at] - body.warmth[neighbor]
  if difference <= 0 { return }
  touching = min(body.wax.amount(at), body.wax.amount(neighbor))
  superheat = max(min(difference, body.warmth[at] - melting_point), 0)
  conducted = solid_conduction * difference * F64(touching)
  carried = churn * superheat * F64(min(body.wax.liquid(at), touching))
  heat = (conducted + carried) / full
  body.add_heat(at, -heat)
  body.add_heat(neighbor, heat)
}

// A trickle has few crystals to set around, so it stays liquid well below the melting point. That's
// what lets a spill run down the wall, where it would otherwise dam the breach.
fn is_supercooled(body: Body, at: Cell) -> Bool {
  body.warmth[at] > trickle_setting_point and body.wax.room(at) > 0 and not body.is_firm(at)
}

// Wax that's part solid and part liquid stays at the melting point, as ice water does.
fn change_phase(edit body: Body, at: Cell) {
  spare_heat = (body.warmth[at] - melting_point) * body.fullness(at)
  specks = (spare_heat.abs() / latent_heat * full).ceil().to_int_clamped(0, full)
  if spare_heat > 0 and body.wax.solid(at) > 0 {
    body.add_heat(at, -latent_heat * F64(body.wax.melt(at, specks)) / full)
  } else if spare_heat < 0 and body.wax.liquid(at) > 0 {
    if is_supercooled(body, at) { return }
    body.add_heat(at, latent_heat * F64(body.wax.freeze(at, specks)) / full)
  } else if body.warmth[at] < negligible_warmth {
    body.warmth[at] = 0
  }
}
