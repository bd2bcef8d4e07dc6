// What older releases saved, and how it's brought up to date as it's read. A browser may still hold
// any of these, so they mustn't change.
//
// Version 1 kept a mold's wicks in the order that they were set in, and version 2 keeps them from
// left to right. Nothing else differs.
import json { Json }
import ./blend { Dye }
import ./grid
import ./mold { Mold, WickPlan, tallest }
import ./shapes { Scheme, Shape }
import ./thickness { Thickness }
import ./trial { Outcome }
import ./wax { max_wicks }

pub type MoldV1 { hollow: List<Bool>, layers: List<Dye>, wicks: List<WickPlan> }
  where hollow.size == grid.cell_count and layers.size == grid.height and wicks.size <= max_wicks
  claim every at in tallest * grid.width..grid.cell_count { not @hollow[at] }

pub MoldV1 is Json

pub data DesignV1 { shape: Shape, scheme: Scheme, thickness: Thickness, mold: MoldV1 }
pub DesignV1 is Json

pub data EntryV1 { order: Int, design: DesignV1, outcome: Outcome }
pub EntryV1 is Json

// Where each wick is in the old list, from the leftmost on. An entry's outcome tells how each wick
// ended only by its place in a list, so the mold and the outcome must both follow this one order.
fn MoldV1.from_left(self) -> List<Int> { @wicks.sorted_indexes((a, b) => a.column < b.column) }

pub fn MoldV1.in_order(self) -> Mold {
  claim result.hollow == @hollow and result.layers == @layers
  claim is_permutation(result.wicks, @wicks)

  order = @from_left()
  spec as_saved = range_list(0, @wicks.size)
  prove is_permutation(order, as_saved)
  proof permutation_map(order, as_saved, k => @wicks[k])
  prove as_saved.map(k => @wicks[k]) == @wicks
  Mold.from_parts(@hollow, @layers, order.map(k => @wicks[k]))
}

pub fn EntryV1.outcome_in_order(self) -> Outcome {
  Outcome { ..@outcome, wicks: @design.mold.from_left().filter_map(k => @outcome.wicks.get(k)) }
}
