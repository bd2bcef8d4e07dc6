// Small arrangements of wax, and ways to measure them, that several modules' tests share.
import ./blend { Dye }
import ./body { Body }
import ./grid
import ./wax { full }

// A block of cold wax, from its first column and row up to its last.
pub fn add_block(edit body: Body, columns: (Int, Int), rows: (Int, Int), dye: Dye = :ivory) {
  for row in rows.0..=rows.1 {
    for column in columns.0..=columns.1 { body.cast(grid.cell(column, row), dye) }
  }
}

pub fn add_liquid(edit body: Body, columns: (Int, Int), rows: (Int, Int), dye: Dye, warmth: F64) {
  for row in rows.0..=rows.1 {
    for column in columns.0..=columns.1 { body.pour(grid.cell(column, row), dye, full, warmth) }
  }
}

pub fn all_liquid(body: Body) -> Int { body.wax.places.sum(held => held.liquid.total) }
