// How hard the air moves across each column, from -1, hard to the left, to 1. It isn't the same
// everywhere, since a hand between two flames blows them apart.
import shading { Vec2 }
import ./grid { Column }

pub data Draft { columns: [F32; grid.width] }

pub fn Draft.even(strength: F32) -> Draft { Draft { columns: [strength; grid.width] } }

pub fn Draft.across(self, column: Column) -> F32 { @columns[column] }

// Beyond the tray, it's as it is at the nearer end.
pub fn Draft.at(self, point: Vec2) -> F32 { @across(grid.column_of(grid.cell_nearest(point))) }
