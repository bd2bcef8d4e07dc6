// The sizes of wick. `thirst` is the most specks of wax that one can draw up in a step, and
// `length` is how many millimeters stand clear of the wax before the tip burns away.
pub table Thickness | label: Str | thirst: Size | length: F32 | radius: F32 {
  thin              | "Thin"     | 380          | 5           | 0.45
  medium            | "Medium"   | 950          | 8           | 0.75
  thick             | "Thick"    | 2100         | 10          | 1.15
}
