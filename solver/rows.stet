// Rows of numbers, which stand for the processor's vectors.
//
// Each lane of a row holds a separate problem. Nothing is added up across lanes, so no sum depends
// on the width of the processor's real vectors.
import vectors { vec3 }
import ./particle { Vector }

pub const lanes = 8

pub type Row = [F64; lanes]

// A Vector in each lane.
pub type Rows = [Row; 3]

pub const zero_row: Row = [0.0; lanes]
pub const zero_rows: Rows = [[0.0; lanes]; 3]

pub inline fn lane(rows: Rows, k: Size) -> Vector { vec3(rows[0][k], rows[1][k], rows[2][k]) }

pub inline fn set_lane(edit rows: Rows, k: Size, value: Vector) {
  (rows[0][k], rows[1][k], rows[2][k]) = (value.x, value.y, value.z)
}

// Returns a vector for each item in the lanes of a row. Spare lanes repeat the last.
pub inline fn rows_of<T: Any>(items: [T], vector: fn(T) -> Vector) -> Rows {
  require items.size > 0

  var rows = zero_rows
  for k in 0..lanes {
    set_lane(edit rows, k, vector(items[min(k, items.size - 1)]))
  }

  rows
}

// These take one instruction each, since they needn't look out for a NaN as `min` and `max` do.
pub inline fn lesser(a: F64, b: F64) -> F64 {
  if a < b { a } else { b }
}

pub inline fn greater(a: F64, b: F64) -> F64 {
  if a > b { a } else { b }
}
