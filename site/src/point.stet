// A point in a drawing or in the window, with y growing downward.
pub data Point { x: F64, y: F64 }
