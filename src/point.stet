// A position in the mask's pixels, with (0, 0) at its top left corner and y pointing down.
pub data Point { x: F64, y: F64 }
