import ./mask { Mask }
import ./scale { Scale }

// What a caller has asked for, once it's known to be valid. The tolerance is in pixels.
pub data Job { mask: read Mask, scale: Scale, covering: Bool = false, tolerance: F64 = 0.0 }
