// The hand that holds the tool.
import shading { Vec2 }

// `pressure` is 0.0 while the tool is off the paper, and 1.0 when it's spread to its full width.
pub data Hand { at: Vec2, pressure: F32 = 0 }

pub fn Hand.is_down(self) -> Bool { @pressure > 0 }
