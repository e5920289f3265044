// Where a tool touches the sheet during one step.
import shading { Vec2, saturate }
import ../rules/sheet { Side }

// The ground that a disk covers as it slides from one place to another.
pub data Mark { from: Vec2, to: Vec2, radius: F32 }

// This is 1.0 along the middle of the mark, 0.0 at its edge and negative outside it.
pub fn Mark.inwardness(self, at: Vec2) -> F32 {
  path = @to - @from
  along = saturate((at - @from).dot(path) / max(path.length_squared(), 0.0001))
  1 - (at - @from.mix(@to, along)).length() / @radius
}

// How much of its work a tool does on a cell in one step. A quick stroke is over each cell for
// fewer steps, so it does more in each, and paints much as a slow one does.
pub fn Mark.eagerness(self) -> F32 { min(0.14 + (@to - @from).length() / @radius * 1.1, 0.9) }

pub data Band { top: Size, rows: Side }

// The rows that the mark touches, unless it misses the sheet.
pub fn Mark.band(self, height: Side) -> Band? {
  top = (min(@from.y, @to.y) - @radius).to_int_clamped(0, height)
  bottom = (max(@from.y, @to.y) + @radius + 1).to_int_clamped(0, height)
  Band { top, rows: try Side.of(bottom - top) }
}
