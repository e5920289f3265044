// Where a tool touches the sheet during one step.
import shading { Vec2, exp, saturate, sqrt }
import ../rules/sheet { Side }

// The ground that a disk covers as it slides from one place to another.
pub data Mark { from: Vec2, to: Vec2, radius: F32 }

// This is 1.0 along the middle of the mark, 0.0 at its edge and negative outside it.
pub fn Mark.inwardness(self, at: Vec2) -> F32 {
  path = @to - @from
  along = saturate((at - @from).dot(path) / max(path.length_squared(), 0.0001))
  1 - (at - @from.mix(@to, along)).length() / @radius
}

// How much of its work a tool does on a place in this step. That goes by how much of the tool
// slides over it as well as by time, so a quick stroke paints much as a slow one does, and shows no
// joints.
pub fn Mark.effort(self, at: Vec2) -> F32 {
  (length, heading) = ((@to - @from).length(), (@to - @from).normalize_or_zero())
  (along, aside) = ((at - @from).dot(heading), (at - @from).cross(heading))
  half_chord = sqrt(max(@radius * @radius - aside * aside, 0.01))
  slid_over = max(min(along + half_chord, length) - max(along - half_chord, 0), 0)
  time_under = (slid_over + 0.01) / (length + 0.01)
  1 - exp(-slid_over / half_chord * 1.2 - time_under * 0.15)
}

pub data Band { top: Size, rows: Side }

// The rows that the mark touches, unless it misses the sheet.
pub fn Mark.band(self, height: Side) -> Band? {
  top = (min(@from.y, @to.y) - @radius).to_int_clamped(0, height)
  bottom = (max(@from.y, @to.y) + @radius + 1).to_int_clamped(0, height)
  Band { top, rows: try Side.of(bottom - top) }
}
