// Places in the scene are in points from the sheet's top left corner. Every sheet is the same size
// in points, so one with fewer cells is seen from closer up.
import shading { Camera2d, Vec2, vec2 }
import ./rules/sheet { Side }

pub const sheet_size = vec2(600, 400)
pub const tape_points = 10

// How far the board reaches beyond the sheet.
pub const board_margin = 22

pub table Paper | label: Str              | width: Side | height: Side | tape_width: Side {
  full          | "Full sheet"            | 600         | 400          | 10
  postcard      | "Postcard, from closer" | 300         | 200          | 5
  scrap         | "Scrap, under a lens"   | 120         | 80           | 2
}

// Cells are square, and the tape that stops the paint is as wide as the tape that's drawn.
claim every paper: Paper {
  paper.width * 400 == paper.height * 600 and paper.tape_width * 600 == tape_points * paper.width
}

pub fn Paper.cells_per_point(self) -> F32 { F32(@width) / sheet_size.x }

// How long a wash keeps its shine, as a share of that time on a full sheet. With fewer cells, more
// of it is near an edge.
pub table shine_time(paper: Paper) -> F32 {
  :full     => 1
  :postcard => 0.8
  :scrap    => 0.5
}

// Whether a tool of this radius may touch the sheet as it slides from one place to another. Just
// off a corner, it errs toward yes.
pub fn reaches_sheet(from: Vec2, to: Vec2, radius: F32) -> Bool {
  (low, high) = (from.min(to) - radius, from.max(to) + radius)
  high.x > 0 and high.y > 0 and low.x < sheet_size.x and low.y < sheet_size.y
}

// Centers the board in a picture of this size, with a little of the desk around it.
pub fn camera_for(picture: Vec2) -> Camera2d {
  needed = sheet_size + (board_margin + 10) * 2
  pixels = picture.max(vec2(1, 1))
  size = pixels * max(needed.x / pixels.x, needed.y / pixels.y)
  Camera2d { top_left: (sheet_size - size) / 2, size }
}

pub fn place_of(pixel: Vec2, picture: Vec2) -> Vec2 {
  camera = camera_for(picture)
  camera.top_left + pixel / picture.max(vec2(1, 1)) * camera.size
}

expect place_of(vec2(32, 32), vec2(664, 464)).length() < 0.01
expect place_of(vec2(200, 400), vec2(400, 800)) == sheet_size / 2
