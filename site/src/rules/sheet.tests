import ./amounts { brim, whole }
import ./cell { Deposit }
import ./flow { Outflow }
import ./pigment { Pigment }

const clean = Cell { film: 64 }
const colored = Cell { film: 64, deposits: [Deposit { floating: 6400 }; pigment_count] }
const uneven = Outflow { west: whole / 16, east: whole / 8, north: whole / 4, south: whole / 2 }

fn after_steps(take cells: List<Cell>, width: Side, steps: Int) -> List<Cell> {
  plans = gpu.Buffer.filled(cells.size, Plan { water: uneven, color: uneven })
  var now = gpu.Buffer.of(cells), next = gpu.Buffer.of(cells)
  for _ in 0..steps {
    advance(now, plans, width, edit next)
    swap(edit now, edit next)
  }

  copy now.items()
}

fn amounts_of(pigment: Pigment, cells: [Cell]) -> List<Int> {
  cells.map(cell => Int(cell.pigment(pigment.slot())))
}

test "color leaves by each side as planned, and heavy grains lag" {
  var cells = List.filled(9, clean)
  cells[4] = colored
  after = after_steps(cells, 3, 1)
  expect amounts_of(:rose, after) == [0, 1600, 0, 400, 400, 800, 0, 3200, 0]
  expect amounts_of(:sienna, after) == [0, 1200, 0, 300, 1900, 600, 0, 2400, 0]
}

test "a flood leaves by each side as planned, and all of it arrives" {
  var cells = List.filled(9, Cell {})
  cells[4].film = 1_600_000
  expect after_steps(cells, 3, 1).map(cell => Int(cell.film))
    == [0, 400_000, 0, 100_000, 100_000, 200_000, 0, 800_000, 0]
}

test "water that runs onto dry paper arrives clean" {
  after = after_steps([colored, Cell {}], 2, 1)
  expect after.map(cell => Int(cell.film)) == [56, 8]
  expect amounts_of(:rose, after) == [6400, 0]
}

test "one masked cell holds back both water and color" {
  cells: List<Cell> = [colored, Cell { cover: :masking_fluid }, clean]
  expect after_steps(cells, 3, 50) == cells
}

test "a cell that's full takes no more" {
  full = Cell { film: brim, deposits: [Deposit { floating: brim }; pigment_count] }
  expect after_steps([full, full], 2, 1) == [full, full]
}
