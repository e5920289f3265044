fn holding(deposit: Deposit, film: Amount) -> Cell {
  Cell { film, deposits: [deposit; pigment_count] }
}

fn floating(cell: Cell) -> List<Int> { cell.deposits.map(deposit => Int(deposit.floating)) }

test "the surface dries before the fibers do" {
  wet = Cell { film: 10, soaked: 50 }
  expect dried(wet, Rates { evaporating: 4, soaking: 1 }) == Cell { film: 5, soaked: 51 }
  expect dried(wet, Rates { evaporating: 14, soaking: 1 }) == Cell { film: 0, soaked: 46 }
}

test "ultramarine, sienna and viridian sink at the heavy rate" {
  rates = Rates { heavy_sinking: whole / 2, light_sinking: whole / 4 }
  expect floating(dried(holding(Deposit { floating: 100 }, 9), rates)) == [50, 50, 50, 75, 75, 75]
}

test "water lifts all but rose and phthalo, and nothing lifts from dry paper" {
  rates = Rates { lifting: whole / 2 }
  expect floating(dried(holding(Deposit { settled: 100 }, 9), rates)) == [50, 50, 50, 50, 0, 0]
  expect floating(dried(holding(Deposit { settled: 100 }, 0), rates)) == [0, 0, 0, 0, 0, 0]
}
