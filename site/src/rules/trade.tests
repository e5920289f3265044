import ./amounts { whole }

fn held(load: Load) -> List<Int> { load.pigments.map(tank => Int(tank.held)) }

test "a brush can't give more than it holds" {
  var cell = Cell {}
  var brush = Load { water: Tank { held: 30 }, pigments: [Tank { held: 5 }; pigment_count] }
  trade_with_cell(edit cell, edit brush, Trade { poured: 100, painted: [9, 2, 0, 0, 0, 0] })
  expect (cell.film, cell.pigment(0), cell.pigment(1)) == (30, 5, 2)
  expect brush.water.held == 0 and held(brush) == [0, 3, 5, 5, 5, 5]
}

test "a brush stops drinking when it's full" {
  var cell = Cell { film: 100, soaked: 20 }, brush = Load { water: Tank { held: 10, capacity: 40 } }
  trade_with_cell(edit cell, edit brush, Trade { drunk_from_film: whole, drunk_from_fibers: whole })
  expect (cell.film, cell.soaked) == (70, 20) and brush.water.held == 40
}

test "the hardest scrubbing leaves the stains, and takes all the rest" {
  var cell = Cell { film: 9, deposits: [Deposit { floating: 1, settled: 10 }; pigment_count] }
  var tissue = Load {}
  trade_with_cell(edit cell, edit tissue, Trade { scrubbed_loose: whole, picked_up: whole })
  expect held(tissue) == [11, 11, 11, 11, 1, 1]
}
