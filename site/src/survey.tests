import shading { vec2 }
import ./rules/load { Load, Tank, plenty }
import ./rules/trade { Trade }

test "each account is counted by itself, so a leak isn't put down to one of the others" {
  kit = Kit {
    brush: Load {
      water: Tank { held: 10, capacity: 40 },
      pigments: [Tank { held: 100 }; pigment_count],
    },
    tissue: Load { pigments: [Tank { held: 10 }; pigment_count] },
    pans: [Tank { held: plenty - 1000 }; pigment_count],
  }

  leaky = Reading { rows: [Tally { pigment: 5000 }, Tally { pigment: 333 }], spot: Cell {}, kit }
  expect leaky.accounts()
    == Accounts { dipped: 6000, brush: 600, sheet: 5333, tissue: 60, brush_water_percent: 25 }
  expect leaky.accounts().missing() == 7
}

test "a survey counts the paper inside the tape, and finds the cell under the hand" {
  var studio = Studio.new(7, 4, 1), trades = List<Trade?>.filled(14, none)
  trades[1] = Trade { poured: 200_000, painted: [1, 0, 0, 0, 0, 0] }
  trades[2] = Trade { poured: 60_000 }
  trades[12] = Trade { poured: 50_000, painted: [0, 0, 0, 0, 0, 20] }
  studio.dip(Load {
    water: Tank { held: 1_000_000 },
    pigments: [Tank { held: 100 }; pigment_count],
  })

  studio.touch(:brush, 1, 2, gpu.Buffer.of(trades))

  reading = Survey.of(studio, vec2(5.9, 2.1)).read_back()
  expect Stage.all.map(stage => reading.share_at(stage)) == ["10%", "20%", "0%", "0%", "0%", "70%"]
  expect reading.has_water()
    and not Survey.of(Studio.new(7, 4, 1), vec2(0, 0)).read_back().has_water()
  expect reading.spot.film == 50_000 and reading.accounts().sheet == 21
}

test "one unit of water is enough for a sheet to have some" {
  var studio = Studio.new(3, 3, 1)
  studio.dip(Load { water: Tank { held: 100 } })
  studio.touch(:brush, 1, 1, gpu.Buffer.of([none, some(Trade { poured: 1 }), none]))
  expect Survey.of(studio, vec2(0, 0)).read_back().has_water()
}
