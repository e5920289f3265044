// Checks the README's figures for a tilted wash, which are the full sheet's.
import shading { vec2 }
import ../site/src/hand { Hand }
import ../site/src/physics/brush { Paint, dripping }
import ../site/src/physics/painting { Conditions, steepest_degrees }
import ../site/src/physics/units { steps_per_second }
import ../site/src/rules/pigment { Pigment }
import ../site/src/settings { Settings }
import ../site/src/world { World }

const ordinary = Settings {}.paint.wetness
const longest_seconds = 20

// What's downhill of the wash. A line is one cell of dry paper, with clean water beyond it.
type Below = dry_paper | thin_line

// `second` is the one in which color first gets past, if it does.
data Figure { wetness: F32, below: Below, degrees: F32, second: Int? }

const figures: List<Figure> = [
  Figure { wetness: ordinary, below: :dry_paper, degrees: 10, second: none },
  Figure { wetness: ordinary, below: :dry_paper, degrees: 20, second: 11 },
  Figure { wetness: ordinary, below: :dry_paper, degrees: 30, second: 3 },
  Figure { wetness: ordinary, below: :thin_line, degrees: 20, second: 10 },
  Figure { wetness: ordinary, below: :thin_line, degrees: 30, second: 3 },
  Figure { wetness: dripping, below: :dry_paper, degrees: 10, second: 7 },
  Figure { wetness: dripping, below: :thin_line, degrees: 10, second: 3 },
]

// Each band takes half a second.
fn lay_bands(edit world: World, paint: Paint, rows: [F32]) {
  mop = Settings { size: :mop, paint }
  for y in rows {
    for step in 0..30 {
      world.move_hand(mop, Hand { at: vec2(180 + 240 * F32(step) / 29, y), pressure: 1 })
      world.pass_time(Conditions {})
    }

    world.move_hand(mop, none)
  }
}

fn wash(wetness: F32, below: Below) -> World {
  var world = World.new(:full)
  blue = Paint { ..Settings {}.paint, wetness }
  if below == :dry_paper {
    lay_bands(edit world, blue, [100, 140, 180])
    return world
  }

  masking = Settings { tool: :mask, size: :rigger }
  for x in [100, 500] {
    world.move_hand(masking, Hand { at: vec2(F32(x), 195.5), pressure: 0.01 })
  }

  world.move_hand(masking, none)
  lay_bands(edit world, Paint { wetness }, [226])
  lay_bands(edit world, blue, [85, 125, 165])
  world.peel_masks()
  world
}

fn second_of_escape(figure: Figure) -> Int? {
  var world = wash(figure.wetness, figure.below)
  laid = copy world.painting.studio.cells.items()
  for second in 1..=longest_seconds {
    for _ in 0..steps_per_second {
      world.pass_time(Conditions { tilt: vec2(0, figure.degrees / steepest_degrees) })
    }

    for k, cell in world.painting.studio.cells.items() {
      is_beyond = match figure.below {
        :dry_paper => laid[k].is_dry()
        :thin_line => k / world.paper.width > 200
      }

      if is_beyond and cell.pigment(Pigment.ultramarine.slot()) > 0 { return second }
    }
  }

  none
}

fn main() -> u8 {
  var faults = 0
  for figure in figures {
    measured = second_of_escape(figure)
    if measured != figure.second { faults += 1 }
    Console.print(
      "Water {figure.wetness} above {figure.below.name}, at {figure.degrees} degrees: "
        + (measured.map(second => "gets past in second {second}") else "holds")
        + if measured == figure.second { "" } else { ", which isn't what the README says" }
    )
  }

  if faults == 0 { 0 } else { 1 }
}
