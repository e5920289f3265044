// Loose flowers, whose shapes come from colors that meet while they're wet.
import shading { direction, random, vec2 }
import ../layout { Paper, shine_time }
import ./script { Script }

data Poppy { x: F32, y: F32, size: F32, root_x: F32 }

// The first is painted in front of the viewer, and the others are already there.
const poppies = [
  Poppy { x: 335, y: 108, size: 1.15, root_x: 300 },
  Poppy { x: 160, y: 140, size: 1, root_x: 215 },
  Poppy { x: 485, y: 186, size: 0.9, root_x: 420 },
  Poppy { x: 72, y: 246, size: 0.5, root_x: 105 },
]

pub fn lesson(paper: Paper) -> Script {
  var script = Script()
  meadow(edit script)
  for poppy in poppies[1..] {
    poppy.paint_petals(edit script, 0.08)
    poppy.paint_stem(edit script, 0.2)
    poppy.paint_heart(edit script, 0.2)
  }

  script.raise_curtain()
  script.say("Each petal is one press of the mop. Where two of them touch, they run together.")
  poppies[0].paint_petals(edit script, 0.6)
  script.say("A stem that meets a wet flower shares its water, and a little of its color.")
  poppies[0].paint_stem(edit script, 1.2)
  script.wait(2.5)

  script.say("Thick paint on a shiny petal creeps out along the fibers, but doesn't go far.")
  for poppy in reverse poppies { poppy.paint_heart(edit script, 0.7) }
  script.wait(2)
  script.say("Now wait for the shine to go. The map shows the edges drying first.")
  script.wait(8 * shine_time(paper))

  script.say("Clean water, flicked on the damp meadow, opens into tiny blooms.")
  script.pick_up(:spatter, :mop)
  script.rinse(3.6)
  script.stroke(3, [(70, 350, 1), (530, 350, 1)])
  script.mix([:rose, :aureolin], 0.9, 2)
  script.stroke(1, [(90, 240, 0.8), (300, 200, 0.8), (520, 110, 0.8)])
  script.wait(10)
  script.blow_dry(4)

  script.say("A stroke on dry paint lies over it like colored glass.")
  grasses(edit script)
  script.wait(14)
  script
}

fn Poppy.paint_petals(self, edit script: Script, seconds_each: F32) {
  script.pick_up(:brush, :mop)
  for petal in 0..5 {
    chance = random(petal + @x.to_int_clamped())
    if petal < 3 {
      script.mix([:rose, :rose, :aureolin], 1.4, 1.5)
    } else {
      script.mix([:rose, :aureolin, :aureolin], 1, 1.9)
    }

    out = direction(F32(petal) * 2.513 + @y) * vec2(1, 0.8) * (@size * (34 + chance * 12))
    side = out.perpendicular() * 0.22
    script.stroke(seconds_each, [
      (@x, @y, @size * 0.3),
      (@x + out.x - side.x, @y + out.y - side.y, @size * 0.8),
      (@x + out.x + side.x, @y + out.y + side.y, @size * 0.7),
    ])
  }
}

fn Poppy.paint_stem(self, edit script: Script, seconds: F32) {
  script.pick_up(:brush, :rigger)
  script.mix([:viridian, :viridian, :aureolin], 1.1, 1.8)
  script.stroke(seconds, [
    (@root_x, 370, 1.3),
    (@root_x * 0.5 + @x * 0.5 - 12, 190 + @y * 0.6, 1),
    (@x, @y + @size * 34, 1.1),
  ])
}

fn Poppy.paint_heart(self, edit script: Script, seconds: F32) {
  script.pick_up(:brush, :round)
  script.mix([:ultramarine, :phthalo, :sienna], 2, 0.9)
  script.dab(@x, @y, @size * 1.3, seconds)
}

fn meadow(edit script: Script) {
  script.pick_up(:brush, :mop)
  script.mix([:aureolin, :aureolin, :viridian], 0.6, 1.2)
  script.stroke(0.2, [
    (20, 345, 0.7), (150, 335, 1.1), (300, 342, 1), (450, 334, 1.1), (580, 346, 0.7),
  ])
  script.mix([:viridian, :viridian, :phthalo], 0.75, 1.3)
  script.stroke(0.2, [(595, 376, 0.9), (300, 374, 1), (5, 376, 0.9)])
}

fn grasses(edit script: Script) {
  script.pick_up(:brush, :round)
  for blade in 0..18 {
    (x, height) = (35 + F32(blade) * 30 + random(blade) * 20, 60 + random(blade + 30) * 90)
    lean = (random(blade + 60) - 0.45) * height * 0.8
    script.mix([:viridian, if blade % 3 == 0 { :ultramarine } else { :aureolin }], 0.75, 1.4)
    script.stroke(0.3, [
      (x, 392, 0.2),
      (x + lean * 0.3, 392 - height * 0.55, 0.45),
      (x + lean, 392 - height, 0.08),
    ])
  }
}
