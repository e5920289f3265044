// Most of this one is painted by gravity.
import shading { cos, mix, random, sin }
import ../rules/pigment { Pigment }
import ./script { Script }

// `x` and `y` are the middle of the bell's hem.
data Jelly { x: F32, y: F32, radius: F32, crown: Pigment, hem: Pigment }

const jellies = [
  Jelly { x: 130, y: 150, radius: 62, crown: :viridian, hem: :phthalo },
  Jelly { x: 305, y: 112, radius: 80, crown: :aureolin, hem: :rose },
  Jelly { x: 482, y: 172, radius: 58, crown: :rose, hem: :ultramarine },
]

pub fn lesson() -> Script {
  var script = Script()
  script.say("With the board level, even a dripping brush leaves a puddle that stays put.")
  for jelly in jellies { jelly.paint_bell(edit script) }

  script.say("Tilt the board, and the water gathers in a bead along the lowest edge.")
  script.tilt(0, 0.35)
  script.wait(2)
  script.say("Color can't cross dry paper, but it will follow any line of clean water.")
  for jelly in jellies { jelly.paint_tentacles(edit script) }

  script.say("Steeper still, with more paint, and the beads break away by themselves.")
  script.tilt(0.1, 1)
  for jelly in jellies { jelly.flood_hem(edit script) }
  for k in 0..4 {
    script.tilt(if k % 2 == 0 { -0.3 } else { 0.3 }, 0.95)
    script.wait(2.5)
  }

  script.say("Lay it flat again. The drained bells are nearly dry, so new lines only go furry.")
  script.tilt(0, 0)
  for jelly in jellies { jelly.paint_ribs(edit script) }

  script.say("Flick on some bubbles, and then do the hardest thing: leave it alone.")
  script.pick_up(:spatter, :mop)
  script.mix([:phthalo, :viridian], 0.35, 2.5)
  script.stroke(2, [(50, 290, 1), (220, 340, 1), (400, 320, 1), (570, 330, 1)])
  script.stroke(0.8, [(560, 60, 1), (450, 45, 1)])
  script.stroke(0.8, [(170, 40, 1), (40, 50, 1)])
  script.wait(16)
  script.blow_dry(4)
  script.wait(7)
  script
}

fn Jelly.paint_bell(self, edit script: Script) {
  script.pick_up(:brush, :mop)
  script.mix([@crown], 0.6, 2)
  pressure = @radius / 75
  script.stroke(0.9, List.filled_by(7, k => {
    angle = F32(k) * 0.52
    (@x - cos(angle) * @radius * 0.6, @y - @radius * (0.3 + sin(angle) * 0.38), pressure)
  }))

  script.dab(@x, @y - @radius * 0.3, pressure)
  @flood_hem(edit script)
}

fn Jelly.flood_hem(self, edit script: Script) {
  script.pick_up(:brush, :round)
  script.mix([@hem], 1.3, 3.6)
  script.stroke(0.9, List.filled_by(11, k => (@across(F32(k) / 10), @y + F32(k % 2) * 7 - 3, 1)))
}

fn Jelly.paint_tentacles(self, edit script: Script) {
  script.pick_up(:brush, :rigger)
  script.rinse(2.2)
  for strand in 0..5 {
    chance = random(strand + @x.to_int_clamped())
    (x, thickness) = (@across(0.1 + F32(strand) * 0.2), 0.8 + F32(strand % 2) * 1.1)
    script.stroke(0.4, List.filled_by(8, k => {
      down = F32(k)
      (
        x + sin(down * 1.1 + chance * 3) * down * 2.2,
        @y + down * (18 + chance * 10),
        thickness * (1 - down * 0.06),
      )
    }))
  }
}

fn Jelly.paint_ribs(self, edit script: Script) {
  script.pick_up(:brush, :round)
  script.mix([@hem], 0.45, 0.9)
  for rib in 0..5 {
    foot = @across(0.1 + F32(rib) * 0.2)
    script.stroke(0.3, [
      (foot, @y - 6, 0.55),
      (mix(@x, foot, 0.85), @y - @radius * 0.55, 0.45),
      (mix(@x, foot, 0.25), @y - @radius * 0.95, 0.15),
    ])
  }
}

fn Jelly.across(self, fraction: F32) -> F32 { @x + (fraction * 2 - 1) * @radius * 0.88 }
