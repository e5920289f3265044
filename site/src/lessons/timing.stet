// The first exercise in most books: the same drop, at four stages of drying.
import ../layout { Paper, shine_time }
import ../rules/pigment { Pigment }
import ./script { Script }

const rows: [F32; 3] = [82, 200, 318]

pub fn lesson(paper: Paper) -> Script {
  var script = Script()
  script.say("Three washes: one that stains, one that's grainy, and a mixture of both kinds.")
  script.pick_up(:brush, :mop)
  band(edit script, [:phthalo], rows[0])
  band(edit script, [:sienna], rows[1])
  band(edit script, [:ultramarine, :rose], rows[2])

  script.say("A drop of clean water, while the wash is still wet, melts softly away.")
  drops(edit script, 100)
  script.wait(8 * shine_time(paper))
  script.say("The shine is going. Now the same drop leaves a pale patch.")
  drops(edit script, 235)
  script.wait(9)
  script.say("It's only damp. The drop shoves the loose color ahead of it, into a ragged bloom.")
  drops(edit script, 370)
  script.wait(12)
  script.say("Edges dry first, and draw color out to them. Heavy grains sink into the hollows.")
  script.wait(7)
  script.blow_dry(3)

  script.say("On dry paint, a drop just sits. Give it a moment to loosen the color, and blot.")
  drops(edit script, 505)
  script.wait(3)
  script.pick_up(:tissue, :mop)
  for y in rows { script.dab(505, y, 1, seconds: 0.8) }
  script.say("Sienna and ultramarine lift. Phthalo blue and rose have stained the paper for good.")
  script.wait(8)
  script
}

fn band(edit script: Script, parts: [Pigment], y: F32) {
  script.mix(parts, 0.7, 1.4)
  script.stroke(0.9, [(62, y - 20, 1), (300, y - 22, 1), (538, y - 19, 1)])
  script.stroke(0.9, [(538, y + 18, 1), (300, y + 21, 1), (62, y + 19, 1)])
}

fn drops(edit script: Script, x: F32) {
  script.rinse(3.6)
  for y in rows { script.dab(x, y, 0.45, seconds: 0.5) }
}
