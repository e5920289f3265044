// A landscape in layers, from the wettest and farthest to the driest and nearest.
import shading { random, sin }
import ../layout { Paper, shine_time }
import ./script { Script }

pub fn lesson(paper: Paper) -> Script {
  var script = Script()
  save_whites(edit script)
  first_wash(edit script)
  clouds(edit script)
  mountains(edit script)
  shore(edit script, paper)
  pines(edit script)

  script.say("Peel off the masking fluid, and the moon is the white of the paper.")
  script.peel_masks()
  for k in 0..3 {
    bird(edit script, 300 + F32(k) * 24, 128 - random(k + 4) * 26)
  }

  script.wait(10)
  script.blow_dry(4)
  script.wait(8)
  script
}

fn save_whites(edit script: Script) {
  script.say("Watercolor has no white paint, so save the lights with masking fluid.")
  script.pick_up(:mask, :mop)
  script.dab(432, 92, 0.68, seconds: 0.8)
  script.pick_up(:mask, :rigger)
  for k in 0..6 {
    (x, y, half) = (426 + random(k) * 12, 296 + F32(k) * 13, 24 - F32(k) * 3)
    script.stroke(0.35, [(x - half, y + 1, 0.2), (x, y - 1, 0.9), (x + half, y + 0.5, 0.2)])
  }
}

fn first_wash(edit script: Script) {
  script.say("Lay each band against the last while it's wet, and they melt into one wash.")
  script.pick_up(:brush, :mop)
  script.mix([:ultramarine, :ultramarine, :phthalo], 0.6, 1.5)
  sweep(edit script, 26)
  script.mix([:ultramarine], 0.32, 1.5)
  sweep(edit script, 68)
  sweep(edit script, 366)
  script.mix([:rose], 0.17, 1.5)
  sweep(edit script, 108)
  sweep(edit script, 326)
  script.mix([:aureolin, :aureolin, :rose], 0.36, 1.5)
  sweep(edit script, 146)
  sweep(edit script, 284)
  script.mix([:aureolin], 0.3, 1.5)
  sweep(edit script, 184)
  script.rinse(1.5)
  sweep(edit script, 232)
}

fn sweep(edit script: Script, y: F32) {
  script.stroke(
    0.7,
    List.filled_by(6, k => (F32(k) * 120, y + sin(F32(k) * 1.7 + y * 0.02) * 7, 1.05)),
  )
}

fn clouds(edit script: Script) {
  script.say("The sky is still wet, so clouds that are brushed in now get soft edges.")
  script.pick_up(:brush, :round)
  script.mix([:ultramarine, :ultramarine, :rose], 1.2, 1.5)
  script.stroke(1.1, [(10, 84, 1.2), (110, 70, 1.5), (210, 78, 1), (320, 60, 0.3)])
  script.stroke(0.9, [(595, 128, 1), (500, 138, 1), (370, 132, 0.3)])
  script.stroke(0.8, [(60, 118, 0.3), (160, 112, 0.9), (270, 104, 0.3)])
  script.mix([:rose, :rose, :aureolin], 0.8, 1.5)
  script.stroke(0.9, [(220, 152, 0.3), (350, 158, 0.8), (540, 162, 0.3)])
  script.mix([:phthalo, :ultramarine], 1, 1.5)
  script.stroke(0.9, [(595, 378, 1.2), (400, 384, 1), (200, 374, 0.4)])
  script.stroke(0.7, [(595, 340, 0.8), (470, 343, 0.3)])

  script.say("A brush that's drier than the paper drinks from it, and lifts out a light.")
  script.rinse(0.3)
  script.stroke(1.2, [(50, 40, 0.5), (170, 34, 1.1), (330, 28, 0.4)])
  script.stroke(0.9, [(430, 46, 0.4), (510, 42, 0.9), (585, 36, 0.5)])
  script.wait(3)
  script.say("A crisp ridge needs bone-dry paper. A hair dryer saves the wait.")
  script.blow_dry(6.5)
}

fn mountains(edit script: Script) {
  script.say("On dry paper, the wash stops where the brush did.")
  script.pick_up(:brush, :round)
  script.mix([:ultramarine, :ultramarine, :ultramarine, :rose], 0.7, 1.6)
  script.stroke(1.1, [
    (0, 205, 1), (70, 180, 0.9), (110, 186, 1), (178, 146, 0.6), (225, 178, 1), (262, 176, 0.8),
    (345, 226, 1),
  ])
  script.stroke(0.9, [
    (335, 228, 1), (410, 208, 0.8), (445, 212, 1), (520, 184, 0.7), (600, 210, 1),
  ])
  script.stroke(0.5, [
    (70, 196, 1), (140, 186, 1.2), (178, 166, 1.2), (215, 190, 1.2), (275, 200, 1.2),
  ])
  script.stroke(0.3, [(470, 216, 1), (520, 200, 1.2), (575, 216, 1)])
  script.pick_up(:brush, :mop)
  script.mix([:ultramarine, :ultramarine, :phthalo, :rose], 0.55, 1.4)
  script.stroke(1.2, [
    (0, 234, 0.8), (90, 226, 1), (180, 214, 1.4), (270, 228, 0.95), (350, 242, 0.5),
    (430, 236, 0.7), (520, 232, 0.8), (600, 236, 0.7),
  ])
}

fn shore(edit script: Script, paper: Paper) {
  script.say("Touch the foot of the wet hills with thick color, and trees grow by themselves.")
  script.wait(4)
  script.pick_up(:brush, :round)
  script.mix([:phthalo, :viridian, :ultramarine], 1.6, 2.2)
  script.stroke(1.4, [(600, 254, 0.9), (520, 256, 0.8), (420, 256, 0.7), (300, 256, 0.6)])
  script.stroke(1.2, [(0, 254, 1), (140, 256, 0.8), (305, 256, 0.6)])

  script.say("A brush that's nearly dry skips the hollows, and leaves a sparkle on the lake.")
  script.mix([:ultramarine, :ultramarine, :rose], 0.5, 0.36)
  for k in 0..4 {
    y = 278 + F32(k) * 15
    script.stroke(0.6, [(10, y, 0.7), (170, y + 1, 0.7), (330 - F32(k) * 30, y, 0.2)])
  }

  script.stroke(0.5, [(595, 277, 0.7), (460, 278, 0.2)])
  script.wait(14 * shine_time(paper))
  script.say("The hills have lost their shine. Clean water now blooms into mist.")
  script.rinse(3.6)
  script.stroke(1.2, [(150, 228, 0.5), (215, 222, 0.9), (290, 232, 0.6)])
  script.stroke(0.8, [(480, 232, 0.5), (545, 226, 0.8)])
  script.wait(5)
  script.blow_dry(5)
}

fn pines(edit script: Script) {
  script.say("The darkest darks come last. Sienna and ultramarine separate as they settle.")
  script.pick_up(:brush, :mop)
  script.mix([:sienna, :ultramarine, :ultramarine], 1.6, 1.7)
  script.stroke(1, [(0, 366, 1), (90, 370, 0.9), (180, 384, 0.6), (290, 393, 0.2)])
  script.mix([:phthalo, :phthalo, :sienna], 2, 1.8)
  pine(edit script, 62, 350, 215)
  pine(edit script, 112, 352, 140)
  pine(edit script, 24, 345, 120)
}

// The boughs are one zigzag, which widens on its way down the trunk.
fn pine(edit script: Script, x: F32, foot: F32, height: F32) {
  script.pick_up(:brush, :rigger)
  script.stroke(0.4, [(x, foot, 1.1), (x + 1, foot - height, 0.3)])
  boughs = (height / 6).to_int_clamped(2, 99)
  script.pick_up(:brush, :round)
  script.stroke(height / 60, List.filled_by(boughs * 2, k => {
    down = F32(k) / F32(boughs * 2)
    y = foot - height * (0.96 - down * 0.8)
    if k % 2 == 0 { return (x, y, 0.1 + down * 0.3) }
    reach = (2 + down * height * 0.2) * (0.45 + random(k + boughs) * 0.7)
    (if k % 4 == 1 { x - reach } else { x + reach }, y + reach * 0.4, 0.1)
  }))
}

fn bird(edit script: Script, x: F32, y: F32) {
  script.pick_up(:brush, :rigger)
  script.stroke(0.35, [
    (x - 7, y - 2, 0.2),
    (x - 3, y - 3, 0.4),
    (x, y, 0.6),
    (x + 3, y - 4, 0.4),
    (x + 7, y - 4, 0.2),
  ])
}
