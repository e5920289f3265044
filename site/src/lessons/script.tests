test "a stroke passes through each of its waypoints, after a glide that leaves no mark" {
  var script = Script()
  script.stroke(0.35, [(10, 20, 0.5), (50, 90, 1), (200, 30, 0.25)])
  [glide, stroke] = script.cues else panic("There should be two cues.")
  for step in 0..glide.steps { expect not glide.hand_after(step).is_down() }

  expect stroke.steps == 21
  expect [0, 10, 20].map(step => stroke.hand_after(step)) == stroke.path
}

test "the hair dryer is only on while it's being used" {
  var script = Script()
  script.blow_dry(1)
  script.wait(1)
  expect script.cues.map(cue => cue.settings.conditions.has_dryer) == [true, true, false, false]
}
