import shading { vec2 }

fn poses(events: [(F32, Bool)]) -> List<Hand> {
  var follower = Follower {}
  for (x, is_down) in events {
    follower.point(Hand { at: vec2(x, 0), pressure: if is_down { 1 } else { 0 } })
  }

  var seen = List<Hand>()
  for _ in 0..30 { seen.push(follower.step() else continue) }
  seen
}

test "two quick taps both land, with no line between them" {
  landed = poses([(10, true), (10, false), (90, true), (90, false)]).filter(hand => hand.is_down())
  expect landed.map(hand => hand.at.x) == [10, 90]
}

test "a stroke that's let go at once is still finished" {
  all = poses([(0, true), (50, true), (200, true), (200, false)])
  down = all.filter(hand => hand.is_down())
  expect down[0].at.x == 0 and down[down.size - 1].at.x > 198
  expect not all[all.size - 1].is_down()
}

// The poses from a press onward, when `prepare` has said what came before it.
fn poses_of_a_press(prepare: fn(edit Follower)) -> List<Hand?> {
  var follower = Follower {}
  prepare(edit follower)
  follower.point(Hand { at: vec2(300, 200), pressure: 1 })
  var seen = List<Hand?>()
  for _ in 0..5 { seen.push(follower.step()) }
  seen
}

test "a press lands at the next step, whatever the tool did before it" (hovers: List<(u8, Bool)>) {
  was_lifted = each(false, true)
  after_waving = poses_of_a_press((edit follower) => {
    if was_lifted {
      follower.point(Hand { at: vec2(10, 10), pressure: 1 })
      _ = follower.step()
      follower.lift()
    }

    for (x, takes_a_step) in hovers {
      follower.point(Hand { at: vec2(F32(x), 0) })
      if takes_a_step { _ = follower.step() }
    }
  })

  expect after_waving == poses_of_a_press((edit _) => {})
  expect after_waving[0]?.is_down() == true
}
