import shading { vec2 }

fn poses(events: [(F32, Bool)]) -> List<Hand> {
  var follower = Follower {}
  for (x, is_down) in events {
    follower.point(Hand { at: vec2(x, 0), pressure: if is_down { 1 } else { 0 } })
  }

  var seen = List<Hand>()
  for _ in 0..30 { seen.push(follower.step() else continue) }
  seen
}

test "two quick taps both land, with no line between them" {
  landed = poses([(10, true), (10, false), (90, true), (90, false)]).filter(hand => hand.is_down())
  expect landed.map(hand => hand.at.x) == List.filled(7, F32(10)) + List.filled(7, F32(90))
}

test "a stroke that's let go at once is still finished" {
  all = poses([(0, true), (50, true), (200, true), (200, false)])
  down = all.filter(hand => hand.is_down())
  expect down[0].at.x == 0 and down[down.size - 1].at.x > 198
  expect not all[all.size - 1].is_down()
}

// The poses from a press onward, when `prepare` has said what came before it.
fn poses_of_a_press(prepare: fn(edit Follower)) -> List<Hand?> {
  var follower = Follower {}
  prepare(edit follower)
  follower.point(Hand { at: vec2(300, 200), pressure: 1 })
  var seen = List<Hand?>()
  for _ in 0..5 { seen.push(follower.step()) }
  seen
}

test "a press lands at the next step, whatever the tool did before it" (hovers: List<(u8, Bool)>) {
  was_lifted = each(false, true)
  after_waving = poses_of_a_press((edit follower) => {
    if was_lifted {
      follower.point(Hand { at: vec2(10, 10), pressure: 1 })
      _ = follower.step()
      follower.lift()
    }

    for (x, takes_a_step) in hovers {
      follower.point(Hand { at: vec2(F32(x), 0) })
      if takes_a_step { _ = follower.step() }
    }
  })

  expect after_waving == poses_of_a_press((edit _) => {})
  expect after_waving[0]?.is_down() == true
}

// ## Taps

type Steps = Int where 0 <= it <= 12
type Motion = still | wobbling | sliding

// The pointer is down for `held` steps, and comes `gap` steps after the last press was let go.
data Press { gap: Steps, held: Steps, motion: Motion }

// The poses in which the tool was on the paper, in a list for each time that it was put down.
fn touches(presses: [Press]) -> List<List<Hand>> {
  var follower = Follower {}, seen = List<Hand?>()
  for press in presses {
    follower.point(Hand { at: vec2(100, 0) })
    for _ in 0..press.gap { seen.push(follower.step()) }
    follower.point(Hand { at: vec2(100, 0), pressure: 1 })
    if press.motion == :wobbling { follower.point(Hand { at: vec2(101, 1), pressure: 1 }) }
    if press.motion == :sliding { follower.point(Hand { at: vec2(105, 0), pressure: 1 }) }
    for _ in 0..press.held { seen.push(follower.step()) }
    follower.point(Hand { at: vec2(100, 0) })
  }

  for _ in 0..presses.size * 12 { seen.push(follower.step()) }

  var runs: List<List<Hand>> = [[]]
  for pose in seen {
    if pose is some(hand) and hand.is_down() {
      runs[runs.size - 1].push(hand)
    } else {
      runs.push([])
    }
  }

  runs.filter(run => not run.is_empty())
}

test "each press leaves what it would alone, and a tap what a tenth of a second does" (
  presses: List<Press>,
) {
  made = touches(presses)
  expect made.size == presses.size
  for k, press in presses {
    is_tap = press.motion != :sliding and press.held <= 6
    alone = touches([Press { ..press, held: if is_tap { 6 } else { press.held } }])[0]

    // A press that comes within a few steps of the last has always had to wait for it.
    if is_tap or presses[..=k].all(earlier => earlier.gap >= 4) { expect made[k] == alone }
  }
}

test "a long press, or a stroke however quick, is on the paper for no longer than it takes" {
  expect [6, 7, 12].map(held => touches([Press { gap: 0, held, motion: :still }])[0].size)
    == [7, 8, 13]
  expect touches([Press { gap: 0, held: 0, motion: :sliding }])[0].size == 3
}

test "lifting the tool ends a tap at any step, and all that was waiting for it" (steps: Steps) {
  var follower = Follower {}
  for x in [10, 90] {
    follower.point(Hand { at: vec2(F32(x), 0), pressure: 1 })
    follower.point(Hand { at: vec2(F32(x), 0) })
  }

  for _ in 0..steps { _ = follower.step() }
  follower.lift()
  follower.point(Hand { at: vec2(50, 0) })
  for _ in 0..20 { expect follower.step()?.is_down() == false }
}
