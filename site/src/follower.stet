// A pointer's events come in jumps, and a whole tap can fall between two steps. This turns them
// into one smooth pose for each step, and misses no press or release. It has two stages: a Trail
// goes after the pointer, and Taps then holds its poses back for as long as a tap is drawn out.
import shading { Vec2, mix, smoothstep }
import ./hand { Hand }

pub type Follower { trail: Trail = Trail {}, taps: Taps = Taps {} }

pub fn Follower.new() -> Follower { Follower {} }

pub fn Follower.point(edit self, goal: Hand) {
  if goal.is_down() { @taps.is_cut_short = false }
  @trail.head_for(goal)
}

pub fn Follower.step(edit self) -> Hand? {
  stride = @trail.step() else return @trail.hand
  @taps.draw_out(stride)
}

// Takes the tool off the paper where it is, and forgets where it was going.
pub fn Follower.lift(edit self) {
  @trail.lift()
  @taps.forget()
}

// The last press was interrupted, and not let go, so it isn't drawn out as a tap would be.
pub fn Follower.cut_short(edit self) { @taps.is_cut_short = true }

// Whether the tool is running late because of a tap that has been let go.
pub fn Follower.owes_a_tap(self) -> Bool {
  has_a_lift(@taps.owed) or @taps.tap is not none and has_a_lift(@trail.goals)
}

fn has_a_lift(poses: [Hand]) -> Bool { poses.any(pose => not pose.is_down()) }

// ## Trailing the pointer

// `goals` has the pointer's poses that the hand has yet to reach. The last stays, to be held to.
type Trail { hand: Hand? = none, goals: List<Hand> = [] }

// One step of a Trail.
data Stride { from: Hand?, to: Hand, goal: Hand }

fn Trail.head_for(edit self, goal: Hand) {
  // A press lands at the next step, however the tool was waved about beforehand.
  if goal.is_down() and @hand?.is_down() != true and not @goals.any(pose => pose.is_down()) {
    @goals.clear()
  }

  // Only the first and the latest of a run of moves matter.
  if @goals is [.., before, last]
      and before.is_down() == goal.is_down()
      and last.is_down() == goal.is_down() {
    _ = @goals.pop()
  }

  @goals.push(goal)
}

// This is none if the pointer hasn't been heard from since the tool was lifted, or at all.
fn Trail.step(edit self) -> Stride? {
  goal = try @goals.first()
  to = if @hand is some(hand) { toward(hand, goal) } else { landing(goal) }
  is_there = (to.at - goal.at).length() < 2
  if @goals.get(1) is some(next) and (is_there or next.is_down()) { _ = @goals.remove(0) }
  Stride { from: replace(edit @hand, to), to, goal }
}

fn Trail.lift(edit self) {
  @goals = []
  if edit @hand is some(hand) { hand.pressure = 0 }
}

// The tip of a brush lands first.
fn landing(goal: Hand) -> Hand { Hand { ..goal, pressure: goal.pressure * 0.5 } }

// A brush trails a little behind the pointer, and a quick flick is thinner than a slow stroke.
fn toward(hand: Hand, goal: Hand) -> Hand {
  if not hand.is_down() or not goal.is_down() { return landing(goal) }
  at = hand.at.mix(goal.at, 0.45)
  firmness = mix(1, 0.6, smoothstep(6, 30, (at - hand.at).length()))
  Hand { at, pressure: mix(hand.pressure, goal.pressure * firmness, 0.3) }
}

// ## Drawing out taps

// A press of a tenth of a second is on the paper for six steps, and the one that finds it let go.
const tap_steps = 7

// A press that strays this many points is a stroke. No finger is quite still.
const tap_wobble = 4

// A press that has so far been brief and in one place. `goal` is where it was last heading.
data Tap { start: Vec2, goal: Hand, steps: Int }

// `owed` has the rest of a tap that was let go early, and then any poses that have had to wait.
type Taps { tap: Tap? = none, owed: List<Hand> = [], is_cut_short: Bool = false }

// Returns the tool's pose for this step, which is where the stride ends unless any are owed.
fn Taps.draw_out(edit self, stride: Stride) -> Hand {
  if stride.to.is_down() { @time(stride) } else { @finish(stride.from) }

  // The tool catches up while it's off the paper, where only its latest pose matters.
  if not stride.to.is_down() and @owed.last()?.is_down() == false { _ = @owed.pop() }
  @owed.push(stride.to)
  @owed.remove(0)
}

fn Taps.time(edit self, stride: Stride) {
  goal = stride.goal
  if stride.from?.is_down() != true { @tap = Tap { start: goal.at, goal, steps: 0 } }
  tap = @tap.take() else return
  if tap.steps + 1 < tap_steps and (goal.at - tap.start).length() < tap_wobble {
    @tap = Tap { ..tap, goal, steps: tap.steps + 1 }
  }
}

// The tool goes on from its last pose as it would have if the tap had still been held.
fn Taps.finish(edit self, last: Hand?) {
  tap = @tap.take() else return
  if @is_cut_short { return }
  var pose = last else panic("A tap has a pose.")
  for _ in tap.steps..tap_steps {
    pose = toward(pose, tap.goal)
    @owed.push(pose)
  }
}

fn Taps.forget(edit self) { (@tap, @owed) = (none, []) }
