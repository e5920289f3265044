// The hand that holds the tool.
import shading { Vec2, mix, smoothstep }

// `pressure` is 0.0 while the tool is off the paper, and 1.0 when it's spread to its full width.
pub data Hand { at: Vec2, pressure: F32 = 0 }

pub fn Hand.is_down(self) -> Bool { @pressure > 0 }

// A press of a tenth of a second is on the paper for six steps, and the one that finds it let go.
const tap_steps = 7

// A press that strays this many points is a stroke. No finger is quite still.
const tap_wobble = 4

// A press that has so far been brief and in one place. `goal` is where it was last heading.
data Tap { start: Vec2, goal: Hand, steps: Int }

// A pointer's events come in jumps, and a whole tap can fall between two steps. This turns them
// into one smooth pose for each step, and misses no press or release. A tap is drawn out to its
// full length, so `owed` has the rest of it, and then any poses that have had to wait for it.
pub type Follower {
  hand: Hand? = none,
  pending: List<Hand> = [],
  tap: Tap? = none,
  owed: List<Hand> = [],
  is_cut_short: Bool = false,
}

pub fn Follower.new() -> Follower { Follower {} }

pub fn Follower.point(edit self, goal: Hand) {
  if goal.is_down() { @is_cut_short = false }

  // A press lands at the next step, however the tool was waved about beforehand.
  if goal.is_down() and @hand?.is_down() != true and not @pending.any(pose => pose.is_down()) {
    @pending.clear()
  }

  // Only the first and the latest of a run of moves matter.
  if @pending is [.., before, last]
      and before.is_down() == goal.is_down()
      and last.is_down() == goal.is_down() {
    _ = @pending.pop()
  }

  @pending.push(goal)
}

// Takes the tool off the paper where it is, and forgets where it was going.
pub fn Follower.lift(edit self) {
  (@pending, @tap, @owed) = ([], none, [])
  if edit @hand is some(hand) { hand.pressure = 0 }
}

// The last press was interrupted, and not let go, so it isn't drawn out as a tap would be.
pub fn Follower.cut_short(edit self) { @is_cut_short = true }

// Whether the tool is running late because of a tap that has been let go.
pub fn Follower.owes_a_tap(self) -> Bool {
  @owed.any(pose => not pose.is_down())
    or @tap is not none and @pending.any(pose => not pose.is_down())
}

pub fn Follower.step(edit self) -> Hand? {
  goal = @pending.first() else return @hand
  moved = if @hand is some(hand) { hand.toward(goal) } else { goal.landing() }
  is_there = (moved.at - goal.at).length() < 2
  if @pending.get(1) is some(next) and (is_there or next.is_down()) { _ = @pending.remove(0) }
  if moved.is_down() { @time_tap(goal) } else { @finish_tap() }
  @hand = moved

  // The tool catches up while it's off the paper, where only its latest pose matters.
  if not moved.is_down() and @owed.last()?.is_down() == false { _ = @owed.pop() }
  @owed.push(moved)
  @owed.remove(0)
}

fn Follower.time_tap(edit self, goal: Hand) {
  if @hand?.is_down() != true { @tap = Tap { start: goal.at, goal, steps: 0 } }
  tap = @tap.take() else return
  if tap.steps + 1 < tap_steps and (goal.at - tap.start).length() < tap_wobble {
    @tap = Tap { ..tap, goal, steps: tap.steps + 1 }
  }
}

// The tool goes on as it would have if the tap had still been held.
fn Follower.finish_tap(edit self) {
  tap = @tap.take() else return
  if @is_cut_short { return }
  var pose = @hand else panic("A tap has a pose.")
  for _ in tap.steps..tap_steps {
    pose = pose.toward(tap.goal)
    @owed.push(pose)
  }
}

// The tip of a brush lands first.
fn Hand.landing(self) -> Hand { Hand { ..self, pressure: @pressure * 0.5 } }

// A brush trails a little behind the pointer, and a quick flick is thinner than a slow stroke.
fn Hand.toward(self, goal: Hand) -> Hand {
  if not @is_down() or not goal.is_down() { return goal.landing() }
  at = @at.mix(goal.at, 0.45)
  firmness = mix(1, 0.6, smoothstep(6, 30, (at - @at).length()))
  Hand { at, pressure: mix(@pressure, goal.pressure * firmness, 0.3) }
}
