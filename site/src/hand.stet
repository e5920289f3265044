// The hand that holds the tool.
import shading { Vec2, mix, smoothstep }

// `pressure` is 0.0 while the tool is off the paper, and 1.0 when it's spread to its full width.
pub data Hand { at: Vec2, pressure: F32 = 0 }

pub fn Hand.is_down(self) -> Bool { @pressure > 0 }

// A pointer's events come in jumps, and a whole tap can fall between two steps. This turns them
// into one smooth pose for each step, and misses no press or release.
pub type Follower { hand: Hand? = none, pending: List<Hand> = [] }

pub fn Follower.new() -> Follower { Follower {} }

pub fn Follower.point(edit self, goal: Hand) {
  // A press lands at the next step, however the tool was waved about beforehand.
  if goal.is_down() and @hand?.is_down() != true and not @pending.any(pose => pose.is_down()) {
    @pending.clear()
  }

  // Only the first and the latest of a run of moves matter.
  if @pending is [.., before, last]
      and before.is_down() == goal.is_down()
      and last.is_down() == goal.is_down() {
    _ = @pending.pop()
  }

  @pending.push(goal)
}

// Takes the tool off the paper where it is, and forgets where it was going.
pub fn Follower.lift(edit self) {
  @pending.clear()
  if edit @hand is some(hand) { hand.pressure = 0 }
}

pub fn Follower.step(edit self) -> Hand? {
  goal = @pending.first() else return @hand
  moved = if @hand is some(hand) { hand.toward(goal) } else { goal.landing() }
  is_there = (moved.at - goal.at).length() < 2
  if @pending.get(1) is some(next) and (is_there or next.is_down()) { _ = @pending.remove(0) }
  @hand = moved
  moved
}

// The tip of a brush lands first.
fn Hand.landing(self) -> Hand { Hand { ..self, pressure: @pressure * 0.5 } }

// A brush trails a little behind the pointer, and a quick flick is thinner than a slow stroke.
fn Hand.toward(self, goal: Hand) -> Hand {
  if not @is_down() or not goal.is_down() { return goal.landing() }
  at = @at.mix(goal.at, 0.45)
  firmness = mix(1, 0.6, smoothstep(6, 30, (at - @at).length()))
  Hand { at, pressure: mix(@pressure, goal.pressure * firmness, 0.3) }
}
