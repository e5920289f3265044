// A moment that's been kept, and the tries that were made from it. A State is all that there is to
// put aside. The present try's is on the board, so it's only handed in when that try is left.

pub const most_set_aside = 4

pub type Tries<State> {
  pub readonly moment: State,
  pub readonly aside: Map<Int, State>,
  pub readonly present: Int,
  latest: Int,
} where aside.size <= most_set_aside

// No two tries share a number, and the one after `latest` has never been used. A type that may hold
// a Buffer can't have claims, so `new` claims this, and each method claims to keep it so.
spec fn Tries.is_well_numbered<State>(self) -> Bool {
  1 <= @present <= @latest
    and not @aside.has(@present)
    and every number, _ in @aside { 1 <= number <= @latest }
}

pub fn Tries.new<State>(take moment: State) -> Tries<State> {
  claim identical(result.moment, moment)
  claim result.present == 1 and result.aside.size == 0 and result.is_well_numbered()

  Tries { moment, aside: Map(), present: 1, latest: 1 }
}

pub fn Tries.is_full<State>(self) -> Bool { @aside.size == most_set_aside }

// The tries that are set aside and the present one, in order.
pub fn Tries.numbers<State>(self) -> List<Int> {
  claim is_permutation(result, @aside.keys() + [@present])
  claim every i in 1..result.size { result[i - 1] <= result[i] }

  (@aside.keys() + [@present]).sorted()
}

// Sets the present try aside as it was `left`, and returns the state that the next one begins in.
pub fn Tries.go_back<State: Copy>(edit self, take left: State) -> State {
  require not @is_full()
  claim identical(result, old @moment) and identical(@moment, old @moment)
  claim identical(@aside.get(old @present), some(left))
  claim @present == @latest == old @latest + 1

  // No try is lost or changed, and none comes from nowhere.
  claim if (old self).is_well_numbered() {
    @is_well_numbered()
      and @aside.size == old @aside.size + 1
      and every number, state in old @aside { identical(@aside.get(number), some(state)) }
  }

  @aside[@present] = left
  @latest += 1
  @present = @latest
  @moment
}

// Sets the present try aside as it was `left`, and returns the chosen one's state.
pub fn Tries.carry_on<State>(edit self, chosen: Int, take left: State) -> State {
  require @aside.has(chosen)
  claim identical(some(result), (old @aside).get(chosen)) and identical(@moment, old @moment)
  claim identical(@aside.get(old @present), some(left))
  claim @present == chosen and @latest == old @latest
  claim if (old self).is_well_numbered() {
    @is_well_numbered() and @aside.size == old @aside.size and every number, state in old @aside {
      number == chosen or identical(@aside.get(number), some(state))
    }
  }

  state = @aside.swap_remove(chosen) else panic("Try {chosen} isn't set aside.")
  @aside[@present] = left
  @present = chosen
  state
}

pub fn Tries.discard<State>(edit self, unwanted: Int) {
  claim not @aside.has(unwanted)
  claim if (old self).is_well_numbered() { @is_well_numbered() }
  claim every number, state in old @aside {
    number == unwanted or identical(@aside.get(number), some(state))
  }

  claim every number, _ in @aside { (old @aside).has(number) }
  claim identical(@moment, old @moment) and @present == old @present and @latest == old @latest

  _ = @aside.swap_remove(unwanted)
}
