// Proofs about the stored data that belong to no one function.
part of state

pub proof fn new_state_is_valid() { claim State {}.is_valid() }

// **No blank is reported for two labels,** whatever the printer and the technicians say.
pub proof fn no_blank_is_shared(state: State, first: LabelId, second: LabelId, blank: BlankId) {
  require state.is_valid(), state.blank_of(first) == blank, state.blank_of(second) == blank

  claim first == second
}

// If rising keys have just the numbers from 1 to `size`, then each is in its own place.
proof fn keys_count_up(keys: [(BatchName, LabelNumber)], name: BatchName, size: Int) {
  require 0 <= size <= 10_000
  require every i in 0..keys.size {
    every j in i + 1..keys.size { keys[i].1 < keys[j].1 }
  }

  require every key in keys { key.1 <= size }
  require every number: LabelNumber {
    if number <= size { keys.has((name, number)) }
  }

  decreases size

  claim keys.size == size and every i, key in keys { key.1 == i + 1 }

  if size > 0 { keys_count_up(keys[..keys.size - 1], name, size - 1) }
}
