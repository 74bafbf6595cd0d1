// Lemmas for the claims about the stored data.
part of state

// If rising keys have just the numbers from 1 to `size`, then each is in its own place.
proof fn keys_count_up(keys: [(BatchName, LabelNumber)], name: BatchName, size: Int) {
  require 0 <= size <= 10_000
  require every i in 0..keys.size {
    every j in i + 1..keys.size { keys[i].1 < keys[j].1 }
  }

  require every key in keys { key.1 <= size }
  require every number: LabelNumber {
    if number <= size { keys.has((name, number)) }
  }

  decreases size

  claim keys.size == size and every i, key in keys { key.1 == i + 1 }

  if size > 0 { keys_count_up(keys[..keys.size - 1], name, size - 1) }
}
