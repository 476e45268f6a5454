// Finds what a list has twice.

pub spec fn are_distinct<T: Exact>(items: [T]) -> Bool {
  every second in 0..items.size {
    every first in 0..second { items[first] != items[second] }
  }
}

// Returns the positions of the first item that repeats, and of its repeat.
pub fn first_repeat<T: Key + Copy>(items: [T]) -> (Size, Size)? {
  claim if result is some((first, second)) {
    first < second < items.size and items[first] == items[second]
  } else {
    are_distinct(items)
  }

  var seen = Map<T, Size>()
  for at, item in items {
    if seen.get(item) is some(earlier) { return (earlier, at) }
    seen[item] = at
  }

  none
}
