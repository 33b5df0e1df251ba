// Gathers the title numbers that a record names, and asks the caller's register about them.

import ./findings { Check }

// The title numbers in `checks`, each once, in order of first appearance.
internal fn titles_in(checks: [Check]) -> List<Text> {
  claim every check in checks {
    if check.finding is :title(number) { result.has(number) }
  }

  var numbers = Set<Text>()
  for at, check in checks {
    invariant every done in checks[..at] {
      if done.finding is :title(number) { numbers.has(number) }
    }

    if check.finding is :title(number) { numbers.add(number) }
  }

  numbers.keys()
}

// Returns the title numbers that the register has, among those in `checks`. Each is asked about
// once, so a notice can't both accept and reject it.
internal fn confirm_titles<E>(
  checks: [Check],
  title_exists: readonly fn(Str) -> Bool fails E,
) -> Set<Text> fails E {
  claim if succeeds {
    every check in checks {
      if check.finding is :title(number) and title_exists(number) returns exists {
        result.has(number) == exists
      }
    }
  }

  var confirmed = Set<Text>()
  for number in titles_in(checks) {
    if title_exists(number) { confirmed.add(number) }
  }

  confirmed
}
