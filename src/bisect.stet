// Returns the highest number from 0 to `top` that passes, or none. Every number below one that
// passes has to pass too. It starts at the top, so it's quickest when the answer is near there.
pub fn highest_passing(top: Int, passes: fn(Int) -> Bool) -> Int? {
  claim if result is some(n) {
    0 <= n <= top and passes(n) and (n == top or not passes(n + 1))
  }

  claim if result is none { top < 0 or not passes(0) }

  var failing = top + 1, passing = top, stride = 1
  while passing >= 0 and not passes(passing) {
    invariant passing < failing <= top + 1 and stride >= 1 and (passing >= -1 or passing == top)
    invariant failing == top + 1 or not passes(failing)

    failing = passing
    passing = max(passing - stride, -1)
    stride *= 2
  }

  while failing - passing > 1 {
    invariant failing == top + 1 or not passes(failing)
    invariant passing < failing <= top + 1 and (passing < 0 or passes(passing))

    middle = passing + (failing - passing) / 2
    if passes(middle) { passing = middle } else { failing = middle }
  }

  if passing >= 0 { passing } else { none }
}

// The same, but it's quickest when the answer is near the guess, which may be any number.
pub fn highest_passing_near(guess: Int, top: Int, passes: fn(Int) -> Bool) -> Int? {
  claim if result is some(n) {
    0 <= n <= top and passes(n) and (n == top or not passes(n + 1))
  }

  claim if result is none { top < 0 or not passes(0) }

  if top < 0 { return none }
  start = guess.clamp(0, top)
  if not passes(start) { return highest_passing(start - 1, passes) }

  // Counting down from the top, it's the numbers that fail that come first.
  last_failing = highest_passing(top - start - 1, down => not passes(top - down)) else return top
  top - last_failing - 1
}

test "finds every boundary, and asks only about numbers in range" {
  for top in -1..40 {
    for boundary in -1..=top {
      found = highest_passing(top, n => {
        expect 0 <= n <= top
        n <= boundary
      })

      expect (found else -1) == boundary and (found is none) == (boundary < 0)
    }
  }
}

test "finds the same from any guess" {
  for top in -1..20 {
    for boundary in -1..=top {
      for guess in -2..22 {
        found = highest_passing_near(guess, top, n => {
          expect 0 <= n <= top
          n <= boundary
        })

        expect found == highest_passing(top, n => n <= boundary)
      }
    }
  }
}
