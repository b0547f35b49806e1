// The answers that replans gave when they were recorded.

import ../samples { Shape, random_sample }
import ./helpers

// This shows when a change alters any of 2,000 answers, or the samples. If that's meant, renew the
// number, and say how many answers changed and how many peaks rose or fell.
test "small replans give their recorded answers" {
  var checksum = 0
  for shape in Shape.all {
    for seed in 0..200 {
      sample = random_sample(u64(seed), shape)
      for limit in [none, some(seed % 9)] {
        result = sample.replan(sample.random_previous(u64(seed)), limit)
        for owner in result.plan.owners { checksum = checksum *% 31 +% (owner else -1) }
        checksum = checksum *% 31 +% Int(result.is_held_back)
      }
    }
  }

  expect checksum == 5863898399643433699
}
