// Worldbuilders keep their seeds, so a change that gives one another history has to be meant.

import chronicles { Chronicle, Pacing }
import fnv
import random
import ./random_worlds { obstructed_world, random_world, restless_world }

// The hash covers every part of every event, and the order of each list.
test "seeds keep their histories" {
  var told = ""
  for seed in 0..100 {
    var rng = random.new(seed)
    for world in [random_world(edit rng), obstructed_world(edit rng), restless_world(edit rng)] {
      var chronicle = Chronicle.new(world)
      _ = chronicle.grow(edit rng, 30, Pacing { min_gap: 0, max_gap: 3 })
      told.add("{chronicle.events}")
    }
  }

  expect fnv.hash_32(told) == 511_710_542
}
