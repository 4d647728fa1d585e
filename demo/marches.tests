import chronicles { Chronicle, Pacing }
import random

fn grown(seed: Int) -> Chronicle<Deed, Tie> {
  var chronicle = Chronicle.new(world(), 1200), rng = random.new(seed)
  _ = chronicle.grow(edit rng, 24, Pacing { min_gap: 0, max_gap: 3 })
  chronicle
}

test "Fen Tower falls as README.md says" {
  thread = grown(2).explain(fact(:ruined, ["Fen Tower"]))
  expect thread.map(event => "{event.date}  {sentence(event)}") == [
    "1200  Doran grew rich on wool.",
    "1202  Aldric borrowed a fortune from Doran.",
    "1204  Aldric spent everything to raise Fen Tower.",
    "1204  Doran seized Fen Tower for Aldric's debt.",
    "1206  Aldric burned Fen Tower to spite Doran.",
  ]
}

test "every ruin's past has a loan and the tower's building, and ends in its fire" (seed: Int) {
  chronicle = grown(seed)
  for tower in towers {
    if not chronicle.facts().has(fact(:ruined, [tower])) { continue }
    thread = chronicle.explain(fact(:ruined, [tower]))
    expect thread.any(event => event.kind == :borrows)
    expect thread.any(event => event.kind == :builds and event.cast["tower"] == tower)
    expect thread.last() is some(fire) and fire.kind == :burns and fire.cast["tower"] == tower
  }
}
