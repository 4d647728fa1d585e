import chronicles { Chronicle, Pacing }
import random

fn grown(seed: Int) -> Chronicle<Deed, Tie> {
  var chronicle = Chronicle.new(world(), 1200), rng = random.new(seed)
  _ = chronicle.grow(edit rng, 24, Pacing { min_gap: 0, max_gap: 3 })
  chronicle
}

test "Fen Tower falls as README.md says" {
  thread = grown(3).explain(fact(:ruined, ["Fen Tower"]))
  expect thread.map(event => "{event.date}  {sentence(event)}") == [
    "1202  Aldric grew rich on wool.",
    "1202  Edda borrowed a fortune from Aldric.",
    "1204  Edda spent everything to raise Fen Tower.",
    "1214  Aldric seized Fen Tower for Edda's debt.",
    "1215  Edda challenged Aldric, and was slain.",
    "1217  Emeric came home to bury Edda.",
    "1219  Emeric took up Edda's grudge against Aldric.",
    "1223  Emeric burned Fen Tower to spite Aldric.",
  ]
}

test "every ruin's past has a loan and the tower's building, and ends in its fire" (seed: Int) {
  chronicle = grown(seed)
  for tower in towers {
    if not chronicle.facts().has(fact(:ruined, [tower])) { continue }
    thread = chronicle.explain(fact(:ruined, [tower]))
    expect thread.any(event => event.kind == :borrows)
    expect thread.any(event => event.kind == :builds and event.cast["tower"] == tower)
    expect thread.last() is some(fire) and fire.kind == :burns and fire.cast["tower"] == tower
  }
}
