// Grows a history of the marches, and tells how each ruined tower came to fall. Its one argument is
// a seed, and each seed gives another history.

import chronicles { Chronicle, Event, Pacing, fact }
import random
import ./marches { Deed, Tie, sentence, towers }

fn main() -> u8 {
  seed = chosen_seed() else {
    Log.line("usage: demo [SEED], where SEED is a whole number")
    return 2
  }

  var chronicle = Chronicle.new(marches.world(), 1200), rng = random.new(seed)
  _ = chronicle.grow(edit rng, 24, Pacing { min_gap: 0, max_gap: 3 })
  print_events("The chronicle of the marches", chronicle.events)

  for tower in towers {
    thread = chronicle.explain(fact(:ruined, [tower]))
    if not thread.is_empty() { print_events("Why {tower} is a ruin", thread) }
  }

  open = chronicle.open_matters()
  Console.print("{open.size.with_noun("matter is", "matters are")} still open")
  for matter in open {
    since = matter.opened_by.map(id => "{chronicle.events[id].date}") else "before the chronicle"
    Console.print("  {matter.fact.relation}({matter.fact.characters.join(", ")}), since {since}")
  }

  0
}

fn chosen_seed() -> Int? {
  match Env.args() {
    [] => 3
    [argument] => argument.to_int()
    else => none
  }
}

fn print_events(title: Str, events: [Event<Deed, Tie>]) {
  Console.print(title)
  for event in events { Console.print("  {event.date}  {sentence(event)}") }
  Console.print("")
}
