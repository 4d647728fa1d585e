# Reviews

## 2027-01-08, at 96fee36
I read the code and its claims, and called the package from another project. Three bugs follow: two are about speed, and one is about seeds. I found no event that breaks a rule, and no panic.

These all went right:
- 6,000 random worlds that remove facts about `anyone`, with ages and waits up to the greatest Int, starting dates at both ends of the calendar, and weights, gaps and urgency of 2^56. Their 86,337 events replayed to the final facts, and each event's thread could be retold.
- Text as the kinds of facts and events, characters named `*` and "", and a role named "".
- The README's program, 501 seeds of the demo, and the benchmark (a million events in 7.6 s and 800 MB).

### Bugs
**1. A template with three roles takes minutes, if its roles are listed in one order.** There are 1,000 characters, all alive from the start, and two templates of weight 1. Grow 2,000 events with `random.new(1)` and the default pacing.

```stet
Template { kind: :falls, roles: ["a", "b"], effects: [adds(:loves, ["a", "b"])] }  // Listed second.
Template {
  kind: :weds,
  roles: ["witness", "bride", "groom"],
  conditions: [
    holds(:loves, ["bride", "groom"]),
    holds(:loves, ["groom", "bride"]),
    holds(:alive, ["witness"]),
    lacks(:grudge, ["witness", "groom"]),  // Nobody ever has a grudge.
  ],
  effects: [removes(:loves, ["bride", "groom"]), removes(:loves, ["groom", "bride"])],
}
```

- Right: under a second. The only obstacle is that no love is returned, and README.md gives "one couple among many" as a case that's quick. It takes 0.3 s with the roles as `["bride", "groom", "witness"]`, and 0.5 s with a fourth role, "guest", added at the end.
- Got: 171 s. The first 1,000 events take 0.09 s, and the rest about 170 ms each.

**2. Once nothing more can happen, splitting `grow` changes what a seed gives afterward.** Ann, Bo and Cy are the characters, and only Ann is alive in 1200. `dies` needs and removes alive(K). `born` adds it, and has a weight of 0. Use `random.new(1)`, `Pacing { max_gap: 10 }` and a count of 100 in each call. Grow to 1299, either in one call or with a stop at 1250. Then record the births of Bo and Cy in 1300, and grow again.

- Right: the same history both ways. NOTES.md says so "however it's split into calls of `grow`", and README.md says that "a later call carries on as if there had been no stop".
- Got: Ann dies in 1208 both ways. With one call, Bo then dies in 1302 and Cy in 1311. With the stop, Cy dies in 1304 and Bo in 1314. The two differed for each of the seeds 0 to 99.
- It needs no `record`. If two dynasties are grown in turn from one generator, and the first dies out, an extra stop in the first changes the second.

**3. An age limit on a role that has no part in the obstacle makes growing ten times slower.** There are 10,000 characters, all alive. Character i is aged i % 100, and loves character i + 1, with the last loving the first. Take `weds` from bug 1, with the roles as `["bride", "groom", "witness"]` and no `lacks`, and a second template with one role and no conditions or effects. Grow 2,000 events with `random.new(1)` and gaps of 0. Then do it again with `min_age: 90` on the witness's `holds`.

- Right: about the same time. README.md says that "limits add little, however many facts are too old or too young".
- Got: 16 s without the limit, and 151 s with it. Among 1,000 characters it's four times slower, so the ratio grows with the world.

### Known gaps, for the owner to decide
README.md or NOTES.md allows each of these, but it could hurt a user.
- **A small world can hold up `grow` for minutes, with no way to limit the search.** With six trios of friends and a feast for seven pairs of friends, one call took 51 s to add nothing. Five trios and six pairs took 2 s.
- **So can a wait, if many limits just miss each other.** Character i of 10,000 has been alive, and has ruled, for i years. The one template needs `alive` aged at most 10,000 and `rules` aged at least 10,001. One call took 85 s to find that it can never happen, and with 4,000 in place of 10,000 it took 3 s.
- **The thread of a settled matter may not show it being opened.** Ann lends to Bo, and Bo dies, which removes `owes(Bo, anyone)`. Explaining that debt gives the death alone, and retold by itself that death settles nothing.
- **A second loan vanishes.** If Ann lends to Bo twice, the second event opens no matter, and one repayment settles both.
- **A ruler can usurp their own throne** with the README's `usurps`, which settles the reign and opens another. This is the open question in NOTES.md.

## 2027-01-08, at be49a8f
The code is as it was at the review above, so I looked where that one didn't, and called the package from another project. Four bugs follow, and all are about speed. I found no wrong event, no wrong odds and no panic.

These all went right:
- Seeds, against older versions. 1,500 random worlds with no limits gave the same events, threads and open matters as before limits came in (a687797). 1,500 with limits gave the same as before `removes` could use `anyone` (381c787). They took about as long, too.
- The odds of weights and urgency, in 400 random worlds with limits and removals about `anyone`, against odds worked out from `casts` and `open_matters()`.
- Rebuilding each of those 400 chronicles through `record`, and growing on from a copy of the generator. The histories matched.
- Optionals, Bools, lists, tuples, records and recursive variants as the kinds of facts and events, with a starting fact and a matter each listed twice.
- 600,000 births, deaths and loans with limits, whose last events were as quick as their first. The demo, with extreme and malformed seeds.

### Bugs
Each uses `random.new(1)` and the default pacing. Characters are numbered from 0, and were timed one run at a time.

**1. Waiting for heirs takes minutes if some of them are barred.** There are 10,000 characters, all alive, and character i is aged 10 × (9,999 − i). So one comes of age every ten dates. The odd ones are `barred` from the start. Grow 5,000 events.

```stet
Template {
  kind: :crowns,
  roles: ["heir"],
  conditions: [holds(:alive, ["heir"], min_age: 100_000), lacks(:barred, ["heir"])],
  effects: [removes(:alive, ["heir"])],
}
```

- Right: about a second at most. README.md says that "limits add little, however many facts are too old or too young", and each wait passes over just one barred heir. It takes 0.09 s without the `min_age`, and 0.03 s with it if nobody is barred.
- Got: 160 s. The first 1,000 events take 1.4 s, and each later 1,000 about 40 s, though the number of facts only falls.

**2. A wedding before the king takes four seconds each time, if the king's role is listed first.** There are 10,000 characters, and character 0 `rules` each of the others. Character i loves i + 1, the last loves the first, and 6 also loves 5. Grow 20 events.

```stet
Template {
  kind: :weds,
  roles: ["king", "bride", "groom"],
  conditions: [
    holds(:rules, ["king", anyone]),
    holds(:loves, ["bride", "groom"]),
    holds(:loves, ["groom", "bride"]),
  ],
}
```

- Right: under a second, since README.md gives "one couple among many" as quick. It takes 0.3 s with the king listed last, or with `holds(:king, ["king"])` as his condition.
- Got: 82 s. This isn't the case in bug 1 of the review above: the king shares no condition with the couple, and a fourth role doesn't help (81 s).

**3. A template that's easy to cast is 130 times slower if a role has one candidate, or if its candidates are listed last.** There are 10,000 characters, and one template with no effects.
- One king. The roles are "lord" and "subject", and the condition is `holds(:rules, ["lord", "subject"])`. Character 0 rules each of the others. Grow 100,000 events.
  - Right: about a second, since every fact is a cast. It takes 0.8 s if characters 0 and 1 rule the others by turns.
  - Got: 102 s.
- The order of the characters. There are two roles, and each `lacks` `married`. The first 9,000 characters are married. Grow 50,000 events.
  - Right: 0.8 s, which it takes if the married are the last 9,000. That's the same world, listed in another order.
  - Got: 108 s.

**4. A thousand templates cost far more than README.md says, if they settle matters.** There are ten characters and no facts. Each of 1,000 templates has two roles, a `holds` of a relation of its own, and a `removes` of each of three matters. One more template has one role and no conditions. Grow 4,000 events.

- Right: about 8 s. README.md says that an event costs "about 2 ms for a thousand" templates, most of which can't be cast. It takes 5 s without the `removes`.
- Got: 108 s, or 27 ms an event, though no matter is ever open. With one `removes` in each it's 27 s.

### Known gaps, for the owner to decide
README.md or NOTES.md allows each of these, but it could hurt a user.
- **Using the generator between two calls of `grow` puts events into years that were already grown.** Take one template that can always happen and gaps of 1 to 20, and grow from 1200 to 2200 with each year in turn as the last date. That gives 97 events, each in the call for its year. With one `rng.next()` between the calls, as a game might roll a die, it gives 277, and 204 are dated before their call's year. README.md says that "a later call carries on as if there had been no stop", and doesn't say that the generator has to be left alone.
- **Facts that are too old to count still sway who is cast.** Among 200 characters, ten each have a fresh grudge, and a duel needs `holds(:grudge, ["avenger", "foe"], max_age: 20)`. Each is the avenger in 10% of draws. Give one of them 60 more grudges, all aged 50. There are still the same ten casts, but that one is now the avenger in 87%.
- **A large cast is slow even when anybody will do.** Among 1,000 characters, with only `holds(:alive, …)` on each role, an event takes 0.2 ms with 12 roles, 0.2 s with 100 and 2.2 s with 200.
- **Explaining every open matter, as the README's program does, grows with the square of the history.** With a template that only lends, among 1,000 characters, 100,000 events grow in 0.6 s. Explaining their 95,174 debts takes 19 s, though each thread has one event. After 25,000 events it takes 0.8 s.
