# Reviews

## 2027-01-08, at 96fee36
I read the code and its claims, and called the package from another project. Three bugs follow: two are about speed, and one is about seeds. I found no event that breaks a rule, and no panic.

These all went right:
- 6,000 random worlds that remove facts about `anyone`, with ages and waits up to the greatest Int, starting dates at both ends of the calendar, and weights, gaps and urgency of 2^56. Their 86,337 events replayed to the final facts, and each event's thread could be retold.
- Text as the kinds of facts and events, characters named `*` and "", and a role named "".
- The README's program, 501 seeds of the demo, and the benchmark (a million events in 7.6 s and 800 MB).

### Bugs
**1. A template with three roles takes minutes, if its roles are listed in one order.** There are 1,000 characters, all alive from the start, and two templates of weight 1. Grow 2,000 events with `random.new(1)` and the default pacing.

```stet
Template { kind: :falls, roles: ["a", "b"], effects: [adds(:loves, ["a", "b"])] }  // Listed second.
Template {
  kind: :weds,
  roles: ["witness", "bride", "groom"],
  conditions: [
    holds(:loves, ["bride", "groom"]),
    holds(:loves, ["groom", "bride"]),
    holds(:alive, ["witness"]),
    lacks(:grudge, ["witness", "groom"]),  // Nobody ever has a grudge.
  ],
  effects: [removes(:loves, ["bride", "groom"]), removes(:loves, ["groom", "bride"])],
}
```

- Right: under a second. The only obstacle is that no love is returned, and README.md gives "one couple among many" as a case that's quick. It takes 0.3 s with the roles as `["bride", "groom", "witness"]`, and 0.5 s with a fourth role, "guest", added at the end.
- Got: 171 s. The first 1,000 events take 0.09 s, and the rest about 170 ms each.

**2. Once nothing more can happen, splitting `grow` changes what a seed gives afterward.** Ann, Bo and Cy are the characters, and only Ann is alive in 1200. `dies` needs and removes alive(K). `born` adds it, and has a weight of 0. Use `random.new(1)`, `Pacing { max_gap: 10 }` and a count of 100 in each call. Grow to 1299, either in one call or with a stop at 1250. Then record the births of Bo and Cy in 1300, and grow again.

- Right: the same history both ways. NOTES.md says so "however it's split into calls of `grow`", and README.md says that "a later call carries on as if there had been no stop".
- Got: Ann dies in 1208 both ways. With one call, Bo then dies in 1302 and Cy in 1311. With the stop, Cy dies in 1304 and Bo in 1314. The two differed for each of the seeds 0 to 99.
- It needs no `record`. If two dynasties are grown in turn from one generator, and the first dies out, an extra stop in the first changes the second.

**3. An age limit on a role that has no part in the obstacle makes growing ten times slower.** There are 10,000 characters, all alive. Character i is aged i % 100, and loves character i + 1, with the last loving the first. Take `weds` from bug 1, with the roles as `["bride", "groom", "witness"]` and no `lacks`, and a second template with one role and no conditions or effects. Grow 2,000 events with `random.new(1)` and gaps of 0. Then do it again with `min_age: 90` on the witness's `holds`.

- Right: about the same time. README.md says that "limits add little, however many facts are too old or too young".
- Got: 16 s without the limit, and 151 s with it. Among 1,000 characters it's four times slower, so the ratio grows with the world.

### Known gaps, for the owner to decide
README.md or NOTES.md allows each of these, but it could hurt a user.
- **A small world can hold up `grow` for minutes, with no way to limit the search.** With six trios of friends and a feast for seven pairs of friends, one call took 51 s to add nothing. Five trios and six pairs took 2 s.
- **So can a wait, if many limits just miss each other.** Character i of 10,000 has been alive, and has ruled, for i years. The one template needs `alive` aged at most 10,000 and `rules` aged at least 10,001. One call took 85 s to find that it can never happen, and with 4,000 in place of 10,000 it took 3 s.
- **The thread of a settled matter may not show it being opened.** Ann lends to Bo, and Bo dies, which removes `owes(Bo, anyone)`. Explaining that debt gives the death alone, and retold by itself that death settles nothing.
- **A second loan vanishes.** If Ann lends to Bo twice, the second event opens no matter, and one repayment settles both.
- **A ruler can usurp their own throne** with the README's `usurps`, which settles the reign and opens another. This is the open question in NOTES.md.
