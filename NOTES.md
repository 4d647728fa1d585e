# Notes

## Open questions
- Should equal odds give way to speed where a very few qualify for a role, have a large part of its facts, and are among thousands who have such a fact and don't qualify? Equal odds mean looking through the others to find the few, where favoring those with the most facts would find them at once. The odds are kept. With 2 who qualify among 4,000, a draw takes about 0.25 ms, and would take under 0.01 ms with the bias.

## Rules that must always hold
1. Every event's conditions hold on its date, limits included, and `record` refuses no event that keeps these rules.
2. Every role of an event is filled by one of the world's characters, and nobody fills two.
3. An event changes just what its template says, and replaying the chronicle gives exactly the final facts. A `removes` never ends a fact that doesn't match it.
4. Each matter that an event opens is either settled later or listed as still open, and never both, whatever number of characters it names.
5. Dates never go backward, and a cause comes before what it made possible.
6. In every world, a thread could have happened by itself: a new chronicle of that world accepts each of its events, in order and on their dates. Where the world has limits, that chronicle has the same starting date.
7. A thread is the smallest set of events that has the outcome and keeps these three rules, oldest first.
   - It has the causes of each of its events.
   - Take any of its events that has a `lacks` of `anyone`. Each time that the thread shows a matching fact before that event, it also has the first later event that removed the fact. A thread shows each starting fact, and each fact that one of its events has an `adds` for, even if that was already true.
   - Take any of its events that has a `holds` with a greatest age and a cause, and each matching fact which that cause made true. Each time that the thread shows this fact before the cause, it also has the first later event that removed it.
8. Nobody who could fill a role is overlooked, so `grow` stops short of its count only at its last date, or when nothing can happen on any date from the smallest gap on.
9. With the same gaps and no other event added, a call that follows a stop at a last date never puts an event on or before that date.
10. The same world and seed give the same history, however the growing is split into calls, by counts or by last dates. That includes calls that add nothing or fail, and whatever is then recorded or grown from that generator, in any chronicle.

## Other rules
- A matter is a fact of a relation that the world lists, and any removal settles it. So passing a debt to an heir settles one matter and opens another, and is favored as much as repaying it.
- The same matter can't be open twice. A second loan between the same two people opens nothing new while the first is unpaid, and one repayment settles both.
- The search for a cast has no budget, since a slow answer is better than an overlooked cast.
- A thread's time never grows with the square of the history. An event's cost doesn't grow with the history's length, or with how long `grow` has to wait for it.
- A true fact's age on a date is that date less the date on which it last became true. Adding it while it's true doesn't renew it. A starting fact has the age that the world gives it, or 0, on the chronicle's starting date.
- Ages and limits are any Int from 0 up, and limits include their ends. A `holds` is met when some one matching fact is true and within its ages. A `lacks` is met when no matching fact is true, and none was removed less than its wait ago. Limits permit an event, and never force one.
- There are no casts for a date that the chronicle has passed, since `record` would refuse them.
- A `removes` ends every matching fact that was true just before the event, and never stops a template from being cast. Each is an ordinary removal, and is listed once, in no set order. For urgency it's one effect, however many matters it would settle.
- An event's removals come before its additions, whatever the order of its effects. Adding a fact that's still true then, or removing one that's false, is allowed and changes nothing. It's left out of the event's changes, and is never a later event's cause.
- A fact that an event both removes by `anyone` and adds ends, and begins afresh. If it's a matter, that's settled and a new one is opened.
- The cause of a `holds` is the event that last made its fact true. If `anyone` lets several facts match, the one that has stood the longest of those within its ages counts. The cause of a `lacks` is the last event that removed a matching fact. A fact that has stood from the start, or a lack that has, gives no cause.
- `anyone` also matches characters who have a role in the same event. It's spelled `*`, so no role can have that name. A condition or a `removes` can use it in any number of places, and an `adds` can't use it.
- A world is refused if two characters share a name, a starting fact names a stranger, two templates share a kind, a relation is used with different numbers of characters, or a template repeats a role, uses one that it doesn't list, or has an `adds` and a `removes` with the same relation and roles.
- It's also refused if a least age is above its greatest, a starting fact is given two different ages, an age is given to a fact that isn't a starting fact, or a `Pattern` that was built by hand has a limit that its condition or effect can't have.
- A template with a weight of 0 happens only through `record`. A template's odds don't depend on how many casts it has.
- A starting fact can be an open matter, and then no event opened it. Open matters are listed oldest first, with the starting ones in order of age, and those that one event opened come in no set order.
- A date is any Int, in the caller's unit, and events may share one. `grow` draws a gap before each event, including its first. If no template with a weight can be cast on that date, the event falls on the first date on which one can, from the smallest gap on.
- `grow` fails if the next event's date wouldn't fit in an Int. A drawn date that wouldn't fit is judged like any other, so the event falls earlier if nothing could be cast on it. With a last date `grow` never fails, since such an event would fall after that.
- `grow` stops before the first event that would fall after its last date. Only that event's date is kept, so its template and cast come from the later call's generator and urgency. A call with other gaps that adds nothing leaves the date in place. A call that reaches its count puts nothing off.
- A change to the search or the pacing may give a seed another history.
