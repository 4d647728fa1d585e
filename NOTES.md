# Notes

## Rules that must always hold
1. Every event's conditions hold on its date, limits included, and `record` refuses no event that keeps these rules.
2. Every role of an event is filled by one of the world's characters, and nobody fills two.
3. An event changes just what its template says, and replaying the chronicle gives exactly the final facts. A `removes` never ends a fact that doesn't match it.
4. Each matter that an event opens is either settled later or listed as still open, and never both, whatever number of characters it names.
5. Dates never go backward, and a cause comes before what it made possible.
6. In every world, a thread could have happened by itself: a new chronicle of that world accepts each of its events, in order and on their dates. Where the world has limits, that chronicle has the same starting date.
7. A thread is the smallest set of events that has the outcome and keeps these three rules, oldest first.
   - It has the causes of each of its events.
   - Take any of its events that has a `lacks` of `anyone`. Each time that the thread shows a matching fact before that event, it also has the first later event that removed the fact. A thread shows each starting fact, and each fact that one of its events has an `adds` for, even if that was already true.
   - Take any of its events that has a `holds` with a greatest age and a cause, and each matching fact which that cause made true. Each time that the thread shows this fact before the cause, it also has the first later event that removed it.
8. Nobody who could fill a role is overlooked, however long the search takes. So `grow` stops short of its count only at its last date, or when nothing can happen on any date from the smallest gap on.
9. With the same gaps and no other event added, a call that follows a stop at a last date never puts an event on or before that date.
10. The same world and seed give the same history, however the growing is split into calls, by counts or by last dates. That includes calls that add nothing or fail, and whatever is then recorded or grown from that generator, in any chronicle.

## Other rules
- A world is refused if:
  - two characters share a name, or two templates share a kind
  - a relation is used with different numbers of characters
  - a starting fact names a stranger or is given two different ages, or an age is given to a fact that isn't a starting fact
  - a template repeats a role, uses one that it doesn't list, or has one named `*`, which is how `anyone` is spelled
  - a template has an `adds` of `anyone`, or an `adds` and a `removes` with the same relation and roles
  - a least age is above its greatest, or a `Pattern` that was built by hand has a limit that its condition or effect can't have
- A condition can have `anyone` in any number of places, and it also matches characters who have a role in the same event.
- Ages and limits are any Int from 0 up. A `holds` needs one matching fact that's within both of its ages. A `lacks` needs no matching fact to be true, and none to have been removed less than its wait ago.
- Adding a fact that's still true after the event's removals, or removing one that's false, is allowed and changes nothing. It's left out of the event's changes, renews no age, and is never a later event's cause. So a second loan between the same two people opens nothing while the first is unpaid, and one repayment settles both.
- Any removal settles a matter. So passing a debt to an heir settles one matter and opens another, and is favored as much as repaying it. A matter whose fact begins afresh is likewise settled, and a new one is opened.
- A starting fact can be an open matter, which no event opened. A starting fact or a matter's relation that's listed twice counts once. The open matters that one event opened are listed in no set order.
- A template's odds don't depend on how many casts it has.
- A date is any Int, and events may share one. There are no casts for a date that the chronicle has passed.
- `grow` draws a gap before each event, including its first. A drawn date that wouldn't fit in an Int is judged like any other, so the event falls earlier if nothing could be cast on it. If the event's own date wouldn't fit, `grow` fails, unless it has a last date to stop at.
- Only the date of an event that's put off is kept, so its template and cast come from the later call's generator and urgency. A call with other gaps that adds nothing leaves that date in place. A call that reaches its count puts nothing off.
