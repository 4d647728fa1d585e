# Notes

## Open questions
- SPEC.md doesn't say what a matter is. Here it's a fact of a relation that the world lists as a matter, such as "owes". Making that fact true opens the matter, and ending it in any way settles it.
- Can the same matter be open twice? Here it can't: a second loan between the same two people opens nothing new while the first is unpaid. A template can rule that loan out with a condition.

## Rules that must always hold
1. Every event's conditions hold at the moment it happens.
2. Every role of an event is filled by one of the world's characters, and nobody fills two.
3. An event changes just what its template says, and replaying the chronicle gives exactly the final facts.
4. Each matter that an event opens is either settled later or listed as still open, and never both.
5. Dates never go backward, and a cause comes before what it made possible.
6. The thread behind an outcome has every event that led to it, and no other.
7. Nobody who could fill a role is overlooked, so a history stops early only when nothing can happen.
