# Notes

## Open questions
None.

## Rules that must always hold
1. A pair that I'm given really shows its condition at work: the outcomes differ, the condition is evaluated in both cases and flips, and every other condition that's evaluated in both stays the same.
2. I'm never given a case that my function or my facts make impossible.
3. If I'm told that a condition has no pair, trying all pairs of possible cases wouldn't find one.
4. The search never goes over my budget, and what it didn't settle is called undecided, never "no pair", "redundant" or "impossible".
5. A coverage report credits a condition exactly when two of my cases are a pair for it.
6. The cases that I'm given pass the package's own coverage check, for every condition that's said to have a pair. With outside conditions, that check needs enough budget of its own.
7. When I extend a suite, my cases keep their positions, and their values for the rule's conditions.
8. Any rule that fits on the stack, and whose cases fit in memory, gets an answer, and not a crash or a hang. Whatever the budget, a suite gains at most two cases for each condition, and other memory doesn't keep growing with the budget.
9. If I fix a condition that I'm told is redundant, as I'm told to, no possible case changes its outcome. If both values would do, I'm told "either". That holds for one fix at a time, and the owner wants no call for a set that's safe as a whole.
10. If I'm told that a condition is needed, its two cases are possible and show it.
11. Nothing is called redundant until some case is known to be possible. If the facts allow none, the redundancy check fails.
12. Given enough budget, the same conditions have pairs with usual values as without.
13. Repeating a case that I've already given, with the same values for the rule's conditions, never changes whether my cases are accepted, or which pairs are reported. The repeat keeps its position and costs no steps, though my function is still called for it.

## Other rules
- The same call always gives the same answer. Which cases are chosen, and the steps that are spent, may change between versions, but on the whole, ordinary calls mustn't get slower, decide less or get larger suites.
- `:all_of([])` is true, and `:any_of([])` is false. No cases are added for a rule with no conditions.
- `:at_most_one([])` holds, and `:exactly_one([])` doesn't. In either, a condition that's listed twice counts once.
- The two cases of a pair needn't use the same values for the outside conditions.
- An existing case may list its conditions in any order. Its values for other conditions are dropped before the function or the facts judge it.
- If several pairs cover a condition, the one whose later case comes first is reported, with that case's first partner.
- With a function, a step is one call of it, or one point in the search. With facts, it's one run of guesses, or one value that's taken back after a conflict. Checking cases against each other isn't counted.
- Unrelated facts cost at least one step for each group that's linked by shared conditions. Until they're known to hold, no case is accepted or added, but a condition may still be found to have no pair.
- Given facts that allow no case, the calls other than `redundancy` answer as they do for a function that rejects everything.
- In the redundancy check, a condition stays undecided until both ways to fix it are settled, since "as true" also says that false wouldn't do.
- A skipped condition with no usual value may take either, and is changed if that lets another keep its own.
- A usual value for a condition that the rule doesn't have is ignored, even if the facts mention it.
- If either of two usual values could be kept, but not both, there's no promise of which, or that as few as possible give way.
