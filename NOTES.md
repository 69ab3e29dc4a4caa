# Notes

## Open questions
None.

## Rules that must always hold
1. A pair that I'm given really shows its condition at work: the outcomes differ, the condition is evaluated in both cases and flips, and every other condition that's evaluated in both stays the same.
2. I'm never given a case that my function or my facts make impossible.
3. If I'm told that a condition has no pair, trying all pairs of possible cases wouldn't find one.
4. The search never goes over my budget, and what it didn't settle is called undecided, never "no pair", "redundant" or "impossible".
5. A coverage report credits a condition exactly when two of my cases are a pair for it.
6. The cases that I'm given pass the package's own coverage check, for every condition that's said to have a pair. With outside conditions, that check needs enough budget of its own.
7. When I extend a suite, my cases keep their positions, and their values for the rule's conditions.
8. Any rule that fits on the stack, and whose cases fit in memory, gets an answer, and not a crash or a hang. Whatever the budget, a suite gains at most two cases for each condition, and other memory doesn't keep growing with the budget.
9. If I fix a condition that I'm told is redundant, as I'm told to, no possible case changes its outcome. If both values would do, I'm told "either".
10. If I'm told that a condition is needed, its two cases are possible and show it.
11. Nothing is called redundant until some case is known to be possible. If the facts allow none, the redundancy check fails.
12. Given enough budget, the same conditions have pairs with usual values as without.
13. Repeating a case that I've already given never changes whether my cases are accepted, or which conditions are covered.

## Other rules
- The same call always gives the same answer. A larger budget keeps each case and each verdict that a smaller one settled.
- Which cases are chosen, and the steps that are spent, may change between versions. On the whole, ordinary calls mustn't get slower, decide less or get larger suites.
- The conditions take turns with the budget, so one that's too hard doesn't leave the easy ones undecided. But with facts, if its usual value is too hard to settle, no case that skips it can be added.
- Ordinary rules of the trade's size, which is 40 to 60 conditions with facts, are wholly decided on the default budget, in under 10 seconds a call. Some of that size aren't, and README.md gives the known ones under "Known limits".
- The budget doesn't count time or bytes, and a rule of a million conditions needs no answer.
- `:all_of([])` is true, and `:any_of([])` is false. A rule with no conditions gets no cases.
- An existing case may list its conditions in any order, and may have some that the rule doesn't mention. Those are dropped before `is_possible` or the facts judge the case, and from the suite that `extend` returns.
- An existing case needs a value even for a condition that it skips, since whether it's possible may depend on that.
- Checking existing cases is free with a function, or with facts that have no outside conditions, so their pairs are reported even with a budget of 0. With outside conditions, a case may cost steps.
- A case with the same values for the rule's conditions as an earlier one costs no steps. It keeps its position, and the same pairs are reported. `is_possible` is still called for it.
- A fact is unrelated if it shares no condition with the rule, even through other facts. Until the unrelated facts are known to hold, no case is accepted or added, but a condition may still be found to have no pair.
- Existing cases are checked in order, and a failure names the first that's incomplete, impossible or undecided.
- A condition stays undecided until both ways to fix it are settled, since "as true" also says that false wouldn't do.
- If the budget runs out before the facts are known to contradict each other, the redundancy check doesn't fail, and leaves every condition undecided.
- If several pairs cover a condition, the one whose later case comes first is reported, with that case's first partner.
- Each condition's redundancy is judged alone, so rule 9 holds for one fix at a time. The owner wants no call for a set that's safe as a whole.
- In a case that a call adds, a condition none of whose appearances is evaluated takes its usual value, as far as the case stays possible. A skipped condition with no usual value may take either, and is changed if that lets another keep its own.
- A usual value for a condition that the rule doesn't have is ignored, even if the facts mention it.
- Putting usual values in a case spends steps. If those run out, the case isn't added, so a short budget never gives a less usual case.
- A usual value that would make a case impossible gives way, and the pair is kept. Nothing marks it, and the search needn't look for another pair that would keep it.
- With a function, the search for a way to keep a usual value is limited, since a pair matters more. It misses none with up to 12 skipped conditions.
- If either of two usual values could be kept, but not both, there's no promise of which, or that as few as possible give way.
