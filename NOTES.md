# Notes

## Open questions
- **Should an existing case that's impossible stop a coverage report?** The spec doesn't say. Today it does, and the failure names the case. Either the case or the user's function is wrong, and a wrong function would spoil every verdict.
- **May the user's function ask about a condition that isn't in the rule?** Today it may not. It's given a value for each of the rule's conditions, and for no others. So one function that's shared by several rules panics on a rule that lacks a condition which it reads. The alternative is to let the caller list extra conditions for the search to fill in.
- **Should the budget also limit time and memory for very large rules?** Today a step counts as one, however large the rule is, and a case in the suite is free. So one hard condition among 1,000 takes 90 s on the default budget, and a nested rule of 100,000 conditions took 3.6 GB on a twentieth of it. The alternative is to charge steps and cases by the rule's size, which would leave more undecided.
- **Does a rule of a million conditions need an answer?** Today it overflows the stack and panics, even if it's flat. The alternative is a search that doesn't recurse, though each case would still take 30 MB.

## Rules that must always hold
1. A pair that I'm given really shows its condition at work: the outcomes differ, the condition is evaluated in both cases and flips, and every other condition that's evaluated in both stays the same.
2. I'm never given a case that my function calls impossible.
3. If I'm told that a condition has no pair, trying all pairs of possible cases wouldn't find one.
4. The search never goes over my budget, and what it didn't settle is called undecided, never "no pair".
5. A coverage report credits a condition exactly when two of my cases are a pair for it.
6. The cases that I'm given pass the package's own coverage check, for every condition that's said to have a pair.
7. When I extend a suite, my cases keep their positions, and their values for the rule's conditions.
8. Any rule that fits on the stack, and whose suite fits in memory, gets an answer, and not a crash or a hang. Apart from the suite, memory doesn't keep growing with the budget.

## Other rules
- The same call always gives the same suite. A larger budget keeps each case and each verdict that a smaller one settled.
- The conditions take turns with the budget, so one that's too hard doesn't leave the easy ones undecided.
- `:all_of([])` is true, and `:any_of([])` is false. A rule with no conditions gets no cases.
- An existing case may list its conditions in any order, and may have some that the rule doesn't mention. Those are dropped before `is_possible` sees the case, and from the suite that `extend` returns.
- An existing case needs a value even for a condition that it skips, since `is_possible` may depend on it.
- Checking existing cases doesn't use up the budget, so their pairs are reported even with a budget of 0.
- If several pairs cover a condition, the one whose later case comes first is reported, with that case's first partner.
