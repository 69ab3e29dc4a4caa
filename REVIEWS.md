# Reviews

## 2027-01-07, of commit 00ea991

I found no wrong pair, verdict or case, and no panic. The three bugs are about time and the budget. Times are from a built program, run alone, unless they say "about". Conditions are Ints, and budgets are the default.

### What I tried
- 3,000 drawn rules with repeats, empty lists, facts, usual values and each existing case given twice, against the plain model, both with a function and with facts. That included short budgets, and extending a finished suite. All agreed.
- About 400 rules of the trade's size with facts: votes, parity, decision tables, rosters, threshold ladders, deep nesting, long lists of codes, and hard facts built from a known answer. Most were run with and without usual values, and through `redundancy`.
- Logs of up to 100,000 cases, and seven shapes of rule with 1,000 conditions.
- Conditions that are records, texts and optionals, 100,000 conditions or levels, and the largest budget.

### Bugs, worst first

**1. With outside conditions, a log of a few distinct cases takes minutes to check, or is refused.**
- Input: `coverage_with_facts` for "0 and 1 and 2", with the one fact that exactly one of 1000 to 3999 is true, as for a list of occupation codes. There are 100,000 cases, and in case i, condition b is bit b of i. So only 8 are distinct.
- Right answer: a pair for each condition, in seconds. The first 8 cases give the same report in 19 ms, and the whole log does in 7 ms with no facts. README.md gives about 3 seconds for 100,000 cases and a dozen facts.
- What it did: it gave the right report after 186 s. With 2,000 implications among outside conditions in place of that fact, a like log took about 50 s.
- A second input is refused. The rule is all of 0 to 5, with 100,000 cases made in the same way. Exactly one of 1000 to 1249 is true, as for countries. Each condition b implies, and is implied by, any of the conditions 1000 + x where x has bit b set. That's 13 facts and 64 distinct cases, all possible. `coverage_with_facts` and `extend_with_facts` both fail with "case 64381 is undecided, since the budget ran out", though it's the same as case 61, and they've accepted it 1,005 times.

**2. With usual values, a rule of the trade's size gets no cases at all.**
- Input: `generate_with_facts` for all of the 20 clauses "(20 + i) or i", for i from 0 to 19, with all 40 conditions usually true. Exactly one of the codes 1000 to 1999 is true. Each condition i below 20 says that the code is in a group: it implies, and is implied by, any of the codes x for which `x * x * (i + 1) % 10007 % 5 == 0`. That's 41 facts.
- Right answer: 40 pairs. NOTES.md says that rules of 40 to 60 conditions with facts are wholly decided on the default budget. With no usual values, this one gets all 40 pairs in 528,114 steps, so it's far from the "just enough" budget that README.md warns of.
- What it did: it spent 10 million steps, and returned no cases, with all 40 undecided. It needs 26.7 million. With 2,000 codes and all usually false, 2 were undecided.

**3. An empty list makes a rule of 1,000 conditions take many times longer than README.md says.** This one is minor.
- Input: `generate` with `_ => true`, for "(all of 0 to 999) and `:any_of([])`". That's what is left when a condition is fixed false.
- Right answer: no pair for any, in under a second, since none is repeated and nothing is impossible.
- What it did: it gave those verdicts after 4.5 s. With "any of 500 clauses of two conditions" as the first part, it took about 13 s, against 0.2 s without the empty list.

### Gaps, for the owner to decide
Each was tried, and README.md or NOTES.md allows it or names it.
- **With a function, a usual value can be dropped though nothing clashes with it, and nothing marks that.** Take any of 0 to 39, where 39 implies 38, 38 implies 37, and 37 implies 36, as ages do. Only 39 has a usual value, which is true. The 9 cases for conditions 0 to 8 skip 39 and have it false, though making 36 to 39 true is possible. With 60 conditions, 29 cases do. With facts, none does. So the limit of 4,096 tries is reached by ordinary rules of the trade's size. Giving 36 to 38 usual values too would avoid it.
- **A usual value can give way though another pair would keep it.** Take "(a or b) and c and d", where "b and d" implies c, and d is usually true. With facts, the pair for c is FTTT and FTFF. TFTT and TFFT would keep d.
- **A rule of the trade's size can be too hard, which NOTES.md doesn't allow for.** Take "each of 8 shifts has one of 7 people, or an agency is used", where each person takes at most one shift. That's 57 conditions and 7 facts, and `generate_with_facts` leaves 21 undecided. It's the pigeons that README.md speaks of, at a size that a user could meet.
- **Past the trade's size, facts can decide far less than a function.** Take "(((0 or 1) and 2) or 3) and …", with no repeats and no facts. `generate_with_facts` leaves 45 of 150 conditions undecided, and 998 of 1,000, where `generate` covers all 1,000 in 0.2 s. README.md's "All of 1,000 conditions takes about 3" seconds is true of one flat "and", but reads as if it were about any rule.

## 2027-01-07, second review, of commit 6e93645

I found no wrong pair, verdict or case, and no panic. The two bugs are both with a function: easy conditions are left undecided. The code is as in the review above, so its bugs are still open, and I didn't run them again. Conditions are Ints, and budgets are the default.

### What I tried
- About 400 rules of 16 to 120 conditions with a function, under implications, ladders, one-of groups and limits on how many are true. I changed one argument at a time: usual values, existing cases, or the same constraints as facts.
- 300 drawn rules of 14 to 50 conditions, with usual values and many budgets. A larger budget always kept what a smaller one settled, and the function and the facts never disagreed. With no usual values, the cases, verdicts and steps were those of commit a61da37, from before that ticket.
- Comparators, rules that contain themselves twice, one hard condition among easy ones, and long lists of facts that have nothing to do with the rule.
- Logs of 100,000 cases for eight shapes of rule, each of which took under a second.
- A new project that adds the package and releases: conditions that are Bools, lists or rules, a function that prints and counts, an empty rule, and 100,000 levels in a task and under `stet run`.

### Bugs, worst first
Both use the rule "(0 and 1) or (2 and 3) or … or (38 and 39)". SPEC.md allows "undecided" when the budget runs out. I count these because the same package covers the same rule on under 1% of that budget.

**1. Given one existing case, `extend` adds nothing to a rule that `generate` covers at once.**
- Input: `extend`, with the one case in which all 40 are true. The function requires five implications: 0 implies 3, 4 implies 7, 8 implies 11, 12 implies 15, and 16 implies 19. That case is possible, and so are nearly a quarter of all cases.
- Right answer: 40 pairs. `generate` finds them in 9,386 steps and 5 ms, and `coverage` credits all 40 for that suite put after the given case. README.md offers existing cases as a help to the search, and doesn't warn that one can cost every pair.
- What it did: it spent 10 million steps in about 4 s, added no case, and left all 40 undecided. It needs 36 million. The same happens with just the first 32 conditions, and it happened for one of 12 drawn suites of one to three possible cases. `extend_with_facts` takes 9,092 steps.

**2. With a function, usual values that clash cost most of the pairs.**
- Input: `generate`, with all 40 usually true, and a function that allows at most three to be true.
- Right answer: 40 pairs, with the usual values that clash giving way. Without usual values it takes 31,999 steps, so this is far from the "just enough" budget that README.md warns of. README.md says that a harder clash doesn't cost a pair, and gives under a tenth of the budget for 60 conditions with a clash in nearly every case.
- What it did: it spent 10 million steps, found 6 pairs, and left 34 undecided. It needs 27.7 million. With 30 conditions, 24 are undecided. Usual values that were possible all together cost this rule no pair, in those that I tried.

### Gaps, for the owner to decide
- **With facts, one hard condition that has a usual value can leave all the easy ones undecided.** Take any of 1 to 39 and then 0, where 0 can only be true if 13 pigeons fit in 12 holes. `generate_with_facts` finds 39 pairs. If 0 is usually true, it returns no cases, and all 40 are undecided. NOTES.md says that a hard condition doesn't do that to easy ones, but also that a case isn't added until its usual values are in. Here the two rules meet, and the second wins.
- **With a function, `generate` can miss pairs that exist, though README.md only calls `:no_pair` costly.** Take all of the 10 clauses "0 or 1 or 2 or 3", "4 or 5 or 6 or 7" and so on, where i + 10 implies i. One is left undecided, and facts find all 40 pairs in 4 ms. Of 16 drawn rules of 48 conditions, in ladders of 4 to 12 like ages, 7 got no case at all, where facts found 9 to 42 pairs.
- **Facts that have nothing to do with the rule can take a call past the 10 seconds in NOTES.md.** README.md says that one list can serve many rules, and that every search goes through it all. All of 20 clauses, each any of three conditions, takes 20 ms with no facts. It takes 32 s with the one fact that exactly one of 30,000 outside codes is true, and 27 s with 5,000 such facts of five codes each. It's still fully covered.
- **Past the trade's size, a single clash between usual values is costly with a function.** Take any of 0 to 999, where 998 and 999 are usually true, but can't both be. `generate` takes 63 s and leaves 579 undecided. With no usual values it covers all 1,000 in 0.2 s. That follows from README.md's 20,000 steps for a clash, since each case pays it again.
