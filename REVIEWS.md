# Reviews

## 2027-01-07, of commit 00ea991

I found no wrong pair, verdict or case, and no panic. The three bugs are about time and the budget. Times are from a built program, run alone, unless they say "about". Conditions are Ints, and budgets are the default.

### What I tried
- 3,000 drawn rules with repeats, empty lists, facts, usual values and each existing case given twice, against the plain model, both with a function and with facts. That included short budgets, and extending a finished suite. All agreed.
- About 400 rules of the trade's size with facts: votes, parity, decision tables, rosters, threshold ladders, deep nesting, long lists of codes, and hard facts built from a known answer. Most were run with and without usual values, and through `redundancy`.
- Logs of up to 100,000 cases, and seven shapes of rule with 1,000 conditions.
- Conditions that are records, texts and optionals, 100,000 conditions or levels, and the largest budget.

### Bugs, worst first

**1. With outside conditions, a log of a few distinct cases takes minutes to check, or is refused.**
- Input: `coverage_with_facts` for "0 and 1 and 2", with the one fact that exactly one of 1000 to 3999 is true, as for a list of occupation codes. There are 100,000 cases, and in case i, condition b is bit b of i. So only 8 are distinct.
- Right answer: a pair for each condition, in seconds. The first 8 cases give the same report in 19 ms, and the whole log does in 7 ms with no facts. README.md gives about 3 seconds for 100,000 cases and a dozen facts.
- What it did: it gave the right report after 186 s. With 2,000 implications among outside conditions in place of that fact, a like log took about 50 s.
- A second input is refused. The rule is all of 0 to 5, with 100,000 cases made in the same way. Exactly one of 1000 to 1249 is true, as for countries. Each condition b implies, and is implied by, any of the conditions 1000 + x where x has bit b set. That's 13 facts and 64 distinct cases, all possible. `coverage_with_facts` and `extend_with_facts` both fail with "case 64381 is undecided, since the budget ran out", though it's the same as case 61, and they've accepted it 1,005 times.

**2. With usual values, a rule of the trade's size gets no cases at all.**
- Input: `generate_with_facts` for all of the 20 clauses "(20 + i) or i", for i from 0 to 19, with all 40 conditions usually true. Exactly one of the codes 1000 to 1999 is true. Each condition i below 20 says that the code is in a group: it implies, and is implied by, any of the codes x for which `x * x * (i + 1) % 10007 % 5 == 0`. That's 41 facts.
- Right answer: 40 pairs. NOTES.md says that rules of 40 to 60 conditions with facts are wholly decided on the default budget. With no usual values, this one gets all 40 pairs in 528,114 steps, so it's far from the "just enough" budget that README.md warns of.
- What it did: it spent 10 million steps, and returned no cases, with all 40 undecided. It needs 26.7 million. With 2,000 codes and all usually false, 2 were undecided.

**3. An empty list makes a rule of 1,000 conditions take many times longer than README.md says.** This one is minor.
- Input: `generate` with `_ => true`, for "(all of 0 to 999) and `:any_of([])`". That's what is left when a condition is fixed false.
- Right answer: no pair for any, in under a second, since none is repeated and nothing is impossible.
- What it did: it gave those verdicts after 4.5 s. With "any of 500 clauses of two conditions" as the first part, it took about 13 s, against 0.2 s without the empty list.

### Gaps, for the owner to decide
Each was tried, and README.md or NOTES.md allows it or names it.
- **With a function, a usual value can be dropped though nothing clashes with it, and nothing marks that.** Take any of 0 to 39, where 39 implies 38, 38 implies 37, and 37 implies 36, as ages do. Only 39 has a usual value, which is true. The 9 cases for conditions 0 to 8 skip 39 and have it false, though making 36 to 39 true is possible. With 60 conditions, 29 cases do. With facts, none does. So the limit of 4,096 tries is reached by ordinary rules of the trade's size. Giving 36 to 38 usual values too would avoid it.
- **A usual value can give way though another pair would keep it.** Take "(a or b) and c and d", where "b and d" implies c, and d is usually true. With facts, the pair for c is FTTT and FTFF. TFTT and TFFT would keep d.
- **A rule of the trade's size can be too hard, which NOTES.md doesn't allow for.** Take "each of 8 shifts has one of 7 people, or an agency is used", where each person takes at most one shift. That's 57 conditions and 7 facts, and `generate_with_facts` leaves 21 undecided. It's the pigeons that README.md speaks of, at a size that a user could meet.
- **Past the trade's size, facts can decide far less than a function.** Take "(((0 or 1) and 2) or 3) and …", with no repeats and no facts. `generate_with_facts` leaves 45 of 150 conditions undecided, and 998 of 1,000, where `generate` covers all 1,000 in 0.2 s. README.md's "All of 1,000 conditions takes about 3" seconds is true of one flat "and", but reads as if it were about any rule.
