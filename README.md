# mcdc

Generates test cases for modified condition and decision coverage (MC/DC). For each condition in a Boolean rule, it finds two possible cases which show that the condition independently changes the outcome, or establishes that there are none. It also reports what your existing cases cover, and which conditions are redundant.

Add it with `stet add DIR you/mcdc`, where DIR is this folder.

```stet
import you/mcdc { Case, Fact, Rule }

type Clause = over_25 | over_21 | over_18 | licensed

// over_25 and over_18 and licensed
const is_eligible: Rule<Clause> =
  :all_of([:condition(:over_25), :condition(:over_18), :condition(:licensed)])

// Anyone who's over 25 is over 18.
fn is_possible(case: Case<Clause>) -> Bool { case[:over_18] or not case[:over_25] }

// The same, as facts. They may mention conditions that the rule doesn't have.
const ages: List<Fact<Clause>> = [
  :implies(:condition(:over_25), :condition(:over_21)),
  :implies(:condition(:over_21), :condition(:over_18)),
]

fn main() {
  suite = mcdc.generate(is_eligible, is_possible)
  for clause, verdict in suite.verdicts {
    Console.print(match verdict {
      :pair(pair) => "{clause.name}: cases {pair.when_true} and {pair.when_false}"
      :no_pair => "{clause.name}: no pair"
      :undecided => "{clause.name}: undecided"
    })
  }

  // Where a case skips one of these, it takes this value.
  usual: Map<Clause, Bool> = Map.of_pairs([(:over_18, true), (:licensed, true)])
  for case in mcdc.generate(is_eligible, is_possible, usual: usual).cases {
    Console.print(case.map((clause, value) => "{clause.name}={value}").join(" "))
  }

  for clause, need in mcdc.redundancy(is_eligible, ages).verdicts {
    Console.print(match need {
      :redundant(fixing) => "{clause.name} is redundant {fixing.name}"
      :needed(_) => "{clause.name} is needed"
      :undecided => "{clause.name} is undecided"
    })
  }
}
```

This prints:

    over_25: cases 0 and 1
    over_18: no pair
    licensed: cases 0 and 2
    over_25=true over_18=true licensed=true
    over_25=false over_18=true licensed=true
    over_25=true over_18=true licensed=false
    over_25 is needed
    over_18 is redundant as_true
    licensed is needed

demo/main.stet is a longer example, for a brake controller.

## Calls

A `Rule<C>` is built from `:condition(c)`, `:negated(rule)`, `:all_of(rules)` and `:any_of(rules)`. C is any type of yours that can be a Map's key and owns its data, so use Text and not Str. A `Case<C>` is a `Map<C, Bool>`.

| Call | What it returns |
|-|-|
| `generate(rule, is_possible, budget, usual)` | A suite: its `cases`, the `verdicts` for the conditions, and the `steps` that were spent. A pair is two positions in `cases`. |
| `extend(rule, cases, is_possible, budget, usual)` | A suite that begins with your cases, and adds what they don't cover. |
| `coverage(rule, cases, is_possible)` | The `pairs` among your cases, and the conditions that are `uncovered`. |
| `generate_with_facts(rule, facts, budget, usual)` | The same as `generate`, with facts in place of the function. |
| `extend_with_facts(rule, cases, facts, budget, usual)` | The same as `extend`. |
| `coverage_with_facts(rule, cases, facts, budget)` | The same as `coverage`. |
| `redundancy(rule, facts, budget)` | The `verdicts` on which conditions can go, and the `steps` that were spent. |
| `rule.evaluate(case)` | The `outcome`, and the conditions that were `evaluated`. |
| `rule.conditions()` | Each condition once, in order of first appearance. |

The budget and the usual values are always optional. To give usual values without a budget, write `usual:` before them.

`extend` and `coverage` fail with `:incomplete(position)` if one of your cases lacks a condition of the rule, and with `:impossible(position)` if `is_possible` rejects one.

`is_possible` is given a value for each of the rule's conditions and no others, so `case[c]` panics if c isn't in the rule. It must always give the same answer for the same case. If everything is possible, pass `_ => true`.

## Facts

| `Fact<C>` | What it says |
|-|-|
| `:always(rule)` | The rule always holds. |
| `:implies(one, other)` | If one rule holds, so does the other. |
| `:at_most_one(conditions)` | At most one of them is true. That holds of an empty list. |
| `:exactly_one(conditions)` | Exactly one of them is true. That doesn't hold of an empty list. |

A condition that's listed twice counts once. With no facts, everything is possible.

Facts may mention **outside conditions**, which the rule doesn't have, so one list can serve many rules. A case is possible if some values of the outside conditions make every fact hold, and the two cases of a pair needn't use the same ones. Outside conditions get no verdict and are in no returned case, and your own cases' values for them are dropped.

`extend_with_facts` and `coverage_with_facts` fail on an incomplete or impossible case, as above. If there are outside conditions, checking your cases spends steps. If those run out, the call fails with `UndecidedCase { position }`. A case with the same values for the rule's conditions as an earlier one costs no steps. It keeps its position, and changes nothing else.

A fact is **unrelated** if it shares no condition with the rule, even through other facts. Unrelated facts are solved once for each call, and then left out of its searches. That takes at least one step for each group of them that's linked by shared conditions. If they contradict each other, no case is possible.

If the facts allow no case, `redundancy` fails with `Contradiction`. The other calls treat such facts as they do a function that rejects everything.

## Usual values

A case has a value for every condition, even one that short-circuiting skips. To leave those in their normal state, pass `usual`, a `Map<C, Bool>`. In each case that the call adds, a skipped condition then takes its usual value. So in "pedal or (obstacle and moving and not overridden)", where moving is usually true, the car is moving in the case that presses the pedal.

- A condition is skipped if none of its appearances is evaluated. One that's evaluated takes whatever its pair needs.
- A skipped condition with no usual value may take either. A usual value for a condition that the rule doesn't have is ignored, even if the facts mention it.
- The cases that you give to `extend` keep their values.
- **A usual value gives way if it would make the case impossible,** so you still get the pair. Nothing marks that. In "over_18 and over_25 and licensed", where all are usually true, the case with over_18 false has over_25 false too, and licensed stays true. If either of two usual values could be kept, but not both, you may get either.
- **With a function, the search for a way to keep a usual value stops after the nearest 4,096 cases.** That's all of them if the case has up to 12 skipped conditions that aren't at a usual value, counting those that have none. Beyond that, one may give way though some distant case would have kept it. With facts there's no such limit.
- Putting them in spends steps, and a case isn't added until that's done. So a budget that was just enough without usual values may leave a condition undecided.

## What the verdicts mean

Rules are evaluated left to right, with short-circuiting. Two cases are a **pair** for a condition if their outcomes differ, the condition is evaluated in both and flips, and every other condition that's evaluated in both stays the same.

- **A repeated condition is one condition.** It has one value and one verdict, and counts as evaluated if any of its appearances is. To judge each appearance, make them different conditions, and have `is_possible` require that they agree.
- **`:no_pair` doesn't always mean that a condition can be deleted.** It may matter, but only ever change along with another that's evaluated. And one that has a pair may be redundant, so ask `redundancy`.
- **`:undecided` means that the budget ran out.** The budget is in steps, for all the conditions together, and is 10 million by default. Checking cases against each other isn't counted.
- **With a function, a step is** one call of `is_possible`, or one point in the search.
- **With facts, a step is** one run of guesses, or one value that's taken back. The search guesses values and sets those that follow, until it has an answer or meets a conflict, and then takes some back. So a search with no conflict is one step, however large the rule is.

### Redundancy

To **fix** a condition is to replace all its appearances by true, or all by false. Each condition gets one of these:

- **`:redundant(:as_true)`, `:redundant(:as_false)` or `:redundant(:as_either)`.** Fixing it so changes no possible case's outcome. If both values would do, it's `:as_either`.
- **`:needed(evidence)`.** Fixing it true changes the outcome of the possible case `evidence.against_true`, and fixing it false changes that of `evidence.against_false`.
- **`:undecided`.** The budget ran out first. Every condition is undecided until some case is known to be possible.

**Fix one condition, and then check again.** Each is judged with the others left in place. In "a and b", where each implies the other, both are redundant as true, but only one can go.

## How far it goes

### With a function

A rule of 1,000 conditions, with none repeated and nothing impossible, takes under a second. One hard condition spends the whole budget, and a step takes longer in a larger rule. The default budget then takes 5 to 10 seconds for a few dozen conditions, 20 for 200 and 90 for 1,000.

Checking 100,000 cases of a few dozen conditions takes a few seconds. The time is usually in proportion to the number of cases, but is quadratic at worst, as when a large part of the rule can never change the outcome.

The costly verdict is a `:no_pair` that's due to `is_possible`. Each combination of the skipped conditions has to be asked about, so the default budget settles that for about 20 skipped conditions. If possible cases are very rare, give `extend` one or two to search around. It also searches away from them, in case they lead nowhere.

Usual values that don't clash cost about one call for each case. A clash that takes all 4,096 tries costs 10,000 to 20,000 steps, since its turn is begun again until it's long enough. Rules of 60 conditions with a clash in nearly every case took about a second, and under a seventh of the default budget.

Repeats can make `:no_pair` costly too, even if nothing is impossible. A rule of 30 conditions with 200 appearances can be left wholly undecided.

The search's own memory doesn't keep growing with the budget. It has two caches, and each is emptied before it passes 64 MiB, counting 128 bytes for an entry and 4 more for each condition. A cache always keeps its newest entry.

The suite does grow, by about 40 bytes for each condition of each case, and the budget doesn't count that. A fully covered rule of 3,000 conditions takes 400 MB. One of 100,000 takes 3 MB for each case, and can run out of memory on the default budget.

Rules with 100,000 conditions or 100,000 levels of nesting fit on the stack. One with a million doesn't, and panics.

### With facts

The drawn rules in the tests, of 40 to 60 conditions with up to 60 short facts, are wholly decided in under a second, on at most a tenth of the default budget. Every search goes through all the related facts, so with 2,000 of them a call takes about 2 seconds. One flat "and" of 1,000 conditions takes about 3. Those rules took about as long with usual values, even where many clashed.

A rule of 40 conditions, half of them groups drawn from a list of 1,000 codes, takes about a second and 5% of the budget, with or without usual values. An unrelated list of 30,000 codes adds about a tenth of a second.

Facts can still state a problem that's too hard, such as fitting 13 pigeons in 12 holes. That spends the default budget in about 10 seconds, and larger facts take longer. The search keeps at most about 20,000 of the clauses that it learns, so its memory doesn't keep growing with the budget. The pigeons took 13 MB at 10 million steps, 18 at 30 million and 19 at 60 million.

Checking 100,000 different cases against a dozen short facts takes about 3 seconds if there are outside conditions, and much less if there aren't. Each different case takes longer with long facts, but a log of 100,000 with only 64 different ones takes under a tenth of a second.

The same sizes of rule fit on the stack. A case takes as much memory as above, and `redundancy` returns two for each needed condition. A case can cost just one step here, so even a small budget doesn't keep a rule of 100,000 conditions from running out of memory.

### Known limits

The times and verdicts here are on the default budget.

- With a function, long ladders of implications, as for ages, can leave some or all conditions of a rule of 40 to 60 undecided, where the same ladders as facts give their pairs at once.
- With a function, such a ladder can also put a usual value beyond the 4,096 tries, so that it gives way though nothing clashes with it, unless the rest of the ladder has usual values too.
- With a function, every case pays for a clash again, so one clash in a rule of 1,000 conditions can take a minute and leave a fifth of them undecided.
- With a function, an empty list that fixes the outcome, as in "… and `:any_of([])`", makes a rule of 1,000 conditions take 5 to 15 seconds.
- A usual value can give way in the pair that you get, though another pair for that condition would have kept it.
- With facts, a rule of 40 to 60 conditions can still be too hard, such as a roster of 8 shifts for 7 people, or one in which 30 conditions are overlapping groups of 1,000 codes.
- With facts, a usual value that's too hard to settle holds up every case that skips its condition, which can leave all the easy conditions undecided.
- With facts, a deeply nested rule such as "(((0 or 1) and 2) or 3) and …" is left partly undecided at 150 conditions and almost wholly at 1,000, though a function covers it.

## What's proved

The proofs say that an answer is right, but not that you'll get one: they'd allow a search that spent its budget and left everything undecided. They hold with any usual values.

With a function:

- Each pair that's reported is a pair, as defined above, and each case in a suite is possible.
- If the verdict is `:no_pair`, no two possible cases are a pair for that condition.
- Each condition gets a verdict, and it's only `:undecided` if the suite's `steps` have reached the budget.
- `steps` is never over the budget, and is exactly the work that the search did: its calls of `is_possible`, plus the points that it visited. Checking your own cases isn't counted.
- `extend` keeps each of your cases in its position, with its values for the rule's conditions.
- `coverage` credits a condition exactly when two of the cases are a pair for it. It and `extend` fail exactly when a case is incomplete or impossible, and name the first such case and its fault.
- `coverage` accepts a generated suite, and credits just the conditions that were given a pair.
- `evaluate` gives the right outcome, and the right set of evaluated conditions.
- `generate`, `extend` and `coverage` always end, and don't panic unless they run out of stack or memory.
- In each case that's added, the skipped conditions have their usual values, unless giving them all theirs, and changing nothing else, would make the case impossible. That any are kept then is only tested.
- Whatever the budget, a suite gains at most two cases for each condition, and each of the two caches keeps to its 64 MiB.

With facts, all of which count here, whether they're related or not:

- Each pair that's reported is a pair, and the facts allow each case in a suite. If the verdict is `:no_pair`, no two possible cases are a pair for that condition.
- If a condition is called redundant, fixing it as stated changes no possible case's outcome, and it's `:as_either` exactly when both values would do.
- If a condition is called needed, its two cases are possible, and each one's outcome changes as stated.
- `redundancy` only fails if the facts allow no case. If they allow none, it either fails, or spends its budget and leaves every condition undecided.
- Each of the rule's conditions gets a verdict, in the order of `rule.conditions()`, and each returned case has just those conditions.
- `steps` is never over the budget, and a verdict is only `:undecided` if `steps` has reached it. That `steps` counts the real work is only tested.
- `extend_with_facts` keeps your cases as `extend` does, and `coverage_with_facts` credits conditions as `coverage` does. They only succeed if all your cases are possible. If they call a case incomplete or impossible, it is, and no earlier case is either.
- With no outside conditions, checking your cases spends nothing, and none is called undecided. With outside conditions, it's only tested that the check gets your whole budget before it calls a case undecided.
- Unless it calls a case undecided, `coverage_with_facts` accepts a generated suite, and credits just the conditions that were given a pair.
- In a case that's added, a usual value only gives way if it has to: the facts allow no case that has it, along with the values that were evaluated and the usual ones that were kept.
- Whatever the budget, a suite gains at most two cases for each condition.
- The calls always end, and don't panic unless they run out of stack or memory, or one of the two checks under "Where the proofs stop" fails. For `coverage_with_facts`, that's proved when it's given a generated suite, and only tested for other cases.

With a function or with facts, usual values never turn a pair that `generate` finds into `:no_pair`, or the other way round. They can leave it undecided.

### Where the proofs stop

- They're checked for conditions of type Int, with an `is_possible` that looks cases up in an arbitrary list, and so stands for any function that has no effects and always returns. If yours panics, so does the call.
- The proof about `steps` counts the calls of `is_possible` that go through one helper. That the search makes no others is only tested, by counting the real calls.
- Nothing bounds the time that a step takes, which grows with the rule.
- A cache's size is the estimate above, and not the bytes that are really allocated. Real memory was only measured by hand: a hard rule of 25 conditions took 38 MB at both 10 million and 60 million steps.
- The proof about panics leaves out one function, `ask_numbered`, which checks on every call that it has a value for each condition. A separate claim proves that the search only passes that many.
- With facts, two rules are checked on every call, and the call would panic if one were broken: that the values which the solver finds meet all its clauses, and that each condition has been numbered. So it's proved that an impossible case is never returned, but only tested that these checks pass. That the solver misses no solution is proved outright.
- `evaluate` is only proved for calls that return. It panics if the case lacks a condition that's reached.

`stet add` still reports some calls of `panic`, unproved guards and loops, since it doesn't use the claims. Apart from the stack's guards, those two checks and the panic in `evaluate`, these proofs rule them out.

### What's only tested

- That the searches settle small rules within the default budget, and with facts those of 40 to 60 conditions in under 10 seconds, and that the largest sizes above fit on the stack. The times and memory there were measured by hand. That's for the rules that were tried, and "Known limits" has some that are left undecided.
- That a larger budget keeps the cases and verdicts of a smaller one, and that a hard condition with no usual value doesn't starve the others.
- That with a function and up to 12 skipped conditions, no added case could be more usual.
- That drawn rules which are easy to cover stay so with existing cases or usual values.
- That repeating a case costs no steps, and changes neither the added cases nor the verdicts.
- That unrelated facts which can hold add only the time and steps that solve them, and don't change which cases are chosen.
- That 200 drawn rules, taken together, get suites as small and are decided as cheaply as was once recorded.
- That `is_possible` is given just the rule's conditions, and is called once for each case that you pass in.
- That an undecided case is named by the right position.
- The default budget's value, the order of conditions, which of several pairs is reported, and that cases are reused.
- That with a function, many cases don't take far longer to check together than a few at a time.
- That a new project can add the package and run the example above, with none of its claims to prove.

The tests also compare the verdicts with a plain model that tries all pairs, and all values of the outside conditions.
