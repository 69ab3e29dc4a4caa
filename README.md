# mcdc

This package chooses test cases for a Boolean rule, so that each condition in the rule is shown to matter. That's called modified condition and decision coverage, or MC/DC. It can also report what your existing cases cover, and which conditions are redundant.

A **case** gives a truth value to each condition. A rule is evaluated left to right with short-circuiting, so a case may **skip** some conditions. Two cases are a **pair** for a condition if their outcomes differ, that condition is evaluated in both and flips, and every other condition that's evaluated in both stays the same. For "a and b", the case in which both are true and the case in which only a is true are a pair for b.

## Generate cases for a rule

In your project, run `stet add DIR you/mcdc`, where DIR is this folder. Then put this in src/main.stet, and run `stet run`.

```stet
import you/mcdc { Rule }

type Clause = adult | licensed | supervised

// adult and (licensed or supervised)
const may_drive: Rule<Clause> =
  :all_of([:condition(:adult), :any_of([:condition(:licensed), :condition(:supervised)])])

fn main() {
  // The second argument says which cases are possible. Here they all are.
  suite = mcdc.generate(may_drive, _ => true)
  for position, case in suite.cases {
    values = case.map((clause, value) => "{clause.name}={value}").join(" ")
    Console.print("case {position}: {values} gives {may_drive.evaluate(case).outcome}")
  }

  for clause, verdict in suite.verdicts {
    Console.print(match verdict {
      :pair(pair) => "{clause.name}: cases {pair.when_true} and {pair.when_false}"
      :no_pair => "{clause.name}: no pair"
      :undecided => "{clause.name}: undecided"
    })
  }
}
```

This prints:

    case 0: adult=true licensed=false supervised=true gives true
    case 1: adult=false licensed=false supervised=false gives false
    case 2: adult=true licensed=true supervised=true gives true
    case 3: adult=true licensed=false supervised=false gives false
    adult: cases 0 and 1
    licensed: cases 2 and 3
    supervised: cases 0 and 3

A `Rule<C>` is built from `:condition(c)`, `:negated(rule)`, `:all_of(rules)` and `:any_of(rules)`. C is any type of yours that can be a Map's key and owns its data, so use Text and not Str. A `Case<C>` is a `Map<C, Bool>`. `rule.conditions()` lists each condition once, in order of first appearance. `rule.evaluate(case)` returns the `outcome` and the conditions that were `evaluated`, and panics if the case lacks one that's reached.

The suite gives each condition one of three verdicts:

- **`:pair`** holds the positions of two cases. The condition is true in the first and false in the second.
- **`:no_pair`** means that no two possible cases are a pair for it. It may still matter, but only ever change along with another that's evaluated, so ask `redundancy` before you delete it.
- **`:undecided`** means that the search used up its budget of work first, so try a larger one, as "The budget" describes.

A repeated condition has one value and one verdict, and counts as evaluated if any of its appearances is. To judge each appearance, make them different conditions, and say that they have to agree.

demo/main.stet is a longer example, for a brake controller.

## Say which cases are possible

Some combinations can't occur, such as being over 25 but not over 18. You can say so with a function or with facts, and you'll never be given such a case.

```stet
import you/mcdc { Fact, Rule }

const is_eligible: Rule<Text> = :all_of([:condition("over 25"), :condition("over 18")])

const ages: List<Fact<Text>> = [
  :implies(:condition("over 25"), :condition("over 21")),
  :implies(:condition("over 21"), :condition("over 18")),
]

fn main() {
  by_function = mcdc.generate(is_eligible, case => case["over 18"] or not case["over 25"])
  by_facts = mcdc.generate_with_facts(is_eligible, ages)
  for suite in [by_function, by_facts] {
    Console.print("over 18 has no pair: {suite.verdicts["over 18"] == :no_pair}")
  }
}
```

This prints:

    over 18 has no pair: true
    over 18 has no pair: true

**Choose facts if your constraints can be written as facts,** above all if the rule has more than about 20 conditions. The search can reason about facts, but it can only ask a function about one case at a time. You also need facts to check redundancy. **Choose a function** if everything is possible, if the constraint is easier to compute than to state, or if the rule is very deeply nested.

The function is given a value for each of the rule's conditions and no others, so `case[c]` panics if c isn't in the rule. It must always give the same answer for the same case.

There are four kinds of fact. With no facts, everything is possible.

| `Fact<C>` | What it says |
|-|-|
| `:always(rule)` | The rule always holds. |
| `:implies(one, other)` | If one rule holds, so does the other. |
| `:at_most_one(conditions)` | At most one of them is true. |
| `:exactly_one(conditions)` | Exactly one of them is true. |

Facts may mention **outside conditions**, which the rule doesn't have, like "over 21" above. A case is possible if some values of those make every fact hold. They get no verdict, and are in no returned case.

A fact is **unrelated** if it shares no condition with the rule, even through other facts. Such facts are only solved once for each call, so one list can serve many rules. But if any facts contradict each other, no case is possible.

## Start from your own cases

`coverage` reports the `pairs` among your cases, and the conditions that are `uncovered`. `extend` returns a suite that begins with your cases, and adds what they don't cover. `coverage_with_facts` and `extend_with_facts` take facts in place of the function.

```stet
import you/mcdc { Case, Rule }

const may_drive: Rule<Text> = :all_of([:condition("adult"), :condition("licensed")])

fn main() {
  mine: List<Case<Text>> = [
    Map.of_pairs([("adult", true), ("licensed", true)]),
    Map.of_pairs([("adult", false), ("licensed", true)]),
  ]
  Console.print("uncovered: {mcdc.coverage(may_drive, mine, _ => true).uncovered.join(", ")}")
  for case in mcdc.extend(may_drive, mine, _ => true).cases[mine.size..] {
    Console.print("added: {case.map((name, value) => "{name}={value}").join(" ")}")
  }
}
```

This prints:

    uncovered: licensed
    added: adult=true licensed=false

Each of your cases needs a value for every condition of the rule, even one that it skips. Any other values are dropped. The cases are checked in order, and the call fails at the first bad one, with `:incomplete(position)` or `:impossible(position)`.

Checking them spends none of the budget, unless the facts have outside conditions. Then each different case may spend some, and if it runs out, the call fails with `UndecidedCase { position }`.

## Keep skipped conditions at their usual values

A case has a value even for a condition that it skips. To leave those in their normal state, pass `usual` to any call that adds cases. Here the car is moving in the case that presses the pedal.

```stet
import you/mcdc { Rule }

// pedal or (obstacle and moving)
const should_brake: Rule<Text> =
  :any_of([:condition("pedal"), :all_of([:condition("obstacle"), :condition("moving")])])

fn main() {
  usual: Map<Text, Bool> = Map.of_pairs([("obstacle", false), ("moving", true)])
  for case in mcdc.generate(should_brake, _ => true, usual: usual).cases {
    Console.print(case.map((name, value) => "{name}={value}").join(" "))
  }
}
```

This prints:

    pedal=true obstacle=false moving=true
    pedal=false obstacle=false moving=true
    pedal=false obstacle=true moving=true
    pedal=false obstacle=true moving=false

A condition that's evaluated takes whatever its pair needs, and your own cases keep their values.

A usual value **clashes** if it would make the case impossible. It then gives way, so that you still get the pair, and nothing marks that. With a function, the search for a way to keep it stops after the nearest 4,096 cases, which misses none with up to 12 skipped conditions. With facts there's no such limit.

Putting usual values in spends some of the budget, and a case isn't added until that's done. So a budget that was just enough without them may leave a condition undecided.

## Find redundant conditions

To **fix** a condition is to replace all its appearances by true, or all by false. `redundancy` says which conditions can be fixed without changing any possible case's outcome. Even one that has a pair may be redundant.

```stet
import you/mcdc { Fact, Rule }

const is_eligible: Rule<Text> = :all_of([:condition("over 25"), :condition("over 18")])
const ages: List<Fact<Text>> = [:implies(:condition("over 25"), :condition("over 18"))]

fn main() {
  for name, need in mcdc.redundancy(is_eligible, ages).verdicts {
    Console.print(match need {
      :redundant(fixing) => "{name} is redundant {fixing.name}"
      :needed(_) => "{name} is needed"
      :undecided => "{name} is undecided"
    })
  }
}
```

This prints:

    over 25 is needed
    over 18 is redundant as_true

- **`:redundant`** says how the condition can be fixed, which is `:as_true`, `:as_false`, or `:as_either` if both would do.
- **`:needed(evidence)`** holds two possible cases. Fixing the condition true changes the outcome of `evidence.against_true`, and fixing it false changes that of `evidence.against_false`.
- **`:undecided`** means that the budget ran out first. Every condition is undecided until some case is known to be possible, and the call fails with `Contradiction` if it finds that none is.

**Fix one condition, and then check again.** Each is judged with the others left in place. In "a and b", where each implies the other, both are redundant as true, but only one can go.

## The budget

A search can take exponential time, so each call that searches takes an optional `budget`, after the function or the facts. It's 10 million steps by default. A step is a small piece of the search, such as one call of your function, so the budget doesn't limit time or memory directly. A suite or a redundancy report gives the `steps` that were spent.

The conditions take turns with the budget, so a hard one doesn't leave the easy ones undecided. A larger budget keeps each case and each verdict that a smaller one settled.

## Sizes that you can count on

These times are for the default budget.

- **With facts,** ordinary rules of 40 to 60 conditions are wholly decided in under 10 seconds, and usually in under one. With 2,000 related facts a call takes about 2 seconds, and an unrelated list of 30,000 codes adds about a tenth of a second. A rule of 40 conditions, half of them groups from a list of 1,000 codes, takes a second or two. One flat "and" of 1,000 conditions takes about 3. Usual values add little to these times.
- **With a function,** a rule of 1,000 conditions takes under a second if none is repeated and nothing is impossible. A `:no_pair` that's due to the function can be settled for about 20 skipped conditions. A clash between usual values can cost 20,000 steps for each case, which a rule of 60 conditions can afford. If possible cases are very rare, give `extend` one or two to search around.
- **One condition that's too hard** spends the whole budget. That takes about 10 seconds for a small rule, and longer for a large rule or long facts. With a function and 1,000 conditions, it's about 90 seconds.
- **Checking 100,000 cases** of a few dozen conditions takes a few seconds. Long facts make each different case slower, but repeated cases stay cheap. The time is quadratic at worst, as when a large part of the rule can never change the outcome.
- **The search's memory** doesn't keep growing with the budget. With a function it has two caches of up to 64 MiB, and with facts it keeps about 20,000 learned clauses at most.
- **The answer's memory** is about 40 bytes for each condition of each case, and `redundancy` returns two cases for each needed condition. A fully covered rule of 3,000 conditions takes 400 MB. One of 100,000 can run out of memory, and with facts it can do so even on a small budget.
- **The stack** has room for 100,000 conditions or 100,000 levels of nesting. A rule with a million panics.

### Known limits

These are on the default budget too. With a function:

- Long ladders of implications, as for ages, can leave some or all conditions of a rule of 40 to 60 undecided, where the same ladders as facts give their pairs at once.
- Such a ladder can also put a usual value beyond the 4,096 tries, so that it gives way though nothing clashes with it, unless the rest of the ladder has usual values too.
- Every case pays for a clash again, so one clash in a rule of 1,000 conditions can take a minute and leave a fifth of them undecided.
- Repeated conditions can make `:no_pair` costly, even if nothing is impossible. A rule of 30 conditions with 200 appearances can be left wholly undecided.
- An empty list that fixes the outcome, as in "… and `:any_of([])`", makes a rule of 1,000 conditions take 5 to 15 seconds.

With facts:

- A rule of 40 to 60 conditions can still be too hard, such as a roster of 8 shifts for 7 people, or one in which 30 conditions are overlapping groups of 1,000 codes.
- A usual value that's too hard to settle holds up every case that skips its condition, which can leave all the easy conditions undecided.
- A deeply nested rule such as "(((0 or 1) and 2) or 3) and …" is left partly undecided at 150 conditions and almost wholly at 1,000, though a function covers it.

With either, a usual value can give way in the pair that you get, though another pair for that condition would have kept it.

## What's proved

The proofs say that an answer is right, but not that you'll get one: they'd allow a search that spent its budget and left everything undecided. Unless a line says otherwise, it holds with a function or with facts, related or not, and with any usual values.

- Each pair that's reported is a pair, and each case in a suite is possible.
- If the verdict is `:no_pair`, no two possible cases are a pair for that condition.
- Each condition gets a verdict, in the order of `rule.conditions()`, and each returned case has just those conditions.
- `steps` is never over the budget, and a verdict is only `:undecided` if `steps` has reached it. With a function, `steps` is exactly the search's calls of it plus the points that it visited. With facts, it's only tested that `steps` counts the real work.
- Whatever the budget, a suite gains at most two cases for each condition, and each of the two caches keeps to its size.
- An extended suite keeps each of your cases in its position, with its values for the rule's conditions.
- A coverage report credits a condition exactly when two of the cases are a pair for it.
- Your cases are only accepted if they're all complete and possible. If one is called incomplete or impossible, it is, and no earlier one is either. With no outside conditions, checking them spends nothing, and none is called undecided. Otherwise it's only tested that the check gets your whole budget first.
- Unless it calls a case undecided, the coverage check accepts a generated suite, and credits just the conditions that were given a pair.
- In each added case, the skipped conditions have their usual values, unless giving them all theirs, and changing nothing else, would make the case impossible. With a function, it's only tested that any are kept then. With facts, one only gives way if no possible case has it along with the evaluated values and the usual ones that were kept.
- Usual values never turn a pair that's generated into `:no_pair`, or the other way round. They can leave it undecided.
- `:redundant` and `:needed` mean just what's said above, and it's `:as_either` exactly when both values would do. `redundancy` only fails if no case is possible. If none is, it either fails, or spends its budget and leaves every condition undecided.
- If `evaluate` returns, it gives the right outcome and the right set of evaluated conditions.
- The other calls always end, and don't panic unless they run out of stack or memory, or one of the checks below fails. For `coverage_with_facts`, that's proved when it's given a generated suite, and only tested for other cases.

### Where the proofs stop

- They're for conditions of type Int, with a function that looks cases up in an arbitrary list, and so stands for any that has no effects and always returns. If yours panics, so does the call.
- The proof about `steps` counts the calls of your function that go through one helper. That the search makes no others is only tested.
- Nothing bounds the time that a step takes, which grows with the rule.
- A cache's size is an estimate, and not the bytes that are really allocated.
- Three rules are checked on every call, which would panic if one were broken. The first is that your function is given a value for each condition, and a separate claim proves that this passes. The others are for facts: that the solver's values meet all its clauses, and that each condition has been numbered. So it's proved that an impossible case is never returned, but only tested that those two checks pass. That the solver misses no solution is proved outright.

`stet add` still reports some calls of `panic`, unproved guards and loops, since it doesn't use the claims. Apart from the stack's guards, those two checks and the panic in `evaluate`, the proofs rule them out.

## What's only tested

The tests compare the verdicts with a plain model that tries all pairs, and all values of the outside conditions. The times and memory above were measured by hand. The tests also check these things, for the rules that they try:

- Small rules are settled on the default budget, and so are those of 40 to 60 conditions with facts, in under 10 seconds. The largest sizes above fit on the stack.
- A larger budget keeps the cases and verdicts of a smaller one, and a hard condition with no usual value doesn't hold up the others.
- With a function and up to 12 skipped conditions, no added case could be more usual.
- Rules that are easy to cover stay so with existing cases or usual values.
- Repeating a case costs no steps, and changes neither the added cases nor the verdicts.
- Unrelated facts that can hold add only the time and steps that solve them, and don't change which cases are chosen.
- Taken together, 200 drawn rules get suites as small and are decided as cheaply as was once recorded.
- Your function is given just the rule's conditions, and is called once for each case that you pass in.
- An undecided case is named by the right position.
- The default budget and the order of conditions are as stated, cases are reused, and the earliest of several pairs is reported.
- With a function, many cases don't take far longer to check together than a few at a time.
- A new project can add the package and run each example above, with none of the package's claims to prove.
