// A rule that's easy to cover has to stay so, whatever else the caller passes. These rules are too
// large to search in full. The search can be unlucky, so the seeds are fixed.
import mcdc { Case, Rule }
import random
import ../helpers/verdicts { is_covered }

// A rule of clauses, some implications between its conditions, and a limit on how many are true.
type Job { rule: Rule<Int>, implications: List<(Int, Int)>, most_true: Int }

const size = 36

fn Job.new(edit rng: random.Rng) -> Job {
  (is_any, width) = (rng.chance(0.5), rng.between(2, 3))
  leaves = List.filled_by(size, at => Rule<Int>.condition(at))
  var clauses = List<Rule<Int>>()
  for parts in leaves.chunks(width) {
    clauses.push(if is_any { :all_of(parts) } else { :any_of(parts) })
  }

  // Each ties the first condition of a clause to the last of the next, in either direction.
  var implications = List<(Int, Int)>()
  is_forward = rng.chance(0.5)
  for first in 0..size - width by 2 * width {
    last = first + 2 * width - 1
    if rng.chance(0.6) {
      implications.push(if is_forward { (first, last) } else { (last, first) })
    }
  }

  Job {
    rule: if is_any { :any_of(clauses) } else { :all_of(clauses) },
    implications,
    most_true: if is_any and rng.chance(0.3) { rng.between(4, 8) } else { size },
  }
}

fn Job.accepts(self, case: Case<Int>) -> Bool {
  @implications.all(((one, other)) => case[other] or not case[one])
    and case.count((_, value) => value) <= @most_true
}

fn Job.is_easy(self) -> Bool {
  is_covered(mcdc.generate(@rule, case => @accepts(case), 20_000))
}

// People often write values that are all true or all false.
fn random_values(edit rng: random.Rng) -> Case<Int> {
  share = [0.0, 1.0, rng.float()][rng.below(3)]
  Map.of(List.filled_by(size, at => at), at => (at, rng.chance(share)))
}

test "with a function, existing cases leave an easy rule easy" {
  var rng = random.new(each(0..100))
  job = Job.new(edit rng)
  if not job.is_easy() { return }

  existing = List.filled_by(3, _ => random_values(edit rng)).filter(case => job.accepts(case))
  for count in 1..=existing.size {
    expect is_covered(mcdc.extend(job.rule, existing[..count], case => job.accepts(case), 200_000))
  }
}

test "with a function, usual values leave an easy rule easy" {
  var rng = random.new(each(0..100))
  job = Job.new(edit rng)
  if not job.is_easy() { return }

  usual = random_values(edit rng)
  expect is_covered(mcdc.generate(job.rule, case => job.accepts(case), 1_000_000, usual))
}
