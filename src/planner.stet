// Chooses the order in which to join tables, and turns equalities into index lookups.
import ./meaning { View }
import ./queries { Expr, Plan, Source, Step }

// A test that says what a source has in a column, in terms of slots that are already filled.
data Equality { test: Expr, position: Int, value: Expr }

// Plans how to fill the slots of `sources` so that the condition holds. Any other slot that the
// condition reads has to be filled beforehand.
pub fn plan(sources: List<Source>, condition: Expr) -> Plan {
  // It fills each slot once, and lets through exactly the rows that meet the condition.
  claim is_permutation(result.steps.map(step => step.source), sources)
  claim every view: View { view.passes(result) == view.meets(condition) }

  parts = condition.conjuncts()
  var unfilled = copy sources, untested = copy parts, steps = List<Step>()

  // These have been filled, but no chain of equalities leads to them from where the plan starts.
  var detached = List<Source>()

  tests = take_ready(edit untested, unfilled)
  while unfilled.find_max_by(source => merit(source, untested, unfilled, detached)) is some(best) {
    invariant is_permutation(steps.map(step => step.source) + unfilled, sources)
    invariant every view: View {
      view.meets(condition)
        == (view.meets_all(tests)
          and view.meets_all(untested)
          and every step in steps { view.passes_step(step) })
    }

    lookup = equalities(unfilled[best], untested, unfilled, detached)
    source = unfilled.remove(best)
    untested.retain(test => not lookup.any(equality => equality.test == test))
    steps.push(Step {
      source,
      columns: lookup.map(equality => equality.position),
      key: lookup.map(equality => equality.value),
      tests: take_ready(edit untested, unfilled),
    })

    detached = still_detached(detached + [source], parts, unfilled)
  }

  Plan { tests, steps }
}

// A primary key finds one row at most. Next best is a lookup that depends on where the plan starts,
// since any other reads the same rows whatever has changed. Then a join is better than a constant
// such as a status, which tends to match much of a table.
fn merit(
  source: Source,
  tests: [Expr],
  unfilled: [Source],
  detached: [Source],
) -> (Bool, Bool, Int, Int) {
  lookup = equalities(source, tests, unfilled, detached)
  (
    lookup.map(equality => equality.position) == source.schema.key,
    lookup.any(equality => equality.follows_start(detached)),
    lookup.count(equality => not equality.value.cells().is_empty()),
    lookup.size,
  )
}

fn Equality.follows_start(self, detached: [Source]) -> Bool {
  @value.cells().any(cell => not detached.any(source => source.slot == cell.slot))
}

fn still_detached(take sources: List<Source>, tests: [Expr], unfilled: [Source]) -> List<Source> {
  var detached = sources
  while detached.find_where(source => tests.any(test => {
    as_equality(source, test, unfilled) is some(equality) and equality.follows_start(detached)
  })) is some(at) {
    _ = detached.remove(at)
  }

  detached
}

// Returns what the source's rows can be looked up by: its primary key if the tests give all of
// that, and otherwise every column that they give.
fn equalities(
  source: Source,
  tests: [Expr],
  unfilled: [Source],
  detached: [Source],
) -> List<Equality> {
  claim are_from(result, tests, source)

  var found = tests.filter_map(test => as_equality(source, test, unfilled))
  found.sort_by(equality => (equality.position, not equality.follows_start(detached)))
  prove are_from(found, tests, source)
  found.dedup_by(equality => equality.position)
  of_key = source.schema.key.filter_map(
    position => copy found.first_where(equality => equality.position == position)
  )
  if of_key.size == source.schema.key.size { of_key } else { found }
}

spec fn are_from(found: [Equality], tests: [Expr], source: Source) -> Bool {
  every equality in found { tests.has(equality.test) and equality.is_about(source) }
}

spec fn Equality.is_about(self, source: Source) -> Bool {
  opaque

  every view: View {
    view.meets(@test) == (view.column(source.slot, @position) == view.answer(@value))
  }
}

fn as_equality(source: Source, test: Expr, unfilled: [Source]) -> Equality? {
  claim if result is some(equality) { equality.test == test and equality.is_about(source) }

  :binary(:equal, left, right) = test else return none
  for (side, value) in [(left, right), (right, left)] {
    if not is_ready(value, unfilled) { continue }
    (position, solution) = solved(side, value, source, unfilled) else continue

    // Arithmetic is only worth an index in a join.
    if side is :cell(_) or not solution.cells().is_empty() {
      return Equality { test, position, value: solution }
    }
  }

  none
}

// Rearranges `side = value` so that a column of the source stands alone. Returns that column's
// position, and what it has to equal.
fn solved(side: Expr, take value: Expr, source: Source, unfilled: [Source]) -> (Int, Expr)? {
  match side {
    :cell(cell) if cell.slot == source.slot => (cell.position, value)
    :binary(:plus, left, right) if is_ready(right, unfilled) =>
      solved(left, :binary(:minus, value, copy right), source, unfilled)
    :binary(:plus, left, right) if is_ready(left, unfilled) =>
      solved(right, :binary(:minus, value, copy left), source, unfilled)
    :binary(:minus, left, right) if is_ready(right, unfilled) =>
      solved(left, :binary(:plus, value, copy right), source, unfilled)
    :binary(:minus, left, right) if is_ready(left, unfilled) =>
      solved(right, :binary(:minus, copy left, value), source, unfilled)
    else => none
  }
}

fn is_ready(expr: Expr, unfilled: [Source]) -> Bool {
  expr.cells().all(cell => not unfilled.any(source => source.slot == cell.slot))
}

// Removes and returns the tests that can be made now.
fn take_ready(edit untested: List<Expr>, unfilled: [Source]) -> List<Expr> {
  claim every view: View {
    view.meets_all(old untested) == (view.meets_all(result) and view.meets_all(untested))
  }

  claim if unfilled.is_empty() { untested.is_empty() }

  ready = untested.filter(test => is_ready(test, unfilled))
  untested.retain(test => not is_ready(test, unfilled))
  ready
}
