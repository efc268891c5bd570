// Chooses the order in which to join tables, and turns equalities, alone or in an `or`, into index
// lookups.
import ./meaning { View }
import ./queries { Expr, Lookup, Plan, Source, Step }

// A test that says what a source has in a column, in terms of slots that are already filled.
data Equality { test: Expr, position: Int, value: Expr }

// The equalities that one lookup goes by.
type Way = List<Equality>

// A source that could be filled next, and how far the plan has got.
data Candidate { source: read Source, unfilled: [Source], detached: [Source], needs_link: Bool }

// A row that's found by a constant key may be unrelated, so it mustn't lead to other rows before
// its link has been tested. But a subquery runs as soon as it can, and an `or` may have to wait for
// other tables. So for a source that has either, `needs_link` puts a link ahead of such a key.
fn Candidate.new(
  source: Source,
  tests: [Expr],
  unfilled: [Source],
  detached: [Source],
) -> Candidate {
  only_this = [source]
  needs_link = tests.any(test => {
    is_linking_or(source, test, only_this)
      or test.subqueries().any(query => query.inputs.any(cell => cell.slot == source.slot))
  })

  Candidate { source, unfilled, detached, needs_link }
}

// Plans how to fill the slots of `sources` so that the condition holds. Any other slot that the
// condition reads has to be filled beforehand.
pub fn plan(sources: List<Source>, condition: Expr) -> Plan {
  // It fills each slot once, and lets through exactly the rows that meet the condition.
  claim is_permutation(result.steps.map(step => step.source), sources)
  claim every view: View { view.passes(result) == view.meets(condition) }

  parts = condition.conjuncts()
  var unfilled = copy sources, untested = copy parts, steps = List<Step>()

  // These have been filled, but no chain of equalities leads to them from where the plan starts.
  var detached = List<Source>()

  tests = take_ready(edit untested, unfilled)
  while unfilled.find_max_by(source => {
    candidate = Candidate(source, untested, unfilled, detached)
    candidate.merit(candidate.ways(untested))
  }) is some(best) {
    invariant is_permutation(steps.map(step => step.source) + unfilled, sources)
    invariant every view: View {
      view.meets(condition)
        == (view.meets_all(tests)
          and view.meets_all(untested)
          and every step in steps { view.passes_step(step) })
    }

    ways = Candidate(unfilled[best], untested, unfilled, detached).ways(untested)
    source = unfilled.remove(best)
    lookups = take_lookups(edit untested, source, ways)
    steps.push(Step { source, lookups, tests: take_ready(edit untested, unfilled) })

    if not ways.all(way => follows_start(way, detached)) { detached.push(source) }
    detached = still_detached(detached, parts, unfilled)
  }

  Plan { tests, steps }
}

// Returns a lookup for each way, and removes the tests that all of them go by.
fn take_lookups(edit untested: List<Expr>, source: Source, ways: [Way]) -> List<Lookup> {
  proved require every way in ways { are_about(way, source) }
  claim every view: View {
    view.is_found_by_any(result, source.slot) == any_holds(ways, view)
  }

  claim every view: View {
    if any_holds(ways, view) { view.meets_all(untested) == view.meets_all(old untested) }
  }

  untested.retain(test => not ways.all(way => way.any(equality => equality.test == test)))
  ways.map(way => lookup_by(way, source))
}

fn lookup_by(way: [Equality], source: Source) -> Lookup {
  proved require are_about(way, source)
  claim every view: View { view.is_found_by(result, source.slot) == all_hold(way, view) }

  Lookup {
    columns: way.map(equality => equality.position),
    key: way.map(equality => equality.value),
  }
}

// A primary key finds one row at most. Next best is a lookup that depends on where the plan starts,
// since any other reads the same rows whatever has changed. Then a join is better than a constant
// such as a status, which tends to match much of a table. Several lookups are as good as the worst.
fn Candidate.merit(self, ways: [Way]) -> (Bool, Bool, Bool, Int, Int) {
  merits = ways.map(way => {
    is_key = way.map(equality => equality.position) == @source.schema.key
    is_related = follows_start(way, @detached)
    joins = way.count(equality => equality.is_join())
    (is_key and (is_related or not @needs_link), is_related, is_key, joins, way.size)
  })

  merits.min() else panic("there's always a way, if only a scan")
}

fn follows_start(way: [Equality], detached: [Source]) -> Bool {
  way.any(equality => equality.follows_start(detached))
}

fn Equality.follows_start(self, detached: [Source]) -> Bool {
  @value.cells().any(cell => not detached.any(source => source.slot == cell.slot))
}

fn Equality.is_join(self) -> Bool { not @value.cells().is_empty() }

fn still_detached(take sources: List<Source>, tests: [Expr], unfilled: [Source]) -> List<Source> {
  var detached = sources
  while detached.find_where(source => tests.any(test => {
    as_equality(source, test, unfilled) is some(equality) and equality.follows_start(detached)
  })) is some(at) {
    _ = detached.remove(at)
  }

  detached
}

// Returns lookups that between them find every row that passes the tests and the `known`
// equalities. Only one `or` of the tests is split, so that the lookups can't multiply.
fn Candidate.ways(self, tests: [Expr], known: [Equality] = []) -> List<Way> {
  proved require are_about(known, @source)
  claim every way in result { are_about(way, @source) }
  claim every view: View {
    if view.meets_all(tests) and all_hold(known, view) { any_holds(result, view) }
  }

  found = known + tests.filter_map(test => as_equality(@source, test, @unfilled))
  var best: List<Way> = [@narrowest(found)]
  for test in tests {
    if not is_linking_or(@source, test, @unfilled) { continue }

    split = @ways_for_each(test, found)
    if @merit(split) > @merit(best) { best = split }
  }

  best
}

// Like `ways`, for each alternative in turn.
fn Candidate.ways_for_each(self, alternatives: Expr, known: [Equality]) -> List<Way> {
  proved require are_about(known, @source)
  claim every way in result { are_about(way, @source) }
  claim every view: View {
    if view.meets(alternatives) and all_hold(known, view) { any_holds(result, view) }
  }

  :binary(:either, left, right) = alternatives else return @ways(alternatives.conjuncts(), known)
  @ways_for_each(left, known) + @ways_for_each(right, known)
}

fn is_linking_or(source: Source, test: Expr, unfilled: [Source]) -> Bool {
  test is :binary(:either, _, _) and has_link(source, test, unfilled)
}

// Returns whether the test only holds if an equality joins the source to a filled slot.
fn has_link(source: Source, test: Expr, unfilled: [Source]) -> Bool {
  match test {
    :binary(:either, left, right) =>
      has_link(source, left, unfilled) and has_link(source, right, unfilled)
    :binary(:both, left, right) =>
      has_link(source, left, unfilled) or has_link(source, right, unfilled)
    else => as_equality(source, test, unfilled) is some(equality) and equality.is_join()
  }
}

// Returns what the source's rows can be looked up by: its primary key if the equalities give all of
// that and no link is needed beside it, and otherwise every column that they give.
fn Candidate.narrowest(self, equalities: [Equality]) -> Way {
  claim every equality in result { equalities.has(equality) }

  var found = copy equalities
  found.sort_by(
    equality => (equality.position, not equality.follows_start(@detached), not equality.is_join())
  )
  found.dedup_by(equality => equality.position)
  of_key = @source.schema.key.filter_map(
    position => copy found.first_where(equality => equality.position == position)
  )
  drops_link =
    @needs_link and follows_start(found, @detached) and not follows_start(of_key, @detached)
  if of_key.size == @source.schema.key.size and not drops_link { of_key } else { found }
}

spec fn all_hold(equalities: [Equality], view: View) -> Bool {
  every equality in equalities { view.meets(equality.test) }
}

spec fn any_holds(ways: [Way], view: View) -> Bool {
  any way in ways { all_hold(way, view) }
}

spec fn are_about(equalities: [Equality], source: Source) -> Bool {
  every equality in equalities { equality.is_about(source) }
}

spec fn Equality.is_about(self, source: Source) -> Bool {
  opaque

  every view: View {
    view.meets(@test) == (view.column(source.slot, @position) == view.answer(@value))
  }
}

fn as_equality(source: Source, test: Expr, unfilled: [Source]) -> Equality? {
  claim if result is some(equality) { equality.test == test and equality.is_about(source) }

  :binary(:equal, left, right) = test else return none
  for (side, value) in [(left, right), (right, left)] {
    if not is_ready(value, unfilled) { continue }
    (position, solution) = solved(side, value, source, unfilled) else continue

    // Arithmetic is only worth an index in a join.
    if side is :cell(_) or not solution.cells().is_empty() {
      return Equality { test, position, value: solution }
    }
  }

  none
}

// Rearranges `side = value` so that a column of the source stands alone. Returns that column's
// position, and what it has to equal.
fn solved(side: Expr, take value: Expr, source: Source, unfilled: [Source]) -> (Int, Expr)? {
  claim if result is some((position, solution)) {
    every view: View {
      view.meets(:binary(:equal, side, value))
        == (view.column(source.slot, position) == view.answer(solution))
    }
  }

  match side {
    :cell(cell) if cell.slot == source.slot => (cell.position, value)
    :binary(:plus, left, right) if is_ready(right, unfilled) =>
      solved(left, :binary(:minus, value, copy right), source, unfilled)
    :binary(:plus, left, right) if is_ready(left, unfilled) =>
      solved(right, :binary(:minus, value, copy left), source, unfilled)
    :binary(:minus, left, right) if is_ready(right, unfilled) =>
      solved(left, :binary(:plus, value, copy right), source, unfilled)
    :binary(:minus, left, right) if is_ready(left, unfilled) =>
      solved(right, :binary(:minus, copy left, value), source, unfilled)
    else => none
  }
}

fn is_ready(expr: Expr, unfilled: [Source]) -> Bool {
  expr.cells().all(cell => not unfilled.any(source => source.slot == cell.slot))
}

// Removes and returns the tests that can be made now.
fn take_ready(edit untested: List<Expr>, unfilled: [Source]) -> List<Expr> {
  claim every view: View {
    view.meets_all(old untested) == (view.meets_all(result) and view.meets_all(untested))
  }

  claim if unfilled.is_empty() { untested.is_empty() }

  ready = untested.filter(test => is_ready(test, unfilled))
  untested.retain(test => not is_ready(test, unfilled))
  ready
}
