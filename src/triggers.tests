import ./fixtures { compile, parse }
import ./plain { Formula }
import ./tables { Row }

fn row(text: Str) -> Row? {
  if text.is_empty() { return none }
  :write(:insert(_, [only])) = parse("insert into t values ({text});") else panic("it's one row")
  Frozen.of(only.values)
}

// An empty text stands for no row.
fn fires(rule: Str, table: Str, before: Str, after: Str) -> Bool {
  change = Change { before: row(before), after: row(after) }
  of_rule(Frozen.of(compile(rule)))
    .any(trigger => trigger.source.schema.name == table and trigger.fires(change))
}

fn overfills(table: Str, before: Str, after: Str) -> Bool {
  rule = """
    select * from sections s join rooms r on r.id = s.room
    where (select count(*) from enrollments where section = s.id and not waiting) > capacity
    """
  fires(rule, table, before, after)
}

test overfills {
  "enrollments", "", "'ann', 1, false"                => true
  "enrollments", "", "'ann', 1, true"                 => false
  "enrollments", "'ann', 1, false", ""                => false
  "enrollments", "'ann', 1, true", "'ann', 1, false"  => true
  "enrollments", "'ann', 1, false", "'ann', 2, true"  => false
  "enrollments", "'ann', 1, false", "'ann', 2, false" => true
  "enrollments", "'ann', 1, false", "'bo', 1, false"  => false
  "rooms", "1, 30", "1, 29"                           => true
  "rooms", "1, 30", "1, 31"                           => false
  "rooms", "1, 30", ""                                => false
  "sections", "1, 'art', 1", "1, 'art', 2"            => true
  "sections", "1, 'art', 1", "1, 'law', 1"            => false
}

fn unhouses(table: Str, before: Str, after: Str) -> Bool {
  rule = """
    select * from sections
    where not exists (select * from rooms r where r.id = room and capacity >= 10)
    """
  fires(rule, table, before, after)
}

test unhouses {
  "rooms", "", "1, 30"                 => false
  "rooms", "1, 30", ""                 => true
  "rooms", "1, 9", ""                  => false
  "rooms", "1, 30", "1, 10"            => false
  "rooms", "1, 10", "1, 9"             => true
  "sections", "", "1, 'art', 1"        => true
  "enrollments", "", "'ann', 1, false" => false
}

fn raises_sum(before: Str, after: Str) -> Bool {
  fires("select * where (select sum(capacity) from rooms) > 99", "rooms", before, after)
}

test raises_sum {
  "", "1, 5"       => true
  "", "1, 0"       => false
  "", "1, -5"      => false
  "1, 5", ""       => false
  "1, -5", ""      => true
  "1, 5", "1, 4"   => false
  "1, -5", "1, -4" => true
}

test "a sum that the rule keeps from going negative acts like a count" {
  (sign, can_break) =
    each(("true", true), ("s.id > -2", true), ("s.id >= 0", false), ("0 < s.id", false))
  rule = "select * where 9 < (select sum(s.id) from sections s, enrollments where {sign})"
  expect fires(rule, "enrollments", "'ann', 1, false", "") == can_break
}

test "a delete can raise a sum just if its test lets a negative amount through" {
  (symbol, bound) = (each("=", "<>", "<", "<=", ">", ">="), each(-2..=1))
  sides: [Formula; 2] = [:column(0, 0), :literal(:int, bound)]
  first = each(0, 1)
  comparison = Formula.operation(symbol, sides[first], sides[1 - first])
  sign = if each(false, true) { Formula.negated(comparison) } else { comparison }
  can_be_negative = [-3, -2, -1].any(amount => plain.value([], [[amount, 0, 0]], sign) == 1)

  condition = plain.sql(sign, 1).replace("r0.c0", "s.id")
  rule = "select * where 9 < (select sum(s.id) from sections s, enrollments where {condition})"
  expect (condition, fires(rule, "enrollments", "'ann', 1, false", ""))
    == (condition, can_be_negative)
}

test "two negations cancel out" {
  every_section_is_taken = """
    select * from rooms r where not exists (
      select * from sections s where room = r.id
        and not exists (select * from enrollments where section = s.id))
    """
  expect fires(every_section_is_taken, "enrollments", "", "'ann', 1, false")
  expect not fires(every_section_is_taken, "enrollments", "'ann', 1, false", "")
}

test "`= false` is a negation" {
  rule = "select * from sections where exists (select * from rooms r where r.id = room) = false"
  expect not fires(rule, "rooms", "", "1, 30")
}
