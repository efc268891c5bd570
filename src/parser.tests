import ./fixtures { parse }

fn outline(shown: Term) -> Text {
  match shown.form {
    :literal(value) => "{value}"
    :column(alias, name) => if alias is some(a) { "{a.text}.{name.text}" } else { name.text }
    :binary(operator, left, right) => "({outline(left)} {operator.symbol} {outline(right)})"
    :negation(inner) => "(not {outline(inner)})"
    :exists(_) => "exists"
    :total(_) => "total"
  }
}

fn grouping(rest: Str) -> Text {
  :select(parsed) = parse("select * from t {rest};") else panic("it's a select")
  outline(parsed.condition else panic("it has a condition"))
}

test grouping {
  "where a or b and not c = 1"                              => "(a or (b and (not (c = 1))))"
  "where not a and b"                                       => "((not a) and b)"
  "where a - b - 1 <= -c + -2"                              => "(((a - b) - 1) <= ((0 - c) + -2))"
  "where a -1 != t.b"                                       => "((a - 1) <> t.b)"
  "where (a or b) and c"                                    => "((a or b) and c)"
  "join u on a join v as w on b, x where c"                 => "((a and b) and c)"
  "where not exists (select count from u)"                  => "(not exists)"
  "where (select sum(n) from u) > (select count(*) from v)" => "(total > total)"
}

test "a rule keeps the text of its statement" {
  expect parse("CREATE RULE Few AS select * from t where n > 3 ;") is :revision(:create_rule(rule))
    and rule.name.text == "few"
    and rule.text == "CREATE RULE Few AS select * from t where n > 3 ;"
}

test "each kind of statement" {
  expect parse("create table t (a int, b text, primary key (b));")
      is :revision(:create_table(defined))
    and defined.columns.map(column => column.kind) == [:int, :text]
    and defined.key.size == 1
  expect parse("insert into t values (1, 'a'), (-2, 'b');") is :write(:insert(_, [_, second]))
    and second.values == [:int(-2), :text("b")]
  expect parse("update t set a = a + 1, b = '' where a > 0;") is :write(:update(_, [_, _], some(_)))
  expect parse("delete from t;") is :write(:delete(_, none))
  expect parse("drop rule few;") is :revision(:drop_rule(_))
  expect [parse("begin;"), parse("commit;"), parse("rollback;")] == [:begin, :commit, :rollback]
}

fn mistake(script: Str) -> Text {
  _ = parse(script) catch e { return "{e.at}: {e.message}" }
  "none"
}

test mistake {
  "delete from t"                                  => "13: expected `;`"
  "select * from a left join b on x;"              => "16: expected `;`"
  "create table t (a float);"                      => "18: expected `int`, `text` or `bool`"
  "insert into t values (null);"                   => "22: expected a number, a text in single quotes, true or false"
  "create view v;"                                 => "7: expected `table` or `rule`"
  "drop view v;"                                   => "5: expected `table` or `rule`"
  "alter table t add column a int;"                => "30: expected `default`"
  "alter table t add column a int default b;"      => "39: expected a number, a text in single quotes, true or false"
  "alter table alter add column column int default -1;" => "none"
  "alter table table drop column add;"             => "none"
  "alter table t rename column a b;"               => "30: expected `to`"
  "alter table t rename column a to from;"         => "33: expected a name, and `from` is reserved"
  "alter table rename rename column to to column;" => "none"
  "alter table t rename a to b;"                   => "21: expected `column` or `to`"
  "vacuum;"                                        => "0: expected a statement"
}

test "a term that's too deep is a mistake, and not a stack overflow" {
  for piece in ["(", "not ", "1 + ", "exists (select * where "] {
    expect mistake("select {piece.repeat(2000)} 1;").ends_with("nested too deeply")
  }
}

test "what a subquery lists counts toward its depth" {
  chain = " and true".repeat(990)
  expect mistake("select {"exists (select ".repeat(300)}true{"{chain})".repeat(300)};")
    .ends_with("nested too deeply")
}

// Each place where a term can stand inside another. `levels` counts operators and tables.
table Place     | before: Str                          | after: Str | levels: Int {
  left_operand  | "("                                  | ") = 1"    | 1
  right_operand | "1 = ("                              | ")"        | 1
  negated       | "not ("                              | ")"        | 1
  subtracted    | "-("                                 | ")"        | 1
  listed_first  | "exists (select "                    | ", 1)"     | 1
  listed_last   | "(select 1, "                        | ")"        | 1
  summed        | "(select sum("                       | "))"       | 1
  joined_on     | "exists (select * from t join u on " | ")"        | 3
  tested        | "(select count(*) from t where "     | ")"        | 2
}

test "a term can be exactly 1,000 levels deep, wherever its parts stand" {
  (outer, inner, depth) = (each(Place.all), each(Place.all), each(1000, 1001))
  chain = "1" + " + 1".repeat(depth - 1 - outer.levels - inner.levels)
  answer = mistake("select {outer.before}{inner.before}{chain}{inner.after}{outer.after};")
  expect if depth == 1000 { answer == "none" } else { answer.ends_with("nested too deeply") }
}
