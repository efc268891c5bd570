// A script's statements as they were written, before their names are looked up.
import ./tokens { Name }
import ./values { Kind, Operator, Value }

// `at` is a byte offset, and `depth` counts the levels of the term's tree.
pub data Term { at: Size, depth: Int, form: Form }

pub type Form =
  | literal(Value)
  | column(alias: Name?, name: Name)
  | binary(Operator, Term, Term)
  | negation(Term)
  | exists(Box<Select>)
  | total(Box<Select>)

// If no alias is written, `alias` is the same as `table`, down to its offset.
pub data Source { table: Name, alias: Name }

pub type Output = everything | terms(List<Term>) | count | sum(Term)

// `condition` has every `on` and the `where`.
pub data Select { at: Size, output: Output, sources: List<Source>, condition: Term? }

pub fn Select.is_total(self) -> Bool { @output is :count | :sum(_) }

pub data ColumnDefinition { name: Name, kind: Kind }

// `key` is empty if no primary key was declared.
pub data TableDefinition { name: Name, columns: List<ColumnDefinition>, key: List<Name> }

// `text` is the source of the whole statement, and `at` is its offset.
pub data RuleDefinition { at: Size, name: Name, select: Select, text: Text }

pub data NewRow { at: Size, values: List<Value> }

pub data Assignment { column: Name, value: Term }

pub type Write =
  | insert(table: Name, List<NewRow>)
  | insert_selected(table: Name, Select)
  | update(Source, List<Assignment>, condition: Term?)
  | delete(Source, condition: Term?)

pub type TableRevision =
  | add_column(ColumnDefinition, default: Value)
  | drop_column(Name)
  | set_key(List<Name>)
  | rename_column(Name, to: Name)
  | rename_table(to: Name)

// A revision is to the tables and rules what a write is to the rows.
pub type Revision =
  | create_table(TableDefinition)
  | alter_table(Name, TableRevision)
  | drop_table(Name)
  | create_rule(RuleDefinition)
  | drop_rule(Name)

pub type Statement =
  | revision(Revision)
  | write(Write)
  | select(Select)
  | explain(rule: Name)
  | show_schema
  | begin
  | commit
  | rollback
