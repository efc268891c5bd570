// Returns how many statements each stretch has, and how it ends.
fn outline(script: Str) -> Text {
  var input = Tokens(script), text = ""
  loop {
    stretch = next(edit input)
    text.add("{stretch.statements.size} ")
    match stretch.end {
      :save => text.add("save, ")
      :end_of_script => return text + "end"
      :mistake(_) => return text + "mistake"
    }
  }
}

test outline {
  ""                                   => "0 end"
  "select 1; delete from t; drop rule r; explain r;" => "2 save, 1 save, 1 end"
  "begin; drop table t; select 1; commit; show schema;" => "4 save, 1 end"
  "begin; select 1; commit;"           => "3 end"
  "begin; delete from t; rollback; begin; commit;" => "5 end"
  "begin; delete from t;"              => "2 mistake"
  "select 1; commit; delete from t;"   => "1 mistake"
  "select 1; delete t; delete from t;" => "1 mistake"
}
