// Shows that a plan's rows keep up with the lesson, as each is added.
part of plan

proof fn shows_next(rows: [Text], marks: [Mark], more: [Text], mark: Mark) {
  require shows(rows, marks), is_drawing(more, mark)
  claim shows(rows + more, marks + [mark])

  prove (rows + more)[..rows.size] == rows
    and (rows + more)[rows.size..rows.size + more.size] == more
}

proof fn pages_show(text: [u8], rows: [Text], marks: [Mark]) {
  require paper.has_rows(text, rows), shows(rows, marks)
  claim is_plan_of(text, marks)

  spec all = Rows { all: rows }
  prove paper.has_rows(text, all.all) and shows(all.all, marks)
}
