// Shows that a plan's rows keep up with the lesson, as each is added.
part of plan

proof fn shows_next(rows: [Text], marks: [Mark], more: [Text], mark: Mark) {
  require shows(rows, marks), is_drawing(more, mark)
  claim shows(rows + more, marks + [mark])

  prove (rows + more)[..rows.size] == rows
    and (rows + more)[rows.size..rows.size + more.size] == more
}
