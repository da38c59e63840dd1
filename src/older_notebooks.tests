test "a notebook with no text of its own has each entry at its line's number" {
  var state = State {}
  for id in ["n0", "n1"] {
    state.add_entries(id, lines.read_notebook(" a \r\n# b\n\nc\rd\n# e\n"))
  }

  expect state.text_of("n0") == "a\n\n\nc\nd"
}
