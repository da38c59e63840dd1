import ./course

fn verdict_of(written: Str) -> verdicts.Verdict? { read_line(written).examined()?.verdict }

// Its course would have over 100,000 changes: each repetition has 22 steps, and it takes 4,620 of
// them to come round, since its bells move in groups of 3, 4, 5, 7 and 11.
pub const endless = "Endless | 30 | 3THV.1478AJxxxxxxxxxxxxxxxxxxxx"

test "entries keep their lines' numbers, and blank lines and comments are skipped" {
  found =
    read_notebook("\u{feff}# Tuesday\r\n\r\n Bob | 6 | x16x16x16,12\r\nsmudge\nHunt|minimus|x14")
  expect found.lines.map(((number, line)) => (number, line.name))
    == [(3, "Bob"), (4, ""), (5, "Hunt")]
  expect found.lines.map(((_, line)) => line.examined()?.changes) == [60, none, 8]
}

test "a carriage return or a line separator ends a comment or an entry" {
  end = each("\r", "\u{2028}")
  found = read_notebook("A | 4 | x14\n# Tuesday{end}B | 6 | x16{end}C | 8 | x18")
  expect found.lines.map(((number, line)) => (number, line.name)) == [(1, "A"), (3, "B"), (4, "C")]
}

// Everything that Unicode says has to end a line.
table Ending   | symbols: Str {
  lf           | "\n"
  cr_lf        | "\r\n"
  cr           | "\r"
  vertical_tab | "\u{b}"
  form_feed    | "\u{c}"
  next_line    | "\u{85}"
  line         | "\u{2028}"
  paragraph    | "\u{2029}"
}

table Padding | symbols: Str {
  nothing     | ""
  spaces      | "  "
  tab         | "\t"
  no_break    | "\u{a0}"
}

type LineKind = entry | smudge | comment | blank

test "every entry is read once, under its own number, however the lines end" (
  drawn: List<(LineKind, Padding, Ending)>,
) {
  var text = "", expected = List<(Int, Text, Text, Bool)>()
  for i, (kind, padding, ending) in drawn {
    (number, pad) = (i + 1, padding.symbols)
    name = "St Mary’s #{number}"
    written: Text = match kind {
      :entry => "{name}{pad}|{pad}4{pad}|{pad}x14"
      :smudge => "smudge {number}"
      :comment => "# {name} | 4 | x14"
      :blank => if text.ends_with("\r") { " " } else { "" }  // A CR and an LF would be one ending.
    }

    text.add("{pad}{written}{pad}{ending.symbols}")
    if kind is :entry { expected.push((number, written, name, true)) }
    if kind is :smudge { expected.push((number, written, "", false)) }
  }

  expected.push((drawn.size + 1, "unended", "", false))
  found = read_notebook(text + "unended")
  expect found.lines.map(((number, line)) => (number, line.written, line.name, line.is_sound()))
    == expected
}

test "byte order marks never change which entries a text has, or how they're read" (
  drawn: List<(LineKind, Padding, Ending)>,
  marks: List<u16>,
) {
  var plain = ""
  for (kind, padding, ending) in drawn {
    written = match kind {
      :entry => "St Mary’s | Minor | &x16x16x16, +12"
      :smudge => "smudge"
      :comment => "# Hunt | 4 | x14"
      :blank => ""
    }

    plain.add("{padding.symbols}{written}{padding.symbols}{ending.symbols}")
  }

  plain.add("unended")
  var marked = plain.char_list()
  for at in marks { marked.insert(at % (marked.size + 1), '\u{feff}') }
  expected = read_notebook(plain).lines
  expect read_notebook(Text.from_chars(marked)).lines == expected

  // This has a mark in every place at once, even between a CR and its LF.
  expect read_notebook(plain.char_list().map(it => "\u{feff}{it}\u{feff}").join("")).lines
    == expected
}

test "each reason that a line can't be read is named" {
  expect read_line(each("Bob x16", "Bob | x16", "Bob | 6 | x16 | 12")).reading
    == :unreadable(:not_three_parts)
  expect read_line(" | 6 | x16").reading == :unreadable(:no_name)
  expect read_line("Bob | {each("", "1", "34", "six")} | x16").reading
    == :unreadable(:unknown_bells)
  expect read_line("Bob | 6 |").reading == :unreadable(:bad_notation(:no_steps))
}

test "each stage has its number of bells" {
  stages = "Singles Minimus Doubles Minor Triples Major Caters Royal Cinques MAXIMUS".words().list()
  for i, stage in stages {
    expect read_line("A | {stage} | 1").examined()?.method.bells == i + 3
  }

  bells = each(2, 33)
  expect read_line("A | {bells} | 1").examined()?.method.bells == bells
}

test "a method is sound, repeats a row or is too long" {
  expect verdict_of("Bob | Minor | x16x16x16,12") == :sound
  expect verdict_of("Slip | 6 | x16.16") == :repeats(course.Repeat { first: 1, again: 3 })
  expect verdict_of(endless) == :too_long
}

test "a notebook is refused if it's empty or over a limit" {
  expect read_notebook(each("# nothing\n", "\n\u{feff}")) fails error.Error { status: 422, .. }

  expect read_notebook("a\n".repeat(1_000)).lines.size == 1_000
  expect read_notebook("a\n".repeat(1_001)) fails error.Error { status: 422, .. }

  expect read_notebook("a".repeat(2_000)).lines.size == 1
  expect read_notebook("a\u{feff}".repeat(2_000)).lines.size == 1
  expect read_notebook("a".repeat(2_001)) fails error.Error { status: 422, .. }
}

test "a notebook is refused if its methods have over two million changes" {
  set_time_limit(120s)
  full = "{endless}\n".repeat(20)
  expect read_notebook(full).lines.size == 20
  expect read_notebook(full + "Hunt | 4 | x14") fails error.Error { status: 422, .. }
}
