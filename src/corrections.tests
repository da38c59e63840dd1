import server/saved_state
import ./older_data { read_then }
import ./state { Accepted, Reason, Status }

const bob = "Bob | 6 | x16x16x16,12"
const odd_bob = "Bob | 6 | -16-16-16 - 12"

// The ways in which earlier builds read a line otherwise than today's, with lines that are alike
// them either then or now.
type Jotting =
  | plain
  | dashed
  | broken_notation
  | broken_name
  | broken_smudge
  | minus_signs
  | spaced_mark
  | mixed_crosses
  | marked
  | marked_comment
  | mark_alone

const line_breaks = "\r\u{b}\u{c}\u{85}\u{2028}\u{2029}"

fn Jotting.as_saved(self, line_break: Char) -> Line {
  match self {
    :plain => lines.read_line(bob)
    :dashed => lines.read_line(odd_bob)
    :broken_notation => read_then("Bob | 6 | x16x16{line_break}x16,12", "Bob", bob)
    :broken_name => read_then("Our{line_break}{bob}", "Our{line_break}Bob", bob)
    :broken_smudge => lines.read_line("{bob}{line_break}{bob}")
    :minus_signs => read_then("Bob | 6 | −16−16−16,12", "Bob", "Bob | 6 | ?")
    :spaced_mark => read_then("Bob | 6 | &x16x16x16,\u{a0}+12", "Bob", "Bob | 6 | ?")
    :mixed_crosses => read_then("Bob | 6 | x16x16x16 - 12", "Bob", odd_bob)
    :marked => read_then("\u{feff} {bob}", "\u{feff} Bob", bob)
    :marked_comment => read_then("\u{feff}# {bob}", "\u{feff}# Bob", bob)
    :mark_alone => lines.read_line("\u{feff}")
  }
}

// Returns the entry's line as it should be once it's been sent back, or none if it's no entry.
fn Jotting.written_today(self) -> Text? {
  match self {
    :broken_notation => "Bob | 6 | x16x16 x16,12"
    :broken_name => "Our {bob}"
    :broken_smudge => "{bob} {bob}"
    :marked => bob
    :marked_comment | :mark_alone => none
    else => @as_saved('\n').written
  }
}

fn reason_for(number: Int) -> Reason { "Not line {number}" }

// Returns ann's notebook "n", with an entry on each line. The library has each cycle only once, so
// an entry stays pending if it couldn't have been accepted.
fn saved_before(entries: [(Line, Status)], has_text: Bool) -> State {
  var state = State {}
  now = Moment.epoch()
  notebook = Notebook { title: "Old", owner: "ann", owner_name: "ann", uploaded_at: now }
  state.notebooks.put("n", notebook)
  if has_text {
    state.texts.put("n", entries.map(it => it.0.written).join("\n"))
  }

  for i, (line, status) in entries {
    source: EntryKey = ("n", i + 1)
    rejection = if status is :rejected { some(reason_for(i + 1)) } else { none }
    state.entries.put(source, Entry { line, rejection })
    examined = line.examined() else continue
    if status is :accepted and line.is_sound() and not state.library.has(examined.fingerprint) {
      accepted = Accepted { name: line.name, examined, source, accepted_at: now }
      state.library.put(examined.fingerprint, accepted)
    }
  }

  state
}

// Has ann correct her notebook, which also has to pass the rules.
fn corrected(before: State, text: Str) -> State {
  var after = copy before, tx = saved_state.fake_tx("ann", Moment.epoch())
  _ = apply(edit after, "n", text, lines.read_notebook(text))
  saved_state.run_rules(before, after, edit tx)
  expect tx.broken_rule is none
  after
}

type Drawn = List<(Jotting, Status)> where it.size <= 12

test "a text that's sent back has today's readings and every rejection, whichever build saved it" (
  drawn: Drawn,
  pick: u8,
) {
  line_break = line_breaks.char_list()[pick % line_breaks.char_count()]
  jottings = drawn + [(:plain, :pending)]
  entries = jottings.map(((jotting, status)) => (jotting.as_saved(line_break), status))

  // The builds that kept a notebook's text never left a line break in an entry.
  has_text = each(true, false) and entries.all(it => not it.0.written.chars.has(line_break))
  before = saved_before(entries, has_text)
  after = corrected(before, before.text_of("n"))

  expect after.entries.size() == jottings.count(it => it.0.written_today() is not none)
  old_statuses = statuses_in(before)
  for i, (jotting, status) in jottings {
    key: EntryKey = ("n", i + 1)
    written = jotting.written_today() else continue
    entry = after.entries.get(key) else panic("line {i + 1} is missing")
    expect entry.line == lines.read_line(written)
    expect entry.rejection == if status is :rejected { some(reason_for(i + 1)) } else { none }
    if entry.line.likeness() == entries[i].0.likeness() and old_statuses[i] is :accepted {
      expect after.status(key, entry) is :accepted
    }
  }
}

fn statuses_in(state: State) -> List<Status> {
  state.entries.all().to_list().map(((key, entry)) => state.status(key, entry))
}

test "a rejection stays on its line when an accepted entry beside it now reads another way" {
  (outdated, alike) = each((Jotting.mixed_crosses, odd_bob), (Jotting.marked, bob))
  entries: List<(Line, Status)> = [
    (outdated.as_saved('\n'), :accepted),
    (lines.read_line(alike), :rejected),
  ]

  before = saved_before(entries, has_text: true)
  expect statuses_in(corrected(before, before.text_of("n"))) == [:pending, :rejected]
}

test "an accepted entry is compared as it was saved, and gives way only to a text that's sent back" {
  mixed = Jotting.mixed_crosses.as_saved('\n')
  other = each(Status.pending, Status.rejected)
  before = saved_before([(mixed, :accepted), (lines.read_line(odd_bob), other)], has_text: true)
  expect statuses_in(corrected(before, odd_bob)) == [:accepted]
  expect statuses_in(corrected(before, "{odd_bob}\n{odd_bob}")) == [:accepted, other]

  // Comments and blank lines make no difference to whether it's sent back.
  expect statuses_in(corrected(before, "# Tuesday\n{before.text_of("n")}\n"))
    == [:pending, if other is :rejected { :rejected } else { :accepted }]
}

test "a text that's sent back is refused if nothing in it is readable now, and an entry was accepted" {
  before = saved_before([(Jotting.mixed_crosses.as_saved('\n'), :accepted)], has_text: true)
  expect corrected(before, before.text_of("n")) fails error.Error { code: "nothing_readable", .. }
}

test "a line that an earlier build misread is mended, and keeps its rejection" {
  misread = each(Jotting.minus_signs, Jotting.spaced_mark, Jotting.marked, Jotting.broken_notation)
  before = saved_before([(misread.as_saved('\r'), :rejected)], has_text: false)
  expect statuses_in(corrected(before, "smudge\n{bob}")) == [:pending, :rejected]
}
