import server/saved_state
import ./older_data { Build, notebook_id, OlderData, OlderLine, read_then, reason_for }
import ./state { Status }

const bob = "Bob | 6 | x16x16x16,12"
const odd_bob = "Bob | 6 | -16-16-16 - 12"

// The ways in which earlier builds read a line otherwise than today's, with lines that are alike
// them either then or now.
type LineThen =
  // Every build has read these as today's does.
  | plain
  | dashed
  // Only `Build.first` misread these.
  | broken_notation
  | broken_name
  | broken_smudge
  | minus_signs
  | spaced_mark
  // `Build.with_corrections` still misread these.
  | mixed_crosses
  | marked
  | marked_comment
  | mark_alone

const line_breaks = "\r\u{b}\u{c}\u{85}\u{2028}\u{2029}"

fn LineThen.as_saved(self, line_break: Char) -> Line {
  match self {
    :plain => lines.read_line(bob)
    :dashed => lines.read_line(odd_bob)
    :broken_notation => read_then("Bob | 6 | x16x16{line_break}x16,12", "Bob", bob)
    :broken_name => read_then("Our{line_break}{bob}", "Our{line_break}Bob", bob)
    :broken_smudge => lines.read_line("{bob}{line_break}{bob}")
    :minus_signs => read_then("Bob | 6 | −16−16−16,12", "Bob", "Bob | 6 | ?")
    :spaced_mark => read_then("Bob | 6 | &x16x16x16,\u{a0}+12", "Bob", "Bob | 6 | ?")
    :mixed_crosses => read_then("Bob | 6 | x16x16x16 - 12", "Bob", odd_bob)
    :marked => read_then("\u{feff} {bob}", "\u{feff} Bob", bob)
    :marked_comment => read_then("\u{feff}# {bob}", "\u{feff}# Bob", bob)
    :mark_alone => lines.read_line("\u{feff}")
  }
}

// Returns the entry's line as it should be once it's been sent back, or none if it's no entry.
fn LineThen.written_today(self) -> Text? {
  match self {
    :broken_notation => "Bob | 6 | x16x16 x16,12"
    :broken_name => "Our {bob}"
    :broken_smudge => "{bob} {bob}"
    :marked => bob
    :marked_comment | :mark_alone => none
    else => @as_saved('\n').written
  }
}

// Has ann correct her notebook, which also has to pass the rules.
fn corrected(before: State, text: Str) -> State {
  var after = copy before, tx = saved_state.fake_tx("ann", Moment.epoch())
  _ = apply(edit after, notebook_id, text, lines.read_notebook(text))
  saved_state.run_rules(before, after, edit tx)
  expect tx.broken_rule is none
  after
}

fn statuses(state: State) -> List<Status> {
  state.entries.all().to_list().map(((key, entry)) => state.status(key, entry))
}

type Drawn = List<(LineThen, Status)> where it.size <= 12

test "a text that's sent back has today's readings and every rejection, whichever build saved it" (
  drawn: Drawn,
  pick: u8,
) {
  line_break = line_breaks.char_list()[pick % line_breaks.char_count()]
  older_lines = drawn + [(:plain, :pending)]
  saved = older_lines.map(((line_then, _)) => line_then.as_saved(line_break))
  notebook = List.filled_by(saved.size, i => OlderLine.entry(saved[i], older_lines[i].1))

  // The builds that kept a notebook's text never left a line break in an entry.
  has_line_break = saved.any(line => line.written.chars.has(line_break))
  build = if has_line_break { Build.first } else { each(Build.all) }
  before = OlderData { build, notebook }.opened()
  after = corrected(before, before.text_of(notebook_id))

  expect after.entries.size() == older_lines.count(it => it.0.written_today() is not none)
  old_statuses = statuses(before)
  for i, (line_then, status) in older_lines {
    key: EntryKey = (notebook_id, i + 1)
    written = line_then.written_today() else continue
    entry = after.entries.get(key) else panic("line {i + 1} is missing")
    expect entry.line == lines.read_line(written)
    expect entry.rejection == if status is :rejected { some(reason_for(i + 1)) } else { none }
    if likeness.of(entry.line) == likeness.of(saved[i]) and old_statuses[i] is :accepted {
      expect after.status(key, entry) is :accepted
    }
  }
}

test "a rejection stays on its line when an accepted entry beside it now reads another way" {
  (outdated, alike) = each((LineThen.mixed_crosses, odd_bob), (LineThen.marked, bob))
  notebook: List<OlderLine> = [
    :entry(outdated.as_saved('\n'), :accepted),
    :entry(lines.read_line(alike), :rejected),
  ]

  before = OlderData { build: :with_corrections, notebook }.opened()
  expect statuses(corrected(before, before.text_of(notebook_id))) == [:pending, :rejected]
}

test "an accepted entry is compared as it was saved, and gives way only to a text that's sent back" {
  mixed = LineThen.mixed_crosses.as_saved('\n')
  other = each(Status.pending, Status.rejected)
  notebook: List<OlderLine> = [:entry(mixed, :accepted), :entry(lines.read_line(odd_bob), other)]
  before = OlderData { build: :with_corrections, notebook }.opened()
  expect statuses(corrected(before, odd_bob)) == [:accepted]
  expect statuses(corrected(before, "{odd_bob}\n{odd_bob}")) == [:accepted, other]

  // Comments and blank lines make no difference to whether it's sent back.
  expect statuses(corrected(before, "# Tuesday\n{before.text_of(notebook_id)}\n"))
    == [:pending, if other is :rejected { :rejected } else { :accepted }]
}

test "a text that's sent back is refused if nothing in it is readable now, and an entry was accepted" {
  mixed = LineThen.mixed_crosses.as_saved('\n')
  before = OlderData { build: :with_corrections, notebook: [:entry(mixed, :accepted)] }.opened()
  expect corrected(before, before.text_of(notebook_id)) fails error.Error {
    code: "nothing_readable",
    ..,
  }
}

test "a line that an earlier build misread is mended, and keeps its rejection" {
  misread =
    each(LineThen.minus_signs, LineThen.spaced_mark, LineThen.marked, LineThen.broken_notation)
  before =
    OlderData { build: :first, notebook: [:entry(misread.as_saved('\r'), :rejected)] }.opened()
  expect statuses(corrected(before, "smudge\n{bob}")) == [:pending, :rejected]
}
