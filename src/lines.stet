// Reads a notebook's text, in which each entry is a line such as "Plain Bob | 6 | x16x16x16,12". A
// faulty line is kept along with its fault, so that it doesn't hold up the others.
import error
import unicode
import ./methods { Bells, Method }
import ./notation
import ./verdicts { Examined }

const max_entries = 1_000
const max_line_bytes = 2_000
const max_changes_in_all = 2_000_000

// Why a line doesn't give a method.
pub type Misreading = not_three_parts | no_name | unknown_bells | bad_notation(notation.Mistake)

pub type Reading = unreadable(Misreading) | method(Examined)

pub data Line { written: Text, name: Text, reading: Reading }

pub fn Line.examined(self) -> read Examined? {
  if @reading is :method(examined) { examined } else { none }
}

pub spec fn Line.is_true(self) -> Bool {
  if @reading is :method(examined) { examined.is_true() } else { true }
}

pub fn Line.is_sound(self) -> Bool { @examined()?.verdict == :sound }

pub fn Misreading.message(self) -> Text {
  match self {
    :not_three_parts => "An entry is written as: name | bells | notation."
    :no_name => "The method has no name."
    :unknown_bells => "The bells have to be a number from 2 to 33, or a stage such as Minor."
    :bad_notation(mistake) => mistake.message()
  }
}

// A notebook's entries, each with its line's number. The claim carries what's known of them into
// the change that saves them.
pub type Contents { pub readonly lines: List<(Int, Line)> }
  claim every (_, line) in @lines { line.is_true() }

pub spec fn Contents.has_nothing_readable(self) -> Bool {
  every (_, line) in @lines { line.reading is :unreadable(_) }
}

// Fails with 422 if there are no entries, or too much to import.
pub fn read_notebook(text: Str) -> Contents {
  var found = List<(Int, Line)>(), changes = 0
  for index, untrimmed in split_lines(without_byte_order_marks(text)) {
    number = index + 1
    written = entry_on(untrimmed) else continue
    if written.size > max_line_bytes {
      fail error.new(422, "Line {number} has over {max_line_bytes} bytes.", code: "line_too_long")
    }

    if found.size == max_entries {
      fail error.new(422, "A notebook has at most {max_entries} entries.", code: "too_many_entries")
    }

    line = read_line(written)
    if line.examined() is some(examined) { changes += examined.changes }
    if changes > max_changes_in_all {
      fail error.new(
        422,
        "The methods have over {max_changes_in_all} changes. Split the notebook before line {number}.",
        code: "too_many_changes",
      )
    }

    found.push((number, line))
  }

  if found.is_empty() {
    fail error.new(422, "The notebook has no entries.", code: "no_entries")
  }

  Contents { lines: found }
}

// Some editors begin a file with one, which is further in once files are joined or added to.
pub fn without_byte_order_marks(text: Str) -> Text { text.replace("\u{feff}", "") }

// The standard library's `Str.lines` won't do, since it only splits at LF and CR LF. If another
// ending were missed, a comment would swallow the entries after it.
fn split_lines(text: Str) -> List<Text> {
  unicode.split_where(text.replace("\r\n", "\n"), ends_line).map(line => Text(line))
}

pub fn ends_line(symbol: Char) -> Bool {
  symbol is '\n' | '\u{b}' | '\u{c}' | '\r' | '\u{85}' | '\u{2028}' | '\u{2029}'
}

// Returns what's written on the line, or none if it's blank or a comment.
pub fn entry_on(line: Str) -> Str? {
  written = unicode.trim(line)
  if written.is_empty() or written.starts_with("#") { none } else { written }
}

pub fn read_line(written: Str) -> Line {
  claim result.is_true()

  match take parse(written) {
    :unreadable(name, why) => Line { written, name, reading: :unreadable(why) }
    :method(name, method) => Line { written, name, reading: :method(verdicts.examine(method)) }
  }
}

// What an entry says, before its method is rung.
pub type Parsed = unreadable(name: Text, why: Misreading) | method(name: Text, method: Method)

pub fn parse(written: Str) -> Parsed {
  [name, stage, steps] = written.split('|').map(part => unicode.trim(part))
    else return :unreadable(name: "", why: :not_three_parts)

  method = read_parts(name, stage, steps) catch why { return :unreadable(name: name, why: why) }
  :method(name: name, method: method)
}

fn read_parts(name: Str, stage: Str, steps: Str) -> Method {
  claim if succeeds {
    read_bells(stage) is some(bells) and result == notation.read(steps, bells)
  }

  if name.is_empty() { fail Misreading.no_name }
  bells = read_bells(stage) else fail Misreading.unknown_bells
  notation.read(steps, bells) catch mistake { fail Misreading.bad_notation(mistake) }
}

// What ringers call each number of bells.
table Stage | bells: Bells {
  singles   | 3
  minimus   | 4
  doubles   | 5
  minor     | 6
  triples   | 7
  major     | 8
  caters    | 9
  royal     | 10
  cinques   | 11
  maximus   | 12
}

fn read_bells(text: Str) -> Bells? {
  if Stage.from_name(text.lower_ascii()) is some(stage) { return stage.bells }
  Bells.of(try text.to_int())
}
