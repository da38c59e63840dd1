// Says which entries are alike, so that a correction may keep one as the other.
import ./lines { Line }
import ./methods { Method }

// Two entries are alike if this is the same for both. A method isn't reduced to its cycle here.
pub type Likeness = unreadable(written: Text) | method(name: Text, method: Method)

pub fn of(line: Line) -> Likeness {
  match line.reading {
    :unreadable(_) => :unreadable(written: line.written)
    :method(examined) => :method(name: line.name, method: examined.method)
  }
}

// This doesn't ring the method, as `lines.read_line` would, so it's quick enough to call inside a
// change.
pub fn of_written(written: Str) -> Likeness {
  match take lines.parse(written) {
    :unreadable(_, _) => :unreadable(written: written)
    :method(name, method) => :method(name: name, method: method)
  }
}

pub proof fn ringing_changes_no_likeness(written: Str) {
  claim of(lines.read_line(written)) == of_written(written)
}

pub spec fn are_alike(one: Line, other: Line) -> Bool {
  match (one.reading, other.reading) {
    (:method(a), :method(b)) => one.name == other.name
      and a.method.bells == b.method.bells
      and a.method.steps == b.method.steps
    (:unreadable(_), :unreadable(_)) => one.written == other.written
    else => false
  }
}

// Rules share `of` with the code, so this says what it means.
pub proof fn likeness_tells_what_is_alike(one: Line, other: Line) {
  claim (of(one) == of(other)) == are_alike(one, other)
}
