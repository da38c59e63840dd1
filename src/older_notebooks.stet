// Rereads what earlier builds saved. They read some lines in other ways than today's build does,
// and the first kept no notebook's text.
import unicode
import ./likeness { Likeness }
import ./lines { Line }
import ./state { State }

// Stands in for a text that wasn't kept, by writing each entry at its line's number.
pub fn rebuilt_text(state: State, id: Str) -> Text {
  var text = "", last_number = 1
  for row in state.entries.all().under(id) {
    (_, number) = row.key()
    text.add("\n".repeat(number - last_number))
    text.add(on_one_line(row.value().line))
    last_number = number
  }

  text
}

// An early build left some line breaks inside an entry, and took them for spaces.
fn on_one_line(line: Line) -> Text { unicode.split_where(line.written, lines.ends_line).join(" ") }

// Returns the likeness that a saved line would have if it were sent today, or none if it would no
// longer be an entry.
pub fn likeness_today(saved: Line) -> Likeness? {
  likeness.of_written(try lines.entry_on(lines.without_byte_order_marks(on_one_line(saved))))
}

// The saved line, read as it would be today, is alike the other.
pub spec fn is_alike_today(saved: Line, other: Line) -> Bool {
  likeness_today(saved) returns _
    and if likeness_today(saved) returns today { today == some(likeness.of(other)) }
}
