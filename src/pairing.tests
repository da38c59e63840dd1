import ./lines { Line }

// Each letter is an entry, and a capital is one that's accepted.
fn paired(olds: Str, news: Str) -> List<Int?> {
  letters = olds.char_list()
  pair_off(
    List.filled_by(letters.size, position => old_entry(position + 1, letters[position])),
    news.char_list().map(letter => likeness.of(line_of(letter))),
  )
}

fn old_entry(number: Int, letter: Char) -> OldEntry {
  line = line_of(letter)
  OldEntry {
    key: ("n", number),
    entry: Entry { line },
    status: if letter is 'A'..='Z' { :accepted } else { :pending },
    as_saved: likeness.of(line),
    today: likeness.of(line),
  }
}

fn line_of(letter: Char) -> Line { lines.read_line("{letter.lower_ascii()}") }

test "entries that are alike pair off in line order, wherever they've moved" {
  expect paired("abc", "cda") == [2, none, 0]
  expect paired("abAa", "aaaab") == [0, 2, 3, none, 1]
}

test "if there are too few new entries, the last old ones that aren't accepted are dropped" {
  expect paired("aaa", "aa") == [0, 1]
  expect paired("aA", "a") == [1]
  expect paired("aaaAa", "aa") == [0, 3]
  expect paired("aAaa", "aaa") == [0, 1, 2]
  expect paired("Ab", "b") == [1]
}

type Letter = a | b | c

test "the pairs are those that are left after dropping old entries one at a time" (
  old_letters: List<(Letter, Bool)>,
  new_letters: List<Letter>,
) {
  var olds = ""
  for (letter, wants_accepting) in old_letters {
    capital = letter.name.upper_ascii()
    olds.add(if wants_accepting and not olds.contains(capital) { capital } else { letter.name })
  }

  var expected: List<Int?> = new_letters.map(_ => none)
  for letter in Letter.all {
    var from = List.filled_by(olds.size, i => i).filter(i => old_letters[i].0 == letter)
    to = List.filled_by(new_letters.size, i => i).filter(i => new_letters[i] == letter)
    while from.size > to.size {
      _ = from.remove(from.find_last_where(i => olds[i] is 'a'..='z') else break)
    }

    for i in 0..min(from.size, to.size) { expected[to[i]] = from[i] }
  }

  expect paired(olds, new_letters.map(letter => letter.name).join("")) == expected
}
