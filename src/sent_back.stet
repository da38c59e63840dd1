// Finds out whether a correction is just a notebook's text, sent back, since that must lose no
// rejection.
import ./likeness { Likeness }
import ./pairing { OldEntry }

// The new entries are just the old ones, as they read today.
pub spec fn is_sent_back(olds: [OldEntry], news: [Likeness]) -> Bool {
  olds.filter_map(old_entry => old_entry.today) == news
}

// Returns, for each new entry, the position of any old one that's held to it. In a text that's sent
// back, a rejected entry is held to its own line. Otherwise an accepted one that now reads another
// way could take that line, or leave its own for the rejection to move to.
pub fn held_rejections(olds: [OldEntry], news: [Likeness]) -> List<Int?> {
  claim result.size == news.size and every at in 0..news.size {
    if result[at] is some(position) {
      is_sent_back(olds, news)
        and 0 <= position < olds.size
        and olds[position].status is :rejected
        and olds[position].today == some(news[at])
        and every before in 0..at { result[before] != some(position) }
    }
  }

  // Every entry's own line is held if it's rejected, and otherwise free.
  claim if is_sent_back(olds, news) {
    every position in 0..olds.size {
      if olds[position].today is some(today) {
        any at in 0..news.size {
          news[at] == today
            and result[at] == if olds[position].status is :rejected { some(position) } else { none }
        }
      }
    }
  }

  positions = own_positions(olds, news) else return List<Int?>.filled(news.size, none)
  positions.map(position => if olds[position].status is :rejected { some(position) } else { none })
}

// If the text was sent back, returns the position that each new entry had among the old ones.
fn own_positions(olds: [OldEntry], news: [Likeness]) -> List<Int>? {
  claim (result is not none) == is_sent_back(olds, news)
  claim if result is some(positions) {
    positions.size == news.size and are_own_positions(olds, news, positions)
  }

  var positions = List<Int>()
  for position, old_entry in olds {
    invariant are_own_positions(olds[..position], news, positions)
    invariant is_sent_back(olds[..position], news[..positions.size])

    today = old_entry.today else continue
    if news.get(positions.size) != today { return none }
    positions.push(position)
  }

  if positions.size == news.size { positions } else { none }
}

// They rise, cover every old entry that's still an entry, and each reads today as the new one does.
spec fn are_own_positions(olds: [OldEntry], news: [Likeness], positions: [Int]) -> Bool {
  positions.size <= news.size
    and (every at in 0..positions.size {
      0 <= positions[at] < olds.size
        and olds[positions[at]].today == some(news[at])
        and every before in 0..at { positions[before] < positions[at] }
    })
    and every position in 0..olds.size {
      if olds[position].today is not none { positions.has(position) }
    }
}
