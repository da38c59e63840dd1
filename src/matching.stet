// Works out which of a notebook's entries a correction keeps, and as which of its new ones.
import ./likeness { Likeness }
import ./pairing { Kind, Old }
import ./state { Status }

// An old entry. `today` is how its line reads now, or none if that's no longer an entry.
pub data Saved { likeness: Likeness, today: Likeness?, status: Status }

pub spec fn Saved.is_alike(self, new: Likeness) -> Bool {
  if @status is :accepted { @likeness == new } else { @today == some(new) }
}

// The new entries are just the old ones, as they read today.
spec fn is_sent_back(olds: [Saved], news: [Likeness]) -> Bool {
  olds.filter_map(saved => saved.today) == news
}

// The library has each cycle once, so this is true of any entry that's accepted.
pub spec fn is_sole_accepted(olds: [Saved], position: Int) -> Bool {
  0 <= position < olds.size and every other in 0..olds.size {
    (olds[other].status is :accepted and olds[other].likeness == olds[position].likeness)
      == (other == position)
  }
}

// Returns, for each new entry, the position of the old one that it keeps. Both are in line order.
pub fn partners(olds: [Saved], news: [Likeness]) -> List<Int?> {
  // They're alike, and no other new entry has this old one.
  claim result.size == news.size and every at in 0..news.size {
    if result[at] is some(position) {
      0 <= position < olds.size
        and olds[position].is_alike(news[at])
        and every before in 0..at { result[before] != some(position) }
    }
  }

  // An entry is only added if all the old ones that are alike are kept.
  claim every at in 0..news.size {
    every position in 0..olds.size {
      if result[at] is none and olds[position].is_alike(news[at]) { result.has(some(position)) }
    }
  }

  // A text that's sent back loses no rejection of what's still an entry.
  claim if is_sent_back(olds, news) {
    every position in 0..olds.size {
      if olds[position].status is :rejected and olds[position].today is not none {
        result.has(some(position))
      }
    }
  }

  // An accepted entry is kept if any new one is alike. It only gives way to the rule above, and
  // only if its own line now reads another way.
  claim every position in 0..olds.size {
    every at in 0..news.size {
      if is_sole_accepted(olds, position)
          and olds[position].is_alike(news[at])
          and not result.has(some(position)) {
        is_sent_back(olds, news)
          and olds[position].today != some(olds[position].likeness)
          and result[at] is some(other)
          and olds[other].status is :rejected
      }
    }
  }

  held = held_rejections(olds, news)
  candidates = List.filled_by(olds.size, position => {
    Saved { likeness, today, status } = olds[position]
    kind = Kind {
      likeness: if status is :accepted { some(likeness) } else { today },
      held: if held.has(some(position)) { position } else { none },
    }

    Old { kind, is_accepted: status is :accepted }
  })

  kinds = List.filled_by(news.size, at => Kind { likeness: news[at], held: held[at] })
  paired = pairing.pair_off(candidates, kinds)

  prove every at in 0..news.size {
    if held[at] is some(position) { candidates[position].kind == kinds[at] }
  }

  prove every at in 0..news.size {
    if held[at] is not none { paired[at] == held[at] }
  }

  paired
}

// Returns, for each new entry, the position of any old one that's held to it. In a text that's sent
// back, a rejected entry is held to its own line. Otherwise an accepted one that now reads another
// way could take that line, or leave its own for the rejection to move to.
fn held_rejections(olds: [Saved], news: [Likeness]) -> List<Int?> {
  claim result.size == news.size and every at in 0..news.size {
    if result[at] is some(position) {
      is_sent_back(olds, news)
        and 0 <= position < olds.size
        and olds[position].status is :rejected
        and olds[position].today == some(news[at])
        and every before in 0..at { result[before] != some(position) }
    }
  }

  // Every entry's own line is held if it's rejected, and otherwise free.
  claim if is_sent_back(olds, news) {
    every position in 0..olds.size {
      if olds[position].today is some(today) {
        any at in 0..news.size {
          news[at] == today
            and result[at] == if olds[position].status is :rejected { some(position) } else { none }
        }
      }
    }
  }

  positions = own_positions(olds, news) else return List<Int?>.filled(news.size, none)
  positions.map(position => if olds[position].status is :rejected { some(position) } else { none })
}

// If the text was sent back, returns the position that each new entry had among the old ones.
fn own_positions(olds: [Saved], news: [Likeness]) -> List<Int>? {
  claim (result is not none) == is_sent_back(olds, news)
  claim if result is some(positions) {
    positions.size == news.size and are_own_positions(olds, news, positions)
  }

  var positions = List<Int>()
  for position, saved in olds {
    invariant are_own_positions(olds[..position], news, positions)
    invariant is_sent_back(olds[..position], news[..positions.size])

    today = saved.today else continue
    if news.get(positions.size) != today { return none }
    positions.push(position)
  }

  if positions.size == news.size { positions } else { none }
}

// They rise, cover every old entry that's still an entry, and each reads today as the new one does.
spec fn are_own_positions(olds: [Saved], news: [Likeness], positions: [Int]) -> Bool {
  positions.size <= news.size
    and (every at in 0..positions.size {
      0 <= positions[at] < olds.size
        and olds[positions[at]].today == some(news[at])
        and every before in 0..at { positions[before] < positions[at] }
    })
    and every position in 0..olds.size {
      if olds[position].today is not none { positions.has(position) }
    }
}
