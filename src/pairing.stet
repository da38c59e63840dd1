// Works out which of a notebook's old entries a correction keeps, and as which of its new ones.
// Throughout, `position` counts the old entries and `at` the new ones, both in line order.
import ./likeness { Likeness }
import ./sent_back { is_sent_back }
import ./state { Entry, EntryKey, Status }

// `today` is the likeness of its line as that reads now, or none if it's no longer an entry.
pub data OldEntry {
  key: EntryKey,
  entry: Entry,
  status: Status,
  as_saved: Likeness,
  today: Likeness?,
}

pub spec fn OldEntry.is_alike(self, new: Likeness) -> Bool {
  if @status is :accepted { @as_saved == new } else { @today == some(new) }
}

// Returns each new entry's partner, which is the position of the old one that it keeps.
pub fn pair_off(olds: [OldEntry], news: [Likeness]) -> List<Int?> {
  claim pairs_only_alike(olds, news, result)
  claim adds_none_in_place_of_alike(olds, news, result)
  claim drops_no_accepted(olds, news, result)

  // A text that's sent back loses no rejection of what's still an entry.
  claim if is_sent_back(olds, news) {
    every position in 0..olds.size {
      if olds[position].status is :rejected and olds[position].today is not none {
        result.has(some(position))
      }
    }
  }

  pair_in_order(olds, news, sent_back.held_rejections(olds, news))
}

// Partners are alike, and no old entry has two.
pub spec fn pairs_only_alike(olds: [OldEntry], news: [Likeness], partners: [Int?]) -> Bool {
  partners.size == news.size and every at in 0..news.size {
    if partners[at] is some(position) {
      0 <= position < olds.size
        and olds[position].is_alike(news[at])
        and every before in 0..at { partners[before] != some(position) }
    }
  }
}

// An entry is only added if all the old ones that are alike are kept.
pub spec fn adds_none_in_place_of_alike(
  olds: [OldEntry],
  news: [Likeness],
  partners: [Int?],
) -> Bool {
  partners.size == news.size and every at in 0..news.size {
    every position in 0..olds.size {
      if partners[at] is none and olds[position].is_alike(news[at]) { partners.has(some(position)) }
    }
  }
}

// An accepted entry is kept if any new one is alike. It only gives way to a rejected one in a text
// that's sent back, and only if its own line now reads another way.
pub spec fn drops_no_accepted(olds: [OldEntry], news: [Likeness], partners: [Int?]) -> Bool {
  partners.size == news.size and every position in 0..olds.size {
    every at in 0..news.size {
      if is_sole_accepted(olds, position)
          and olds[position].is_alike(news[at])
          and not partners.has(some(position)) {
        is_sent_back(olds, news)
          and olds[position].today != some(olds[position].as_saved)
          and partners[at] is some(other)
          and 0 <= other < olds.size
          and olds[other].status is :rejected
      }
    }
  }
}

// The library has each cycle once, so this is true of any entry that's accepted.
pub spec fn is_sole_accepted(olds: [OldEntry], position: Int) -> Bool {
  0 <= position < olds.size and every other in 0..olds.size {
    (olds[other].status is :accepted and olds[other].as_saved == olds[position].as_saved)
      == (other == position)
  }
}

// `held` has the partners that are settled already. The other entries are free, and pair off in
// line order.
fn pair_in_order(olds: [OldEntry], news: [Likeness], held: [Int?]) -> List<Int?> {
  require held.size == news.size
  claim result.size == news.size and are_paired(olds, news, held, result)
  claim is_in_order(olds, news, held, result)

  // An accepted entry is dropped only if no free new one is alike.
  claim every position in 0..olds.size {
    if is_sole_accepted(olds, position)
        and is_still_wanted(olds[position].as_saved, news, held, 0) {
      held.has(some(position)) or result.has(some(position))
    }
  }

  var partners = List<Int?>()
  var is_taken = List.filled_by(olds.size, position => held.has(some(position)))
  for at in 0..news.size {
    invariant partners.size == at and is_taken.size == olds.size
    invariant are_paired(olds, news, held, partners) and is_in_order(olds, news, held, partners)
    invariant every position in 0..olds.size {
      is_taken[position] == (held.has(some(position)) or partners.has(some(position)))
    }

    invariant every position in 0..olds.size {
      if is_sole_accepted(olds, position)
          and is_still_wanted(olds[position].as_saved, news, held, 0) {
        is_taken[position] or is_still_wanted(olds[position].as_saved, news, held, at)
      }
    }

    if held[at] is not none {
      partners.push(held[at])
    } else {
      partner = partner_for(at, news, held, olds, is_taken)
      if partner is some(position) { is_taken[position] = true }
      partners.push(partner)
    }
  }

  partners
}

// `partners` is right for as many of the new entries as it covers.
spec fn are_paired(olds: [OldEntry], news: [Likeness], held: [Int?], partners: [Int?]) -> Bool {
  partners.size <= news.size and held.size == news.size and every at in 0..partners.size {
    if held[at] is not none {
      partners[at] == held[at]
    } else if partners[at] is some(position) {
      0 <= position < olds.size
        and olds[position].is_alike(news[at])
        and not held.has(some(position))
        and every before in 0..at { partners[before] != some(position) }
    } else {
      are_taken_before(at, olds, news[at], held, partners)
    }
  }
}

// Only an accepted entry goes ahead of its turn, and only at its last chance.
spec fn is_in_order(olds: [OldEntry], news: [Likeness], held: [Int?], partners: [Int?]) -> Bool {
  partners.size <= news.size and held.size == news.size and every at in 0..partners.size {
    if held[at] is none and partners[at] is some(position) and 0 <= position < olds.size {
      (olds[position].status is :accepted and not is_still_wanted(news[at], news, held, at + 1))
        or are_taken_before(at, olds[..position], news[at], held, partners)
    }
  }
}

// Each of these old entries that's free and alike `new` is the partner of a new one before `at`.
spec fn are_taken_before(
  at: Int,
  olds: [OldEntry],
  new: Likeness,
  held: [Int?],
  partners: [Int?],
) -> Bool {
  0 <= at <= partners.size and every position in 0..olds.size {
    if olds[position].is_alike(new) and not held.has(some(position)) {
      any before in 0..at { partners[before] == some(position) }
    }
  }
}

// A free new entry, at `from` or later, has this likeness.
spec fn is_still_wanted(wanted: Likeness, news: [Likeness], held: [Int?], from: Int) -> Bool {
  0 <= from
    and held.size == news.size
    and any at in from..news.size { held[at] is none and news[at] == wanted }
}

fn partner_for(
  at: Int,
  news: [Likeness],
  held: [Int?],
  olds: [OldEntry],
  is_taken: [Bool],
) -> Int? {
  require 0 <= at < news.size, held.size == news.size, is_taken.size == olds.size
  spec is_last = not is_still_wanted(news[at], news, held, at + 1)
  claim match result {
    some(found) => 0 <= found < olds.size and not is_taken[found] and olds[found].is_alike(news[at])
    none => every position in 0..olds.size {
      is_taken[position] or not olds[position].is_alike(news[at])
    }
  }

  claim every position in 0..olds.size {
    if is_last and is_sole_accepted(olds, position) and olds[position].is_alike(news[at]) {
      is_taken[position] or result == some(position)
    }
  }

  claim if result is some(found) {
    (olds[found].status is :accepted and is_last)
      or every position in 0..found { is_taken[position] or not olds[position].is_alike(news[at]) }
  }

  var first: Int? = none
  for position, old_entry in olds {
    if is_taken[position] or not old_entry.can_become(news[at]) { continue }

    // Entries that are alike have one cycle, so at most one is accepted. It goes ahead of its turn
    // if this is its last chance.
    if old_entry.status is :accepted and is_last_chance(at, news, held) { return position }
    if first is none { first = position }
  }

  first
}

// An accepted entry is compared as it was saved, since it has to stay the library's method.
fn OldEntry.can_become(self, new: Likeness) -> Bool {
  if @status is :accepted { @as_saved == new } else { @today is some(today) and today == new }
}

fn is_last_chance(at: Int, news: [Likeness], held: [Int?]) -> Bool {
  require 0 <= at < news.size, held.size == news.size
  claim result == not is_still_wanted(news[at], news, held, at + 1)

  for later in at + 1..news.size {
    if held[later] is none and news[later] == news[at] { return false }
  }

  true
}
