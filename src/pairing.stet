// Pairs a notebook's old entries with its new ones, in line order.
import ./likeness { Likeness }

// Only entries of one kind pair off. An old entry that has to stay on its own line has a kind that
// only the two share, since `held` is its position.
pub data Kind { likeness: Likeness?, held: Int? = none }

pub data Old { kind: Kind, is_accepted: Bool }

pub spec fn is_sole_accepted(olds: [Old], position: Int) -> Bool {
  0 <= position < olds.size and every other in 0..olds.size {
    if olds[other].kind == olds[position].kind { olds[other].is_accepted == (other == position) }
  }
}

// `partners` is right for as many of the new entries as it covers.
pub spec fn are_paired(olds: [Old], news: [Kind], partners: [Int?]) -> Bool {
  partners.size <= news.size and every at in 0..partners.size {
    match partners[at] {
      // They're of one kind, and no other new entry has this old one.
      some(position) => 0 <= position < olds.size
        and olds[position].kind == news[at]
        and every before in 0..at { partners[before] != some(position) }
      // An entry is only added if earlier ones have all the old ones of its kind.
      none => every position in 0..olds.size {
        if olds[position].kind == news[at] {
          any before in 0..at { partners[before] == some(position) }
        }
      }
    }
  }
}

spec fn is_in_order(olds: [Old], news: [Kind], partners: [Int?]) -> Bool {
  every at in 0..partners.size {
    if partners[at] is some(position) and 0 <= position < olds.size and at < news.size {
      (olds[position].is_accepted and not news[at + 1..].has(news[at]))
        or every earlier in 0..position {
          if olds[earlier].kind == news[at] {
            any before in 0..at { partners[before] == some(earlier) }
          }
        }
    }
  }
}

// Returns, for each new entry, the position of the old one that it keeps. Both are in line order.
pub fn pair_off(olds: [Old], news: [Kind]) -> List<Int?> {
  claim result.size == news.size and are_paired(olds, news, result)

  // An accepted entry is dropped only if no new one is of its kind.
  claim every position in 0..olds.size {
    if is_sole_accepted(olds, position) and news.has(olds[position].kind) {
      result.has(some(position))
    }
  }

  // Those of one kind pair off in line order, and only an accepted one goes ahead of its turn.
  claim is_in_order(olds, news, result)

  var partners = List<Int?>(), is_taken = List.filled(olds.size, false)
  for at, kind in news {
    invariant every position in 0..olds.size { is_taken[position] == partners.has(some(position)) }
    invariant every position in 0..olds.size {
      if is_sole_accepted(olds, position) and news.has(olds[position].kind) {
        is_taken[position] or news[at..].has(olds[position].kind)
      }
    }

    partner = partner_for(kind, news[at + 1..], olds, is_taken)
    if partner is some(position) { is_taken[position] = true }
    partners.push(partner)
  }

  partners
}

fn partner_for(kind: Kind, later: [Kind], olds: [Old], is_taken: [Bool]) -> Int? {
  require is_taken.size == olds.size
  claim match result {
    some(found) => 0 <= found < olds.size and not is_taken[found] and olds[found].kind == kind
    none => every position in 0..olds.size { is_taken[position] or olds[position].kind != kind }
  }

  claim every position in 0..olds.size {
    if is_sole_accepted(olds, position) and olds[position].kind == kind {
      is_taken[position] or later.has(kind) or result == some(position)
    }
  }

  claim if result is some(found) {
    (olds[found].is_accepted and not later.has(kind))
      or every position in 0..found { is_taken[position] or olds[position].kind != kind }
  }

  var first: Int? = none
  for position, earlier in olds {
    if is_taken[position] or earlier.kind != kind { continue }

    // Entries that are alike have one cycle, so at most one is accepted. It goes ahead of its turn
    // if this is its last chance.
    if earlier.is_accepted and not later.has(kind) { return position }
    if first is none { first = position }
  }

  first
}
