// Works out which of a notebook's entries a correction keeps, and as which of its new ones.
import ./lines { Likeness }

pub data Old { likeness: Likeness, is_accepted: Bool }

// Returns, for each new entry, the position of the old one that it keeps. Both are in line order.
pub fn pair_off(olds: [Old], news: [Likeness]) -> List<Int?> {
  var partners = List<Int?>(), is_taken = List.filled(olds.size, false)
  for at, likeness in news {
    partner = partner_for(likeness, news[at + 1..], olds, is_taken)
    if partner is some(position) { is_taken[position] = true }
    partners.push(partner)
  }

  partners
}

fn partner_for(likeness: Likeness, later: [Likeness], olds: [Old], is_taken: [Bool]) -> Int? {
  var first: Int? = none
  for position, earlier in olds {
    if is_taken[position] or earlier.likeness != likeness { continue }

    // Entries that are alike have one cycle, so at most one is accepted. It goes ahead of its turn
    // if this is its last chance.
    if earlier.is_accepted and not later.has(likeness) { return position }
    if first is none { first = position }
  }

  first
}
