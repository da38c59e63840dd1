import ./course

fn in_full(notation: Str, bells: Bells) -> Text { write(read(notation, bells)) }

test "the usual ways of writing Plain Bob Minor are one method" {
  notation = each(
    "x16x16x16x16x16x12",
    "x.16.x.16.x.16.x.16.x.16.x.12",
    "X 16 X 16 X 16 X 16 X 16 X 12",
    "-16-16-16,12",
    "–16-16—16 , 12",
    "x16×16X16 , 12",
    "x1x1x1,2",
    "x6x6x6,2",
    "&x16x16x16,+12",
    "&-1-1-1, 2",
    "+x16,&x16x16,+16x12",
  )

  expect in_full(notation, 6) == "x16x16x16x16x16x12"
}

test "a comma mirrors both of its sides, unless they're marked" {
  expect in_full("3,1.5.1.5.1", 5) == "3.1.5.1.5.1.5.1.5.1"
  expect in_full("3.1.5,1.3.5", 5) == "3.1.5.1.3.1.3.5.3.1"
  expect in_full("&3.1.5,1.3.5", 5) == "3.1.5.1.3.1.3.5"
  expect in_full("&3.1.5", 5) == "3.1.5.1.3"
}

test "a typeset hyphen or a minus sign is a dash" {
  expect in_full("\u{2010}16\u{2011}16\u{2212}16,12", 6) == "x16x16x16x16x16x12"
}

test "any kind of space may come before a mark" {
  space = each(" ", "\t", "\u{a0}", "\u{2009}", "\u{3000}")
  expect in_full("&x16x16x16,{space}+12", 6) == "x16x16x16x16x16x12"
  expect in_full("+3,{space}&1.5.1.5.1", 5) == "3.1.5.1.5.1.5.1.5.1"
}

test "a first or last position that's left out is filled in" {
  expect in_full("4.3.23.34", 6) == "14.36.1236.34"
  expect in_full("2.4.3", 7) == "127.147.3"
  expect in_full("0.e.t", 12) == "10.ET.1T"
  expect in_full("Z.1", 33) == "Z.1"
}

test "each mistake is named" {
  expect read(each("", " . ", "x16,", ",12", "&"), 6) fails Mistake.no_steps
  expect read("x1?", 6) fails Mistake.unknown_symbol("?")
  expect read("x1é", 6) fails Mistake.unknown_symbol("é")
  expect read("x(13)", 6) fails Mistake.unknown_symbol("(")
  expect read("x&16", 6) fails Mistake.unknown_symbol("&")
  expect read("x17", 6) fails Mistake.no_such_position("17")
  expect read("x1612", 6) fails Mistake.out_of_order("1612")
  expect read("x11", 6) fails Mistake.out_of_order("11")
  expect read("x13", 6) fails Mistake.unpaired("13")
  expect read("x1", 5) fails Mistake.unpaired("x")
  expect read(each("–16×16—16 , 12", "-16-16-16,x", "x17 - ?"), 6) fails Mistake.mixed_crosses
}

// Returns the number of changes in a sound method's course, and the row that ends its first lead.
fn rung(notation: Str, bells: Bells) -> (Int, Text) {
  method = read(notation, bells)
  rows = course.expand(method).rows
  expect course.first_repeat(rows) is none
  (rows.size - 1, methods.row_text(rows[method.steps.size]))
}

test "well-known methods have their well-known lengths and lead heads" {
  expect rung("5.1.5.1.5,125", 5) == (40, "13524")            // Plain Bob Doubles
  expect rung("3,1.5.1.5.1", 5) == (30, "12534")              // Grandsire Doubles
  expect rung("3.1.7.3.1.3,1", 7) == (84, "6347251")          // Stedman Triples
  expect rung("x36x14x12x36x14x56,12", 6) == (120, "156342")  // Cambridge Surprise Minor

  // Bristol Surprise Major
  expect rung("x58x14.58x58.36.14x14.58x14x18,18", 8) == (224, "14263857")
}

// Makes a step that fits these bells out of any bits.
pub fn any_step(bits: u32, bells: Bells) -> Step {
  within = u32(u64(bits) & ((u64(1) << (bells - 1)) - 1))
  Step(within & ~(within >> 1))
}

test "any method reads back as it was written" (bells: Bells, first: u32, rest: List<u32>) {
  method = Method { bells, steps: ([first] + rest).map(bits => any_step(bits, bells)) }
  expect read(write(method), bells) == method
}

// Unicode's hyphens and dashes run from U+2010 to U+2015, and U+2212 is its minus sign.
const dashes = "-\u{2010}\u{2011}\u{2012}\u{2013}\u{2014}\u{2015}\u{2212}"
const exes = "xX×"
const spaces = " \t\u{a0}\u{2009}\u{202f}\u{3000}"

fn one_of(choices: Str, pick: u8) -> Text { "{choices.char_list()[pick % choices.char_count()]}" }

// A step, with the choices that a ringer has in writing it.
data Penned { bits: u32?, cross: u8, gap: u8, is_lower_case: Bool, omits_ends: Bool }

// With no bits, it swaps as many pairs as it can, so that crosses are common on any even stage.
fn Penned.step(self, bells: Bells) -> Step { any_step(@bits else 0x5555_5555, bells) }

fn Penned.written(self, bells: Bells, crosses: Str) -> Text {
  row = methods.ring(methods.rounds(bells), @step(bells), bells)
  places = methods.rounds(bells).filter(bell => row[bell] == bell)
  if places.is_empty() { return one_of(crosses, @cross) }
  inner = places.filter(place => 0 < place < bells - 1)
  text = methods.row_text(if @omits_ends and not inner.is_empty() { inner } else { places })
  (if @is_lower_case { text.lower_ascii() } else { text }) + one_of(".{spaces}", @gap)
}

type PennedSteps = List<Penned> where 1 <= it.size <= 6
data PennedPart { space: u8?, mark: Mark?, steps: PennedSteps }
type PennedParts = List<PennedPart> where 1 <= it.size <= 3

test "any method is read, in any of the ways that README.md lets it be written" (
  bells: Bells,
  parts: PennedParts,
) {
  crosses = each(exes, dashes)
  has_marks = parts.any(part => part.mark is not none)
  var written = List<Text>(), steps = List<Step>()
  for part in parts {
    space = part.space.map(pick => one_of(spaces, pick)) else ""
    mark = match part.mark {
      none => ""
      some(:mirrored) => "&"
      some(:as_written) => "+"
    }

    listed = part.steps.map(it => it.written(bells, crosses))
    written.push("{space}{mark}{space}{listed.join(space)}")
    for penned in part.steps { steps.push(penned.step(bells)) }
    if mark == "&" or (parts.size > 1 and not has_marks) {
      for i in reverse 0..part.steps.size - 1 { steps.push(part.steps[i].step(bells)) }
    }
  }

  expect read(written.join(","), bells) == Method { bells, steps }
}

test "where crosses are x's, a dash between any two steps never gives a method" (
  steps: PennedSteps,
  cross: (u8, u8),
  dash: (u8, u8),
  has_comma: Bool,
) {
  bells = each(4, 6, 12)
  var written = steps.map(it => it.written(bells, exes))
  written.insert(cross.0 % (written.size + 1), one_of(exes, cross.1))
  if has_comma { written.append([",", "12"]) }
  expect read(written.join(""), bells).bells == bells

  written.insert(dash.0 % (written.size + 1), one_of(dashes, dash.1))
  expect read(written.join(each("", " ")), bells) fails Mistake.mixed_crosses
}

test "on six bells, a step keeps the positions that it names, and no inner one besides" {
  named = each(1..64)
  written = [0, 1, 2, 3, 4, 5].filter(i => ((named >> i) & 1) == 1).map(i => "{i + 1}").join("")
  method = read(written, 6) catch e {
    expect e == :unpaired(written)

    // Two named positions have an odd number of bells between them.
    expect any i in 1..written.size { (written[i] - written[i - 1]) % 2 == 0 }
    return
  }

  row = methods.ring(methods.rounds(6), method.steps[0], 6)
  for i in 0..6 {
    if ((named >> i) & 1) == 1 { expect row[i] == i } else if 0 < i < 5 { expect row[i] != i }
  }
}

test "on any number of bells, one written position keeps only itself and an odd bell at an end" {
  for bells in 2..=33 {
    for place in 0..bells {
      written = "1234567890etabcdfghjklmnpqrsuvwyz"[place..place + 1]
      row = methods.ring(methods.rounds(bells), read(written, bells).steps[0], bells)
      for i in 0..bells {
        is_odd_end = (i == 0 and place % 2 == 1) or (i == bells - 1 and (i - place) % 2 == 1)
        expect (row[i] == i) == (i == place or is_odd_end)
      }
    }
  }
}

test "any text is read or refused without a panic" (text: Text, bells: Bells) {
  _ = read(text, bells) catch _ { return }
}
