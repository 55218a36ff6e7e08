// Spotting a near match: two lines that may be one receipt, though they aren't worded alike. It's
// only a guess, so a reviewer rules on it, and it decides nothing.
import ../share/expense { Expense }
import ../share/money { Money }
import ./line { Line }
import ./wording
import ./wording { Wording }

// The four kinds of near match.
pub type Likeness = same_number | slip_in_number | same_date | other_name

// All that a line is compared by. Normalizing text is the slow part, so a line that's compared with
// many others is sketched once.
pub type Sketch {
  sending: (Int, Int?),  // its grant, and the invitation that it was sent under
  cost: Money,
  pub readonly wording: Wording,
  squeezed_supplier: Text,
  figures: Figures,
}

pub fn Sketch.of(line: Line) -> Sketch {
  worded = Wording.of(line.expense)
  Sketch {
    sending: (line.grant_id, line.added?.invitation),
    cost: line.expense.cost,
    figures: Figures.of(worded.number),
    wording: worded,
    squeezed_supplier: wording.squeezed_name(line.expense.supplier),
  }
}

pub fn between(first: Line, second: Line) -> Likeness? {
  claim if result is not none { are_indexed_together(first, second) }

  between_sketches(Sketch.of(first), Sketch.of(second))
}

// ## The four kinds

// A pair that's of two kinds is given as the first.
pub fn between_sketches(a: Sketch, b: Sketch) -> Likeness? {
  if is_same_number(a, b) { return :same_number }
  if is_other_name(a, b) { return :other_name }
  if is_same_date(a, b) { return :same_date }
  if is_slip_in_number(a, b) { return :slip_in_number }
  none
}

fn is_same_number(a: Sketch, b: Sketch) -> Bool {
  share_a_number(a, b)
    and (a.squeezed_supplier == b.squeezed_supplier
      or are_similar_names(a.wording.supplier, b.wording.supplier))
}

// The number has to be long, since many suppliers have a receipt no. 12 for $50.
fn is_other_name(a: Sketch, b: Sketch) -> Bool {
  a.cost == b.cost and are_long(a.figures.padded, b.figures.padded) and share_a_number(a, b)
}

fn is_same_date(a: Sketch, b: Sketch) -> Bool {
  (some(date), some(other)) = (a.wording.date, b.wording.date) else return false
  date.may_be(other)
    and a.cost == b.cost
    and begin_alike(a.wording.supplier, b.wording.supplier)
    and not share_a_number(a, b)
}

// Cheap things such as fares are bought by the hundred, with numbers that run in sequence.
const least_cost_for_slips: Money = 10

// Among lines that were sent together, equal costs from one supplier are a regular bill such as
// rent. Later on, a grantee may forget what they've listed, and type it again.
fn is_slip_in_number(a: Sketch, b: Sketch) -> Bool {
  a.cost == b.cost
    and a.cost >= least_cost_for_slips
    and a.sending != b.sending
    and distance(a, b) is :one_slip
    and begin_alike(a.wording.supplier, b.wording.supplier)
}

// ## What the store indexes
// A near match always shares one of these two keys, so the store compares no other lines.

pub fn bare_number(expense: Expense) -> Text {
  Figures { padded, zeros } = Figures.of(wording.plain_number(expense.receipt_number))
  padded[zeros..]
}

// The cost in pennies, and the part of the supplier's name that all who `begin_alike` share.
pub fn cost_and_stem(expense: Expense) -> (Int, Text) {
  (expense.cost.units, stem(wording.plain_name(expense.supplier)))
}

pub spec fn are_indexed_together(first: Line, second: Line) -> Bool {
  bare_number(first.expense) == bare_number(second.expense)
    or cost_and_stem(first.expense) == cost_and_stem(second.expense)
}

// ## Names

const stem_size = 3
const opening_size = 4

fn stem(name: Str) -> Str { name.first_bytes(stem_size) }

// Names begin alike by their first four letters, or by three if one has no more. So Ace begins like
// Ace Taxi and like Ace Hardware, though those two don't begin alike.
fn begin_alike(a: Str, b: Str) -> Bool {
  stem(a) == stem(b)
    and (has_lone_stem(a, b) or a.first_bytes(opening_size) == b.first_bytes(opening_size))
}

fn has_lone_stem(a: Str, b: Str) -> Bool { min(a.size, b.size) == stem_size }

fn are_similar_names(a: Str, b: Str) -> Bool {
  if has_lone_stem(a, b) { return begin_alike(a, b) }
  shortest = min(a.size, b.size)
  if shortest < opening_size { return a == b }

  // This goes by bytes, since in another alphabet names begin alike by as little as one letter.
  a.bytes[..opening_size] == b.bytes[..opening_size]
    or a.contains(b)
    or b.contains(a)
    or are_within_slips(a.bytes, b.bytes, if shortest >= 8 { 2 } else { 1 })
}

// ## Numbers

// A number from its leading zeros on. For "INV-002O41", `padded` is "002041" and `zeros` is 2.
type Figures { padded: Text, zeros: Int }

// A letter that looks like a digit is read as that digit.
fn Figures.of(number: Str) -> Figures {
  prefix_size = number.bytes.find_where(byte => byte is '1'..='9')
    else return Figures { padded: number, zeros: 0 }
  var start = prefix_size
  while start > 0 and number[start - 1] == '0' { start -= 1 }
  Figures {
    padded: number[start..].replace("o", "0").replace("i", "1").replace("l", "1"),
    zeros: prefix_size - start,
  }
}

// The number with no prefix at all.
fn Figures.bare(self) -> [u8] { @padded.bytes[@zeros..] }

// Shorter numbers are too often alike by chance.
fn are_long(a: [u8], b: [u8]) -> Bool { min(a.size, b.size) >= 3 }

type Distance = same | one_slip | further

fn distance(a: Sketch, b: Sketch) -> Distance {
  distance_as_dates(a, b) else distance_as_figures(a.figures, b.figures)
}

// This is `distance(a, b) is :same`, without the search for a slip.
fn share_a_number(a: Sketch, b: Sketch) -> Bool {
  a.figures.bare() == b.figures.bare() and distance_as_dates(a, b) is none | some(:same)
}

fn distance_as_figures(a: Figures, b: Figures) -> Distance {
  if a.bare() == b.bare() { return :same }

  // 002041 is a slip from 2014 only without its zeros, and 042 from 1042 only with them.
  is_slip = are_long(a.padded, b.padded)
    and (is_mistyping(a.padded, b.padded)
      or (a.zeros + b.zeros > 0 and is_mistyping(a.bare(), b.bare())))
  if is_slip { :one_slip } else { :further }
}

// All the exceptions for dates. This is none unless both numbers read as one.
fn distance_as_dates(a: Sketch, b: Sketch) -> Distance? {
  (date, other) = (try a.wording.date, try b.wording.date)

  // A month's name isn't a prefix, so another name is a slip by itself.
  names_other_month = date.names_month and other.names_month and date.month != other.month
  if names_other_month and date.day != other.day { return :further }

  // A date's leading zero is only one way of writing it.
  (bare, other_bare) = (a.figures.bare(), b.figures.bare())
  if bare != other_bare {
    is_slip = are_long(bare, other_bare) and is_mistyping(bare, other_bare)
    return if is_slip { :one_slip } else { :further }
  }

  // Only their gaps tell 1/12 from 11/2.
  has_moved_gap = a.wording.number == b.wording.number and date != other
  if names_other_month or has_moved_gap { :one_slip } else { :same }
}

// If only the last character differs, it's more likely to be the supplier's next invoice.
fn is_mistyping(a: [u8], b: [u8]) -> Bool {
  is_next_invoice = a[..a.size - 1] == b[..b.size - 1]
  not is_next_invoice and are_within_slips(a, b, 1)
}

// A slip is a character that's wrong, missing, or swapped with the next. This goes by bytes, so one
// in another alphabet may count as more than one.
fn are_within_slips(a: [u8], b: [u8], slips: Int) -> Bool {
  decreases slips

  var same = 0
  while same < min(a.size, b.size) and a[same] == b[same] { same += 1 }
  (x, y) = (a[same..], b[same..])
  if x.is_empty() or y.is_empty() { return x.size + y.size <= slips }
  if slips <= 0 { return false }

  is_swap = x.get(1) == y[0] and y.get(1) == x[0]

  // allow(deep-input): each call uses up a slip, and there are at most two.
  are_within_slips(x[1..], y[1..], slips - 1)
    or are_within_slips(x[1..], y, slips - 1)
    or are_within_slips(x, y[1..], slips - 1)
    or (is_swap and are_within_slips(x[2..], y[2..], slips - 1))
}
