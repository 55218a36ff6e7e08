// Spotting two lines that may be one receipt, though they aren't worded alike. It's only a guess,
// so it raises a question for a reviewer and decides nothing.
import ../share/expense { Expense }
import ../share/money { Money }
import ./line { Line }
import ./receipt_date { ReceiptDate }
import ./wording

pub type Likeness =
  | same_number     // from much the same supplier
  | slip_in_number  // with the same cost, from a supplier whose name begins the same
  | same_date       // in place of a number, with the cost and supplier as for a slip
  | other_name      // for the same number and cost

// All that a line is compared by. Normalizing text is the slow part, so a line that's compared with
// many others is sketched once.
pub type Sketch {
  sending: (Int, Int?),  // its grant, and the invitation that it was sent under
  supplier: Text,
  squeezed_supplier: Text,
  number: Text,
  padded_number: Text,  // with its leading zeros
  whole_number: Text,   // with its prefix
  date: ReceiptDate?,
  cost_and_stem: (Int, Text),
}

pub fn Sketch.of(line: Line) -> Sketch {
  number = bare_number(line.expense)
  whole_number = wording.plain_number(line.expense.receipt_number)
  Sketch {
    sending: (line.grant_id, line.added?.invitation),
    supplier: wording.plain_name(line.expense.supplier),
    squeezed_supplier: wording.squeezed_name(line.expense.supplier),
    number,
    padded_number: leading_zeros(whole_number) + number,
    whole_number,
    date: receipt_date.read(line.expense.receipt_number),
    cost_and_stem: cost_and_stem(line.expense),
  }
}

// Alike lines always share their `bare_number` or their `cost_and_stem`, so the store indexes those
// and compares no others.
pub fn between(first: Line, second: Line) -> Likeness? {
  claim if result is not none { are_indexed_together(first, second) }

  between_sketches(Sketch.of(first), Sketch.of(second))
}

pub fn between_sketches(a: Sketch, b: Sketch) -> Likeness? {
  if a.number == b.number and not give_other_days(a, b) {
    if a.squeezed_supplier == b.squeezed_supplier or are_similar_names(a.supplier, b.supplier) {
      return :same_number
    }

    // Many suppliers have a receipt no. 12 for $50.
    has_same_cost = a.cost_and_stem.0 == b.cost_and_stem.0
    return if has_same_cost and are_long(a.padded_number, b.padded_number) {
      :other_name
    } else {
      none
    }
  }

  if a.cost_and_stem != b.cost_and_stem or not begin_alike(a.supplier, b.supplier) { return none }
  if a.date is some(date) and b.date is some(other) and date.may_be(other) { return :same_date }

  // Among lines that were sent together, equal costs from one supplier are a regular bill such as
  // rent. Later on, a grantee may forget what they've listed, and type it again.
  if a.sending == b.sending or a.cost_and_stem.0 < least_cost_for_slips.units { return none }
  if are_one_slip_apart(a, b) { :slip_in_number } else { none }
}

// Cheap things such as fares are bought by the hundred, with numbers that run in sequence.
const least_cost_for_slips: Money = 10

fn are_one_slip_apart(a: Sketch, b: Sketch) -> Bool {
  if a.date is some(date) and b.date is some(other) {
    // A bare number has lost its month's name, so another name is a slip by itself.
    if name_other_months(date, other) and date.day != other.day { return false }

    // A date's leading zero is only one way of writing it.
    return a.number == b.number
      or (are_long(a.number, b.number) and is_one_slip(a.number, b.number))
  }

  // 002041 is a slip from 2014 only without its zeros, and 042 from 1042 only with them.
  are_long(a.padded_number, b.padded_number)
    and (is_one_slip(a.number, b.number) or is_one_slip(a.padded_number, b.padded_number))
}

// "Jan 1" and "Feb 1" have one bare number, and so do 1/12 and 11/2, since it drops the very thing
// that tells them apart.
fn give_other_days(a: Sketch, b: Sketch) -> Bool {
  (some(date), some(other)) = (a.date, b.date) else return false
  if a.whole_number == b.whole_number { return date != other }
  name_other_months(date, other)
}

fn name_other_months(date: ReceiptDate, other: ReceiptDate) -> Bool {
  date.names_month and other.names_month and date.month != other.month
}

pub spec fn are_indexed_together(first: Line, second: Line) -> Bool {
  bare_number(first.expense) == bare_number(second.expense)
    or cost_and_stem(first.expense) == cost_and_stem(second.expense)
}

// The cost in pennies, and the part of the supplier's name that all who `begin_alike` share.
pub fn cost_and_stem(expense: Expense) -> (Int, Text) {
  (expense.cost.units, wording.plain_name(expense.supplier).first_bytes(least_stem))
}

// Drops a prefix such as "INV-00", and reads a letter that looks like a digit as that digit.
pub fn bare_number(expense: Expense) -> Text {
  number = wording.plain_number(expense.receipt_number)
  start = number.bytes.find_where(byte => byte is '1'..='9') else return number
  number[start..].replace("o", "0").replace("i", "1").replace("l", "1")
}

// The zeros that `bare_number` drops from the end of a prefix.
fn leading_zeros(number: Str) -> Text {
  end = number.bytes.find_where(byte => byte is '1'..='9') else return ""
  var start = end
  while start > 0 and number[start - 1] == '0' { start -= 1 }
  number[start..end]
}

// Shorter numbers are too often alike by chance.
fn are_long(a: Str, b: Str) -> Bool { min(a.size, b.size) >= 3 }

const least_stem = 3
const full_stem = 4

// Ace begins like Ace Taxi and like Ace Hardware, though those two don't begin alike.
fn begin_alike(a: Str, b: Str) -> Bool {
  size = if min(a.size, b.size) == least_stem { least_stem } else { full_stem }
  a.first_bytes(size) == b.first_bytes(size)
}

fn are_similar_names(a: Str, b: Str) -> Bool {
  if min(a.size, b.size) < least_stem { return a == b }
  if min(a.size, b.size) < full_stem { return a.starts_with(b) or b.starts_with(a) }
  a.bytes[..full_stem] == b.bytes[..full_stem]
    or a.contains(b)
    or b.contains(a)
    or are_within_slips(a.bytes, b.bytes, if min(a.size, b.size) >= 8 { 2 } else { 1 })
}

// If only the last character differs, it's more likely to be the supplier's next invoice.
fn is_one_slip(a: Str, b: Str) -> Bool {
  is_next_invoice = a.bytes[..a.size - 1] == b.bytes[..b.size - 1]
  not is_next_invoice and are_within_slips(a.bytes, b.bytes, 1)
}

// A slip is a character that's wrong, missing, or swapped with the next. This goes by bytes, so one
// in another alphabet may count as more than one.
fn are_within_slips(a: [u8], b: [u8], slips: Int) -> Bool {
  decreases slips

  var same = 0
  while same < min(a.size, b.size) and a[same] == b[same] { same += 1 }
  (x, y) = (a[same..], b[same..])
  if x.is_empty() or y.is_empty() { return x.size + y.size <= slips }
  if slips <= 0 { return false }

  is_swap = x.get(1) == y[0] and y.get(1) == x[0]

  // allow(deep-input): each call uses up a slip, and there are at most two.
  are_within_slips(x[1..], y[1..], slips - 1)
    or are_within_slips(x[1..], y, slips - 1)
    or are_within_slips(x, y[1..], slips - 1)
    or (is_swap and are_within_slips(x[2..], y[2..], slips - 1))
}
