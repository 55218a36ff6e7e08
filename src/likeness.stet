// Spotting two lines that may be one receipt, though they aren't worded alike. It's only a guess,
// so it raises a question for a reviewer and decides nothing.
import spelling
import ./line { Line }
import ./wording { Wording }

pub type Likeness =
  | same_number     // from much the same supplier
  | slip_in_number  // with the same cost, from much the same supplier
  | other_name      // for the same number and cost

// Alike lines always share their cost or their `bare_number`, so only those need comparing.
pub fn between(first: Line, second: Line) -> Likeness? {
  (a, b) = (Wording.of(first.expense), Wording.of(second.expense))
  (a_number, b_number) = (bare_number(a), bare_number(b))
  is_same_cost = first.expense.cost == second.expense.cost

  if not are_similar_names(a.supplier, b.supplier) {
    // Many suppliers have a receipt no. 12 for $50.
    is_telling = is_same_cost and a_number == b_number and a_number.size >= 3
    return if is_telling { :other_name } else { none }
  }

  if a_number == b_number { return :same_number }

  // Within one report, equal costs from one supplier are a regular bill such as rent.
  is_slip = is_same_cost and first.grant_id != second.grant_id and is_one_slip(a_number, b_number)
  if is_slip { :slip_in_number } else { none }
}

// Drops a prefix such as "INV-00", and reads a letter that looks like a digit as that digit.
pub fn bare_number(wording: Wording) -> Text {
  start = wording.number.bytes.find_where(byte => byte is '1'..='9') else return wording.number
  wording.number[start..].replace("o", "0").replace("i", "1").replace("l", "1")
}

const least_stem = 4

fn are_similar_names(a: Str, b: Str) -> Bool {
  if min(a.size, b.size) < least_stem { return a == b }
  a.bytes[..least_stem] == b.bytes[..least_stem]
    or a.contains(b)
    or b.contains(a)
    or spelling.distance(a, b, if min(a.size, b.size) >= 8 { 2 } else { 1 }) is not none
}

// A character that's wrong, missing or swapped with the next. If only the last differs, it's more
// likely to be the supplier's next invoice.
fn is_one_slip(a: Str, b: Str) -> Bool {
  if min(a.size, b.size) < 3 { return false }
  is_next_invoice = a.bytes[..a.size - 1] == b.bytes[..b.size - 1]
  not is_next_invoice and spelling.distance(a, b, 1) is not none
}
