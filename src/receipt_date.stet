// Reading a receipt's number as a date, which is what the form asks for if it has no number.
import text_search
import unicode

// `year` is its last two digits, if it was given.
pub data ReceiptDate { year: Int?, month: Int, day: Int, names_month: Bool }

const months: [Str] = [
  "january", "february", "march", "april", "may", "june", "july", "august", "september", "october",
  "november", "december",
]

const ignored_words: [Str] = ["st", "nd", "rd", "th", "of"]

// In figures the month is taken to come before the day, unless it's over 12.
pub fn read(typed: Str) -> ReceiptDate? {
  // Other proofs go by this in place of the body, which is too much for those that refile lines.
  claim if result is some(date) { 1 <= date.month <= 12 and 1 <= date.day <= 31 }

  parts = parts_of(typed).filter(part => not ignored_words.has(part))
  words = parts.filter(part => part.parse_digits(10) is none)
  var numbers = parts.filter_map(part => part.parse_digits(10))
  var year: Int? = none
  if parts.size == 3 and numbers.size >= 2 {
    year = numbers.remove(if numbers[0] > 31 { 0 } else { numbers.size - 1 }) % 100
  }

  (month, day) = match (words[..], numbers[..]) {
    ([word], [day]) => (try month_named(word), day)
    ([], [first, second]) => if first > 12 { (second, first) } else { (first, second) }
    else => return none
  }

  if not (1 <= month <= 12 and 1 <= day <= 31) { return none }
  ReceiptDate { year, month, day, names_month: not words.is_empty() }
}

pub fn ReceiptDate.may_be(self, other: ReceiptDate) -> Bool {
  (@month, @day) == (other.month, other.day)
    and (@year is none or other.year is none or @year == other.year)
}

pub fn ReceiptDate.in_figures(self) -> Text {
  if @year is some(year) { "{@month}/{@day}/{year}" } else { "{@month}/{@day}" }
}

fn month_named(word: Str) -> Int? {
  if word.size < 3 { return none }
  (try months.find_where(month => month.starts_with(word))) + 1
}

// The runs of digits and of letters, so "04Mar27" has three.
fn parts_of(typed: Str) -> List<Text> {
  var spaced = "", was_digit = false
  for c in text_search.fold(unicode.nfkc(typed)).chars {
    if c.is_digit() != was_digit { spaced.push(' ') }
    spaced.push_char(if unicode.is_word_char(c) { c } else { ' ' })
    was_digit = c.is_digit()
  }

  spaced.words().list().map(word => Text(word))
}

expect read("4th of Sept. '27") == ReceiptDate { year: 27, month: 9, day: 4, names_month: true }
expect read(each("2041", "INV-3-4", "13/13/27", "March", "March 2027", "1-2-3-4", "")) is none
