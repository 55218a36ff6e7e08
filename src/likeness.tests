import time
import ../share/money { Amount, Money }
import ./line { Addition, expense_of }
import ./receipt_date

fn line_of(grant_id: Int, supplier: Str, number: Str, cost: Amount) -> Line {
  Line { grant_id, number: 1, expense: expense_of(supplier, number, cost, 1) }
}

// Compares another grant's line with Hale & Sons Printing's receipt 2041, for $100, both ways
// round.
fn likeness_of(supplier: Str, number: Str, cost: Amount) -> Likeness? {
  (first, second) =
    (line_of(1, "Hale & Sons Printing", "2041", 100), line_of(2, supplier, number, cost))
  expect between(first, second) == between(second, first)
  between(first, second)
}

test "a similar supplier with the same number is alike, whatever the cost" {
  supplier = each("Hale Printers", "Hael & Sons Printing", "J. Hale & Sons Printing", "Hale")
  expect likeness_of(supplier, each("2041", "INV-002041", "No. 2O4l"), each(100, 75))
    == :same_number
}

// Some of these are dropped when they stand alone.
type Piece = co | op | the | inc | ltd | company | pet | b | q | market
type Gap = nothing | space | hyphen | dot | comma

table Gap.text(self) -> Str {
  :nothing => ""
  :space   => " "
  :hyphen  => "-"
  :dot     => "."
  :comma   => ", "
}

test "a name is alike however it's spaced and punctuated" (
  first: Piece,
  rest: [(Piece, Gap, Gap); 4],
) {
  var (one, other) = (Text(first.name), Text(first.name))
  for (piece, gap, other_gap) in rest {
    one.add(gap.text() + piece.name)
    other.add(other_gap.text() + piece.name)
    expect between(line_of(1, one, "7", 100), line_of(2, other, "7", 75)) == :same_number
  }
}

test "a name of three letters or more is alike with another word after it" {
  (name, word) = (each("CVS", "UPS", "Hale", "Co-op Hall"), each("Pharmacy", "Store 12"))
  expect between(line_of(1, name, "7", 100), line_of(2, "{name} {word}", "7", 75)) == :same_number
}

test "short names aren't all alike" {
  (name, other) = each(("CVS", "UPS"), ("The Hall", "The Hub"), ("A", "Art shop"), ("Co", "Ltd"))
  expect between(line_of(1, name, "7", 100), line_of(2, other, "7", 100)) is none
}

// Every way to write up to `size` of these characters.
fn strings_of(characters: [Text], size: Int) -> List<Text> {
  var all = List<Text>(), longest: List<Text> = [""]
  for _ in 0..size {
    longest = longest.flat_map(start => characters.map(next => start + next))
    all.extend(longest)
  }

  all
}

test "names that begin alike let a slip or a date be noticed, whatever their lengths" {
  (number, other_number, kind): (Str, Str, Likeness) =
    each(("558213", "558123", :slip_in_number), ("Mar 9, 2027", "3/9/2027", :same_date))
  names = strings_of(["b", "d"], 5)
  for one in names {
    for other in names {
      shared = min(4, min(one.size, other.size))
      are_alike = one == other or (shared >= 3 and one[..shared] == other[..shared])
      (first, second) = (line_of(1, one, number, 300), line_of(2, other, other_number, 300))
      expect (one, other, between(first, second))
        == (one, other, if are_alike { some(kind) } else { none })
    }
  }
}

test "in another alphabet, names that share their first letter begin alike, but aren't similar" {
  (name, other) = ("北京书店", "北海渔村")
  expect between(line_of(1, name, "558213", 300), line_of(2, other, "558123", 300))
    == :slip_in_number
  expect between(line_of(1, name, "558213", 300), line_of(2, other, "558213", 120)) is none

  // This is one number, and a short one, so it isn't looked at again as a date.
  expect between(line_of(1, name, "3/9", 300), line_of(2, other, "3/9", 300)) is none
}

test "a slip in the number is alike if the cost is the same" {
  number = each("2014", "2941", "241", "20411", "2041A")
  expect likeness_of("Hale Printers", number, 100) == :slip_in_number
  expect likeness_of("Hale Printers", number, 100.01) is none
}

test "the same number and cost are alike under any name, unless the number is short" {
  expect likeness_of("The print shop on Mill St", "2041", 100) == :other_name
  expect likeness_of("The print shop on Mill St", "2041", 99) is none
  expect between(line_of(1, "Hall", "12", 50), line_of(2, "Pianist", "12", 50)) is none
}

const figures: List<Text> = ["0", "2", "4"]

// All that one slip can make of a number. A different last figure is the next invoice.
fn slips_of(number: Str) -> Set<Text> {
  var slips = figures.map(figure => "{number}{figure}")
  for i in 0..number.size {
    (before, after) = (number[..i], number[i + 1..])
    slips.push("{before}{after}")
    slips.extend(figures.map(figure => "{before}{figure}{number[i..]}"))
    if after.is_empty() { break }
    slips.extend(figures.map(figure => "{before}{figure}{after}"))
    slips.push("{before}{after[..1]}{number[i..i + 1]}{after[1..]}")
  }

  Set.of(slips)
}

fn without_zeros(number: Str) -> Text { "{number.to_int() else panic("that's a number")}" }

test "numbers of three figures or more are compared, whichever figures and whatever the prefix" {
  (prefix, other_prefix) = each(("", ""), ("INV-", "INV-"), ("No. ", "#"))
  numbers = strings_of(figures, 4).filter(number => number.to_int() != 0)
  for one in numbers {
    (slips, bare_slips) = (slips_of(one), slips_of(without_zeros(one)))
    hale = line_of(1, "Hale", prefix + one, 300)
    for other in numbers {
      (is_same, are_long) = (one.to_int() == other.to_int(), min(one.size, other.size) >= 3)
      is_slip = are_long and (slips.has(other) or bare_slips.has(without_zeros(other)))
      expected: [Likeness?] = if is_same {
        [:same_number, if are_long { :other_name } else { none }]
      } else {
        [if is_slip { :slip_in_number } else { none }, none]
      }

      found =
        ["Hale", "Bus"].map(name => between(hale, line_of(2, name, other_prefix + other, 300)))
      expect (one, other, found[..]) == (one, other, expected)
    }
  }
}

type Pennies = Int where 1 <= it <= 2000

test "every kind of slip needs a full cost of $10, and no other likeness does" (drawn: Pennies) {
  (supplier, number, other_number, kind): (Str, Str, Str, Likeness) = each(
    ("Metro", "10412", "10142", :slip_in_number),
    ("Metro", "0042", "0024", :slip_in_number),
    ("Metro", "1/12/2027", "11/2/2027", :slip_in_number),
    ("Metro", "Jan 5, 2027", "Oct 5, 2027", :slip_in_number),
    ("Metro", "10412", "T-10412", :same_number),
    ("Metro", "Mar 9, 2027", "3/9/2027", :same_date),
    ("Bus", "10412", "10412", :other_name),
  )

  for pennies in [drawn, 999, 1000] {
    cost = Money.units(pennies)
    first = Line { grant_id: 1, number: 1, expense: expense_of("Metro", number, cost, 0.01) }
    second = Line {
      grant_id: 2,
      number: 1,
      expense: expense_of(supplier, other_number, cost, cost),
    }

    is_spared = kind is :slip_in_number and pennies < 1000
    expect between(first, second) == if is_spared { none } else { some(kind) }
  }
}

test "a regular bill isn't mistaken for one receipt" {
  expect likeness_of("Hale & Sons Printing", each("2042", "2188"), 100) is none
  expect between(line_of(1, "Hall", "2027-01-05", 50), line_of(1, "Hall", "2027-02-05", 50)) is none
}

test "a slip is alike unless both lines were sent together, even if they were sent at one moment" {
  sendings: [Addition?] = [
    none,
    Addition { invitation: 1, at: Moment.epoch() },
    Addition { invitation: 2, at: Moment.epoch() },
  ]
  (one, other, other_grant) = (each(0..3), each(0..3), each(1, 2))
  first = Line { ..line_of(1, "Hale", "2041", 100), added: sendings[one] }
  second = Line { ..line_of(other_grant, "Hale", "2014", 100), added: sendings[other] }
  were_sent_together = other_grant == 1 and one == other
  expect between(first, second) == if were_sent_together { none } else { some(:slip_in_number) }
}

type DayOfYear = Int where 0 <= it < 365

const months: [Str] = [
  "January", "February", "March", "April", "May", "June", "July", "August", "September", "October",
  "November", "December",
]

fn date_of(day_of_year: DayOfYear) -> time.Date {
  time.Date.of(2027, 1, 1)?.plus_days(day_of_year) else panic("that's a date")
}

// The ways that people write a day in 2027. The first six name its month.
fn spellings_of(day_of_year: DayOfYear) -> List<Text> {
  date = date_of(day_of_year)
  (month, day, name) = (Int(date.month), Int(date.day), months[date.month - 1])
  [
    "{name} {day}, 2027",
    "{name.first_bytes(3)}. {day} '27",
    "{day} {name.upper_ascii()} 2027",
    "{day}th of {name}",
    "{name.first_bytes(4)} {day}",
    "{day.zero_pad(2)}{name.first_bytes(3)}27",
    "{date}",
    "{month}/{day}/2027",
    "{month.zero_pad(2)}-{day.zero_pad(2)}-27",
    "{month}/{day}",
    if day > 12 { "{day}.{month}.2027" } else { "{month}.{day}.2027" },
  ]
}

test "one day is alike however it's written, in one report or two" (day: DayOfYear, is_own: Bool) {
  spellings = spellings_of(day)
  for one in spellings {
    for other in spellings {
      second = line_of(if is_own { 1 } else { 2 }, "Hall hire", other, 50)
      expect between(line_of(1, "Hall", one, 50), second) is not none
    }
  }
}

test "in one report, days in two months aren't alike" (day: DayOfYear, other: DayOfYear) {
  (first, second) = (spellings_of(day), spellings_of(other))
  if first[0].first_bytes(3) == second[0].first_bytes(3) { return }
  for i in 0..6 {
    expect between(line_of(1, "Hall", first[i], 50), line_of(1, "Hall", second[i], 50)) is none
  }
}

test "in two reports, days that name their months are never alike if both parts differ" (
  day: DayOfYear,
  other: DayOfYear,
) {
  if date_of(day).month == date_of(other).month or date_of(day).day == date_of(other).day { return }
  for one in spellings_of(day)[..6] {
    for two in spellings_of(other)[..6] {
      found = between(line_of(1, "Hall", one, 50), line_of(2, "Hall", two, 50))
      expect (one, two, found) == (one, two, none)
    }
  }
}

test "in two reports, a wrong month's name or one wrong figure of the day is a slip" (
  day: DayOfYear,
) {
  date = date_of(day)
  hall = line_of(1, "Hall", spellings_of(day)[0], 50)
  for other in 0..365 {
    if other == day { continue }
    that = date_of(other)
    is_figure = that.month == date.month and that.day % 10 == date.day % 10
    if that.day == date.day or is_figure {
      expect between(hall, line_of(2, "Hall", spellings_of(other)[0], 50)) == :slip_in_number
    }
  }
}

fn key_of(number: Str) -> Text { wording.Wording.of(expense_of("Hall", number, 1, 1)).key() }

test "no two days of a year are one receipt, however they're written" {
  var days = Map<Text, Int>()
  for day in 0..365 {
    for spelling in spellings_of(day) {
      expect (spelling, days.get_or_insert(key_of(spelling), day)) == (spelling, day)
    }
  }
}

// Few enough figures that many of their groupings are dates.
type Figure = Int where 0 <= it <= 3

test "numbers that differ only in their gaps are one, alike or a slip apart, by the days they give" (
  first: Figure,
  rest: [(Figure, Gap, Gap); 5],
) {
  var (one, other) = ("{first}", "{first}")
  for (figure, gap, other_gap) in rest {
    one.add("{gap.text()}{figure}")
    other.add("{other_gap.text()}{figure}")
    (day, other_day) = (receipt_date.read(one), receipt_date.read(other))
    expect (key_of(one) == key_of(other)) == (day == other_day)
    if day == other_day { continue }

    hall = line_of(1, "Hall", one, 50)
    others = [
      line_of(1, "Hall", other, 50),
      line_of(2, "Hall", other, 50),
      line_of(2, "Hall", other, 60),
    ]
    found = others.map(line => between(hall, line))
    if day is none or other_day is none {
      expect found.all(likeness => likeness == :same_number)
    } else {
      expect found == [none, some(:slip_in_number), none]
    }
  }
}

test "a leading zero doesn't bring two dates within a slip" {
  (one, other) = each(("01/5", "02/5"), ("01/5/27", "10/15/27"))
  expect between(line_of(1, "Hall", one, 50), line_of(2, "Hall", other, 50)) is none
}

test "a date is only alike for the same year and cost, but a month may be a slip" {
  hall = line_of(1, "Hall", "Jan 4, 2027", 50)
  expect between(hall, line_of(2, "Hall", "1/4/2026", 50)) is none
  expect between(hall, line_of(2, "Hall", "1/4/2027", 60)) is none
  expect between(hall, line_of(2, "Hall", "Jun 4, 2027", 50)) is not none
}

test "any two lines can be compared, and the order doesn't matter" (first: Line, second: Line) {
  expect between(first, second) == between(second, first)
}

test "each kind of slip counts once" {
  slipped: Str =
    each("printers", "prlnters", "priters", "prinnters", "rpinters", "printesr", "printer")
  expect are_within_slips("printers".bytes, slipped.bytes, 1)
  expect are_within_slips("printers".bytes, slipped.bytes, 0) == (slipped == "printers")
}

test "slips add up" {
  slipped: Str = each("rpintesr", "rinter", "printersss")
  expect not are_within_slips("printers".bytes, slipped.bytes, 1)
  expect are_within_slips("printers".bytes, slipped.bytes, 2)
}
