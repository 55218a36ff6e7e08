// Sums of money, which are exact to the penny.

pub type Money = Decimal(2)

// An award, a cost or a claim. The upper limit keeps every total far from overflowing.
pub type Amount = Money
  where 0 < it < 1_000_000_000, "Enter an amount from $0.01 to $999,999,999.99."

// Writes a sum as in "$1,250.00". The server's refusals and the page both use this.
pub fn dollars(sum: Money) -> Text {
  pennies = sum.units.abs()
  sign = if sum < 0 { "−" } else { "" }
  "{sign}${(pennies / 100).with_commas()}.{(pennies % 100).zero_pad(2)}"
}

expect dollars(1250) == "$1,250.00"
expect dollars(0.05) == "$0.05"
expect dollars(-12.30) == "−$12.30"
