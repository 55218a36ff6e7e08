// What a grantee says about one expense, and the words that pass between them and the desk.
import ./money { Amount }

pub type Supplier = Text
  where not it.is_blank() and it.char_count() <= 80, "Name the supplier, in up to 80 characters."

pub type ReceiptNumber = Text
  where not it.is_blank() and it.char_count() <= 40,
    "Enter the receipt's number, or else its date, in up to 40 characters."

pub type Description = Text where it.char_count() <= 200, "Keep this to 200 characters."

pub data Expense {
  supplier: Supplier,
  receipt_number: ReceiptNumber,
  description: Description = "",
  cost: Amount,
  claimed: Amount,  // the part that this grant paid
} where claimed <= cost, "The part that this grant paid can't be more than the full cost."

// A question, an answer or a note.
pub type Words = Text
  where not it.is_blank() and it.char_count() <= 1_000,
    "Write something, in up to 1,000 characters."

pub type Reason = Text where it.char_count() <= 1_000, "Keep this to 1,000 characters."
