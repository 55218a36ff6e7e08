// Telling from what two grantees typed whether they mean one receipt.
//
// Lines with the same `key` are one receipt, and nobody can overrule that, so the key only ignores
// differences that can't matter. Anything less certain is a `Likeness`, which a reviewer rules on.
import codec
import sha256
import text_search
import unicode
import ../share/expense { Expense }
import ./receipt_date { ReceiptDate }

// A supplier and a receipt number, without case, accents, spaces or punctuation. That would make
// 1/12/27 and 11/2/27 the same, so it also has the date that the number reads as.
pub data Wording { supplier: Text, number: Text, date: ReceiptDate? }

const filler_words: [Str] = [
  "the", "and", "inc", "incorporated", "llc", "ltd", "limited", "co", "company", "corp",
]

pub fn Wording.of(expense: Expense) -> Wording {
  Wording {
    supplier: plain_name(expense.supplier),
    number: plain_number(expense.receipt_number),
    date: receipt_date.read(expense.receipt_number),
  }
}

pub fn plain_name(supplier: Str) -> Text {
  joined(words_in(supplier).filter(word => not filler_words.has(word)), supplier)
}

// "Co-op" and "Coop" have different plain names, since only one has the word "co". This drops such
// a word's letters wherever they are, so spacing can't change it.
pub fn squeezed_name(supplier: Str) -> Text {
  letters = joined(words_in(supplier), supplier)
  var rest = copy letters

  // The longest go first, or "company" would leave "mpany".
  for word in filler_words.sorted_by(word => -word.size) { rest = rest.replace(word, "") }
  if rest.is_empty() { letters } else { rest }
}

pub fn plain_number(number: Str) -> Text { joined(words_in(number), number) }

// The size keeps the last two parts apart, whatever they hold, and the hash keeps the key short.
pub fn Wording.key(self) -> Text {
  day = if @date is some(date) { date.in_figures() } else { "undated" }
  codec.hex(sha256.sha256("{day}:{@supplier.size}:{@supplier}:{@number}"))
}

// What `key` was before it had the date. Only upgrade.stet needs it.
pub fn Wording.old_key(self) -> Text {
  codec.hex(sha256.sha256("{@supplier.size}:{@supplier}:{@number}"))
}

fn words_in(text: Str) -> List<Text> {
  // A dot doesn't end a word, so that "L.L.C." is one.
  plain = text_search.fold(unicode.nfkc(text)).replace(".", "")
  unicode
    .split_where(plain, c => c == '_' or not unicode.is_word_char(c))
    .filter(word => not word.is_empty())
    .map(word => Text(word))
}

// A name such as "The Company" has no words left, and mustn't match every other such name.
fn joined(words: [Text], fallback: Str) -> Text {
  if words.is_empty() { unicode.lower(unicode.trim(fallback)) } else { words.join("") }
}
