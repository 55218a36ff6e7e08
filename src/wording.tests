import ./line { expense_of }

fn key_of(supplier: Str, number: Str) -> Text {
  Wording.of(expense_of(supplier, number, 1, 1)).key()
}

test "case, accents, spacing, punctuation and a company's suffix make no difference" {
  supplier =
    each("HALE AND SONS CAFE", " The Hale & Sons' Café, L.L.C. ", "Hale+Sons Caf\u{200b}e Ltd")
  number = each("hs-2041", "HS 2041", "#HS/20.41", "ＨＳ２０４１")
  expect key_of(supplier, number) == key_of("Hale & Sons Café", "HS-2041")
}

test "another supplier or number is another receipt" {
  expect key_of("Hale", "2041") != key_of("Hale", "2042")
  expect key_of("Hale", "2041") != key_of("Dale", "2041")
  expect key_of("Shop 1", "23") != key_of("Shop 12", "3")
  expect key_of("北京书店", "1") != key_of("上海书店", "1")
  expect key_of("The Company", "1") != key_of("Limited", "1")
  expect key_of("Hale", "?") != key_of("Hale", "-")
}
