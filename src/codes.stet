// The code on an award letter, which is all that a grantee needs to open their report.
import codec
import sha256

// This leaves out I, L, O and U, which are easily misread.
const alphabet = "0123456789ABCDEFGHJKMNPQRSTVWXYZ"

// Returns a code such as "7KQM-2X9D-HT4B-C8WN". That's 80 random bits, which are too many to guess.
pub fn random() -> Text {
  var code = ""
  for position, byte in Random.bytes(16) {
    if position > 0 and position % 4 == 0 { code.push('-') }
    code.push_char(Char(alphabet[Int(byte) % 32]))
  }

  code
}

// What a code is looked up by. It forgives case, spacing, and a letter that's typed for a digit.
pub fn fingerprint(typed: Str) -> Text {
  digits = typed.upper_ascii().replace("O", "0").replace("I", "1").replace("L", "1")
  codec.hex(sha256.sha256(digits.bytes.filter(byte => byte is '0'..='9' | 'A'..='Z')))
}

expect fingerprint(" 7kqm 2x9d–ht4b-olwn\n") == fingerprint("7KQM-2X9D-HT4B-01WN")
expect fingerprint("7KQM-2X9D-HT4B-01WM") != fingerprint("7KQM-2X9D-HT4B-01WN")
