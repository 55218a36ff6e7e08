// What an award letter says.
import time
import ./money { Amount }

// A form shows the message that follows each `where`.
pub type GranteeName = Text
  where not it.is_blank() and it.char_count() <= 100, "Enter a name of up to 100 characters."

pub type Purpose = Text
  where not it.is_blank() and it.char_count() <= 200, "Say what it's for, in up to 200 characters."

pub data Terms { grantee: GranteeName, purpose: Purpose, award: Amount, report_due: time.Date }
