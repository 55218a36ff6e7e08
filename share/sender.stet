// Who sent a report, so that the desk can tell them when it has a question.

pub type SenderName = Text
  where not it.is_blank() and it.char_count() <= 100, "Enter your name, in up to 100 characters."

pub type Contact = Text
  where not it.is_blank() and it.char_count() <= 200, "Enter an email address or a phone number."

pub data Sender { name: SenderName, contact: Contact }
