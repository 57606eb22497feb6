// The text that people may send.

pub type Name = Text
  where not it.is_blank() and it.char_count() <= 200, "must have 1 to 200 characters"

pub type Address = Text
  where not it.is_blank() and it.char_count() <= 300, "must have 1 to 300 characters"
