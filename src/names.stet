// A machine's or a snapshot's name, or a hold's reason. It ends up in a mail, or in a list that a
// script reads line by line, so it has no control characters.
pub type Name = Text
  where 1 <= it.size <= 255 and not it.char_list().any(char => char.is_unsafe_to_print()),
    "must be 1 to 255 bytes of printable text"
