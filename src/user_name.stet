// A person's name, and when two names count as the same.
import unicode

// A form shows the message that follows each `where`.
pub type UserName = Text
  where not it.is_blank() and it.char_count() <= 100, "Enter a name of up to 100 characters."

// Two names have the same key if they differ only in case or in extra spaces.
pub fn name_key(name: Str) -> Text { unicode.name_key(unicode.words(name).join(" ")) }
