// What people write, and who wrote it when.
import json { Json }
import unicode

pub type Name = Text
  where it.char_count() <= 100 and has_words(it), "must have 1 to 100 characters, and not be blank"

pub type Note = Text
  where it.char_count() <= 2_000 and has_words(it),
    "must have 1 to 2,000 characters, and not be blank"

fn has_words(text: Str) -> Bool { not unicode.trim(text).is_empty() }

// Unlike a Note's own test, this can't be passed by characters that show as nothing.
pub fn has_letters(text: Str) -> Bool {
  text.char_list().any(c => unicode.is_letter(c) and not unicode.is_default_ignorable(c))
}

// `member` is the id of an account, and `name` is that account's name.
pub data Signature is Json { member: Text, name: Text, at: Moment }

expect Note.of("ຖ້ຳສັກສິດ") is not none
expect Note.of(" \n\u{a0}") is none
