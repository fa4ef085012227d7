// Helpers for the tests whose elements are characters.

import fugue { Sequence, Update }

pub type Direction = forwards | backwards

// Inserts a word at a position, one letter at a time.
pub fn type_word(
  edit text: Sequence<Char>,
  position: Int,
  word: Str,
  direction: Direction = :forwards,
) {
  letters = word.char_list()
  match direction {
    :forwards => for offset, letter in letters { text.insert(position + offset, letter) }
    :backwards => for letter in reverse letters { text.insert(position, letter) }
  }
}

// Types a word, and returns an update with just that.
pub fn type_and_send(edit text: Sequence<Char>, position: Int, word: Str) -> Update<Char> {
  before = text.version()
  type_word(edit text, position, word)
  text.update_since(before)
}

pub fn shows(text: Sequence<Char>, letters: Str, waiting: Int = 0) -> Bool {
  text.list() == letters.char_list() and text.waiting_count() == waiting
}
