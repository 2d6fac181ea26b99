// How the parser reads one name minus another, such as `a - a`.
part of syntax

spec fn unblanked(text: [u8]) -> [u8] {
  opaque

  claim result.size == 0 or result[0] is not ' ' | '\t'
  claim if text.size == 0 or text[0] is not ' ' | '\t' { result == text }

  text.trim_start_chars(blanks)
}

spec fn first_word(text: [u8]) -> [u8] {
  opaque

  claim result.size <= unblanked(text).size and result == unblanked(text)[..result.size]

  next = unblanked(text)
  next[..next.find_where(byte => not continues_word(byte)) else next.size]
}

spec fn after_word(text: [u8]) -> [u8] { unblanked(unblanked(text)[first_word(text).size..]) }

// Whether a text begins with a name, and then either ends or has a minus sign.
spec fn is_term(text: [u8]) -> Bool {
  (word, rest) = (first_word(text), after_word(text))
  word.size > 0 and starts_word(word[0]) and (rest.size == 0 or rest[0] == '-')
}

spec fn is_difference(text: [u8]) -> Bool {
  rest = after_word(text)
  is_term(text) and rest.size > 0 and is_term(rest[1..]) and after_word(rest[1..]).size == 0
}

spec fn reads_name(text: [u8], earlier: [Step], rest: [u8], steps: [Step]) -> Bool {
  rest == after_word(text)
    and steps.size == earlier.size + 1
    and identical(steps[..earlier.size], earlier)
    and steps[earlier.size].is_name(first_word(text))
}

spec fn second_word(text: [u8]) -> [u8] {
  rest = after_word(text)
  if rest.size > 0 { first_word(rest[1..]) } else { [] }
}

spec fn reads_difference(steps: [Step], text: [u8]) -> Bool {
  subtracts(steps, first_word(text), second_word(text))
}

proof fn words_of_difference(word: [u8]) {
  require is_word(word)

  spec text = word + " - " + word
  claim is_difference(text) and first_word(text) == word and second_word(text) == word

  prove first_word(text) == word
  prove after_word(text) == "- " + word
}

spec fn is_word_end(text: [u8], size: Int) -> Bool {
  0 <= size <= text.size
    and (every byte in text[..size] { continues_word(byte) })
    and (size == text.size or text[size] is ' ' | '\t' | '-')
}
