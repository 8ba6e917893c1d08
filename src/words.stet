// Splits text into words and punctuation. The table's names and the author's prose both go through
// this, so that they match whatever their case, spacing and hyphens.
import unicode

// A word, a number or a punctuation mark, and its byte offsets. `text` is in lower case.
pub data Word { start: Size, end: Size, text: Text, is_capitalized: Bool = false }

pub fn Word.is_number(self) -> Bool {
  @text.bytes.any(byte => byte.is_digit())
    and @text.bytes.all(byte => byte.is_digit() or byte is '.' | ',')
}

pub fn Word.is_whole_number(self) -> Bool { @text.bytes.all(byte => byte.is_digit()) }

pub fn Word.is_punctuation(self) -> Bool { not @text.chars.any(is_word_char) }

// Returns the words between two offsets.
pub fn split(text: Str, from: Size, to: Size) -> List<Word> {
  require from <= to <= text.size

  var words = List<Word>(), start = from
  while start < to {
    rest = text[start..to]
    size = word_size(rest)
    if size > 0 {
      add_word(edit words, rest[..size], start)
      start += size
      continue
    }

    (mark, mark_size) = rest.decode_char(0) else panic("there's text left")
    joins_words =
      mark is '-' | '‐' | '‑' and words.last()?.end == start and word_size(rest[mark_size..]) > 0
    if not joins_words and not is_decoration(mark) {
      words.push(Word { start, end: start + mark_size, text: rest[..mark_size] })
    }

    start += mark_size
  }

  words
}

pub fn of(text: Str) -> List<Text> { split(text, 0, text.size).map(word => word.text) }

// Two names are the same if their keys are.
pub fn key(name: Str) -> Text { of(name).join(" ") }

pub fn begins_any(part: Str, candidates: [Text]) -> Bool {
  candidates.any(word => word.starts_with(part))
}

fn is_word_char(char: Char) -> Bool {
  if Int(char) < 128 { return char is 'a'..='z' | 'A'..='Z' | '0'..='9' | '+' }
  if unicode.is_default_ignorable(char) { return false }
  unicode.is_letter(char) or unicode.is_digit(char) or unicode.char_width(char) == 0
}

// Spaces, invisible marks, quotes and Markdown's emphasis make no difference to a claim.
fn is_decoration(char: Char) -> Bool {
  char.is_space()
    or unicode.is_default_ignorable(char)
    or char is '*' | '_' | '"' | '\'' | '‘' | '’' | '“' | '”' | '\u{a0}' | '\u{202f}'
}

// Returns the size of the word that `text` starts with. "9.4", "1,200" and "didn't" are one each.
fn word_size(text: Str) -> Size {
  var size: Size = 0, previous = ' '
  while text.decode_char(size) is some((char, char_size)) {
    next = text.decode_char(size + char_size)?.0 else ' '
    is_inner = match char {
      '.' | ',' => previous.is_digit() and next.is_digit()
      '\'' | '’' => size > 0 and is_word_char(next)
      else => false
    }

    if not is_inner and not is_word_char(char) { break }
    size += char_size
    previous = char
  }

  size
}

// "Brio's" is read as "brio", and "didn't" as "did not".
fn add_word(edit words: List<Word>, written: Str, start: Size) {
  end = start + written.size
  is_capitalized = written.decode_char(0) is some((first, _)) and unicode.is_upper(first)
  text = if written.is_ascii() {
    written.lower_ascii()
  } else {
    unicode.nfc(unicode.lower(written)).replace("’", "'")
  }

  if text.strip_suffix("n't") is some(verb) {
    words.push(Word { start, end, text: verb, is_capitalized })
    words.push(Word { start, end, text: "not" })
  } else {
    words.push(Word { start, end, text: text.trim_suffix("'s"), is_capitalized })
  }
}
