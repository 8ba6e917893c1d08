// Reads numbers as margins are written, such as "about 0.4 t/ha (5%)" and "7 and 13 cm".
import ./sentences { Token }
import ./words

// `start` and `end` are the offsets of the digits or the link. `hedge` is none if there's no word.
pub data Quantity { start: Size, end: Size, unit: Text, hedge: Hedge? }
pub type Hedge = about | at_least

// A quantity, and any second one in brackets after it. `from` and `to` are positions of tokens. A
// range isn't clear, and nor is a number with a sign, or a percent that shares its brackets.
pub data Item {
  from: Size,
  to: Size,
  quantities: List<Quantity>,
  is_clear: Bool = true,
  follows_and: Bool = false,
}

// Returns the items that start at a token, which commas and "and" part.
pub fn list_at(text: Str, tokens: [Token], from: Size) -> List<Item> {
  var items = List<Item>(), at = from, follows_and = false
  while item_at(text, tokens, at) is some(item) {
    items.push(Item { ..item, follows_and })
    at = past_separator(tokens, item.to) else break
    follows_and = tokens[at - 1].term is :joiner(:addition)
  }

  items
}

// Returns the position after the comma, the "and" or both that start at a token.
fn past_separator(tokens: [Token], from: Size) -> Size? {
  var at = from
  if tokens.get(at)?.term is some(:joiner(:comma)) { at += 1 }
  if tokens.get(at)?.term is some(:joiner(:addition)) { at += 1 }
  if at > from { at } else { none }
}

fn item_at(text: Str, tokens: [Token], from: Size) -> Item? {
  (first, end) = try quantity_at(text, tokens, from)
  var item = Item { from, to: end, quantities: [first], is_clear: not has_sign(text, first) }
  while tokens.get(item.to) is some(next) {
    if next.term is :open {
      last = item.quantities[item.quantities.size - 1]
      if bracketed_at(text, tokens, item.to) is some((second, after))
          and (second.unit == "%" or is_percent(text, tokens, last, after)) {
        item.quantities.push(second)
        item.to = after
        if has_sign(text, second) { item.is_clear = false }
        continue
      }

      if opens_with_percent(text, tokens[item.to + 1..]) { item.is_clear = false }
      break
    }

    // A hyphen has no token, so "1-2" is two numbers side by side.
    is_range_mark = next.term is :to or next.written(text) is "-" | "–" | "—"
    (_, range_end) = quantity_at(text, tokens, item.to + Int(is_range_mark)) else break
    item.to = range_end
    item.is_clear = false
  }

  item
}

// The reader otherwise passes over these, as it does the "plots" of "(20 plots)".
const everyday_units: List<Str> = ["week", "weeks", "month", "months"]

// Returns a quantity that has a unit and brackets to itself, and the position after them.
fn bracketed_at(text: Str, tokens: [Token], from: Size) -> (Quantity, Size)? {
  if tokens.get(from)?.term is not some(:open) { return none }
  var (quantity, close) = try quantity_at(text, tokens, from + 1)
  if quantity.unit.is_empty() {
    quantity.unit = try everyday_units.first_where(unit => is_plain_word(text, tokens, close, unit))
    close += 1
  }

  if tokens.get(close)?.term is some(:close) { (quantity, close + 1) } else { none }
}

// One with no unit takes the next one's, as in "5 (0.4 t/ha) and 6%". Any list goes on at `rest`.
fn is_percent(text: Str, tokens: [Token], quantity: Quantity, rest: Size) -> Bool {
  var unit = copy quantity.unit, at = rest
  while unit.is_empty() {
    start = past_separator(tokens, at) else return false
    (next, end) = quantity_at(text, tokens, start) else return false
    (unit, at) = (next.unit, bracketed_at(text, tokens, end)?.1 else end)
  }

  unit == "%"
}

// This looks at the text, since the hyphen of "(-5%)" has no token.
fn has_sign(text: Str, quantity: Quantity) -> Bool {
  before = text[..quantity.start]
  before.ends_with("-") or before.ends_with("–") or before.trim_end().ends_with(">")
}

// "12.4% vs. 11.2%" gives two results, and not a margin.
fn opens_with_percent(text: Str, ahead: [Token]) -> Bool {
  var has_percent = false
  for token in ahead {
    word = token.spelling(text)
    if word is "v" | "vs" | "vs." | "against" { return false }
    if token.term is not :number | :figure | :joiner(_) | :to | :filler | :preposition { break }
    has_percent = has_percent or word == "%"
  }

  has_percent
}

// Returns a quantity, and the position of the token after it.
fn quantity_at(text: Str, tokens: [Token], from: Size) -> (Quantity, Size)? {
  var hedge: Hedge? = none, at = from
  if is_plain_word(text, tokens, from, "about") {
    (hedge, at) = (:about, from + 1)
  } else if is_plain_word(text, tokens, from, "at")
      and is_plain_word(text, tokens, from + 1, "least") {
    (hedge, at) = (:at_least, from + 2)
  }

  number = try tokens.get(at)
  if not is_numeral(text, number) { return none }
  end = unit_end(text, tokens, at + 1)
  unit = words.key(text[number.end..tokens[end - 1].end])
  (Quantity { start: number.start, end: number.end, unit, hedge }, end)
}

// A whole number with no unit is unknown, since it may be a name. A unit counts as a number.
fn is_numeral(text: Str, token: Token) -> Bool {
  token.term is :figure
    or (token.term is :number | :unknown
      and text[token.start].is_digit()
      and token.written(text).bytes.all(byte => byte.is_digit() or byte is '.' | ','))
}

fn unit_end(text: Str, tokens: [Token], from: Size) -> Size {
  var at = from + Int(is_plain_word(text, tokens, from, "percentage"))
  if is_plain_word(text, tokens, at, "point") or is_plain_word(text, tokens, at, "points") {
    return at + 1
  }

  at = from
  while tokens.get(at) is some(token) and token.term is :number and not is_numeral(text, token) {
    at += 1
  }

  // With nothing after it that it could introduce, "in" is inches.
  is_inches = is_plain_word(text, tokens, at, "in")
    and tokens.get(at + 1)?.term is none | some(:cue(_) | :joiner(_) | :than | :by | :open | :close)
  at + Int(is_inches)
}

// Whether there's a token at `at`, and it's this word. A variety called Point or About isn't.
pub fn is_plain_word(text: Str, tokens: [Token], at: Int, word: Str) -> Bool {
  tokens.get(at) is some(token)
    and token.term is not :cue(_) | :rows(_)
    and token.is_word(text, word)
}

// Returns each item's quantities. In "at least 0.4 and 0.6 t/ha", both have the hedge and the unit.
pub fn spelled_out(items: [Item]) -> List<List<Quantity>> {
  var all = items.map(item => item.quantities), hedge: Hedge? = none
  for edit quantities in all {
    for edit quantity in quantities {
      hedge = quantity.hedge else hedge
      quantity.hedge = hedge
    }
  }

  for at in reverse 1..all.size {
    if all[at - 1][0].unit.is_empty() { all[at - 1][0].unit = copy all[at][0].unit }
  }

  all
}
