// Reads numbers as margins are written, such as "about 0.4 t/ha (5%)" and "7 and 13 cm".
import ./sentences { Token }
import ./words

// `start` and `end` are the offsets of the digits or the link. `hedge` is none if there's no word.
pub data Quantity { start: Size, end: Size, unit: Text, hedge: Hedge? }
pub type Hedge = about | at_least

// A quantity, and any percent in brackets after it. `from` and `to` are positions of tokens. A
// range isn't clear, and nor is a number with a sign, or a percent that shares its brackets.
pub data Item {
  from: Size,
  to: Size,
  quantities: List<Quantity>,
  is_clear: Bool = true,
  follows_and: Bool = false,
}

// Returns the items that start at a token, which commas and "and" part.
pub fn list_at(text: Str, tokens: [Token], from: Size) -> List<Item> {
  var items = List<Item>(), at = from, follows_and = false
  while item_at(text, tokens, at) is some(item) {
    at = item.to
    items.push(Item { ..item, follows_and })
    has_comma = tokens.get(at)?.term is some(:joiner(:comma))
    if has_comma { at += 1 }
    follows_and = tokens.get(at)?.term is some(:joiner(:addition))
    if follows_and { at += 1 } else if not has_comma { break }
  }

  items
}

fn item_at(text: Str, tokens: [Token], from: Size) -> Item? {
  (first, end) = try quantity_at(text, tokens, from)
  var item = Item { from, to: end, quantities: [first], is_clear: not has_sign(text, first) }
  while tokens.get(item.to) is some(next) {
    if next.term is :open {
      if quantity_at(text, tokens, item.to + 1) is some((percent, close))
          and percent.unit == "%"
          and tokens.get(close)?.term is some(:close) {
        item.quantities.push(percent)
        item.to = close + 1
        if has_sign(text, percent) { item.is_clear = false }
        continue
      }

      if opens_with_percent(text, tokens[item.to + 1..]) { item.is_clear = false }
      break
    }

    // A hyphen has no token, so "1-2" is two numbers side by side.
    is_link = next.term is :to or text[next.start..next.end] is "-" | "–" | "—"
    (_, range_end) = quantity_at(text, tokens, item.to + Int(is_link)) else break
    item.to = range_end
    item.is_clear = false
  }

  item
}

// This looks at the text, since the hyphen of "(-5%)" has no token.
fn has_sign(text: Str, quantity: Quantity) -> Bool {
  before = text[..quantity.start]
  before.ends_with("-") or before.ends_with("–") or before.trim_end().ends_with(">")
}

// "12.4% vs. 11.2%" gives two results, and not a margin.
fn opens_with_percent(text: Str, ahead: [Token]) -> Bool {
  var has_percent = false
  for token in ahead {
    word = token.spelling(text)
    if word is "v" | "vs" | "vs." | "against" { return false }
    if token.term is not :number | :figure | :joiner(_) | :to | :filler | :preposition { break }
    has_percent = has_percent or word == "%"
  }

  has_percent
}

// Returns a quantity, and the position of the token after it.
fn quantity_at(text: Str, tokens: [Token], from: Size) -> (Quantity, Size)? {
  var hedge: Hedge? = none, at = from
  if is_word(text, tokens, from, "about") {
    (hedge, at) = (:about, from + 1)
  } else if is_word(text, tokens, from, "at") and is_word(text, tokens, from + 1, "least") {
    (hedge, at) = (:at_least, from + 2)
  }

  number = try tokens.get(at)
  if not is_numeral(text, number) { return none }
  end = unit_end(text, tokens, at + 1)
  unit = words.key(text[number.end..tokens[end - 1].end])
  (Quantity { start: number.start, end: number.end, unit, hedge }, end)
}

// A whole number with no unit is unknown, since it may be a name. A unit counts as a number.
fn is_numeral(text: Str, token: Token) -> Bool {
  token.term is :figure
    or (token.term is :number | :unknown
      and text[token.start].is_digit()
      and text.bytes[token.start..token.end].all(byte => byte.is_digit() or byte is '.' | ','))
}

fn unit_end(text: Str, tokens: [Token], from: Size) -> Size {
  var at = from + Int(is_word(text, tokens, from, "percentage"))
  if is_word(text, tokens, at, "point") or is_word(text, tokens, at, "points") { return at + 1 }
  at = from
  while tokens.get(at) is some(token) and token.term is :number and not is_numeral(text, token) {
    at += 1
  }

  // With nothing after it that it could introduce, "in" is inches.
  is_inches = is_word(text, tokens, at, "in")
    and tokens.get(at + 1)?.term is none | some(:cue(_) | :joiner(_) | :than | :by | :open | :close)
  at + Int(is_inches)
}

pub fn is_word(text: Str, tokens: [Token], at: Int, word: Str) -> Bool {
  tokens.get(at) is some(token)
    and token.term is not :cue(_) | :rows(_)
    and text[token.start..token.end].equals_no_case_ascii(word)
}

// Returns each item's quantities. In "at least 0.4 and 0.6 t/ha", both have the hedge and the unit.
pub fn spelled_out(items: [Item]) -> List<List<Quantity>> {
  var all = items.map(item => item.quantities), hedge: Hedge? = none
  for edit quantities in all {
    for edit quantity in quantities {
      hedge = quantity.hedge else hedge
      quantity.hedge = hedge
    }
  }

  for at in reverse 1..all.size {
    if all[at - 1][0].unit.is_empty() { all[at - 1][0].unit = copy all[at][0].unit }
  }

  all
}
