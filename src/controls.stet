// Finds where "the control" and "the controls" stand for varieties. Beside a name, as in "the
// control Brio" and "Brio, the control,", they're only a title.
import ./sentences { Token }

// `controls` has their rows. Words that fit none of them are like a name that has left the table.
pub fn resolve(text: Str, take tokens: List<Token>, controls: [Size]) -> List<Token> {
  for at in reverse 1..tokens.size {
    if tokens[at].term is not :noun | :unknown or not tokens[at - 1].is_word(text, "the") {
      continue
    }

    word = tokens[at].key(text)
    if word is not "control" | "controls" { continue }

    // "The control of weeds" is no variety, and the number of "the control 10.1" may be one.
    if past_nouns(tokens[at + 1..]).first()?.term is some(:of | :number) { continue }

    is_known = controls.size == 1 or (word == "controls" and controls.size > 1)
    rows: List<Size> = if is_known { controls } else { [] }

    tokens.remove_range(at + 1, at + 1 + repeat_size(tokens[at + 1..], rows))
    if is_title(tokens[..at - 1], past_nouns(tokens[at + 1..]), is_known) {
      tokens[at].term = :noun
    } else {
      tokens[at].term = if is_known { :rows(rows) } else { :unknown }
      tokens[at].may_be_name = not is_known
    }
  }

  tokens
}

// Returns how many tokens only say which variety the control is, as "(Brio)" and ", Brio." do.
fn repeat_size(ahead: [Token], rows: [Size]) -> Size {
  match ahead.first_items(4).map(token => token.term) {
    [:open, :rows(named), :close, ..] if named == rows => 3
    [:joiner(:comma), :rows(named)]
        | [:joiner(:comma), :rows(named), :joiner(:comma), :by | :joiner(_)] if named == rows => 2
    else => 0
  }
}

// Skips the "variety" of "the control variety".
fn past_nouns(ahead: [Token]) -> [Token] {
  ahead[ahead.find_where(token => token.term is not :noun) else ahead.size..]
}

fn is_title(before: [Token], ahead: [Token], is_known: Bool) -> Bool {
  if ahead.first() is some(next) and is_variety(next) { return true }
  if ahead is [mark, name, ..] and sets_off(mark) and is_variety(name) {
    if ends_phrase(ahead[2..]) and not goes_on_with_name(ahead[2..]) { return true }
  }

  // As in "Brio, the control," and "Brio was the control". If there's no control to put in a list,
  // the rest of that list puts the claim in doubt.
  end = before.find_last_where(token => token.term is not :filler | :negation) else return false
  before[..end + 1].last_items(2) is [named, opener]
    and is_variety(named)
    and (sets_off(opener) or opener.term is :verb)
    and ends_phrase(ahead)
    and not (is_known and goes_on_with_name(ahead))
}

fn is_variety(token: Token) -> Bool { token.is_name() or token.term is :ambiguous }

fn sets_off(token: Token) -> Bool { token.term is :joiner(:comma) | :open }

fn ends_phrase(ahead: [Token]) -> Bool {
  ahead.first()?.term is none
    | some(:joiner(_) | :alternative | :open | :close | :preposition | :by)
}

// As in "and Cora", ", or Cora" and ", Cora".
fn goes_on_with_name(ahead: [Token]) -> Bool {
  next = ahead.find_where(
    token => token.term is not :joiner(:comma | :addition) | :alternative | :filler
  )
  next is some(at) and at > 0 and is_variety(ahead[at])
}
