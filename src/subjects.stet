// Follows the subject through a sentence. Its topic is the varieties that it was last about, or
// none if that isn't clear.
import ./clauses { Clause, Focus, groups }
import ./remarks
import ./rivals
import ./surroundings

// Returns whom a clause is about if it doesn't say.
pub fn inherited(focus: Focus, topic: List<Size>?) -> List<Size>? {
  (text, parts, at) = (focus.text, focus.parts, focus.at)
  if at == 0 { return none }
  (previous, clause) = (parts[at - 1], parts[at])
  is_contested = topic is some(subjects) and rivals.may_be_meant(focus, subjects)
  kept = if is_contested { none } else { topic }

  // The part whose verb the clause shares, if it has none.
  shared =
    parts[..at].find_last_where(part => part.has_verb and part.tokens[0].term is not :unknown)
  if clause.describes_previous() {
    // In "Brio was, like Cora, not the tallest", that verb is still waiting for it.
    is_awaited = not clause.has_verb
      and shared is some(owner)
      and parts[owner].is_fragment()
      and not parts[owner].last_token().is_name()
    return match previous.last_token().term {
      :rows(_) if is_awaited => none
      :rows(names) if names.size == 1 and clause.tokens[0].term is not :preposition => names
      :rows(_) | :number | :figure | :measure(_)
        if groups(previous.tokens).all(names => names == topic) => kept
      else => none
    }
  }

  // In "was not taller and later than Brio", the denial may cover both.
  is_denied = parts[shared else 0..at].any(part => part.is_negated())
  if is_denied and clause.joiner is :addition and not clause.has_verb { return none }
  if clause.lacks_subject(text) { kept } else { none }
}

// Returns the topic after a clause. `implied` is what `inherited` gave for that clause.
pub fn next_topic(focus: Focus, topic: List<Size>?, implied: List<Size>?) -> List<Size>? {
  (text, parts, at) = (focus.text, focus.parts, focus.at)
  clause = parts[at]
  if leading_names(text, clause) is some(names) {
    // In "Avalon did, and Cora did, outyield Brio", both are still waiting for the comparison.
    is_shared = at > 0
      and topic is not none
      and clause.has_verb
      and clause.is_fragment()
      and parts[at - 1].is_fragment()
      and parts[at - 1].tokens[0].is_name()
    return if not is_shared and surroundings.stray_lead(focus) is none { names } else { none }
  }

  // A remark straight after a name, as in "Avalon, a newcomer, …", doesn't change the subject.
  if at > 0
      and clause.joiner is :comma
      and parts[at - 1].tokens is [name]
      and name.term is :rows(_) {
    is_harmless = clause.compares() or remarks.only_describes(text, name, clause)
    return if is_harmless { topic } else { none }
  }

  if implied == topic { topic } else { none }
}

// Returns the varieties that are the subject of the clause. In "Avalon's parent", none is.
fn leading_names(text: Str, clause: Clause) -> List<Size>? {
  tokens = clause.tokens
  first = try tokens.find_where(
    token => token.term is not :filler | :noun | :preposition | :measure(_) | :of
  )
  :rows(names) = tokens[first].term else return none
  next = first
    + 1
    + (tokens[first + 1..].find_where(token => token.term is not :filler) else return names)
  if tokens[next].term is :measure(_) or clauses.is_verb(text, tokens, next) { names } else { none }
}
