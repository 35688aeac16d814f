part of transcript

proof fn splits_back(tokens: [Text]) {
  require every item in tokens { not item.has('-') }
  claim if not tokens.is_empty() {
    tokens.join("-").parts('-').size == tokens.size
      and every at, item in tokens { tokens.join("-").parts('-')[at] == item }
  }

  last = tokens.last() else return
  before = tokens[..tokens.size - 1]
  splits_back(before)
  parts_join(before.join("-"), '-', last)
}

proof fn tokens_differ(a: Ending, b: Ending) {
  claim if token_of(a) == token_of(b) { a == b }
}

// Two conversations that are read from the same parts have the same replies, for as long as both
// last.
proof fn readings_agree(a: Conversation, b: Conversation, parts: [[u8]], count: Int) {
  require a.encounter == b.encounter and is_read_from(a, parts) and is_read_from(b, parts)
  require 0 <= count <= min(a.couplets.size, b.couplets.size)
  claim a.couplets[..count] == b.couplets[..count]

  if count == 0 { return }
  readings_agree(a, b, parts, count - 1)
  tokens_differ(a.couplets[count - 1].plea, b.couplets[count - 1].plea)
}

proof fn only_reading(talk: Conversation, replayed: Conversation, text: [u8]) {
  require spells(text, talk.couplets.map(couplet => couplet.plea))
  require replayed.encounter == talk.encounter
  require is_read_from(replayed, text.parts('-')) and is_stuck(replayed, text.parts('-'))
  claim replayed == talk

  readings_agree(talk, replayed, text.parts('-'), replayed.couplets.size)

  // The replay can't have stopped short, since the next plea was allowed the first time round.
  if talk.couplets.get(replayed.couplets.size) is some(next) { prove replayed.allows(next.plea) }
}

proof fn reading_one_more(talk: Conversation, plea: Ending, replayed: Conversation, text: [u8]) {
  require spells(text, talk.couplets.map(couplet => couplet.plea) + [plea])
  require replayed.encounter == talk.encounter
  require is_read_from(replayed, text.parts('-')) and is_stuck(replayed, text.parts('-'))
  claim if talk.allows(plea) {
    replayed.couplets.last() is some(last)
      and last.plea == plea
      and replayed.couplets == talk.couplets + [last]
  } else {
    replayed.couplets == talk.couplets
  }

  readings_agree(talk, replayed, text.parts('-'), min(talk.couplets.size, replayed.couplets.size))
  if talk.couplets.get(replayed.couplets.size) is some(next) { prove replayed.allows(next.plea) }
  if replayed.couplets.get(talk.couplets.size) is some(next) { tokens_differ(next.plea, plea) }
}
