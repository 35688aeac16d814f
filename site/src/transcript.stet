// A conversation as short text, such as "tea.ee-knee.ee", which the page keeps in its address.
// Officials always answer in the same way, so the visitor's endings are all that's needed.
import ./conversation { Conversation }
import ./encounter { Encounter }
import ./sounds { Ending }

part proofs/transcript

fn write(pleas: [Ending]) -> Text {
  claim spells(result, pleas)

  tokens = pleas.map(token)
  proof splits_back(tokens)
  tokens.join("-")
}

// Anyone can edit an address, so this stops at the first thing that couldn't have been said.
pub fn replay(encounter: Encounter, text: Str) -> Conversation {
  spec parts = text.parts('-')
  claim terminates
  claim never panics except ["deep recursion"]
  claim result.encounter == encounter
  claim is_read_from(result, parts)
  claim is_stuck(result, parts)

  var talk = Conversation(encounter)
  for part in text.split('-') {
    invariant talk.encounter == encounter and is_read_from(talk, parts)
    invariant _rest.remaining() == parts[talk.couplets.size..]

    plea = talk.open_pleas().first_where(open => token(open) == part) else break
    if not talk.speak(plea) { break }
  }

  talk
}

// A reload or a link gives back the very conversation that was written, replies and all.
pub proof fn reads_back(talk: Conversation) {
  claim replay(talk.encounter, write(talk.pleas())) == talk

  text = write(talk.pleas())
  only_reading(talk, replay(talk.encounter, text), text)
}

// Whether the text has more words than the conversation that was replayed from it.
pub fn leaves_out(talk: Conversation, text: Str) -> Bool {
  not text.is_empty() and text.split('-').list().size > talk.couplets.size
}

// Nothing is reported as left out just when the text is the poem's words, all of them and in order.
pub proof fn misses_nothing(encounter: Encounter, text: Str) {
  spec talk = replay(encounter, text)
  claim leaves_out(talk, text) == not spells(text, talk.pleas())
}

// How the page speaks. Replaying this adds one couplet, or nothing if the plea can't be said.
pub fn after_speaking(talk: Conversation, plea: Ending) -> Text {
  spec couplets = replay(talk.encounter, result).couplets
  claim if talk.allows(plea) {
    couplets.last() is some(last) and last.plea == plea and couplets == talk.couplets + [last]
  } else {
    couplets == talk.couplets
  }

  claim not leaves_out(replay(talk.encounter, result), result)

  if talk.outcome() is not none or not talk.open_pleas().has(plea) {
    proof reads_back(talk)
    return write(talk.pleas())
  }

  text = write(talk.pleas() + [plea])
  proof reading_one_more(talk, plea, replay(talk.encounter, text), text)
  text
}

// How the page goes back. Replaying this restores the conversation from before the last couplet.
pub fn after_taking_back(talk: Conversation) -> Text {
  claim replay(talk.encounter, result).couplets == talk.couplets[..max(talk.couplets.size - 1, 0)]
  claim not leaves_out(replay(talk.encounter, result), result)

  var earlier = copy talk
  earlier.take_back()
  proof reads_back(earlier)
  write(earlier.pleas())
}

fn token(plea: Ending) -> Text {
  claim result == token_of(plea)

  "{plea.word}.{plea.sound.name}"
}

spec fn token_of(plea: Ending) -> [u8] { plea.word.bytes + ['.'] + plea.sound.name.bytes }

spec fn spells(text: [u8], pleas: [Ending]) -> Bool {
  if pleas.is_empty() { return text.is_empty() }
  text.parts('-').size == pleas.size
    and every at, plea in pleas { text.parts('-')[at] == token_of(plea) }
}

// The visitor has said the first of these parts, in order, and nothing else.
spec fn is_read_from(talk: Conversation, parts: [[u8]]) -> Bool {
  talk.couplets.size <= parts.size
    and every at, couplet in talk.couplets { parts[at] == token_of(couplet.plea) }
}

// There's no next part that the visitor could say.
spec fn is_stuck(talk: Conversation, parts: [[u8]]) -> Bool {
  next = parts.get(talk.couplets.size) else return true
  every plea: Ending { token_of(plea) != next or not talk.allows(plea) }
}
