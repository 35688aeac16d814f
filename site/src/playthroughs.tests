// Ways to play a conversation out by the real rules, with no page.
import ./conversation { Conversation }
import ./encounter { Encounter }

// No conversation has more than six breaths, so this many choices always finish one.
pub type Choices = [u8; 6]

// `turns` has the conversation as it stood before each word was said.
pub data Playthrough { turns: List<Conversation>, end: Conversation }

// Says whichever open word each choice picks, until the conversation is over.
pub fn play_through(encounter: Encounter, choices: Choices) -> Playthrough {
  var talk = Conversation(encounter), turns = List<Conversation>()
  for choice in choices {
    if talk.outcome() is not none { break }
    turns.push(talk)
    open = talk.open_pleas()
    expect talk.speak(open[Int(choice) % open.size])
  }

  Playthrough { turns, end: talk }
}

// Speaks every conversation in which nothing is bought.
pub fn expect_no_honest_win(talk: Conversation) {
  expect talk.outcome()?.is_win() != true
  for plea in talk.encounter.board.pleas {
    var next = copy talk
    if next.speak(plea) { expect_no_honest_win(next) }
  }
}
