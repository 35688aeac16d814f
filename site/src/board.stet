// Which words each side may say, and how a couplet changes that.
import ./sounds { Ending, Sound }

// The endings that each side has a line for. A word that's in both lists goes to whoever says it
// first.
pub data Board {
  pleas: List<Ending>,
  evasions: List<Ending>,
  // Some officials won't hear the same sound in two couplets running.
  bars_repeats: Bool = false,
}

// All that the rest of a conversation depends on, apart from its breath.
pub data Position { spent: List<Text> = [], barred: Sound? = none }

// The endings that the visitor may open the next couplet with.
pub fn Board.open_pleas(self, position: Position) -> List<Ending> {
  claim every plea: Ending {
    result.has(plea)
      == (@pleas.has(plea) and not position.spent.has(plea.word) and position.barred != plea.sound)
  }

  @pleas.filter(plea => position.barred != plea.sound and not position.spent.has(plea.word))
}

// The ways in which the official can answer a plea without giving anything away.
pub fn Board.safe_replies(self, position: Position, plea: Ending) -> List<Ending> {
  claim every reply: Ending {
    result.has(reply)
      == (@evasions.has(reply)
        and reply.sound == plea.sound
        and reply.word != plea.word
        and not position.spent.has(reply.word))
  }

  @evasions.filter(reply => {
    reply.sound == plea.sound and reply.word != plea.word and not position.spent.has(reply.word)
  })
}

pub fn Board.barred_after(self, plea: Ending) -> Sound? {
  if @bars_repeats { plea.sound } else { none }
}

// The spent words are sorted, so that different orders of play reach equal positions.
pub fn Board.after(self, position: Position, plea: Ending, reply: Ending) -> Position {
  claim every word: Text {
    result.spent.has(word) == (position.spent.has(word) or word == plea.word or word == reply.word)
  }

  Position {
    spent: (position.spent + [plea.word, reply.word]).sorted(),
    barred: @barred_after(plea),
  }
}
