// Which words each side may say, and how a couplet changes that.
import ./sounds { Ending, Sound }

// The endings that each side has a line for. A word that's in both lists goes to whoever says it
// first.
pub data Board {
  pleas: List<Ending>,
  evasions: List<Ending>,
  // Some officials won't hear the same sound in two couplets running.
  bars_repeats: Bool = false,
  // In a hard bargain, the visitor may once buy a word that's only the official's, and say it.
  takes_bribe: Bool = false,
}

// All that the rest of a conversation depends on, apart from its breath.
pub data Position { spent: List<Text> = [], barred: Sound? = none, has_bribed: Bool = false }

// Whether saying this would take the bribe.
pub fn Board.sells(self, ending: Ending) -> Bool {
  @takes_bribe and @evasions.has(ending) and not @pleas.has(ending)
}

// Whether the visitor has a line for this, or can buy one.
pub spec fn Board.offers(self, plea: Ending, has_bribed: Bool) -> Bool {
  @pleas.has(plea) or (@sells(plea) and not has_bribed)
}

// The endings that the visitor may open the next couplet with. Any that have to be bought come
// last.
pub fn Board.open_pleas(self, position: Position) -> List<Ending> {
  claim every plea: Ending {
    result.has(plea)
      == (@offers(plea, position.has_bribed)
        and not position.spent.has(plea.word)
        and position.barred != plea.sound)
  }

  var open = @pleas.filter(plea => position.is_free(plea))
  if @takes_bribe and not position.has_bribed {
    open.append(@evasions.filter(plea => position.is_free(plea) and @sells(plea)))
  }

  open
}

fn Position.is_free(self, plea: Ending) -> Bool {
  @barred != plea.sound and not @spent.has(plea.word)
}

// The ways in which the official can answer a plea without giving anything away.
pub fn Board.safe_replies(self, position: Position, plea: Ending) -> List<Ending> {
  claim every reply: Ending {
    result.has(reply)
      == (@evasions.has(reply)
        and reply.sound == plea.sound
        and reply.word != plea.word
        and not position.spent.has(reply.word))
  }

  @evasions.filter(reply => {
    reply.sound == plea.sound and reply.word != plea.word and not position.spent.has(reply.word)
  })
}

pub fn Board.barred_after(self, plea: Ending) -> Sound? {
  if @bars_repeats { plea.sound } else { none }
}

// The spent words are sorted, so that different orders of play reach equal positions.
pub fn Board.after(self, position: Position, plea: Ending, reply: Ending) -> Position {
  claim every word: Text {
    result.spent.has(word) == (position.spent.has(word) or word == plea.word or word == reply.word)
  }

  Position {
    spent: (position.spent + [plea.word, reply.word]).sorted(),
    barred: @barred_after(plea),
    has_bribed: position.has_bribed or @sells(plea),
  }
}
