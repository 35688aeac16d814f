// The officials whose doors have the "Bribed" seal.
import json { Json }

import ./conversation { Conversation, no_prize_without_the_bribe }
import ./officials { Official }

// The list has no default, so that a save which lacks it counts as damaged.
pub type Seals {
  bribed: List<Official>,
  // A slot won't save what it already remembers, even over a damaged copy. So each save flips this.
  flip: Bool = false,
}
  // Nothing that's done to a player's seals takes one away.
  claim every method {
    every official: Official {
      if (old self).has(official) { @has(official) }
    }
  }

pub Seals is Json

pub fn Seals.new() -> Seals { Seals { bribed: [] } }

pub fn Seals.has(self, official: Official) -> Bool { @bribed.has(official) }

pub fn Seals.list(self) -> List<Official> {
  claim every official: Official { result.has(official) == @has(official) }

  Official.all.filter(official => @has(official))
}

pub fn Seals.add(edit self, officials: [Official]) {
  claim every official: Official {
    @has(official) == (old @has(official) or officials.has(official))
  }

  @bribed = Official.all.filter(official => @has(official) or officials.has(official))
  @flip = not @flip
}

pub fn is_earned_by(talk: Conversation) -> Bool {
  // The seal never lies.
  claim if result { talk.has_bribed() }

  proof no_prize_without_the_bribe(talk)
  talk.encounter.board.takes_bribe and talk.outcome() is some(outcome) and outcome.is_win()
}
