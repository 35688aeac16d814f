// The officials whose doors have the "Bribed" seal.
import json { Json }

import ./conversation { Conversation, no_prize_without_the_bribe }
import ./officials { Official }
import ./saved_twice { Collection }

// The list has no default, so that a save which lacks it counts as damaged.
pub type Seals { bribed: List<Official>, flip: Bool = false }
  // Nothing that's done to a player's seals takes one away.
  claim every method {
    every official: Official {
      if (old self).has(official) { @has(official) }
    }
  }

pub Seals is Json

pub fn Seals.new() -> Seals { Seals { bribed: [] } }

pub fn Seals.has(self, official: Official) -> Bool { @bribed.has(official) }

pub fn Seals.add(edit self, sealed: Official) {
  claim every official: Official { @has(official) == (old @has(official) or official == sealed) }

  @bribed = Official.all.filter(official => @has(official) or official == sealed)
}

pub Seals is Collection {
  fn is_empty(self) -> Bool { @bribed.is_empty() }

  fn updated_by(self, newer: Seals) -> Seals {
    claim every official: Official {
      result.has(official) == (@has(official) or newer.has(official))
    }

    Seals { ..self, bribed: Official.all.filter(official => @has(official) or newer.has(official)) }
  }

  fn take_in(edit self, whole: Seals) {
    claim every official: Official {
      @has(official) == (old @has(official) or whole.has(official))
    }

    self = Seals { ..@updated_by(whole), flip: not @flip }
  }
}

pub fn is_earned_by(talk: Conversation) -> Bool {
  // The seal never lies.
  claim if result { talk.has_bribed() }

  proof no_prize_without_the_bribe(talk)
  talk.encounter.board.takes_bribe and talk.outcome() is some(outcome) and outcome.is_win()
}
