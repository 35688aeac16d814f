// The gifts that a player has been given, each with the latest poem that got it.
import json { Json }

import ./officials { Official }
import ./poem { Line }
import ./saved_twice { Collection }
import ./sounds { Gift }

pub data Keepsake { gift: Gift, lines: List<Line> }

pub type Anthology { keepsakes: List<Keepsake> = [], flip: Bool = false }
  // Nothing that's done to an anthology takes a gift away.
  claim every method {
    every gift: Gift {
      if (old self).has(gift) { @has(gift) }
    }
  }

pub Keepsake is Json
pub Anthology is Json

pub fn Anthology.new() -> Anthology { Anthology {} }

// Every save has its list. Text that lacks one is damaged, though it would decode as an empty
// anthology.
pub fn Anthology.from_saved(text: Str) -> Anthology? {
  if json.try_decode<Listed>(text) is none { return none }
  json.try_decode<Anthology>(text)
}

data Listed { keepsakes: List<Keepsake> }

Listed is Json

pub fn Anthology.has(self, gift: Gift) -> Bool { @keepsakes.any(kept => kept.gift == gift) }

pub fn Anthology.add(edit self, keepsake: Keepsake) {
  // One gift is gained, and none is lost.
  claim every gift: Gift { @has(gift) == (gift == keepsake.gift or old @has(gift)) }

  // That gift gets the new poem, and every other keeps the one that it had.
  claim @poem_for(keepsake.gift) == keepsake.lines
  claim every gift: Gift {
    if gift != keepsake.gift { @poem_for(gift) == old @poem_for(gift) }
  }

  @keepsakes.retain(kept => kept.gift != keepsake.gift)
  @keepsakes.push(keepsake)
}

pub Anthology is Collection {
  fn is_empty(self) -> Bool { @keepsakes.is_empty() }

  fn updated_by(self, newer: Anthology) -> Anthology {
    // It has the gifts of both, and the newer poem for a gift that's in each.
    claim every gift: Gift { result.has(gift) == (@has(gift) or newer.has(gift)) }
    claim every gift: Gift {
      result.poem_for(gift) == if newer.has(gift) { newer.poem_for(gift) } else { @poem_for(gift) }
    }

    others = @keepsakes.filter(kept => not newer.has(kept.gift))
    Anthology { ..self, keepsakes: newer.keepsakes + others }
  }

  fn take_in(edit self, whole: Anthology) {
    // However far behind it was, it has every poem of the whole, and keeps any other that it had.
    claim every gift: Gift {
      @poem_for(gift) == if whole.has(gift) { whole.poem_for(gift) } else { old @poem_for(gift) }
    }

    self = Anthology { ..@updated_by(whole), flip: not @flip }
  }
}

pub fn Anthology.poem_for(self, gift: Gift) -> List<Line>? {
  claim (result is not none) == @has(gift)

  @keepsakes.first_where(kept => kept.gift == gift)?.lines
}

pub fn Anthology.count(self) -> Int { Gift.all.count(gift => @has(gift)) }

pub fn Anthology.has_cornered(self, official: Official) -> Bool {
  official.gifts().any(gift => gift.is_prize and @has(gift))
}

pub fn Anthology.next_official(self) -> Official? {
  Official.all.first_where(official => not @has_cornered(official))
}
