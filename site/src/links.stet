// Reads which puzzle a meeting's link names, and whether any of the link couldn't be read.
import router

import ./conversation { Conversation }
import ./officials { Kind, Official }
import ./puzzle { Puzzle, Shuffle }
import ./script { Edition }
import ./transcript

// The deal and the edition are kept as text, so that a move can drop one that can't be read.
pub data Link { official: Official, kind: Kind, deal: Text?, edition: Text? }

pub fn Link.deal_number(self) -> Int? { @deal?.to_int() }

pub fn Link.named_edition(self) -> Edition? { Edition.from_name(@edition else "") }

// A link that names no edition is dealt from the first, as it was before there were others.
pub fn Link.puzzle(self) -> Puzzle {
  edition = @named_edition() else :first
  shuffle = @deal_number().map(number => Shuffle { number, edition })
  Puzzle { official: @official, kind: @kind, shuffle }
}

// Whether the link gets the notice, given its words and the conversation that they replayed as.
pub fn Link.is_garbled(self, said: Str, talk: Conversation) -> Bool {
  // A screen's parameter is none if it's empty too, so only the query tells whether there is one.
  (router.query("deal") is not none and @deal_number() is none)
    or (router.query("edition") is not none and @named_edition() is none)
    or transcript.leaves_out(talk, said)
}
