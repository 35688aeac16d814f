// Deals an official's words afresh, for a rematch or a bargain. Chance only proposes the deals:
// each has to pass `Encounter.on`, which refuses any that can't be won, or that needs no bribe.
import random

import ./conversation { Conversation }
import ./encounter { Encounter }
import ./officials { Kind, Official, least_breath, most_breath }
import ./script { Deal, Edition, Script }

// "Deal new words" picks a number from 1 to this, for either kind. A link may name any other.
pub const highest_number = 99_999

// People have links to numbered deals. A change to any number below, or to the order in which
// chance is drawn on, would open other puzzles for them.

// How words are divided among those who may say them.
data Shares { visitor: Int, shared: Int, official: Int }

// Each word of a rematch goes to a holder by chance, at these odds.
const rematch_odds = Shares { visitor: 3, shared: 3, official: 2 }

// A bargain has exactly this many words in each hand. They're few, since a bribe makes the search
// much longer.
const bargain_hands = Shares { visitor: 3, shared: 3, official: 5 }
const bargain_size = bargain_hands.total()

// A bargain has no more rhymes of its prize than this, which leaves room to guard the other gifts.
const most_prize_rhymes = 8

// These keep the page from stalling while it searches. After its fussy tries, the dealer settles
// for an obvious deal, and after all of them, for the official's first one.
const most_words = 16
const fussy_tries = 30
const most_tries = 500

// A number and an edition always give the same encounter, so it can be reloaded or shared.
pub fn numbered(
  official: Official,
  kind: Kind,
  number: Int,
  edition: Edition = :first,
) -> Encounter {
  claim official.script().fits(result.board) and result.breath <= most_breath
  claim result.board.takes_bribe == kind.takes_bribe
  claim if kind == :bargain { least_breath <= result.breath }
  claim terminates
  claim never panics except ["deep recursion", Official.first_encounter, Official.first_bargain]

  var rng = random.new(number)
  var fallback: Encounter? = none
  for tries in 0..most_tries {
    if tries >= fussy_tries and fallback is not none { break }
    encounter = propose(official.script(), kind, edition, edit rng) else continue
    if not is_obvious(encounter) { return encounter }
    fallback = encounter
  }

  fallback else official.first(kind)
}

fn propose(script: Script, kind: Kind, edition: Edition, edit rng: random.Rng) -> Encounter? {
  claim if result is some(made) {
    script.fits(made.board)
      and made.board.takes_bribe == kind.takes_bribe
      and least_breath <= made.breath <= most_breath
  }

  deal = match kind {
    :plain => shuffled_rematch(script, edition, edit rng)
    :bargain => shuffled_bargain(script, edition, edit rng)
  }

  board = script.board(deal, takes_bribe: kind.takes_bribe)
  is_guarded = script.sounds().all(sound => board.evasions.any(evasion => evasion.sound == sound))
  if not is_guarded { return none }
  encounter = try Encounter.on(board, most_breath)
  if encounter.breath >= least_breath { encounter } else { none }
}

// A later edition makes deals more varied, but no larger. With sixteen of the Gatekeeper's words,
// which have only two sounds, the search is ten times as long as with twelve.
fn shuffled_rematch(script: Script, edition: Edition, edit rng: random.Rng) -> Deal {
  size = min(script.words_in(:first).size, most_words)
  var deal = Deal {}
  for word in rng.sample(script.words_in(edition), size) {
    rematch_odds.hand_out(word, rng.below(rematch_odds.total()), edit deal)
  }

  deal
}

// Most of the words are the rhymes of one prize, or the official would seldom last four breaths.
fn shuffled_bargain(script: Script, edition: Edition, edit rng: random.Rng) -> Deal {
  var stock = script.words_in(edition)
  rng.shuffle(edit stock)
  prize = rng.choice(script.sounds().filter(sound => sound.gift.is_prize))
  rhymes = stock.filter(word => script.endings([word]).any(ending => ending.sound == prize))
  others = stock.filter(word => not rhymes.has(word))
  var words = rhymes[..min(rhymes.size, most_prize_rhymes)] + others
  words.truncate(bargain_size)
  rng.shuffle(edit words)

  var deal = Deal {}
  for place, word in words { bargain_hands.hand_out(word, place, edit deal) }
  deal
}

fn Shares.total(self) -> Int { @visitor + @shared + @official }

// Gives a word to whoever has this share, counting from 0 through the visitor's, the shared ones
// and then the official's.
fn Shares.hand_out(self, word: Str, share: Int, edit deal: Deal) {
  if share < @visitor {
    deal.visitor.push(word)
  } else if share < @visitor + @shared {
    deal.shared.push(word)
  } else {
    deal.official.push(word)
  }
}

// Whether it's won by going straight for a prize, and taking the shared words first.
fn is_obvious(encounter: Encounter) -> Bool {
  var talk = Conversation(encounter)
  loop {
    decreases talk.breath_left()

    if talk.outcome() is some(outcome) { return outcome.is_win() }
    greediest = talk.open_pleas()
      .max_by(plea => (plea.sound.gift.is_prize, encounter.board.evasions.has(plea)))
    _ = talk.speak(greediest else panic("a conversation that goes on has a word left to say"))
  }
}
