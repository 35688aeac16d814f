// Deals an official's words afresh, for a rematch or a bargain. Chance only proposes the deals:
// each has to pass `Encounter.on`, which refuses any that can't be won, or that needs no bribe.
import random

import ./conversation { Conversation }
import ./encounter { Encounter }
import ./officials { Kind, Official, least_breath, most_breath }
import ./script { Deal, Edition, Script }

// These keep the page from stalling while it searches. After its fussy tries, the dealer settles
// for an obvious deal, and after all of them, for the official's first one.
const most_words = 16
const fussy_tries = 30
const most_tries = 500

// A number and an edition always give the same encounter, so a rematch can be reloaded or shared.
pub fn numbered(
  official: Official,
  kind: Kind,
  number: Int,
  edition: Edition = :first,
) -> Encounter {
  claim official.script().fits(result.board) and result.breath <= most_breath
  claim result.board.takes_bribe == kind.takes_bribe
  claim if kind == :bargain { least_breath <= result.breath }
  claim terminates
  claim never panics except ["deep recursion", Official.first_encounter, Official.first_bargain]

  var rng = random.new(number)
  var fallback: Encounter? = none
  for tries in 0..most_tries {
    if tries >= fussy_tries and fallback is not none { break }
    encounter = propose(official.script(), kind, edition, edit rng) else continue
    if not is_obvious(encounter) { return encounter }
    fallback = encounter
  }

  fallback else official.first(kind)
}

fn propose(script: Script, kind: Kind, edition: Edition, edit rng: random.Rng) -> Encounter? {
  claim if result is some(made) {
    script.fits(made.board)
      and made.board.takes_bribe == kind.takes_bribe
      and least_breath <= made.breath <= most_breath
  }

  deal = match kind {
    :plain => shuffled_deal(script, edition, edit rng)
    :bargain => shuffled_bargain(script, edition, edit rng)
  }

  board = script.board(deal, takes_bribe: kind.takes_bribe)
  is_guarded = script.sounds().all(sound => board.evasions.any(evasion => evasion.sound == sound))
  if not is_guarded { return none }
  encounter = try Encounter.on(board, most_breath)
  if encounter.breath >= least_breath { encounter } else { none }
}

// A later edition makes deals more varied, but no larger. With sixteen of the Gatekeeper's words,
// which have only two sounds, the search is ten times as long as with twelve.
fn shuffled_deal(script: Script, edition: Edition, edit rng: random.Rng) -> Deal {
  size = min(script.words_in(:first).size, most_words)
  var deal = Deal {}
  for word in rng.sample(script.words_in(edition), size) {
    match rng.below(8) {
      0..=2 => deal.visitor.push(word)
      3..=5 => deal.shared.push(word)
      else => deal.official.push(word)
    }
  }

  deal
}

// A bribe makes the search much longer, so a bargain has only eleven words. Most are the rhymes of
// one prize, or the official would seldom last four breaths. No more than eight are, which leaves
// room to guard the other gifts.
fn shuffled_bargain(script: Script, edition: Edition, edit rng: random.Rng) -> Deal {
  var stock = script.words_in(edition)
  rng.shuffle(edit stock)
  prize = rng.choice(script.sounds().filter(sound => sound.gift.is_prize))
  rhymes = stock.filter(word => script.endings([word]).any(ending => ending.sound == prize))
  var words = rhymes[..min(rhymes.size, 8)] + stock.filter(word => not rhymes.has(word))
  words.truncate(11)
  rng.shuffle(edit words)

  var deal = Deal {}
  for at, word in words {
    match at {
      0..=2 => deal.visitor.push(word)
      3..=5 => deal.shared.push(word)
      else => deal.official.push(word)
    }
  }

  deal
}

// Whether it's won by going straight for a prize, and taking the shared words first.
fn is_obvious(encounter: Encounter) -> Bool {
  var talk = Conversation(encounter)
  loop {
    decreases talk.breath_left()

    if talk.outcome() is some(outcome) { return outcome.is_win() }
    greediest = talk.open_pleas()
      .max_by(plea => (plea.sound.gift.is_prize, encounter.board.evasions.has(plea)))
    _ = talk.speak(greediest else panic("a conversation that goes on has a word left to say"))
  }
}
