// Hints, and the proof that following them wins.
import ./conversation { Conversation, bribed, spoken }
import ./encounter { Encounter }
import ./foresight { Search, is_winnable, is_winning }
import ./sounds { Ending }

pub type Advice = end_on(Ending) | take_back(couplets: Int)

// Names a word that's sure to win, or else how far to go back before there is one.
pub fn advise(talk: Conversation) -> Advice {
  claim (result is :end_on(_)) == can_still_win(talk)
  claim if result is :end_on(plea) { is_sure(talk, plea) }

  // The page offers no hint once a gift has been given. Until then, the word can be said.
  claim if result is :end_on(plea) { talk.allows(plea) or talk.outcome() is some(:gave(_)) }

  // It goes back far enough to win, and no further.
  claim if result is :take_back(count) {
    1 <= count <= talk.couplets.size
      and could_win_after(talk, talk.couplets.size - count)
      and every kept in talk.couplets.size - count + 1..=talk.couplets.size {
        not could_win_after(talk, kept)
      }
  }

  if winning_plea(talk) is some(plea) { return :end_on(plea) }
  var earlier = copy talk
  while not earlier.couplets.is_empty() {
    invariant earlier.encounter == talk.encounter and earlier.couplets.is_prefix_of(talk.couplets)
    invariant every kept in earlier.couplets.size..=talk.couplets.size {
      not could_win_after(talk, kept)
    }

    earlier.take_back()
    if winning_plea(earlier) is not none { break }
  }

  :take_back(talk.couplets.size - earlier.couplets.size)
}

pub spec fn can_still_win(talk: Conversation) -> Bool {
  is_winnable(
    talk.encounter.board,
    spoken(talk.couplets),
    talk.barred(),
    talk.has_bribed(),
    talk.breath_left(),
  )
}

// Whether there was still a sure win when just this many of the couplets had been spoken.
pub spec fn could_win_after(talk: Conversation, count: Int) -> Bool {
  require 0 <= count <= talk.couplets.size

  (board, kept) = (talk.encounter.board, talk.couplets[..count])
  barred = if kept.last() is some(last) { board.barred_after(last.plea) } else { none }
  is_winnable(board, spoken(kept), barred, bribed(board, kept), talk.encounter.breath - count)
}

pub spec fn is_sure(talk: Conversation, plea: Ending) -> Bool {
  talk.encounter.board.offers(plea, talk.has_bribed())
    and not spoken(talk.couplets).has(plea.word)
    and talk.barred() != plea.sound
    and is_winning(
      talk.encounter.board,
      spoken(talk.couplets),
      talk.has_bribed(),
      plea,
      talk.breath_left() - 1,
    )
}

fn winning_plea(talk: Conversation) -> Ending? {
  claim (result is not none) == can_still_win(talk)
  claim if result is some(plea) { is_sure(talk, plea) }

  if talk.breath_left() == 0 { return none }
  var search = Search(talk.encounter.board)
  search.winning_plea(talk.position(), talk.breath_left() - 1)
}

// No player is ever set a hopeless task. This plays any encounter through the real conversation,
// so it doesn't take the search's word for what a win is.
pub fn hints_win_a_prize(encounter: Encounter) -> Bool {
  claim result
  claim terminates
  claim never panics except ["deep recursion"]

  var talk = Conversation(encounter)
  loop {
    invariant talk.couplets.all(couplet => not couplet.gives_way())
    invariant can_still_win(talk)
    decreases talk.breath_left()

    :end_on(plea) = advise(talk) else return false
    if not talk.speak(plea) { return false }
    prove talk.couplets.last() is some(last)
      and if last.gives_way() { plea.sound.gift.is_prize } else { can_still_win(talk) }
    if talk.outcome() is some(outcome) { return outcome.is_win() }
  }
}

// An official never throws a game away, so a hint that says "you can't win from here" is right.
// This too speaks through the real conversation.
pub fn lost_stays_lost(talk: Conversation, plea: Ending) -> Bool {
  claim result

  var next = copy talk
  if advise(talk) is :end_on(_) or not next.speak(plea) { return true }
  prove not is_winning(
    talk.encounter.board,
    spoken(talk.couplets),
    talk.has_bribed(),
    plea,
    talk.breath_left() - 1,
  )
  prove next.couplets.last() is some(last) and if last.gives_way() { not plea.sound.gift.is_prize }
  prove next.has_bribed() == (talk.has_bribed() or talk.encounter.board.sells(plea))
  prove next.couplets.last() is some(last) and if not last.gives_way() { not can_still_win(next) }
  if next.outcome() is some(outcome) { not outcome.is_win() } else { advise(next) is :take_back(_) }
}
