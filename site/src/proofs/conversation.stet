part of conversation

// A bargain starts with no honest win, and no honest couplet opens one up.
proof fn honesty_stays_hopeless(talk: Conversation, count: Int) {
  spec board = talk.encounter.board

  require 0 <= count < talk.couplets.size and board.takes_bribe and not talk.has_bribed()

  claim not wins_honestly(
    board,
    spoken(talk.couplets[..count]),
    talk.couplets[count].plea,
    talk.encounter.breath - count - 1,
  )

  if count == 0 { return }
  honesty_stays_hopeless(talk, count - 1)
  (before, last) = (talk.couplets[..count - 1], talk.couplets[count - 1])
  prove spoken(talk.couplets[..count]) == spoken(before) + [last.plea.word, last.reply.word]
  prove not has_honest_win(
    board,
    spoken(talk.couplets[..count]),
    board.barred_after(last.plea),
    talk.encounter.breath - count,
  )
  prove not spoken(talk.couplets[..count]).has(talk.couplets[count].plea.word)
}
