part of honesty

// A reply is only given if no other would outlast it, so a win against it is a win against them
// all.
proof fn honest_wins_are_sure(board: Board, spent: [Text], barred: Sound?, breath: Int) {
  claim if has_honest_win(board, spent, barred, breath) {
    is_winnable(board, spent, barred, false, breath)
  }

  if breath <= 0 { return }
  prove every plea in board.pleas {
    if wins_honestly(board, spent, plea, breath - 1) {
      is_winning(board, spent, false, plea, breath - 1)
    }
  } by {
    if best_evasion(board, spent, false, plea, breath - 1) is some(reply) {
      honest_wins_are_sure(
        board,
        spent + [plea.word, reply.word],
        board.barred_after(plea),
        breath - 1,
      )
    }
  }
}
