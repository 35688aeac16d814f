part of foresight

// It only matters which words are spent, and not when each one was.
proof fn order_is_ignored(board: Board, a: [Text], b: [Text], barred: Sound?, breath: Int) {
  require every word: Text { a.has(word) == b.has(word) }
  claim is_winnable(board, a, barred, breath) == is_winnable(board, b, barred, breath)

  if breath <= 0 { return }
  prove every plea in board.pleas {
    is_winning(board, a, plea, breath - 1) == is_winning(board, b, plea, breath - 1)
  } by {
    next = board.barred_after(plea)
    prove every reply in board.evasions {
      is_winnable(board, a + [plea.word, reply.word], next, breath - 1)
        == is_winnable(board, b + [plea.word, reply.word], next, breath - 1)
    } by {
      order_is_ignored(
        board,
        a + [plea.word, reply.word],
        b + [plea.word, reply.word],
        next,
        breath - 1,
      )
    }
  }
}

proof fn more_breath_never_hurts(
  board: Board,
  spent: [Text],
  barred: Sound?,
  less: Int,
  more: Int,
) {
  require less <= more
  claim if is_winnable(board, spent, barred, less) { is_winnable(board, spent, barred, more) }

  if less <= 0 { return }
  prove every plea in board.pleas {
    if is_winning(board, spent, plea, less - 1) { is_winning(board, spent, plea, more - 1) }
  } by {
    next = board.barred_after(plea)
    prove every reply in board.evasions {
      if is_winnable(board, spent + [plea.word, reply.word], next, less - 1) {
        is_winnable(board, spent + [plea.word, reply.word], next, more - 1)
      }
    } by {
      more_breath_never_hurts(board, spent + [plea.word, reply.word], next, less - 1, more - 1)
    }
  }
}
