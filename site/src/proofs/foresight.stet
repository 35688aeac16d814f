part of foresight

// It only matters which words are spent, and not when each one was.
proof fn order_is_ignored(
  board: Board,
  a: [Text],
  b: [Text],
  barred: Sound?,
  has_bribed: Bool,
  breath: Int,
) {
  require every word: Text { a.has(word) == b.has(word) }
  claim is_winnable(board, a, barred, has_bribed, breath)
    == is_winnable(board, b, barred, has_bribed, breath)

  if breath <= 0 { return }
  prove every plea in board.pleas + board.evasions {
    is_winning(board, a, has_bribed, plea, breath - 1)
      == is_winning(board, b, has_bribed, plea, breath - 1)
  } by {
    (next, is_paid) = (board.barred_after(plea), has_bribed or board.sells(plea))
    prove every reply in board.evasions {
      is_winnable(board, a + [plea.word, reply.word], next, is_paid, breath - 1)
        == is_winnable(board, b + [plea.word, reply.word], next, is_paid, breath - 1)
    } by {
      order_is_ignored(
        board,
        a + [plea.word, reply.word],
        b + [plea.word, reply.word],
        next,
        is_paid,
        breath - 1,
      )
    }
  }
}

proof fn more_breath_never_hurts(
  board: Board,
  spent: [Text],
  barred: Sound?,
  has_bribed: Bool,
  less: Int,
  more: Int,
) {
  require less <= more
  claim if is_winnable(board, spent, barred, has_bribed, less) {
    is_winnable(board, spent, barred, has_bribed, more)
  }

  if less <= 0 { return }
  prove every plea in board.pleas + board.evasions {
    if is_winning(board, spent, has_bribed, plea, less - 1) {
      is_winning(board, spent, has_bribed, plea, more - 1)
    }
  } by {
    (next, is_paid) = (board.barred_after(plea), has_bribed or board.sells(plea))
    prove every reply in board.evasions {
      if is_winnable(board, spent + [plea.word, reply.word], next, is_paid, less - 1) {
        is_winnable(board, spent + [plea.word, reply.word], next, is_paid, more - 1)
      }
    } by {
      more_breath_never_hurts(
        board,
        spent + [plea.word, reply.word],
        next,
        is_paid,
        less - 1,
        more - 1,
      )
    }
  }
}
