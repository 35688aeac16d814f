// Finds out whether a bargain can be won without its bribe. It isn't enough that there's no sure
// win: an official who is guarding against the bribe may leave an honest way open.
import ./board { Board, Position }
import ./foresight { Search, is_safe, is_winnable, is_winning }
import ./reply { best_evasion, stubbornest }
import ./sounds { Ending, Sound }

part proofs/honesty

// The definition of an honest win: some way of playing gets a prize with the bribe still unused,
// against the replies that are really given.
pub spec fn has_honest_win(board: Board, spent: [Text], barred: Sound?, breath: Int) -> Bool {
  decreases (max(breath, 0), 0)

  breath > 0 and any plea in board.pleas {
    not spent.has(plea.word)
      and barred != plea.sound
      and wins_honestly(board, spent, plea, breath - 1)
  }
}

pub spec fn wins_honestly(board: Board, spent: [Text], plea: Ending, breath_after: Int) -> Bool {
  decreases (max(breath_after, 0), 1)

  if every reply in board.evasions { not is_safe(spent, plea, reply) } {
    return plea.sound.gift.is_prize
  }

  best_evasion(board, spent, false, plea, breath_after) is some(reply)
    and has_honest_win(
      board,
      spent + [plea.word, reply.word],
      board.barred_after(plea),
      breath_after,
    )
}

pub fn can_win_honestly(edit search: Search, position: Position, breath: Size) -> Bool {
  proved require not position.has_bribed
  spec board = old search.board
  claim search.board == board
  claim result == has_honest_win(board, position.spent, position.barred, breath)

  // This saves most of the work. An official never throws a game away, even to an honest visitor.
  proof honest_wins_are_sure(board, position.spent, position.barred, breath)
  if not search.can_win(position, breath) { return false }
  pleas = search.board.open_pleas(position)
  for at, plea in pleas {
    invariant every tried in pleas[..at] {
      board.sells(tried) or not wins_honestly(board, position.spent, tried, breath - 1)
    }

    if search.board.sells(plea) { continue }
    is_won = match stubbornest(edit search, position, plea, breath - 1) {
      none => plea.sound.gift.is_prize
      some(reply) => {
        next = Position {
          spent: copy position.spent + [plea.word, reply.word],
          barred: search.board.barred_after(plea),
        }

        can_win_honestly(edit search, next, breath - 1)
      }
    }

    if is_won { return true }
  }

  false
}
