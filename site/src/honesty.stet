// Finds out whether a bargain can be won without its bribe. It isn't enough that there's no sure
// win: an official who is guarding against the bribe may leave an honest way open.
import ./board { Board, Position }
import ./foresight { Search, is_winnable }
import ./reply { best_evasion, stubbornest }
import ./sounds { Sound }

// The definition of an honest win: some way of playing gets a prize with the bribe still unused,
// against the replies that are really given.
pub spec fn has_honest_win(board: Board, spent: [Text], barred: Sound?, breath: Int) -> Bool {
  decreases max(breath, 0)

  breath > 0 and any plea in board.pleas {
    not spent.has(plea.word)
      and barred != plea.sound
      and match best_evasion(board, spent, false, plea, breath - 1) {
        none => plea.sound.gift.is_prize
        some(reply) => has_honest_win(
          board,
          spent + [plea.word, reply.word],
          board.barred_after(plea),
          breath - 1,
        )
      }
  }
}

pub fn can_win_honestly(edit search: Search, position: Position, breath: Size) -> Bool {
  proved require not position.has_bribed
  spec board = old search.board
  claim search.board == board
  claim result == has_honest_win(board, position.spent, position.barred, breath)

  // This saves most of the work. An official never throws a game away, even to an honest visitor.
  if not search.can_win(position, breath) { return false }
  for plea in search.board.open_pleas(position) {
    if search.board.sells(plea) { continue }
    is_won = match stubbornest(edit search, position, plea, breath - 1) {
      none => plea.sound.gift.is_prize
      some(reply) => {
        next = Position {
          spent: copy position.spent + [plea.word, reply.word],
          barred: search.board.barred_after(plea),
        }

        can_win_honestly(edit search, next, breath - 1)
      }
    }

    if is_won { return true }
  }

  false
}
