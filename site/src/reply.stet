// How an official chooses an answer.
import ./board { Board, Position }
import ./foresight { Search, advance, is_beaten, is_safe }
import ./sounds { Ending }

// The definition of an official's evasion: the first safe reply that no other outlasts.
pub spec fn best_evasion(
  board: Board,
  spent: [Text],
  has_bribed: Bool,
  plea: Ending,
  breath_after: Int,
) -> Ending? {
  safe = board.evasions.filter(reply => is_safe(spent, plea, reply))
  safe.first_where(reply => {
    every other in safe {
      not outlasts(board, spent, has_bribed, plea, other, reply, breath_after)
    }
  })
}

// Whether some of the visitor's breath is enough to beat the rival, but not the reply.
spec fn outlasts(
  board: Board,
  spent: [Text],
  has_bribed: Bool,
  plea: Ending,
  reply: Ending,
  rival: Ending,
  breath_after: Int,
) -> Bool {
  any breath in 0..=breath_after {
    is_beaten(board, spent, has_bribed, plea, rival, breath)
      and not is_beaten(board, spent, has_bribed, plea, reply, breath)
  }
}

// Returns the safe reply that holds out longest, or none if the official is cornered. Replies that
// all outlast the visitor's breath are as good as each other, and a tie goes to the first.
pub fn stubbornest(
  edit search: Search,
  position: Position,
  plea: Ending,
  breath_after: Size,
) -> Ending? {
  spec board = old search.board
  spec has_bribed = position.has_bribed
  claim search.board == board
  claim result == best_evasion(board, position.spent, has_bribed, plea, breath_after)
  claim (result is none)
    == every other in board.evasions { not is_safe(position.spent, plea, other) }
  claim if result is some(reply) {
    board.evasions.has(reply) and is_safe(position.spent, plea, reply)
  }

  // However soon the visitor can win against this reply, they could against any other.
  claim if result is some(reply) {
    every other in board.evasions {
      every breath in 0..=breath_after {
        if is_safe(position.spent, plea, other)
            and is_beaten(board, position.spent, has_bribed, plea, reply, breath) {
          is_beaten(board, position.spent, has_bribed, plea, other, breath)
        }
      }
    }
  }

  var best: Ending? = none, longest = -1
  spec var best_at = 0
  replies = search.board.safe_replies(position, plea)
  prove replies == board.evasions.filter(reply => is_safe(position.spent, plea, reply))
  for at, reply in replies {
    invariant (best is none) == (at == 0) and (best is none) == (longest == -1)
    invariant if best is some(chosen) {
      replies.has(chosen) and every breath in 0..=breath_after {
        is_beaten(board, position.spent, has_bribed, plea, chosen, breath) == (breath >= longest)
      }
    }

    invariant every other in replies[..at] {
      every breath in 0..=breath_after {
        if breath >= longest {
          is_beaten(board, position.spent, has_bribed, plea, other, breath)
        }
      }
    }

    invariant if best is some(chosen) {
      0 <= best_at < at and replies[best_at] == chosen and every earlier in replies[..best_at] {
        outlasts(board, position.spent, has_bribed, plea, chosen, earlier, breath_after)
      }
    }

    length = search.breaths_needed(advance(search.board, position, plea, reply), breath_after)
    if length > longest {
      prove every earlier in replies[..at] {
        is_beaten(board, position.spent, has_bribed, plea, earlier, longest)
          and not is_beaten(board, position.spent, has_bribed, plea, reply, longest)
      }

      (best, longest) = (reply, length)
      spec best_at = at
    }
  }

  best
}
