// How an official chooses an answer.
import ./board { Position }
import ./foresight { Search, advance, is_beaten, is_safe }
import ./sounds { Ending }

// Returns the safe reply that holds out longest, or none if the official is cornered. Replies that
// all outlast the visitor's breath are as good as each other, and a tie goes to the first.
pub fn stubbornest(
  edit search: Search,
  position: Position,
  plea: Ending,
  breath_after: Size,
) -> Ending? {
  spec board = old search.board
  claim search.board == board
  claim (result is none)
    == every other in board.evasions { not is_safe(position.spent, plea, other) }
  claim if result is some(reply) {
    board.evasions.has(reply) and is_safe(position.spent, plea, reply)
  }

  // However soon the visitor can win against this reply, they could against any other.
  claim if result is some(reply) {
    every other in board.evasions {
      every breath in 0..=breath_after {
        if is_safe(position.spent, plea, other)
            and is_beaten(board, position.spent, plea, reply, breath) {
          is_beaten(board, position.spent, plea, other, breath)
        }
      }
    }
  }

  var best: Ending? = none, longest = -1
  replies = search.board.safe_replies(position, plea)
  for at, reply in replies {
    invariant (best is none) == (at == 0) and (best is none) == (longest == -1)
    invariant if best is some(chosen) {
      replies.has(chosen) and every breath in 0..=breath_after {
        is_beaten(board, position.spent, plea, chosen, breath) == (breath >= longest)
      }
    }

    invariant every other in replies[..at] {
      every breath in 0..=breath_after {
        if breath >= longest { is_beaten(board, position.spent, plea, other, breath) }
      }
    }

    length = search.breaths_needed(advance(search.board, position, plea, reply), breath_after)
    if length > longest { (best, longest) = (reply, length) }
  }

  best
}
