// A slow, plain model to compare the search with. It shares no code with the search, on purpose.
import ./board { Board }
import ./sounds { Ending }

const forever = 99

// The visitor's lines are the first, the third and so on. One that isn't theirs was bought.
fn model_holds_bribe(board: Board, said: [Ending]) -> Bool {
  board.takes_bribe and said.chunks(2).all(couplet => board.pleas.has(couplet[0]))
}

// Plays out every conversation to its end, and counts the breaths that best play takes to win.
pub fn model_length(board: Board, said: [Ending]) -> Int {
  var shortest = forever
  var choices = copy board.pleas
  if model_holds_bribe(board, said) {
    choices.extend(
      board.evasions.filter(theirs => board.pleas.all(mine => mine.word != theirs.word))
    )
  }

  for plea in choices {
    if said.any(earlier => earlier.word == plea.word) { continue }
    if board.bars_repeats and said.last()?.sound == plea.sound { continue }
    longest = model_lengths(board, said + [plea]).max()
    rest = longest else (if plea.sound == :ow { 0 } else { forever })
    shortest = min(shortest, rest + 1)
  }

  shortest
}

// How long each safe reply to the last line would hold out.
pub fn model_lengths(board: Board, said: [Ending]) -> List<Int> {
  board.evasions
    .filter(
      reply => reply.sound == said.last()?.sound and said.all(line => line.word != reply.word)
    )
    .map(reply => model_length(board, said + [reply]))
}

// Tries every conversation in which nothing is bought. The official gives the first reply that
// holds out longest against a visitor who might still buy a word.
pub fn model_wins(board: Board, said: [Ending], breath: Int) -> Bool {
  breath > 0 and board.pleas.any(plea => {
    if said.any(line => line.word == plea.word) { return false }
    if board.bars_repeats and said.last()?.sound == plea.sound { return false }
    var (chosen, longest) = (plea, -1)
    for reply in board.evasions {
      if reply.sound != plea.sound or (said + [plea]).any(line => line.word == reply.word) {
        continue
      }

      length = min(model_length(board, said + [plea, reply]), breath)
      if length > longest { (chosen, longest) = (reply, length) }
    }

    if chosen == plea {
      plea.sound == :ow
    } else {
      model_wins(board, said + [plea, chosen], breath - 1)
    }
  })
}
