import ./boards { Sketch, model_length }
import ./encounter { Encounter }
import ./officials { Official }
import ./script { Deal }
import ./sounds { Ending }

// Tries every conversation in which nothing is bought. The official gives the first reply that
// holds out longest against a visitor who might still buy a word.
fn model_wins(board: Board, said: [Ending], breath: Int) -> Bool {
  breath > 0 and board.pleas.any(plea => {
    if said.any(line => line.word == plea.word) { return false }
    if board.bars_repeats and said.last()?.sound == plea.sound { return false }
    var (chosen, longest) = (plea, -1)
    for reply in board.evasions {
      if reply.sound != plea.sound or (said + [plea]).any(line => line.word == reply.word) {
        continue
      }

      length = min(model_length(board, said + [plea, reply]), breath)
      if length > longest { (chosen, longest) = (reply, length) }
    }

    if chosen == plea {
      plea.sound == :ow
    } else {
      model_wins(board, said + [plea, chosen], breath - 1)
    }
  })
}

test "an honest win is found just when playing every conversation out finds one" (sketch: Sketch) {
  set_time_limit(120s)
  board = Board { ..sketch.board(), takes_bribe: true }
  var search = Search(board)
  for breath in 0..=4 {
    expect can_win_honestly(edit search, Position {}, breath) == model_wins(board, [], breath)
  }
}

test "a bargain is refused if guarding against the bribe leaves an honest way open" {
  deal = Deal {
    visitor: ["slow", "toe", "sow"],
    shared: ["bow", "brow", "how", "vow"],
    official: ["row", "dough", "no", "allow"],
  }

  board = Official.clerk.script().board(deal, takes_bribe: true)
  var with_bribe = Search(board), without = Search(Official.clerk.script().board(deal))
  expect with_bribe.breaths_needed(Position {}, 6) == 4 and not without.can_win(Position {}, 4)
  expect model_wins(board, [], 4) and Encounter.on(board, 6) is none
}
