import ./encounter { Encounter }
import ./officials { Official }
import ./script { Deal }
import ./sketches { Sketch }
import ./slow_model { model_wins }

test "an honest win is found just when playing every conversation out finds one" (sketch: Sketch) {
  set_time_limit(120s)
  board = Board { ..sketch.board(), takes_bribe: true }
  var search = Search(board)
  for breath in 0..=4 {
    expect can_win_honestly(edit search, Position {}, breath) == model_wins(board, [], breath)
  }
}

test "a bargain is refused if guarding against the bribe leaves an honest way open" {
  deal = Deal {
    visitor: ["slow", "toe", "sow"],
    shared: ["bow", "brow", "how", "vow"],
    official: ["row", "dough", "no", "allow"],
  }

  board = Official.clerk.script().board(deal, takes_bribe: true)
  var with_bribe = Search(board), without = Search(Official.clerk.script().board(deal))
  expect with_bribe.breaths_needed(Position {}, 6) == 4 and not without.can_win(Position {}, 4)
  expect model_wins(board, [], 4) and Encounter.on(board, 6) is none
}
