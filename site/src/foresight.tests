import ./sketches { Sketch, ending, endings }
import ./slow_model { model_length }

test "taking the official's words is quicker than using your own" {
  var search =
    Search(Board { pleas: endings("knee three tea fee", :ee), evasions: endings("tea fee", :ee) })
  expect search.breaths_needed(Position {}, 5) == 2
  var slower =
    Search(Board { pleas: endings("knee three flea", :ee), evasions: endings("tea fee", :ee) })
  expect slower.breaths_needed(Position {}, 5) == 3
}

test "a gift that isn't a prize is no win" {
  var search = Search(Board { pleas: endings("coat", :oat), evasions: [] })
  expect not search.can_win(Position {}, 5)
}

test "a visitor who runs out of words can't win, however much breath is left" {
  var search = Search(Board { pleas: endings("knee", :ee), evasions: endings("tea", :ee) })
  expect not search.can_win(Position {}, 50)
}

test "a word with two sounds can be drawn out by its other one" {
  var search = Search(Board {
    pleas: endings("head", :ed) + endings("need", :eed),
    evasions: endings("read", :ed) + endings("read", :eed),
  })

  expect search.winning_plea(Position {}, 1) == ending("need", :eed)
}

test "the search agrees with playing every conversation out" (sketch: Sketch) {
  set_time_limit(120s)
  var search = Search(sketch.board())
  expect search.breaths_needed(Position {}, 5) == min(model_length(sketch.board(), []), 6)
}
