import ./board { Board }
import ./sketches { Sketch, ending, endings }
import ./slow_model { model_length, model_lengths }

test "the official burns a word that the visitor needs before one that's theirs alone" {
  var search =
    Search(Board { pleas: endings("knee tea", :ee), evasions: endings("decree tea", :ee) })
  expect stubbornest(edit search, Position {}, ending("knee", :ee), 3) == ending("tea", :ee)
}

test "an official who is bound to lose still takes the longer way" {
  var search =
    Search(Board { pleas: endings("knee three tea", :ee), evasions: endings("decree tea", :ee) })
  expect stubbornest(edit search, Position {}, ending("knee", :ee), 3) == ending("tea", :ee)
}

test "evasions of another sound are no help" {
  var search = Search(Board { pleas: endings("knee", :ee), evasions: endings("moat", :oat) })
  expect stubbornest(edit search, Position {}, ending("knee", :ee), 3) is none
}

test "no reply holds out longer, when every conversation is played out" (sketch: Sketch) {
  set_time_limit(120s)
  board = sketch.board()
  var search = Search(board)
  for plea in board.open_pleas(Position {}) {
    chosen = stubbornest(edit search, Position {}, plea, 9)
    expect chosen.map(reply => model_length(board, [plea, reply]))
      == model_lengths(board, [plea]).max()
  }
}
