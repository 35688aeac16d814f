import ./sketches { ending, endings, spelled }

test "a reply is judged by its stored sound, and not by its spelling" {
  board = Board { pleas: [], evasions: endings("plough", :ow) + endings("slow dough", :oh) }
  expect spelled(board.safe_replies(Position {}, ending("how", :ow))) == "plough"
  expect spelled(board.safe_replies(Position {}, ending("toe", :oh))) == "slow dough"
}

test "a word is no answer to itself" {
  board = Board { pleas: [], evasions: endings("tea fee", :ee) }
  expect spelled(board.safe_replies(Position {}, ending("tea", :ee))) == "fee"
}

test "a couplet spends both of its words, for both sides and in both of their sounds" {
  all = endings("bow row how vow", :ow) + endings("bow row no toe", :oh)
  board = Board { pleas: all, evasions: all }
  position = board.after(Position {}, ending("bow", :ow), ending("row", :ow))
  expect spelled(board.open_pleas(position)) == "how vow no toe"
  expect spelled(board.safe_replies(position, ending("no", :oh))) == "toe"
}

test "an official who bars repeats bars a sound for one couplet" {
  pleas = endings("how vow", :ow) + endings("no toe", :oh)
  board = Board { pleas, evasions: [], bars_repeats: true }
  first = board.after(Position {}, ending("how", :ow), ending("brow", :ow))
  expect spelled(board.open_pleas(first)) == "no toe"
  second = board.after(first, ending("no", :oh), ending("slow", :oh))
  expect spelled(board.open_pleas(second)) == "vow"
}

test "a bribe buys one of the official's own words, unless it's spent or barred" {
  board = Board {
    pleas: endings("how vow", :ow) + endings("no", :oh),
    evasions: endings("vow brow plough", :ow) + endings("slow toe dough", :oh),
    bars_repeats: true,
    takes_bribe: true,
  }

  expect spelled(board.open_pleas(Position {})) == "how vow no brow plough slow toe dough"
  shared = board.after(Position {}, ending("vow", :ow), ending("brow", :ow))
  expect spelled(board.open_pleas(shared)) == "no slow toe dough"
  own = board.after(shared, ending("no", :oh), ending("slow", :oh))
  expect spelled(board.open_pleas(own)) == "how plough"
  bought = board.after(shared, ending("toe", :oh), ending("slow", :oh))
  expect spelled(board.open_pleas(bought)) == "how"
}
