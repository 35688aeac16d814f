import ./sketches { endings }

test "an encounter has no breath to spare" {
  board = Board { pleas: endings("knee three flea", :ee), evasions: endings("tea fee", :ee) }
  expect Encounter.on(board, 9)?.breath == 3
  expect Encounter.on(board, 3)?.breath == 3
  expect Encounter.on(board, 2) is none
}

test "neither side can be dealt a last resort" {
  expect Encounter.on(Board { pleas: endings("key", :ee), evasions: [] }, 9) is none
  expect Encounter.on(Board { pleas: endings("tea", :ee), evasions: endings("goat", :oat) }, 9)
    is none
}

test "a bargain has the breath that it needs with the bribe, and is refused if it needs no bribe" {
  board = Board {
    pleas: endings("knee three flea", :ee),
    evasions: endings("tea fee", :ee),
    takes_bribe: true,
  }

  expect Encounter.on(board, 9)?.breath == 2
  expect Encounter.on(Board { ..board, pleas: endings("knee tea", :ee) }, 9) is none
}
