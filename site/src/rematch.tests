import ./advice { hints_win_a_prize }
import ./board { Board }

test "a rematch is a new encounter, which the hints can win" {
  set_time_limit(120s)
  official = each(Official.all)
  (first, second) = (numbered(official, 1), numbered(official, 2))
  expect first != second
  for encounter in [first, second] {
    expect encounter != official.first_encounter() and 4 <= encounter.breath <= 6
    expect encounter.board.bars_repeats == (official is :judge | :mayor)
    expect hints_win_a_prize(encounter)
  }
}

test "any number deals the same rematch each time" {
  number = each(0, -1, 77, Int.max_value())
  expect numbered(:gatekeeper, number) == numbered(:gatekeeper, number)
}

test "of the first encounters, only the gatekeeper's falls to the obvious plan" {
  expect Official.all.filter(official => is_obvious(official.first_encounter())) == [:gatekeeper]
}

test "the ride, which is out of reach at first, can be won in a rematch" {
  expect [1, 2, 3, 4, 5].any(number => {
    encounter = numbered(:ferrywoman, number)
    pleas = encounter.board.pleas.filter(plea => plea.sound == :ide)
    Encounter.on(Board { ..encounter.board, pleas }, encounter.breath) is not none
  })
}
