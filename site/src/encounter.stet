// A board, with enough breath to win it.
import ./board { Board, Position }
import ./foresight { Search, is_winnable }
import ./sounds { Ending, Gift }

pub type Encounter { pub readonly board: Board, pub readonly breath: Size }
  // Every encounter can be won, however the official replies.
  claim is_winnable(@board, [], none, false, @breath)
  // Nobody can use up a last resort early, so there's always a rhyme to answer with.
  claim names_no_gift(@board.pleas) and names_no_gift(@board.evasions)

// Allows just as much breath as the best play needs, if that's no more than `most_breath`.
pub fn Encounter.on(board: Board, most_breath: Size) -> Encounter? {
  claim (result is not none)
    == (names_no_gift(board.pleas)
      and names_no_gift(board.evasions)
      and is_winnable(board, [], none, false, most_breath))
  claim if result is some(made) {
    made.board == board
      and made.breath <= most_breath
      and not is_winnable(board, [], none, false, made.breath - 1)
  }

  if not (names_no_gift(board.pleas) and names_no_gift(board.evasions)) { return none }
  var search = Search(board)
  breath = search.breaths_needed(Position {}, most_breath)
  if breath > most_breath { return none }
  Encounter { board, breath }
}

pub fn names_no_gift(endings: [Ending]) -> Bool {
  endings.all(ending => Gift.from_name(ending.word) is none)
}
