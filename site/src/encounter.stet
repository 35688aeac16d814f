// A board, with enough breath to win it.
import ./board { Board, Position }
import ./foresight { Search, is_winnable }
import ./honesty { can_win_honestly, has_honest_win }
import ./sounds { Ending, Gift }

pub type Encounter { pub readonly board: Board, pub readonly breath: Size }
  // Every encounter can be won, however the official replies.
  claim is_winnable(@board, [], none, false, @breath)
  // No bargain can be won without its bribe.
  claim if @board.takes_bribe { not has_honest_win(@board, [], none, @breath) }
  // Nobody can use up a last resort early, so there's always a rhyme to answer with.
  claim names_no_gift(@board.pleas) and names_no_gift(@board.evasions)

// Allows just as much breath as the best play needs, if that's no more than `most_breath`. A
// bargain is also refused if that much breath is enough without the bribe.
pub fn Encounter.on(board: Board, most_breath: Size) -> Encounter? {
  claim (result is not none)
    == (names_no_gift(board.pleas)
      and names_no_gift(board.evasions)
      and is_winnable(board, [], none, false, most_breath)
      and not (board.takes_bribe and any breath in 0..=most_breath {
        is_least(board, breath) and has_honest_win(board, [], none, breath)
      }))

  claim if result is some(made) {
    made.board == board
      and made.breath <= most_breath
      and not is_winnable(board, [], none, false, made.breath - 1)
  }

  if not (names_no_gift(board.pleas) and names_no_gift(board.evasions)) { return none }
  var search = Search(board)
  breath = search.breaths_needed(Position {}, most_breath)
  if breath > most_breath { return none }
  if board.takes_bribe and can_win_honestly(edit search, Position {}, breath) { return none }
  Encounter { board, breath }
}

// Whether this is exactly the breath that the best play needs.
pub spec fn is_least(board: Board, breath: Int) -> Bool {
  is_winnable(board, [], none, false, breath)
    and not is_winnable(board, [], none, false, breath - 1)
}

pub fn names_no_gift(endings: [Ending]) -> Bool {
  endings.all(ending => Gift.from_name(ending.word) is none)
}
