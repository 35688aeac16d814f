// Looks ahead through a conversation, to find who wins it and how soon.
import ./board { Board, Position }
import ./sounds { Ending, Sound }

part proofs/foresight

// The definition of a win: within this many breaths the visitor gets a prize, whichever safe
// replies the official chooses. A bribe that hasn't been used yet counts.
pub spec fn is_winnable(
  board: Board,
  spent: [Text],
  barred: Sound?,
  has_bribed: Bool,
  breath: Int,
) -> Bool {
  decreases (max(breath, 0), 0)

  breath > 0 and any plea in board.pleas + board.evasions {
    board.offers(plea, has_bribed)
      and not spent.has(plea.word)
      and barred != plea.sound
      and is_winning(board, spent, has_bribed, plea, breath - 1)
  }
}

pub spec fn is_winning(
  board: Board,
  spent: [Text],
  has_bribed: Bool,
  plea: Ending,
  breath_after: Int,
) -> Bool {
  decreases (max(breath_after, 0), 1)

  (barred, is_paid) = (board.barred_after(plea), has_bribed or board.sells(plea))
  (plea.sound.gift.is_prize or any reply in board.evasions { is_safe(spent, plea, reply) })
    and every reply in board.evasions {
      if is_safe(spent, plea, reply) {
        is_winnable(board, spent + [plea.word, reply.word], barred, is_paid, breath_after)
      }
    }
}

// Whether the visitor is sure to win in this many more breaths, after a plea and its reply.
pub spec fn is_beaten(
  board: Board,
  spent: [Text],
  has_bribed: Bool,
  plea: Ending,
  reply: Ending,
  breath: Int,
) -> Bool {
  (barred, is_paid) = (board.barred_after(plea), has_bribed or board.sells(plea))
  is_winnable(board, spent + [plea.word, reply.word], barred, is_paid, breath)
}

pub spec fn is_safe(spent: [Text], plea: Ending, reply: Ending) -> Bool {
  reply.sound == plea.sound and reply.word != plea.word and not spent.has(reply.word)
}

data Question { position: Position, breath: Size }

// A search of one board. Many orders of play reach the same position, so it remembers its answers.
pub type Search { pub readonly board: Board, answers: Map<Question, Bool> }
  claim every asked, answer in @answers {
    answer == is_winnable(
      @board, asked.position.spent, asked.position.barred, asked.position.has_bribed, asked.breath,
    )
  }

pub fn Search.new(board: Board) -> Search {
  claim result.board == board

  Search { board, answers: Map() }
}

pub fn Search.can_win(edit self, position: Position, breath: Size) -> Bool {
  claim @board == old @board
  claim result == is_winnable(@board, position.spent, position.barred, position.has_bribed, breath)

  if breath == 0 { return false }
  question = Question { position, breath }
  if @answers.get(question) is some(known) { return known }
  answer = @winning_plea(position, breath - 1) is not none
  @answers[question] = answer
  answer
}

// Finds a plea that's sure to win, given this much breath after it.
pub fn Search.winning_plea(edit self, position: Position, breath_after: Size) -> Ending? {
  claim @board == old @board
  claim (result is not none)
    == is_winnable(@board, position.spent, position.barred, position.has_bribed, breath_after + 1)
  claim if result is some(plea) {
    @board.offers(plea, position.has_bribed)
      and not position.spent.has(plea.word)
      and position.barred != plea.sound
      and is_winning(@board, position.spent, position.has_bribed, plea, breath_after)
  }

  pleas = @board.open_pleas(position)
  for at, plea in pleas {
    invariant every tried in pleas[..at] {
      not is_winning(@board, position.spent, position.has_bribed, tried, breath_after)
    }

    if @wins_with(position, plea, breath_after) { return plea }
  }

  none
}

fn Search.wins_with(edit self, position: Position, plea: Ending, breath_after: Size) -> Bool {
  claim @board == old @board
  claim result == is_winning(@board, position.spent, position.has_bribed, plea, breath_after)

  replies = @board.safe_replies(position, plea)
  if replies.is_empty() { return plea.sound.gift.is_prize }
  for at, reply in replies {
    invariant every tried in replies[..at] {
      is_beaten(@board, position.spent, position.has_bribed, plea, tried, breath_after)
    }

    if not @can_win(advance(@board, position, plea, reply), breath_after) { return false }
  }

  true
}

// The fewest breaths that are sure to win, or one more than `most` if that many aren't enough.
pub fn Search.breaths_needed(edit self, position: Position, most: Size) -> Int {
  claim @board == old @board
  claim 0 <= result <= most + 1
  claim every breath in 0..=most {
    is_winnable(@board, position.spent, position.barred, position.has_bribed, breath)
      == (breath >= result)
  }

  for breath in 0..=most {
    if @can_win(position, breath) {
      prove every more in breath..=most {
        is_winnable(@board, position.spent, position.barred, position.has_bribed, more)
      } by {
        more_breath_never_hurts(
          @board, position.spent, position.barred, position.has_bribed, breath, more,
        )
      }

      return breath
    }
  }

  most + 1
}

// The position after a couplet, along with what that means for the definition of a win.
pub fn advance(board: Board, position: Position, plea: Ending, reply: Ending) -> Position {
  claim result == board.after(position, plea, reply)
  claim every breath: Int {
    is_winnable(board, result.spent, result.barred, result.has_bribed, breath)
      == is_beaten(board, position.spent, position.has_bribed, plea, reply, breath)
  }

  next = board.after(position, plea, reply)
  prove every breath: Int {
    is_winnable(board, next.spent, next.barred, next.has_bribed, breath)
      == is_beaten(board, position.spent, position.has_bribed, plea, reply, breath)
  } by {
    order_is_ignored(
      board,
      next.spent,
      position.spent + [plea.word, reply.word],
      next.barred,
      next.has_bribed,
      breath,
    )
  }

  next
}
