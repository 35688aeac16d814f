// Small boards for the tests of the rules, and a slow, plain model to compare the search with.
import ./board { Board }
import ./conversation { Conversation }
import ./sounds { Ending, Sound }

pub fn ending(word: Str, sound: Sound) -> Ending { Ending { word, sound } }

pub fn endings(words: Str, sound: Sound) -> List<Ending> {
  words.words().list().map(word => ending(word, sound))
}

pub fn spelled(list: [Ending]) -> Text { list.map(item => item.word).join(" ") }

// Speaks every conversation in which nothing is bought.
pub fn expect_no_honest_win(talk: Conversation) {
  expect talk.outcome()?.is_win() != true
  for plea in talk.encounter.board.pleas {
    var next = copy talk
    if next.speak(plea) { expect_no_honest_win(next) }
  }
}

pub type Sounding = like_now | like_crow | either_way
pub type Holder = visitor | official | both
pub data Sketch { words: [(Sounding, Holder); 7], bars_repeats: Bool, takes_bribe: Bool }

// NOW is a prize, and CROW isn't.
pub fn Sketch.board(self) -> Board {
  var board = Board {
    pleas: [],
    evasions: [],
    bars_repeats: @bars_repeats,
    takes_bribe: @takes_bribe,
  }

  for number, (sounding, holder) in @words {
    var ways = List<Ending>()
    if sounding != :like_crow { ways.push(ending("word{number}", :ow)) }
    if sounding != :like_now { ways.push(ending("word{number}", :oh)) }
    if holder != :official { board.pleas.extend(ways) }
    if holder != :visitor { board.evasions.extend(ways) }
  }

  board
}

pub const forever = 99

// The visitor's lines are the first, the third and so on. One that isn't theirs was bought.
fn model_holds_bribe(board: Board, said: [Ending]) -> Bool {
  board.takes_bribe and said.chunks(2).all(couplet => board.pleas.has(couplet[0]))
}

// Plays out every conversation to its end, and counts the breaths that best play takes to win.
pub fn model_length(board: Board, said: [Ending]) -> Int {
  var shortest = forever
  var choices = copy board.pleas
  if model_holds_bribe(board, said) {
    choices.extend(
      board.evasions.filter(theirs => board.pleas.all(mine => mine.word != theirs.word))
    )
  }

  for plea in choices {
    if said.any(earlier => earlier.word == plea.word) { continue }
    if board.bars_repeats and said.last()?.sound == plea.sound { continue }
    longest = model_lengths(board, said + [plea]).max()
    rest = longest else (if plea.sound == :ow { 0 } else { forever })
    shortest = min(shortest, rest + 1)
  }

  shortest
}

// How long each safe reply to the last line would hold out.
pub fn model_lengths(board: Board, said: [Ending]) -> List<Int> {
  board.evasions
    .filter(
      reply => reply.sound == said.last()?.sound and said.all(line => line.word != reply.word)
    )
    .map(reply => model_length(board, said + [reply]))
}
