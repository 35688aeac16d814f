// Small, made-up boards for the tests of the rules.
import ./board { Board }
import ./sounds { Ending, Sound }

pub fn ending(word: Str, sound: Sound) -> Ending { Ending { word, sound } }

pub fn endings(words: Str, sound: Sound) -> List<Ending> {
  words.words().list().map(word => ending(word, sound))
}

pub fn spelled(list: [Ending]) -> Text { list.map(item => item.word).join(" ") }

pub type Sounding = like_now | like_crow | either_way
pub type Holder = visitor | official | both
pub data Sketch { words: [(Sounding, Holder); 7], bars_repeats: Bool, takes_bribe: Bool }

// NOW is a prize, and CROW isn't.
pub fn Sketch.board(self) -> Board {
  var board = Board {
    pleas: [],
    evasions: [],
    bars_repeats: @bars_repeats,
    takes_bribe: @takes_bribe,
  }

  for number, (sounding, holder) in @words {
    var ways = List<Ending>()
    if sounding != :like_crow { ways.push(ending("word{number}", :ow)) }
    if sounding != :like_now { ways.push(ending("word{number}", :oh)) }
    if holder != :official { board.pleas.extend(ways) }
    if holder != :visitor { board.evasions.extend(ways) }
  }

  board
}
