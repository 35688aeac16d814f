// Small boards for the tests of the rules.
import ./board { Board }
import ./sounds { Ending, Sound }

pub fn ending(word: Str, sound: Sound) -> Ending { Ending { word, sound } }

pub fn endings(words: Str, sound: Sound) -> List<Ending> {
  words.words().list().map(word => ending(word, sound))
}

pub fn spelled(list: [Ending]) -> Text { list.map(item => item.word).join(" ") }
