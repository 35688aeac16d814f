// A rhyming dictionary of every word that a line of verse ends on. The verse is checked against
// it, so it's written by ear and shares nothing with the game's own sounds. A word that's missing
// rhymes with nothing: say it aloud, and add it to the row for each way of saying it.

// Each row has a sound in British English, from the last stressed vowel on, and its words.
// BLOUSE is an exception: it has its American sound here, and in Britain it rhymes with COWS.
const rows: List<(Text, Text)> = [
  ("æd", "add had"),
  ("æt", "hat that"),
  ("ɑːt", "cart heart"),
  ("aɪd", "bride cried dyed guide ride side tide wide"),
  ("aɪm", "crime rhyme time"),
  ("aɪs", "mice twice"),
  ("aɪt", "night right"),
  ("aʊ", "allow bow brow how now plough row sow vow"),
  ("aʊnd", "drowned round"),
  ("aʊs", "blouse grouse house mouse spouse"),
  ("aʊz", "allows boughs bows browse cows house rows sows vows"),
  ("ed", "bed bread dead head instead lead read said shed"),
  ("eg", "egg leg"),
  ("est", "guest rest"),
  ("et", "wet yet"),
  ("eə", "stare there"),
  ("eɪ", "may say stay way"),
  ("eɪl", "bail jail scale snail tale veil"),
  ("eɪn", "campaign explain"),
  ("eɪnd", "chained gained"),
  ("eɪt", "gate late"),
  ("əʊ", "ago bow crow dough no row slow sow toe"),
  ("əʊs", "close dose gross morose verbose"),
  ("əʊt", "boat coat goat moat note throat vote"),
  ("əʊz", "bows close froze nose prose rows sows suppose toes"),
  ("ɜːd", "bird heard"),
  ("ɜːs", "curse verse"),
  ("iː", "bee brie decree fee flea key knee quay sea tea three tree"),
  ("iːd", "agreed lead need plead read steed swede tweed"),
  ("iːk", "squeak week"),
  ("iːl", "deal eel keel meal wheel"),
  ("iːn", "green seen sixteen"),
  ("iːv", "leave sleeve"),
  ("ɪg", "big wig"),
  ("ɪm", "dim swim"),
  ("ɪp", "grip tip"),
  ("ɔː", "law saw"),
  ("ɔːr", "door four more oar pour shore snore war"),
  ("ɔːm", "form warm"),
  ("ɔːn", "lawn yawn"),
  ("uː", "crew do moo queue too you"),
  ("uːs", "abuse deduce excuse goose juice loose truce use"),
  ("uːt", "brute root"),
  ("uːz", "abuse choose excuse news queues shoes snooze use"),
  ("ʌf", "enough rough"),
]

pub fn all_words() -> List<Text> {
  var words = List<Text>()
  for row in rows {
    for word in row.1.words() {
      if not words.has(word) { words.push(word) }
    }
  }

  words
}

pub fn sounds_of(word: Str) -> List<Text> {
  rows.filter(row => row.1.words().list().has(word)).map(row => row.0)
}

pub fn do_rhyme(first: Str, second: Str) -> Bool {
  first != second and sounds_of(first).any(sound => sounds_of(second).has(sound))
}

test do_rhyme {
  "egg", "leg"      => true
  "bow", "now"      => true
  "bow", "crow"     => true
  "plough", "dough" => false
  "egg", "egg"      => false
  "egg", "arm"      => false
}
