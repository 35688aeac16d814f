// What's written for an official: the prepared lines, and who holds which word.
import ./board { Board }
import ./sounds { Ending, Sound, Word }

// A line of verse, with a gap for its last word.
pub type Prepared = Text where it.has('_')

// One more word changes what every number deals, and people have links to those deals. So new words
// come in a new edition of the verse, and a link is dealt from the edition that it names.
pub type Edition = first | second

// A word has a line for each side, since it can be dealt to either.
pub data Rhyme { word: Word, plea: Prepared, evasion: Prepared, since: Edition = :first }

// A fixed couplet, which opens or closes a poem, or hands over a bribe.
pub data Exchange { visitor: Text, official: Text }

pub data Family { sound: Sound, rhymes: List<Rhyme>, surrender: Prepared, farewell: Exchange }

// Who may say each word. A word that isn't dealt takes no part in the conversation.
pub data Deal { visitor: List<Text> = [], shared: List<Text> = [], official: List<Text> = [] }

pub data Script {
  predicament: Text,
  lesson: Text,
  bars_repeats: Bool = false,
  first_deal: Deal,
  first_bargain: Deal,
  greeting: Exchange,
  bribery: Exchange,
  dismissal: Exchange,
  families: List<Family>,
}

pub spec fn Script.has_lines_for(self, ending: Ending) -> Bool {
  any family in @families {
    family.sound == ending.sound and any rhyme in family.rhymes { rhyme.word == ending.word }
  }
}

pub spec fn Script.has_word(self, word: Str) -> Bool {
  any family in @families {
    any rhyme in family.rhymes { rhyme.word == word }
  }
}

// Whether a board is played by this official's rules, and has only words from their verse.
pub spec fn Script.fits(self, board: Board) -> Bool {
  board.bars_repeats == @bars_repeats
    and every ending in board.pleas + board.evasions { @has_lines_for(ending) }
}

pub fn Script.board(self, deal: Deal, takes_bribe: Bool = false) -> Board {
  claim @fits(result) and result.takes_bribe == takes_bribe

  // Each side gets its own words and the shared ones, in all of their sounds.
  claim every ending: Ending {
    if @has_lines_for(ending) {
      result.pleas.has(ending) == (deal.visitor.has(ending.word) or deal.shared.has(ending.word))
        and result.evasions.has(ending)
          == (deal.official.has(ending.word) or deal.shared.has(ending.word))
    }
  }

  Board {
    pleas: @endings(deal.shared + deal.visitor),
    // Shared words come first, so that an official with nothing to lose spends those out of spite.
    evasions: @endings(deal.shared + deal.official),
    bars_repeats: @bars_repeats,
    takes_bribe,
  }
}

// Every way in which these words can be said.
pub fn Script.endings(self, words: [Text]) -> List<Ending> {
  claim every ending in result { words.has(ending.word) and @has_lines_for(ending) }
  claim every ending: Ending {
    if words.has(ending.word) and @has_lines_for(ending) { result.has(ending) }
  }

  var endings = List<Ending>()
  for word in words {
    for family in @families {
      if family.rhymes.any(rhyme => rhyme.word == word) {
        endings.push(Ending { word, sound: family.sound })
      }
    }
  }

  endings
}

pub fn Script.words(self) -> List<Text> {
  claim every word: Text { result.has(word) == @has_word(word) }

  @words_in(@latest_edition())
}

pub fn Script.words_in(self, edition: Edition) -> List<Text> {
  // An edition has its own words and the earlier ones, and none that came later.
  claim every word: Text {
    result.has(word) == any family in @families {
      any rhyme in family.rhymes { rhyme.word == word and Int(rhyme.since) <= Int(edition) }
    }
  }

  var words = List<Text>()
  for family in @families {
    for rhyme in family.rhymes {
      if rhyme.is_in(edition) and not words.has(rhyme.word) { words.push(rhyme.word) }
    }
  }

  words
}

fn Rhyme.is_in(self, edition: Edition) -> Bool { Int(@since) <= Int(edition) }

pub fn Script.latest_edition(self) -> Edition {
  claim every family in @families {
    every rhyme in family.rhymes { rhyme.is_in(result) }
  }

  var latest = Edition.first
  for family in @families {
    for rhyme in family.rhymes {
      if not rhyme.is_in(latest) { latest = rhyme.since }
    }
  }

  latest
}

pub fn Script.sounds(self) -> List<Sound> { @families.map(family => family.sound) }

pub fn Script.family(self, sound: Sound) -> read Family {
  @families.first_where(family => family.sound == sound) else panic("no family has that sound")
}

pub fn Script.rhyme(self, ending: Ending) -> read Rhyme {
  @family(ending.sound).rhymes.first_where(rhyme => rhyme.word == ending.word)
    else panic("no line has that ending")
}
