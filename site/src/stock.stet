// Sorts a conversation's words by sound and by who may say them, as the page shows them.
import ./conversation { Conversation }
import ./poem { Speaker }
import ./sounds { Ending, Sound }

pub data Tile { ending: Ending, other_sound: Sound?, spent_by: Speaker?, can_be_said: Bool }

pub data Stock {
  sound: Sound,
  visitor: List<Tile>,
  shared: List<Tile>,
  official: List<Tile>,
  evasions_left: Size,
  is_barred: Bool,
  // Whether the visitor could get this sound's gift with their next line.
  is_exposed: Bool,
}

pub fn stock_of(talk: Conversation, sound: Sound) -> Stock {
  pleas = talk.encounter.board.pleas.filter(plea => plea.sound == sound)
  evasions = talk.encounter.board.evasions.filter(evasion => evasion.sound == sound)
  position = talk.position()
  Stock {
    sound,
    visitor: tiles(talk, pleas.filter(plea => not evasions.has(plea))),
    shared: tiles(talk, pleas.filter(plea => evasions.has(plea))),
    official: tiles(talk, evasions.filter(evasion => not pleas.has(evasion))),
    evasions_left: evasions.count(evasion => not position.spent.has(evasion.word)),
    is_barred: position.barred == sound and talk.outcome() is none,
    is_exposed: pleas.any(plea => {
      can_say(talk, plea) and talk.encounter.board.safe_replies(position, plea).is_empty()
    }),
  }
}

fn can_say(talk: Conversation, ending: Ending) -> Bool {
  talk.outcome() is none and talk.open_pleas().has(ending)
}

fn tiles(talk: Conversation, endings: [Ending]) -> List<Tile> {
  dealt = talk.encounter.board.pleas + talk.encounter.board.evasions
  endings.map(ending => Tile {
    ending,
    other_sound: dealt.first_where(other => other.word == ending.word and other != ending)?.sound,
    spent_by: spender(talk, ending.word),
    can_be_said: can_say(talk, ending),
  })
}

fn spender(talk: Conversation, word: Str) -> Speaker? {
  couplet = try talk.couplets.first_where(spoken => spoken.ends_on(word))
  if couplet.plea.word == word { :visitor } else { :official }
}
