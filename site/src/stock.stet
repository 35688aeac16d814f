// Sorts a conversation's words by sound and by who may say them, as the page shows them.
import ./conversation { Conversation, spoken }
import ./foresight { is_safe }
import ./poem { Speaker }
import ./sounds { Ending, Sound }

pub data Tile { ending: Ending, other_sound: Sound?, spent_by: Speaker?, can_be_said: Bool }

pub data Stock {
  sound: Sound,
  visitor: List<Tile>,
  shared: List<Tile>,
  official: List<Tile>,
  evasions_left: Size,
  is_barred: Bool,
  // Whether the visitor could get this sound's gift with their next line.
  is_exposed: Bool,
}

pub fn stock_of(talk: Conversation, sound: Sound) -> Stock {
  spec board = talk.encounter.board

  // Every word that's dealt with this sound is on show, under those who may say it.
  claim every ending: Ending {
    is_plea = ending.sound == sound and board.pleas.has(ending)
    is_evasion = ending.sound == sound and board.evasions.has(ending)
    shows(result.visitor, ending) == (is_plea and not is_evasion)
      and shows(result.shared, ending) == (is_plea and is_evasion)
      and shows(result.official, ending) == (is_evasion and not is_plea)
  }

  // A word can be tapped just when it can be said, and is crossed out by whoever ended on it.
  claim every tile in result.visitor + result.shared + result.official { is_true_to(talk, tile) }
  claim result.evasions_left == board.evasions.count(
    evasion => evasion.sound == sound and not spoken(talk.couplets).has(evasion.word)
  )
  claim result.is_exposed == any plea in board.pleas + board.evasions {
    plea.sound == sound
      and talk.allows(plea)
      and every reply in board.evasions { not is_safe(spoken(talk.couplets), plea, reply) }
  }

  pleas = talk.encounter.board.pleas.filter(plea => plea.sound == sound)
  evasions = talk.encounter.board.evasions.filter(evasion => evasion.sound == sound)
  position = talk.position()
  Stock {
    sound,
    visitor: tiles(talk, pleas.filter(plea => not evasions.has(plea))),
    shared: tiles(talk, pleas.filter(plea => evasions.has(plea))),
    official: tiles(talk, evasions.filter(evasion => not pleas.has(evasion))),
    evasions_left: evasions.count(evasion => not position.spent.has(evasion.word)),
    is_barred: position.barred == sound and talk.outcome() is none,
    is_exposed: talk.open_pleas()
      .any(plea => plea.sound == sound and can_say(talk, plea) and would_corner(talk, plea)),
  }
}

spec fn shows(hand: [Tile], ending: Ending) -> Bool {
  any tile in hand { tile.ending == ending }
}

spec fn is_true_to(talk: Conversation, tile: Tile) -> Bool {
  word = tile.ending.word
  tile.can_be_said == talk.allows(tile.ending)
    and (tile.spent_by == :visitor) == (any couplet in talk.couplets { couplet.plea.word == word })
    and (tile.spent_by == :official)
      == (any couplet in talk.couplets { couplet.reply.word == word })
}

fn can_say(talk: Conversation, ending: Ending) -> Bool {
  claim result == talk.allows(ending)

  talk.outcome() is none and talk.open_pleas().has(ending)
}

fn would_corner(talk: Conversation, plea: Ending) -> Bool {
  claim result == every reply in talk.encounter.board.evasions {
    not is_safe(spoken(talk.couplets), plea, reply)
  }

  talk.encounter.board.safe_replies(talk.position(), plea).is_empty()
}

fn tiles(talk: Conversation, endings: [Ending]) -> List<Tile> {
  claim every ending: Ending { shows(result, ending) == endings.has(ending) }
  claim every tile in result { is_true_to(talk, tile) }

  dealt = talk.encounter.board.pleas + talk.encounter.board.evasions
  endings.map(ending => Tile {
    ending,
    other_sound: dealt.first_where(other => other.word == ending.word and other != ending)?.sound,
    spent_by: spender(talk, ending.word),
    can_be_said: can_say(talk, ending),
  })
}

fn spender(talk: Conversation, word: Str) -> Speaker? {
  couplet = try talk.couplets.first_where(said => said.ends_on(word))
  if couplet.plea.word == word { :visitor } else { :official }
}
