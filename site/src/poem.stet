// Writes a conversation out as verse.
import json { Json }

import ./conversation { Conversation, Couplet, Outcome, bribed }
import ./script { Exchange, Script }
import ./sounds { Ending }

pub type Speaker = visitor | official
pub data Line { speaker: Speaker, text: Text }

pub Speaker is Json
pub Line is Json

// Splits a line into its lead-up, its last word and the punctuation after that.
pub fn Line.parts(self) -> (Text, Text, Text) {
  letters = @text.bytes
  end = (letters.find_last_where(is_letter) else -1) + 1
  start = (letters[..end].find_last_where(byte => not is_letter(byte)) else -1) + 1
  (@text[..start], @text[start..end], @text[end..])
}

fn is_letter(byte: u8) -> Bool { byte is 'a'..='z' | 'A'..='Z' }

pub fn compose(script: Script, talk: Conversation) -> List<Line> {
  // A poem is its greeting, each couplet in order, and a closing couplet once it's over.
  claim result.size
    == lines_through(talk, talk.couplets.size) + if talk.outcome() is none { 0 } else { 2 }
  claim result[0].says(:official, script.greeting.official)
    and result[1].says(:visitor, script.greeting.visitor)
  claim every at, couplet in talk.couplets {
    end = lines_through(talk, at + 1)
    is_plea_line(script, result[end - 2], couplet.plea)
      and is_reply_line(script, result[end - 1], couplet)
  }

  // The gift changes hands just before the word that it buys.
  claim every at, couplet in talk.couplets {
    if talk.encounter.board.sells(couplet.plea) {
      result[2 + 2 * at].says(:visitor, script.bribery.visitor)
        and result[3 + 2 * at].says(:official, script.bribery.official)
    }
  }

  // It closes with the farewell for the gift that was given, or else with the dismissal.
  claim match talk.outcome() {
    none => true
    some(:gave(gift)) => any family in script.families {
      family.sound.gift == gift and closes_with(result, family.farewell)
    }
    else => closes_with(result, script.dismissal)
  }

  var lines: List<Line> = [
    Line { speaker: :official, text: script.greeting.official },
    Line { speaker: :visitor, text: script.greeting.visitor },
  ]
  for done, couplet in talk.couplets {
    invariant lines.size == lines_through(talk, done)
    invariant every at, said in talk.couplets[..done] {
      end = lines_through(talk, at + 1)
      end <= lines.size
        and is_plea_line(script, lines[end - 2], said.plea)
        and is_reply_line(script, lines[end - 1], said)
    }

    if talk.encounter.board.sells(couplet.plea) {
      lines.push(Line { speaker: :visitor, text: script.bribery.visitor })
      lines.push(Line { speaker: :official, text: script.bribery.official })
    }

    lines.push(plea_line(script, couplet.plea))
    lines.push(reply_line(script, couplet))
  }

  if talk.outcome() is not none {
    last_words = closing(script, talk)
    lines.push(Line { speaker: :visitor, text: last_words.visitor })
    lines.push(Line { speaker: :official, text: last_words.official })
  }

  lines
}

// How many lines there are once this many couplets have been spoken. A bribe adds two.
spec fn lines_through(talk: Conversation, count: Int) -> Int {
  require 0 <= count <= talk.couplets.size

  2 + 2 * count + if bribed(talk.encounter.board, talk.couplets[..count]) { 2 } else { 0 }
}

spec fn Line.says(self, speaker: Speaker, text: [u8]) -> Bool {
  @speaker == speaker and @text == text
}

spec fn closes_with(lines: [Line], exchange: Exchange) -> Bool {
  lines.size >= 2
    and lines[lines.size - 2].says(:visitor, exchange.visitor)
    and lines[lines.size - 1].says(:official, exchange.official)
}

// A word with two sounds has different lines for each, so the family matters too.
spec fn is_plea_line(script: Script, line: Line, plea: Ending) -> Bool {
  any family in script.families {
    family.sound == plea.sound and any rhyme in family.rhymes {
      rhyme.word == plea.word and line.says(:visitor, rhyme.plea.replace("_", plea.word))
    }
  }
}

spec fn is_reply_line(script: Script, line: Line, couplet: Couplet) -> Bool {
  word = couplet.reply.word
  any family in script.families {
    family.sound == couplet.reply.sound
      and if couplet.gives_way() {
        line.says(:official, family.surrender.replace("_", word))
      } else {
        any rhyme in family.rhymes {
          rhyme.word == word and line.says(:official, rhyme.evasion.replace("_", word))
        }
      }
  }
}

pub fn plea_line(script: Script, plea: Ending) -> Line {
  claim is_plea_line(script, result, plea)

  Line { speaker: :visitor, text: script.rhyme(plea).plea.replace("_", plea.word) }
}

fn reply_line(script: Script, couplet: Couplet) -> Line {
  claim is_reply_line(script, result, couplet)

  reply = couplet.reply
  prepared = if couplet.gives_way() {
    script.family(reply.sound).surrender
  } else {
    script.rhyme(reply).evasion
  }

  Line { speaker: :official, text: prepared.replace("_", reply.word) }
}

fn closing(script: Script, talk: Conversation) -> Exchange {
  if talk.couplets.last() is some(last) and last.gives_way() {
    script.family(last.reply.sound).farewell
  } else {
    script.dismissal
  }
}

pub fn heading(title: Str, outcome: Outcome) -> Text {
  got = if outcome is :gave(gift) { gift.described } else { "nothing at all" }
  "How I got {got} from the {title}"
}

pub fn as_text(heading: Str, lines: [Line], title: Str) -> Text {
  spoken = lines.map(line => "{if line.speaker == :visitor { "Me" } else { title }}: {line.text}")
  var text = "{heading}"
  for couplet in spoken.chunks(2) { text.add("\n\n{couplet.join("\n")}") }
  text
}
