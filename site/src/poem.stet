// Writes a conversation out as verse.
import json { Json }

import ./conversation { Conversation, Couplet, Outcome }
import ./script { Exchange, Script }
import ./sounds { Ending }

pub type Speaker = visitor | official
pub data Line { speaker: Speaker, text: Text }

pub Speaker is Json
pub Line is Json

// Splits a line into its lead-up, its last word and the punctuation after that.
pub fn Line.parts(self) -> (Text, Text, Text) {
  letters = @text.bytes
  end = (letters.find_last_where(is_letter) else -1) + 1
  start = (letters[..end].find_last_where(byte => not is_letter(byte)) else -1) + 1
  (@text[..start], @text[start..end], @text[end..])
}

fn is_letter(byte: u8) -> Bool { byte is 'a'..='z' | 'A'..='Z' }

pub fn compose(script: Script, talk: Conversation) -> List<Line> {
  var lines: List<Line> = [
    Line { speaker: :official, text: script.greeting.official },
    Line { speaker: :visitor, text: script.greeting.visitor },
  ]
  for couplet in talk.couplets {
    lines.push(plea_line(script, couplet.plea))
    lines.push(reply_line(script, couplet))
  }

  if talk.outcome() is not none {
    last_words = closing(script, talk)
    lines.push(Line { speaker: :visitor, text: last_words.visitor })
    lines.push(Line { speaker: :official, text: last_words.official })
  }

  lines
}

pub fn plea_line(script: Script, plea: Ending) -> Line {
  Line { speaker: :visitor, text: script.rhyme(plea).plea.replace("_", plea.word) }
}

fn reply_line(script: Script, couplet: Couplet) -> Line {
  reply = couplet.reply
  prepared = if couplet.gives_way() {
    script.family(reply.sound).surrender
  } else {
    script.rhyme(reply).evasion
  }

  Line { speaker: :official, text: prepared.replace("_", reply.word) }
}

fn closing(script: Script, talk: Conversation) -> Exchange {
  if talk.couplets.last() is some(last) and last.gives_way() {
    script.family(last.reply.sound).farewell
  } else {
    script.dismissal
  }
}

pub fn heading(title: Str, outcome: Outcome) -> Text {
  got = if outcome is :gave(gift) { gift.described } else { "nothing at all" }
  "How I got {got} from the {title}"
}

pub fn as_text(heading: Str, lines: [Line], title: Str) -> Text {
  spoken = lines.map(line => "{if line.speaker == :visitor { "Me" } else { title }}: {line.text}")
  var text = "{heading}"
  for couplet in spoken.chunks(2) { text.add("\n\n{couplet.join("\n")}") }
  text
}
