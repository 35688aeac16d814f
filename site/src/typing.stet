// Makes sense of what the player has typed.
import unicode

import ./conversation { Conversation }
import ./poem
import ./script { Script }
import ./sounds { Ending }

pub type Refusal = spent | barred | officials_only | bribe_used | last_resort | not_dealt | unknown

// A word that can be said has one ending for each way of saying it.
pub type Meaning = nothing | sayable(List<Ending>) | refused(Refusal)

// Capitals, spaces, punctuation and emoji make no difference.
pub fn tidy(typed: Str) -> Text {
  var word = ""
  for letter in typed.lower_ascii().chars {
    if unicode.is_word_char(letter) and not is_emoji_mark(letter) { word.push_char(letter) }
  }

  word
}

// These ask for an emoji as text, as a picture or on a keycap. Unicode classes them with accents.
fn is_emoji_mark(letter: Char) -> Bool { letter is '\u{fe0e}' | '\u{fe0f}' | '\u{20e3}' }

pub fn meaning_of(word: Str, talk: Conversation, script: Script) -> Meaning {
  // While a conversation goes on, a word is offered in just the sounds that the rules allow.
  claim if talk.outcome() is none and not word.is_empty() {
    every plea: Ending {
      (result is :sayable(offered) and offered.has(plea))
        == (plea.word == word and talk.allows(plea))
    }
  }

  claim if result is :sayable(offered) { not offered.is_empty() }

  // Only a word of the verse that nobody holds is called not dealt, and none is called unknown.
  claim if result is :refused(:not_dealt) {
    script.has_word(word)
      and every held in talk.encounter.board.pleas + talk.encounter.board.evasions {
        held.word != word
      }
  }

  claim if result is :refused(:unknown) { not script.has_word(word) }

  if word.is_empty() { return :nothing }
  ways = talk.open_pleas().filter(plea => plea.word == word)
  if ways.is_empty() { :refused(refusal_of(word, talk, script)) } else { :sayable(ways) }
}

fn refusal_of(word: Str, talk: Conversation, script: Script) -> Refusal {
  board = talk.encounter.board
  if poem.compose(script, talk).any(line => tidy(line.parts().1) == word) { return :spent }
  if board.pleas.any(plea => plea.word == word) { return :barred }
  if board.evasions.any(evasion => evasion.word == word) {
    if not board.takes_bribe { return :officials_only }
    return if talk.has_bribed() { :bribe_used } else { :barred }
  }

  if script.sounds().any(sound => sound.gift.name == word) { return :last_resort }
  if script.words().has(word) { :not_dealt } else { :unknown }
}

pub fn explain(refusal: Refusal, word: Str, title: Str) -> Text {
  shouted = word.upper_ascii()
  match refusal {
    :spent => "{shouted} is spent. Nobody may end on the same word twice."
    :barred => "{shouted} must wait. The {title} won’t hear the same sound twice running."
    :officials_only => "Only the {title} has a line for {shouted}."
    :bribe_used => "Your bribe is used, so only the {title} has a line for {shouted}."
    :last_resort => "It’s no good your saying {shouted}. It has to come from the {title}."
    :not_dealt => "{shouted} wasn’t dealt this time. Choose one of your own words, or a shared one."
    :unknown => "You have no line for {shouted}. Choose one of your own words, or a shared one."
  }
}
