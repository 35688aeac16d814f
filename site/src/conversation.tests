import ./board { Board }
import ./sketches { ending, endings, spelled }

fn begin(pleas: [Ending], evasions: [Ending], bars_repeats: Bool = false) -> Conversation {
  Conversation(Encounter.on(Board { pleas, evasions, bars_repeats }, 9) else panic("it can be won"))
}

fn at_the_gate() -> Conversation {
  begin(endings("knee tea fee", :ee) + endings("coat", :oat), endings("tea fee", :ee))
}

test "the official evades while he can, and then gives way" {
  var talk = at_the_gate()
  expect talk.speak(ending("tea", :ee)) and talk.outcome() is none and talk.breath_left() == 1
  expect talk.speak(ending("knee", :ee)) and talk.outcome() == :gave(:key)
  expect spelled(talk.couplets.map(couplet => couplet.reply)) == "fee key"
}

test "a wasted line runs the visitor out of breath" {
  var talk = begin(endings("knee three tea", :ee), endings("tea decree", :ee))
  expect talk.speak(ending("knee", :ee)) and talk.speak(ending("three", :ee))
  expect talk.outcome() == :out_of_breath
}

test "a visitor can run out of words with breath to spare" {
  pleas = endings("knee three", :ee) + endings("coat", :oat)
  var talk = begin(pleas, [ending("tea", :ee), ending("moat", :oat)], bars_repeats: true)
  expect talk.speak(ending("coat", :oat)) and talk.speak(ending("knee", :ee))
  expect talk.outcome() == :out_of_words and talk.breath_left() == 1
}

test "cornering an official on the wrong sound ends it with the wrong gift" {
  var talk = at_the_gate()
  expect talk.speak(ending("coat", :oat)) and talk.outcome() == :gave(:goat)
  expect not talk.speak(ending("tea", :ee))
}

test "a spent word, an unknown word and a wrong sound are refused, and cost no breath" {
  var talk = at_the_gate()
  expect talk.speak(ending("tea", :ee))
  for plea in endings("tea fee tree key coat", :ee) { expect not talk.speak(plea) }
  expect talk.breath_left() == 1
}

test "taking a couplet back restores its words and its breath" {
  var talk = at_the_gate()
  expect talk.speak(ending("coat", :oat))
  talk.take_back()
  expect talk == at_the_gate()
  talk.take_back()
  expect talk == at_the_gate()
}

// Only buying one of his three words wins.
fn bargaining() -> Conversation {
  (pleas, evasions) = (endings("knee three", :ee), endings("tea fee brie", :ee))
  Conversation(
    Encounter.on(Board { pleas, evasions, takes_bribe: true }, 9) else panic("it can be won")
  )
}

test "a bought word costs a breath and is answered, and taking it back returns the bribe" {
  var talk = bargaining()
  expect not talk.speak(ending("key", :ee))
  expect talk.speak(ending("fee", :ee)) and talk.has_bribed() and talk.breath_left() == 2
  expect talk.couplets[0].reply.word == "tea" and not talk.speak(ending("brie", :ee))
  talk.take_back()
  expect talk == bargaining() and talk.speak(ending("brie", :ee))
}

test "a visitor isn't lost for words while the bribe could buy one" {
  var talk = bargaining()
  expect talk.speak(ending("knee", :ee)) and talk.speak(ending("three", :ee))
  expect talk.outcome() is none and not talk.speak(ending("tea", :ee))
  expect talk.speak(ending("brie", :ee)) and talk.outcome() == :gave(:key)
}
