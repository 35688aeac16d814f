import ./dealer
import ./dictionary { do_rhyme }
import ./encounter { Encounter }
import ./officials { Kind, Official }
import ./playthroughs { Choices, play_through }
import ./sketches { ending }

fn last_word(line: Line) -> Text { line.parts().1.lower_ascii() }

// The two endings of each fixed couplet.
fn fixed_endings(script: Script) -> List<(Text, Text)> {
  fixed = [script.greeting, script.bribery, script.dismissal]
    + script.families.map(family => family.farewell)
  fixed.map(
    exchange => (
      last_word(Line { speaker: :visitor, text: exchange.visitor }),
      last_word(Line { speaker: :official, text: exchange.official }),
    )
  )
}

expect Line { speaker: :visitor, text: "He’s only said “Squeak.”" }.parts()
  == ("He’s only said “", "Squeak", ".”")

expect Line { speaker: :visitor, text: "…" }.parts() == ("", "", "…")

test "splitting a line loses none of it" (line: Line) {
  (lead, word, tail) = line.parts()
  expect "{lead}{word}{tail}" == line.text
}

test "a finished conversation is a whole poem" {
  var talk = Conversation(Official.gatekeeper.first_encounter())
  expect talk.speak(ending("coat", :oat)) and talk.speak(ending("throat", :oat))
  expect compose(Official.gatekeeper.script(), talk).map(line => "{line.speaker.name}: {line.text}")
    == [
      "official: Who goes there? Go away. It is dreadfully late.",
      "visitor: I have come for the thing that will open this gate.",
      "visitor: It is starting to sleet, and I haven’t a coat.",
      "official: The last fellow who asked is still down in the moat.",
      "visitor: I have stood here so long I’ve a frog in my throat.",
      "official: You have beaten me, stranger. Here. Take it. My goat.",
      "visitor: But the gate is still locked! And it’s eating my hat!",
      "official: She’s called Susan. No refunds. And that, friend, is that.",
    ]
}

test "every prepared line ends on the word that drops into it" {
  script = each(Official.all).script()
  for family in script.families {
    spoken = family.rhymes.map(rhyme => ending(rhyme.word, family.sound))
    for plea in spoken { expect last_word(plea_line(script, plea)) == plea.word }
    for reply in spoken + [family.sound.last_resort()] {
      expect last_word(reply_line(script, Couplet { plea: spoken[0], reply })) == reply.word
    }
  }
}

test "no fixed line ends on a word that another line could end on" {
  script = each(Official.all).script()
  var taken = Set<Text>()
  for family in script.families {
    taken.add(family.sound.gift.name)
    for rhyme in family.rhymes { taken.add(rhyme.word) }
  }

  for (first, second) in fixed_endings(script) {
    for word in [first, second] {
      expect not taken.has(word)
      taken.add(word)
    }
  }
}

test "every opening, bribing and closing couplet rhymes" {
  endings = fixed_endings(each(Official.all).script())
  expect endings.filter(((first, second)) => not do_rhyme(first, second)) == []
}

fn expect_a_whole_poem(official: Official, encounter: Encounter, choices: Choices) {
  talk = play_through(encounter, choices).end
  lines = compose(official.script(), talk)
  bought = talk.pleas().count(plea => not encounter.board.pleas.has(plea))
  expect bought <= 1 and lines.size == 2 * (talk.couplets.size + bought + 2)
  expect Set.of(lines.map(last_word)).size == lines.size
  for couplet in lines.chunks(2) {
    expect couplet[0].speaker != couplet[1].speaker
    expect do_rhyme(last_word(couplet[0]), last_word(couplet[1]))
  }
}

test "however it's played, a first deal ends as rhyming couplets with no ending twice" (
  official: Official,
  choices: Choices,
) {
  expect_a_whole_poem(official, official.first_encounter(), choices)
}

test "however it's played, a rematch ends as rhyming couplets with no ending twice" (
  official: Official,
  number: Int,
  choices: Choices,
) {
  set_time_limit(120s)
  expect_a_whole_poem(official, dealer.numbered(official, :plain, number), choices)
}

test "however it's played, a first bargain ends as rhyming couplets with no ending twice" (
  official: Official,
  choices: Choices,
) {
  set_time_limit(120s)
  expect_a_whole_poem(official, official.first_bargain(), choices)
}

test "the couplet that hands over a bribe names the gift" {
  official = each(Official.all)
  expect official.script().bribery.visitor.contains(" {official.covets.name}")
}

test "however it's played, a numbered bargain ends as rhyming couplets with no ending twice" (
  official: Official,
  number: Int,
  choices: Choices,
) {
  set_time_limit(120s)
  expect_a_whole_poem(official, dealer.numbered(official, :bargain, number), choices)
}

test "the Gatekeeper's second-edition words have the lines that were written for them" {
  (word, mine, his) = each(
    (
      ending("tree", :ee),
      "I have spent the last couple of nights in a tree.",
      "There’s a room with a view at the top of that tree.",
    ),
    (
      ending("bee", :ee),
      "Let me in! I am being pursued by a bee!",
      "I can’t get at the lock. It’s been let to a bee.",
    ),
    (
      ending("sea", :ee),
      "I have crossed seven deserts and most of a sea.",
      "It’s the locksmith you want, and he’s gone off to sea.",
    ),
    (
      ending("boat", :oat),
      "I can hardly go home. I have just burned my boat.",
      "We were open at noon. You have quite missed the boat.",
    ),
    (
      ending("vote", :oat),
      "Let me in, and for Mayor you can count on my vote.",
      "I would love to, but first it must go to a vote.",
    ),
  )
  script = Official.gatekeeper.script()
  expect plea_line(script, word).text == mine
  expect reply_line(script, Couplet { plea: word, reply: word }).text == his
}

test "however it's played, a second edition's deal ends as rhyming couplets with no ending twice" (
  number: Int,
  kind: Kind,
  choices: Choices,
) {
  set_time_limit(120s)
  dealt = dealer.numbered(:gatekeeper, kind, number, edition: :second)
  expect_a_whole_poem(:gatekeeper, dealt, choices)
}
