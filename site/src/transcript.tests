import ./officials { Kind, Official }
import ./sketches { endings }
import ./sounds { Sound, Word }

expect write([]) == ""
expect write(endings("tea knee", :ee) + endings("coat", :oat)) == "tea.ee-knee.ee-coat.oat"
expect Word.of("bumble-bee") is none

test "each sound keeps the name that it has in people's links" {
  expect write(Sound.all.map(sound => sound.last_resort()))
    == "key.ee-goat.oat-ride.ide-oar.ore-eel.eel-bed.ed-swede.eed-now.ow-crow.oh-loose.ooss-"
      + "shoes.ooz-snail.ail-prose.ohz-cows.owz-dose.ohss-mouse.owss"
}

type Move = say(u8) | take_back

test "playing through the address is like playing directly" (
  official: Official,
  moves: [Move; 10],
) {
  set_time_limit(120s)
  encounter = official.first(each(Kind.all))
  words = encounter.board.pleas + encounter.board.evasions
  var talk = Conversation(encounter), history = List<Conversation>()
  for move in moves {
    var expected = copy talk
    address = match move {
      :say(choice) => {
        plea = words[Int(choice) % words.size]
        if expected.speak(plea) { history.push(talk) }
        after_speaking(talk, plea)
      }
      :take_back => {
        expected = history.pop() else Conversation(encounter)
        after_taking_back(talk)
      }
    }

    talk = replay(encounter, address)
    expect talk == expected
  }
}
