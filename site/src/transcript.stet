// A conversation as short text, such as "tea.ee-knee.ee", which the page keeps in its address.
// Officials always answer in the same way, so the visitor's endings are all that's needed.
import ./conversation { Conversation }
import ./encounter { Encounter }
import ./sounds { Ending }

pub fn write(pleas: [Ending]) -> Text { pleas.map(token).join("-") }

// Anyone can edit an address, so this stops at the first thing that couldn't have been said.
pub fn replay(encounter: Encounter, text: Str) -> Conversation {
  var talk = Conversation(encounter)
  for part in text.split('-') {
    plea = talk.open_pleas().first_where(open => token(open) == part) else break
    if not talk.speak(plea) { break }
  }

  talk
}

fn token(plea: Ending) -> Text { "{plea.word}.{plea.sound.name}" }
