// How an official feels about the way that a conversation is going.
import ./conversation { Conversation }
import ./sounds { Sound }
import ./stock { stock_of }

pub type Mood = smug | uneasy | frantic | beaten | gloating

pub fn mood_of(talk: Conversation, sounds: [Sound]) -> Mood {
  if talk.outcome() is some(outcome) {
    return if outcome.is_win() { :beaten } else { :gloating }
  }

  if talk.couplets.is_empty() { return :smug }
  guarded = sounds.filter(sound => sound.gift.is_prize)
  match guarded.map(sound => stock_of(talk, sound).evasions_left).min() {
    some(0..=1) => :frantic
    some(2..=3) => :uneasy
    else => :smug
  }
}
