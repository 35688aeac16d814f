// The town's officials, in the order that a visitor meets them.
import ./encounter { Encounter }
import ./script { Script }
import ./sounds { Gift }
import ./verse/clerk
import ./verse/ferrywoman
import ./verse/gatekeeper
import ./verse/innkeeper
import ./verse/judge
import ./verse/mayor

pub table Official | title: Str   | place: Str {
  gatekeeper       | "Gatekeeper" | "The Town Gate"
  ferrywoman       | "Ferrywoman" | "The River Crossing"
  innkeeper        | "Innkeeper"  | "Bolster’s Hotel"
  clerk            | "Clerk"      | "The Office of Appointments"
  judge            | "Judge"      | "The Court of Petty Sessions"
  mayor            | "Mayor"      | "The Town Hall Balcony"
}

// No poem is longer than this many couplets, apart from its first and last.
pub const most_breath = 6

const scripts: List<Script> = [
  gatekeeper.verse,
  ferrywoman.verse,
  innkeeper.verse,
  clerk.verse,
  judge.verse,
  mayor.verse,
]

pub fn Official.script(self) -> read Script { scripts[Int(self)] }

pub fn Official.first_encounter(self) -> Encounter {
  claim @script().fits(result.board) and result.breath <= most_breath

  board = @script().board(@script().first_deal)
  Encounter.on(board, most_breath) else panic("a first deal can't be won")
}

pub fn Official.gifts(self) -> List<Gift> { @script().sounds().map(sound => sound.gift) }

pub fn Official.next(self) -> Official? { Official.all.get(Int(self) + 1) }
