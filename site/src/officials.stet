// The town's officials, in the order that a visitor meets them.
import json { Json }

import ./encounter { Encounter }
import ./script { Script }
import ./sounds { Gift }
import ./verse/clerk
import ./verse/ferrywoman
import ./verse/gatekeeper
import ./verse/innkeeper
import ./verse/judge
import ./verse/mayor

pub table Official | title: Str   | covets: Gift | place: Str {
  gatekeeper       | "Gatekeeper" | :cows        | "The Town Gate"
  ferrywoman       | "Ferrywoman" | :goat        | "The River Crossing"
  innkeeper        | "Innkeeper"  | :eel         | "Bolster’s Hotel"
  clerk            | "Clerk"      | :swede       | "The Office of Appointments"
  judge            | "Judge"      | :crow        | "The Court of Petty Sessions"
  mayor            | "Mayor"      | :shoes       | "The Town Hall Balcony"
}

pub Official is Json

// The two kinds of deal, each with the word that its links begin with.
pub table Kind | path: Str | takes_bribe: Bool {
  plain        | "meet"    | false
  bargain      | "bargain" | true
}

// No poem is longer than this many couplets, apart from its fixed ones.
pub const most_breath = 6

// No rematch or bargain is won in fewer breaths than this.
pub const least_breath = 4

const scripts: List<Script> = [
  gatekeeper.verse,
  ferrywoman.verse,
  innkeeper.verse,
  clerk.verse,
  judge.verse,
  mayor.verse,
]

pub fn Official.script(self) -> read Script { scripts[Int(self)] }

// The fixed deal of this kind, which a link with no number opens.
pub fn Official.first(self, kind: Kind) -> Encounter {
  match kind {
    :plain => @first_encounter()
    :bargain => @first_bargain()
  }
}

pub fn Official.first_encounter(self) -> Encounter {
  claim @script().fits(result.board) and result.breath <= most_breath
  claim not result.board.takes_bribe

  board = @script().board(@script().first_deal)
  Encounter.on(board, most_breath) else panic("a first deal can't be won")
}

pub fn Official.first_bargain(self) -> Encounter {
  claim @script().fits(result.board) and least_breath <= result.breath <= most_breath
  claim result.board.takes_bribe

  board = @script().board(@script().first_bargain, takes_bribe: true)
  bargain = Encounter.on(board, most_breath) else panic("a first bargain isn't won by its bribe")
  if bargain.breath < least_breath { panic("a first bargain is too short") }
  bargain
}

pub fn Official.gifts(self) -> List<Gift> { @script().sounds().map(sound => sound.gift) }

pub fn owner_of(gift: Gift) -> Official {
  Official.all.first_where(official => official.gifts().has(gift))
    else panic("nobody has that gift")
}

pub fn Official.next(self) -> Official? { Official.all.get(Int(self) + 1) }
