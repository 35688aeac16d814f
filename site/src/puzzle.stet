// Names one puzzle among all those in town, and knows its words and its link.
import ./dealer
import ./encounter { Encounter }
import ./officials { Kind, Official }
import ./script { Edition }

// A first deal or a first bargain has no shuffle. A plain deal that has one is a rematch.
pub data Puzzle { official: Official, kind: Kind, shuffle: Shuffle? = none }

pub data Shuffle { number: Int, edition: Edition }

pub fn Puzzle.is_first_deal(self) -> Bool { @kind == :plain and @shuffle is none }

pub fn Puzzle.encounter(self) -> Encounter {
  // Whichever way it's dealt, it's this official's, and only a bargain takes a bribe.
  claim @official.script().fits(result.board)
  claim result.board.takes_bribe == (@kind == :bargain)

  shuffle = @shuffle else return @official.first(@kind)
  dealer.numbered(@official, @kind, shuffle.number, edition: shuffle.edition)
}

// An Href can't be put together from parts, so each form of link is written whole. The first
// edition goes unnamed, as it did before there were others.
pub fn Puzzle.link(self) -> Href {
  (path, name) = (@kind.path, @official.name)
  match @shuffle {
    none => "/{path}/{name}"
    some(Shuffle { number, edition: :first }) => "/{path}/{name}?deal={number}"
    some(Shuffle { number, edition }) => "/{path}/{name}?deal={number}&edition={edition.name}"
  }
}
