import codec
import sha256

import ./advice { hints_win_a_prize }
import ./board { Board }
import ./playthroughs { expect_no_honest_win }
import ./sketches { spelled }

// The visitor's words, the official's and the breath. Their order decides a tie between replies.
fn layout(encounter: Encounter) -> Text {
  "{spelled(encounter.board.pleas)} / {spelled(encounter.board.evasions)} / {encounter.breath}"
}

// What the official says to a visitor who always takes their last open word.
fn replies(encounter: Encounter) -> Text {
  var talk = Conversation(encounter)
  while talk.open_pleas().last() is some(plea) {
    if not talk.speak(plea) { break }
  }

  spelled(talk.couplets.map(couplet => couplet.reply))
}

fn fingerprint(official: Official, kind: Kind, edition: Edition = :first) -> Text {
  var played = ""
  for number in 1..=20 {
    encounter = numbered(official, kind, number, edition: edition)
    played.add("{layout(encounter)} / {replies(encounter)}\n")
  }

  codec.hex(sha256.sha256(played)[..6])
}

test "a rematch is a new encounter, which the hints can win" {
  set_time_limit(120s)
  official = each(Official.all)
  (first, second) = (numbered(official, :plain, 1), numbered(official, :plain, 2))
  expect first != second
  for encounter in [first, second] {
    expect encounter != official.first_encounter() and 4 <= encounter.breath <= 6
    expect encounter.board.bars_repeats == (official is :judge | :mayor)
    expect hints_win_a_prize(encounter)
  }
}

test "any number deals the same rematch each time" {
  number = each(0, -1, 77, Int.max_value())
  expect numbered(:gatekeeper, :plain, number) == numbered(:gatekeeper, :plain, number)
}

// People have links to these. If this test or the next fails, their links open another puzzle or
// another poem, so don't just paste in the new answers. A word that's added needs a new edition.
test "a number deals the rematch that it always has" {
  (number, dealt) = each(
    (1, "moat quay throat coat knee tea note three decree / moat quay throat fee flea brie / 4"),
    (
      99_999,
      "decree three throat moat tea note brie knee coat flea / decree three throat moat fee quay / 4",
    ),
    (0, "quay fee three throat moat knee note brie decree / quay fee three tea coat flea / 4"),
    (
      -1,
      "knee flea quay coat brie note three fee tea / knee flea quay coat brie throat decree moat / 4",
    ),
    (
      Int.max_value(),
      "fee brie quay tea knee flea coat note three moat / fee brie quay tea throat decree / 4",
    ),
  )
  expect layout(numbered(:gatekeeper, :plain, number)) == dealt
}

// The Innkeeper's and the Clerk's twelfth are deals that the dealer settled for.
test "each official's first twenty rematches have the words and replies that they always had" {
  set_time_limit(120s)
  (official, recorded) = each(
    (Official.gatekeeper, "427f5b311732"),
    (Official.ferrywoman, "b823e179bd4f"),
    (Official.innkeeper, "f286739a52f0"),
    (Official.clerk, "908aacc8e946"),
    (Official.judge, "22ff40b711d9"),
    (Official.mayor, "42a94df14979"),
  )
  expect fingerprint(official, :plain) == recorded
}

test "of the first encounters, only the gatekeeper's falls to the obvious plan" {
  expect Official.all.filter(official => is_obvious(official.first_encounter())) == [:gatekeeper]
}

test "the ride, which is out of reach at first, can be won in a rematch" {
  expect [1, 2, 3, 4, 5].any(number => {
    encounter = numbered(:ferrywoman, :plain, number)
    pleas = encounter.board.pleas.filter(plea => plea.sound == :ide)
    Encounter.on(Board { ..encounter.board, pleas }, encounter.breath) is not none
  })
}

test "a numbered bargain is a new one, which the hints can win and honest play can't" (
  official: Official,
  number: Int,
) {
  set_time_limit(120s)
  bargain = numbered(official, :bargain, number)
  expect bargain != official.first_bargain() and 4 <= bargain.breath <= 6
  expect hints_win_a_prize(bargain)
  expect_no_honest_win(Conversation(bargain))
}

// People have links to these, so don't just paste in new answers.
test "each official's first twenty bargains have the words and replies that they always had" {
  set_time_limit(120s)
  (official, recorded) = each(
    (Official.gatekeeper, "deaf94ca5ebf"),
    (Official.ferrywoman, "2fe417bddede"),
    (Official.innkeeper, "605d490f7d82"),
    (Official.clerk, "bbfb10448c22"),
    (Official.judge, "11aa3209f6df"),
    (Official.mayor, "c6609c9e449c"),
  )
  expect fingerprint(official, :bargain) == recorded
}

test "the Gatekeeper's second edition deals new puzzles of twelve words, or eleven in a bargain" (
  number: Int,
) {
  set_time_limit(120s)
  kind = each(Kind.all)
  dealt = numbered(:gatekeeper, kind, number, edition: :second)
  words = Set.of((dealt.board.pleas + dealt.board.evasions).map(ending => ending.word))
  expect words.size == if kind == :bargain { 11 } else { 12 }
  expect dealt != Official.gatekeeper.first_bargain() and 4 <= dealt.breath <= 6
  expect hints_win_a_prize(dealt)
  if kind == :bargain { expect_no_honest_win(Conversation(dealt)) }
}

test "each of the Gatekeeper's seventeen words can be mine, shared or only his" {
  set_time_limit(120s)
  kind = each(Kind.all)
  var seen = Set<(Text, Bool, Bool)>()
  for number in 1..=60 {
    board = numbered(:gatekeeper, kind, number, edition: :second).board
    for ending in board.pleas + board.evasions {
      seen.add((ending.word, board.pleas.has(ending), board.evasions.has(ending)))
    }
  }

  expect seen.size == 17 * 3
}

// People have links to these, so don't just paste in new answers.
test "the second edition's first twenty of each kind have the words and replies that they always had" {
  set_time_limit(120s)
  (kind, recorded) = each((Kind.plain, "ac235f816be1"), (Kind.bargain, "98b4e617668c"))
  expect fingerprint(:gatekeeper, kind, edition: :second) == recorded
}
