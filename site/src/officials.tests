import ./advice { hints_win_a_prize }
import ./conversation { Conversation }
import ./playthroughs { expect_no_honest_win }
import ./sketches { spelled }
import ./transcript

fn replayed(official: Official, said: Str) -> Conversation {
  transcript.replay(official.first_encounter(), said.replace(" ", "-"))
}

test "each first encounter is won on its last breath" {
  (official, said, replies) = each(
    (Official.gatekeeper, "tea.ee quay.ee knee.ee three.ee", "fee brie decree key"),
    (Official.ferrywoman, "four.ore snore.ore pour.ore shore.ore", "war door more oar"),
    (Official.innkeeper, "need.eed plead.eed bread.ed said.ed head.ed", "read lead shed dead bed"),
    (Official.clerk, "bow.oh vow.ow how.ow allow.ow row.ow", "no brow plough sow now"),
    (
      Official.judge,
      "news.ooz jail.ail queues.ooz deduce.ooss tale.ail use.ooss",
      "choose bail excuse goose veil loose",
    ),
    (
      Official.mayor,
      "house.owz nose.ohz browse.owz close.ohz morose.ohss bows.ohz",
      "vows suppose sows froze gross prose",
    ),
  )
  talk = replayed(official, said)
  expect spelled(talk.couplets.map(couplet => couplet.reply)) == replies
  expect talk.outcome()?.is_win() == true and talk.breath_left() == 0
}

test "each booby prize can be had in a first encounter" {
  (official, said, gift) = each(
    (Official.gatekeeper, "coat.oat throat.oat", "goat"),
    (Official.ferrywoman, "deal.eel meal.eel", "eel"),
    (Official.innkeeper, "need.eed plead.eed agreed.eed", "swede"),
    (Official.clerk, "no.oh dough.oh ago.oh row.oh", "crow"),
    (Official.judge, "news.ooz jail.ail queues.ooz tale.ail use.ooz", "shoes"),
    (Official.judge, "jail.ail news.ooz veil.ail", "snail"),
    (Official.mayor, "house.owz nose.ohz browse.owz close.ohz rows.owz", "cows"),
    (Official.mayor, "close.ohss nose.ohz morose.ohss", "dose"),
    (Official.mayor, "house.owss nose.ohz grouse.owss", "mouse"),
  )
  expect replayed(official, said).outcome() is some(:gave(given))
    and given.name == gift
    and not given.is_prize
}

test "a dealt word has a line, and is dealt once" {
  written = each(Official.all).script()
  deal = if each(false, true) { written.first_bargain } else { written.first_deal }
  dealt = deal.visitor + deal.shared + deal.official
  expect Set.of(dealt).size == dealt.size
  for word in dealt { expect 1 <= written.endings([word]).size <= 2 }
}

// A second family with the same sound would be dealt, but its lines would never be found.
test "each gift belongs to one family of one official" {
  expect Official.all.flat_map(official => official.gifts()) == Gift.all
}

test "the prizes are the gifts that an official's predicament names" {
  official = each(Official.all)
  for gift in official.gifts() {
    expect gift.is_prize == official.script().predicament.contains(gift.name.upper_ascii())
  }
}

test "each official covets a booby prize of the one before" {
  expect Official.all.map(official => official.covets)
    == [:cows, :goat, :eel, :swede, :crow, :shoes]
  for at, official in Official.all {
    expect Official.all[(at + 5) % 6].gifts().has(official.covets) and not official.covets.is_prize
  }
}

// People have links to these, so their words and replies mustn't change.
test "each first bargain is won on its last breath" {
  (official, said, replies) = each(
    (Official.gatekeeper, "quay.ee decree.ee fee.ee flea.ee", "three tea brie key"),
    (Official.ferrywoman, "guide.ide tide.ide cried.ide wide.ide", "side bride dyed ride"),
    (
      Official.innkeeper,
      "tweed.eed bread.ed said.ed dead.ed read.ed",
      "lead head instead shed bed",
    ),
    (Official.clerk, "bow.oh no.oh vow.ow allow.ow how.ow", "dough row brow plough now"),
    (
      Official.judge,
      "goose.ooss tale.ail use.ooss excuse.ooz abuse.ooss",
      "deduce scale juice snooze loose",
    ),
    (
      Official.mayor,
      "verbose.ohss suppose.ohz spouse.owss toes.ohz allows.owz bows.ohz",
      "close rows house froze browse prose",
    ),
  )
  talk = transcript.replay(official.first_bargain(), said.replace(" ", "-"))
  expect spelled(talk.couplets.map(couplet => couplet.reply)) == replies
  expect talk.outcome()?.is_win() == true and talk.breath_left() == 0 and talk.has_bribed()
  expect hints_win_a_prize(talk.encounter)
}

test "no way of playing a first bargain wins a prize without the bribe" {
  set_time_limit(120s)
  expect_no_honest_win(Conversation(each(Official.all).first_bargain()))
}
