import test_tabs { css, open_tab }

import ./playing { dealt, enter, open_with, poem_endings, save_with, words_in }
import ./saves { stored_at }
import ./sounds { Gift }

with test_tabs

table link_to(gift: Gift) -> Str {
  :key   => "/meet/gatekeeper?said=tea.ee-quay.ee-knee.ee-three.ee"
  :goat  => "/meet/gatekeeper?said=coat.oat-throat.oat"
  :ride  => "/meet/ferrywoman?deal=5&said=tide.ide-guide.ide-wide.ide-side.ide"
  :oar   => "/meet/ferrywoman?said=four.ore-snore.ore-pour.ore-shore.ore"
  :eel   => "/meet/ferrywoman?said=deal.eel-meal.eel"
  :bed   => "/meet/innkeeper?said=need.eed-plead.eed-bread.ed-said.ed-head.ed"
  :swede => "/meet/innkeeper?said=need.eed-plead.eed-agreed.eed"
  :now   => "/meet/clerk?said=bow.oh-vow.ow-how.ow-allow.ow-row.ow"
  :crow  => "/meet/clerk?said=no.oh-dough.oh-ago.oh-row.oh"
  :loose => "/meet/judge?said=news.ooz-jail.ail-queues.ooz-deduce.ooss-tale.ail-use.ooss"
  :shoes => "/meet/judge?said=news.ooz-jail.ail-queues.ooz-tale.ail-use.ooz"
  :snail => "/meet/judge?said=jail.ail-news.ooz-veil.ail"
  :prose => "/meet/mayor?deal=31415&said=sows.owz-froze.ohz-spouse.owss-bows.ohz-verbose.ohss-nose.ohz"
  :cows  => "/meet/mayor?said=house.owz-nose.ohz-browse.owz-close.ohz-rows.owz"
  :dose  => "/meet/mayor?said=close.ohss-nose.ohz-morose.ohss"
  :mouse => "/meet/mayor?said=house.owss-nose.ohz-grouse.owss"
}

test "a friend's prize isn't mine until I say the last line myself" {
  tab = open_tab(link_to(:key))
  expect poem_endings(tab) == "late gate tea fee quay brie knee decree three key twice mice"
  expect words_in(tab, ".announcement > *")
    == "Cornered! This poem won the key to the town, but that gift isn’t yours yet."
  expect not tab.screen().contains("You have won") and tab.is_visible("Anthology 0/16")

  tab.click("Take it back")
  enter(tab, "three")
  if each(false, true) { tab.reload() }
  expect words_in(tab, ".announcement > *") == "Cornered! You have won the key to the town."
  expect tab.is_visible("On to the Ferrywoman") and tab.is_visible("Anthology 1/16")
}

test "a friend's booby prize isn't mine to keep" {
  tab = open_tab(link_to(:goat))
  expect words_in(tab, ".announcement > *")
    == "Fobbed off! This poem won Susan the goat, but that gift isn’t yours yet."
  tab.click(css(".verdict .primary"))
  expect poem_endings(tab) == "late gate" and words_in(tab, ".breath") == "4 breaths left"
  expect tab.is_visible("Anthology 0/16")
}

test "a friend's win in a rematch leads to the start of that rematch" {
  tab = open_tab(link_to(:prose))
  tab.click(css(".verdict .primary"))
  expect tab.has_text(css(".eyebrow"), "Rematch 31415") and poem_endings(tab) == "curse verse"
  expect words_in(tab, ".breath") == "6 breaths left" and tab.is_focused("Your ending")
  tab.visit("/")
  expect tab.has_text(css(".welcome"), "is cursed")
}

test "a link to a gift that I have says that it's mine, and leaves my poem alone" {
  tab = open_tab("/meet/gatekeeper")
  enter(tab, "brie coat throat")
  tab.visit(link_to(:goat))
  expect words_in(tab, ".announcement p") == "Wrong corner. Still, you may keep Susan the goat."
  tab.click("Anthology 1/16")
  expect poem_endings(tab) == "late gate brie tea coat moat throat goat hat that"
}

test "a link calls its gift mine just when my anthology has it, and changes nothing that's saved" {
  set_time_limit(120s)
  (gift, is_mine) = (each(Gift.all), each(false, true))

  // The anthology has either this gift alone, or all of the others.
  mine = Gift.all.filter(held => (held == gift) == is_mine)
  tab = open_with(mine, link_to(gift))
  expect words_in(tab, ".announcement h2")
    == if gift.is_prize { "Cornered!" } else { "Fobbed off!" }
  expect tab.has_text(css(".announcement p"), gift.described)
  shown = tab.screen()
  expect (shown.contains("You have won") or shown.contains("you may keep")) == is_mine
  expect shown.contains("isn’t yours yet") != is_mine

  // Only a prize of my own leads on. Anything else leads back to the start of the same deal.
  words = dealt(tab)
  tab.click(css(".verdict .primary"))
  is_restarted = dealt(tab) == words and tab.count(css(".verses li")) == 2
  expect is_restarted != (is_mine and gift.is_prize)
  expect stored_at(tab, :spare_anthology) == save_with(mine) and tab.stored_keys(:unsent) == []
}
