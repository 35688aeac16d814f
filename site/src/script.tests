import ./dictionary { do_rhyme, sounds_of }
import ./officials { Official }

test "a word is in just the families that it rhymes with, whether or not it's in a first deal" {
  script = each(Official.all).script()
  for word in script.words() {
    rhyming = script.sounds().filter(sound => do_rhyme(word, sound.gift.name))
    expect script.endings([word]) == rhyming.map(sound => Ending { word, sound })
  }
}

test "each last resort has one sound, and no two of them rhyme" {
  for sound in Sound.all {
    expect sounds_of(sound.gift.name).size == 1
    expect Sound.all.filter(other => sounds_of(other.gift.name) == sounds_of(sound.gift.name))
      == [sound]
  }
}

test "no family lists a word twice" {
  for family in each(Official.all).script().families {
    expect Set.of(family.rhymes.map(rhyme => rhyme.word)).size == family.rhymes.size
  }
}

test "the second edition adds five words to the Gatekeeper's twelve, and none to anyone else's" {
  official = each(Official.all)
  script = official.script()
  added = script.words().filter(word => not script.words_in(:first).has(word))
  if official == :gatekeeper {
    expect added == ["tree", "bee", "sea", "boat", "vote"] and script.words().size == 17
    expect script.latest_edition() == :second
  } else {
    expect added == [] and script.latest_edition() == :first
  }
}
