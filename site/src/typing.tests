import unicode

import ./dictionary
import ./officials { Kind, Official }
import ./playthroughs { Choices, play_through }

test "every word of the verse can be typed, in capitals or with punctuation" {
  for word in each(Official.all).script().words() {
    for typed in [word, " {word.upper_ascii()}?!", "{word},\u{a0}", "{word}."] {
      expect tidy(typed) == word
    }
  }
}

test "any punctuation or space round a word is ignored, and no letter or digit is" {
  set_time_limit(120s)
  for code in 0..0x20000 {
    mark = Char.of(u32(code)) else continue
    kind = unicode.category(mark).label
    word = tidy("{mark}tea{mark}")
    if kind[0] is 'P' | 'Z' { expect word == "tea" }
    if kind[0] == 'L' or kind == "Nd" { expect word.char_count() == 5 }
  }
}

// An emoji as it is, as text, as a picture, on a keycap, with a skin tone, joined, and as a flag.
fn forms_of(emoji: Char) -> List<Text> {
  [
    "{emoji}",
    "{emoji}\u{fe0e}",
    "{emoji}\u{fe0f}",
    "{emoji}\u{20e3}",
    "{emoji}\u{fe0f}\u{20e3}",
    "{emoji}\u{1f3fd}",
    "{emoji}\u{fe0f}\u{200d}\u{2642}\u{fe0f}",
    "{emoji}\u{e0067}\u{e0062}\u{e0065}\u{e006e}\u{e0067}\u{e007f}",
  ]
}

test "no emoji or part of one makes a difference, in any form, unless it's a letter or a digit" {
  set_time_limit(120s)
  ranges = unicode.property_ranges(each("Emoji", "Emoji_Component")) else panic("no such property")
  for range in ranges.chunks(2) {
    for code in range[0]..=range[1] {
      emoji = Char.of(u32(code)) else panic("not a character")
      left = if unicode.is_letter(emoji) or unicode.is_digit(emoji) { "{emoji}" } else { "" }
      for form in forms_of(emoji) {
        expect tidy("{form}te{form}a{form}") == "{left}te{left}a{left}"
      }
    }
  }
}

// An accent still makes another word, even when it's a character of its own.
expect tidy("te\u{301}a") != "tea"

table opening_endings(official: Official) -> List<Text> {
  :gatekeeper => ["late", "gate"]
  :ferrywoman => ["stare", "there"]
  :innkeeper  => ["night", "right"]
  :clerk      => ["sixteen", "seen"]
  :judge      => ["crime", "time"]
  :mayor      => ["curse", "verse"]
}

table bribing_endings(official: Official) -> List<Text> {
  :gatekeeper => ["cart", "heart"]
  :ferrywoman => ["crew", "do"]
  :innkeeper  => ["tip", "grip"]
  :clerk      => ["form", "warm"]
  :judge      => ["big", "wig"]
  :mayor      => ["campaign", "explain"]
}

test "at every turn, the spent words are just those that the poem's lines end on" (
  official: Official,
  choices: Choices,
) {
  set_time_limit(120s)
  (script, words) = (official.script(), dictionary.all_words())
  encounter = official.first(each(Kind.all))
  for talk in play_through(encounter, choices).turns {
    var endings = opening_endings(official) + talk.position().spent
    if not talk.pleas().all(plea => encounter.board.pleas.has(plea)) {
      endings.extend(bribing_endings(official))
    }

    spent = words.filter(word => meaning_of(word, talk, script) == :refused(:spent))
    expect spent.sorted() == endings.sorted()
  }
}

test "at every turn, the words refused as not dealt are just the verse's that the deal leaves out" (
  official: Official,
  choices: Choices,
) {
  set_time_limit(120s)
  (script, kind) = (official.script(), each(Kind.all))
  deal = if kind == :bargain { script.first_bargain } else { script.first_deal }
  dealt = deal.visitor + deal.shared + deal.official
  written = script.families.flat_map(family => family.rhymes.map(rhyme => rhyme.word))
  words = dictionary.all_words()
  left_out = words.filter(word => written.has(word) and not dealt.has(word))
  for talk in play_through(official.first(kind), choices).turns {
    expect words.filter(word => meaning_of(word, talk, script) == :refused(:not_dealt)) == left_out
  }
}
