import unicode

import ./officials { Official }

test "every word of the verse can be typed, in capitals or with punctuation" {
  for word in each(Official.all).script().words() {
    for typed in [word, " {word.upper_ascii()}?!", "{word},\u{a0}", "{word}."] {
      expect tidy(typed) == word
    }
  }
}

test "any punctuation or space round a word is ignored, and no letter or digit is" {
  set_time_limit(120s)
  for code in 0..0x20000 {
    mark = Char.of(u32(code)) else continue
    kind = unicode.category(mark).label
    word = tidy("{mark}tea{mark}")
    if kind[0] is 'P' | 'Z' { expect word == "tea" }
    if kind[0] == 'L' or kind == "Nd" { expect word.char_count() == 5 }
  }
}
