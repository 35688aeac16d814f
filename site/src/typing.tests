import ./officials { Official }

test "every word of the verse can be typed, in capitals or with punctuation" {
  for word in each(Official.all).script().words() {
    for typed in [word, " {word.upper_ascii()}?!", "{word},\u{a0}", "{word}."] {
      expect tidy(typed) == word
    }
  }
}
