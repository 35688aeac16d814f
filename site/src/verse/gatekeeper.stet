// The first encounter, which teaches that a shared word can be taken before the official uses it.
import ../script { Deal, Exchange, Family, Rhyme, Script }

pub const verse = Script {
  predicament: "Night has fallen, the gate is locked, and he would rather say anything than KEY.",
  lesson: "Type or tap a word of your own, or a shared one. He must answer with a rhyme, and "
    + "no word can be used twice. Take a shared word and he loses two evasions: that one, "
    + "and his answer. When KEY is his only rhyme, he has to say it.",
  first_deal: Deal {
    visitor: ["knee", "three", "throat"],
    shared: ["tea", "fee", "quay", "brie", "coat"],
    official: ["decree", "moat"],
  },
  first_bargain: Deal {
    visitor: ["fee", "coat", "knee"],
    shared: ["quay", "three", "decree"],
    official: ["note", "tea", "moat", "brie", "flea"],
  },
  greeting: Exchange {
    official: "Who goes there? Go away. It is dreadfully late.",
    visitor: "I have come for the thing that will open this gate.",
  },
  bribery: Exchange {
    visitor: "Would you care for two cows? They fell off of a cart.",
    official: "Take a word, and be quick. I’m a cowherd at heart.",
  },
  dismissal: Exchange {
    visitor: "I have said all I can. Was it nearly enough?",
    official: "Not by half. There’s a ditch. You can try sleeping rough.",
  },
  families: [like_key, like_goat],
}

const like_key = Family {
  sound: :ee,
  rhymes: [
    Rhyme {
      word: "tea",
      plea: "I have walked forty miles, and I’m gasping for _.",
      evasion: "I should love to assist, but it’s time for my _.",
    },
    Rhyme {
      word: "knee",
      plea: "Look, I’m begging you nicely. I’m down on one _.",
      evasion: "I can’t bend to the lock. It’s the damp, and my _.",
    },
    Rhyme {
      word: "fee",
      plea: "Would a button and half a pork pie meet the _?",
      evasion: "There’s a form, and a form for the form, and a _.",
    },
    Rhyme {
      word: "three",
      plea: "You will open this gate when I’ve counted to _!",
      evasion: "We are open on Tuesdays, from five-to till _.",
    },
    Rhyme {
      word: "flea",
      plea: "I have nothing at all to declare but a _.",
      evasion: "We are full. There is not enough room for a _.",
    },
    Rhyme {
      word: "quay",
      plea: "I was sick on the boat, and again on the _.",
      evasion: "Try the tradesmen’s way in. It’s just under the _.",
    },
    Rhyme {
      word: "brie",
      plea: "I am not above bribes. Are you partial to _?",
      evasion: "I was bribed once before, and I still smell of _.",
    },
    Rhyme {
      word: "decree",
      plea: "I’m a sort of a duke! Open up, by _!",
      evasion: "All the hinges are resting, by royal _.",
    },
    Rhyme {
      word: "tree",
      plea: "I have spent the last couple of nights in a _.",
      evasion: "There’s a room with a view at the top of that _.",
      since: :second,
    },
    Rhyme {
      word: "bee",
      plea: "Let me in! I am being pursued by a _!",
      evasion: "I can’t get at the lock. It’s been let to a _.",
      since: :second,
    },
    Rhyme {
      word: "sea",
      plea: "I have crossed seven deserts and most of a _.",
      evasion: "It’s the locksmith you want, and he’s gone off to _.",
      since: :second,
    },
  ],
  surrender: "Oh, there must be another… no… Blast! Here’s the _.",
  farewell: Exchange {
    visitor: "Why, how kind! And I hardly so much as asked twice.",
    official: "Wipe your feet. And I hope you get eaten by mice.",
  },
}

const like_goat = Family {
  sound: :oat,
  rhymes: [
    Rhyme {
      word: "coat",
      plea: "It is starting to sleet, and I haven’t a _.",
      evasion: "What you want is at home, in my other good _.",
    },
    Rhyme {
      word: "moat",
      plea: "If you don’t let me in, I shall bathe in your _.",
      evasion: "The last fellow who asked is still down in the _.",
    },
    Rhyme {
      word: "note",
      plea: "I’m expected! My mother has written a _.",
      evasion: "Your concerns are important. I’m making a _.",
    },
    Rhyme {
      word: "throat",
      plea: "I have stood here so long I’ve a frog in my _.",
      evasion: "I would shout for the porter, but oh, my poor _!",
    },
    Rhyme {
      word: "boat",
      plea: "I can hardly go home. I have just burned my _.",
      evasion: "We were open at noon. You have quite missed the _.",
      since: :second,
    },
    Rhyme {
      word: "vote",
      plea: "Let me in, and for Mayor you can count on my _.",
      evasion: "I would love to, but first it must go to a _.",
      since: :second,
    },
  ],
  surrender: "You have beaten me, stranger. Here. Take it. My _.",
  farewell: Exchange {
    visitor: "But the gate is still locked! And it’s eating my hat!",
    official: "She’s called Susan. No refunds. And that, friend, is that.",
  },
}
