// The third encounter, where a word with two sounds has to be drawn out by its other one.
import ../script { Deal, Exchange, Family, Rhyme, Script }

pub const verse = Script {
  predicament: "It’s past midnight, and nothing would pain him more than to offer you a BED.",
  lesson: "READ and LEAD each have two sounds, so they appear twice, marked ⇅. A word "
    + "that’s spent in one sound is spent in both. Could you make him waste them on "
    + "the other rhyme?",
  first_deal: Deal {
    visitor: ["head", "plead", "agreed"],
    shared: ["bread", "shed", "said", "need"],
    official: ["read", "lead", "dead"],
  },
  first_bargain: Deal {
    visitor: ["steed", "dead", "read", "need"],
    shared: ["tweed", "bread"],
    official: ["head", "instead", "shed", "said", "lead"],
  },
  greeting: Exchange {
    official: "This is Bolster’s Hotel, and we’re full for the night.",
    visitor: "Then the sign saying VACANCIES can’t be quite right.",
  },
  bribery: Exchange {
    visitor: "Let me slip you this eel. You may call it a tip.",
    official: "Oh, it loves me! One word, then. I’m losing my grip.",
  },
  dismissal: Exchange {
    visitor: "I have no more to say. I can manage a yawn.",
    official: "Then sleep well! You’ll find plenty of room on the lawn.",
  },
  families: [like_bed, like_swede],
}

const like_bed = Family {
  sound: :ed,
  rhymes: [
    Rhyme {
      word: "head",
      plea: "I want nothing but somewhere to put down my _.",
      evasion: "The low beams in our rooms would be bad for your _.",
    },
    Rhyme {
      word: "bread",
      plea: "I could sleep in the pantry, curled up on the _.",
      evasion: "Our last mattress was toasted and served as the _.",
    },
    Rhyme {
      word: "shed",
      plea: "I’m not proud. I would settle for half of a _.",
      evasion: "I’ve a bishop already asleep in the _.",
    },
    Rhyme {
      word: "said",
      plea: "“There’s a welcome for all,” your advertisement _.",
      evasion: "I’ve a cork in each ear. I can’t hear what you _.",
    },
    Rhyme {
      word: "dead",
      plea: "If I stand any longer, I’ll simply drop _.",
      evasion: "There’s a guest in Room Nine, though we think he is _.",
    },
    Rhyme {
      word: "instead",
      plea: "Shall I stand here and yodel till morning _?",
      evasion: "Could I interest you in a hat stand _?",
    },
    Rhyme {
      word: "read",
      plea: "You’re the best-reviewed inn about which I have _.",
      evasion: "There’s a notice on that, which you ought to have _.",
    },
    Rhyme {
      word: "lead",
      plea: "Both my eyelids and both of my legs are like _.",
      evasion: "You would hate it. The pillows are stuffed full of _.",
    },
  ],
  surrender: "There’s the… no. There’s a… Drat! Very well. Have a _.",
  farewell: Exchange {
    visitor: "And I’d like to be woken at ten, with an egg.",
    official: "You’ll be woken at five, by a pull on the leg.",
  },
}

const like_swede = Family {
  sound: :eed,
  rhymes: [
    Rhyme {
      word: "need",
      plea: "Forty winks, or say thirty, is all that I _.",
      evasion: "A brisk walk in the rain is the thing that you _.",
    },
    Rhyme {
      word: "plead",
      plea: "Must I grovel, and snivel, and whimper, and _?",
      evasion: "It just curdles the milk when the customers _.",
    },
    Rhyme {
      word: "steed",
      plea: "I would share with a horse, if you’ve room by the _.",
      evasion: "The best suite has been let to a gentleman’s _.",
    },
    Rhyme {
      word: "agreed",
      plea: "I will wash all your dishes till Easter, _?",
      evasion: "I must first ask the cat, and she hasn’t _.",
    },
    Rhyme {
      word: "tweed",
      plea: "Have you any idea of the weight of wet _?",
      evasion: "We’ve a dress code: pajamas, and strictly in _.",
    },
    Rhyme {
      word: "read",
      plea: "I’ll be ever so quiet. I’ll lie there and _.",
      evasion: "I would check in the book, but I never could _.",
    },
    Rhyme {
      word: "lead",
      plea: "Take a candle upstairs, and I’ll follow your _.",
      evasion: "I must go. It’s the dog. He has swallowed his _.",
    },
  ],
  surrender: "You have wrung it from me. Take my prize-winning _.",
  farewell: Exchange {
    visitor: "It’s a turnip. I can’t spend the night on a root.",
    official: "It took silver at Bath, you ungrateful young brute.",
  },
}
