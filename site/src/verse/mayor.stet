// The last encounter, where words with two sounds link four families in a chain.
import ../script { Deal, Exchange, Family, Rhyme, Script }

pub const verse = Script {
  predicament: "The curse lasts until she ends a line on PROSE, and she rather likes the "
    + "curse.",
  lesson: "Four sounds, and never the same one twice running. The shortest way to PROSE "
    + "may start a long way from it.",
  bars_repeats: true,
  first_deal: Deal {
    visitor: ["bows", "rows", "browse", "morose", "verbose"],
    shared: ["nose", "suppose", "close", "house", "spouse", "grouse"],
    official: ["froze", "vows", "sows", "gross"],
  },
  first_bargain: Deal {
    visitor: ["toes", "verbose", "nose", "allows"],
    shared: ["close", "suppose", "spouse"],
    official: ["house", "browse", "rows", "froze", "bows"],
  },
  greeting: Exchange {
    official: "I’m the Mayor. It was I who commissioned the curse.",
    visitor: "And one word from your lips puts an end to all verse.",
  },
  bribery: Exchange {
    visitor: "Here are shoes, from a friend, for your coming campaign.",
    official: "I shall run in them! Borrow a word. Don’t explain.",
  },
  dismissal: Exchange {
    visitor: "I have run out of things I can possibly say.",
    official: "Then the motion is lost, and the curse gets to stay.",
  },
  families: [like_prose, like_cows, like_dose, like_mouse],
}

const like_prose = Family {
  sound: :ohz,
  rhymes: [
    Rhyme {
      word: "nose",
      plea: "All this rhyming is getting right up the town’s _.",
      evasion: "I shall look at your case down the length of my _.",
    },
    Rhyme {
      word: "toes",
      plea: "They count syllables daily on fingers and _.",
      evasion: "A good curse keeps the taxpayers up on their _.",
    },
    Rhyme {
      word: "froze",
      plea: "A man ended on “orange.” His family _.",
      evasion: "We did try it one winter. The water pipes _.",
    },
    Rhyme {
      word: "suppose",
      plea: "You could lift it on weekends, at least, I _?",
      evasion: "I could form a committee next year, I _.",
    },
    Rhyme {
      word: "close",
      plea: "It is time that this poem was brought to a _.",
      evasion: "I have fairs I must open, and schools I must _.",
    },
    Rhyme {
      word: "bows",
      plea: "You could still keep the chain, and the ribbons and _.",
      evasion: "I am busy. My poodles need tying in _.",
    },
    Rhyme {
      word: "rows",
      plea: "There are poets outside, lying weeping in _.",
      evasion: "I like words as I like my begonias: in _.",
    },
    Rhyme {
      word: "sows",
      plea: "Only think of the muddle this sorcery _!",
      evasion: "What a lot of unrest one small visitor _!",
    },
  ],
  surrender: "I declare… oh, I can’t… Let the people speak _!",
  farewell: Exchange {
    visitor: "Then it’s over! We’re free! And it’s not before time.",
    official: "Once I’ve finished this couplet. There. That’s the last rhyme.",
  },
}

const like_cows = Family {
  sound: :owz,
  rhymes: [
    Rhyme {
      word: "vows",
      plea: "Even weddings run late, with the rhyming of _.",
      evasion: "I was voted in, dear. No one keeps to their _.",
    },
    Rhyme {
      word: "browse",
      plea: "One can’t enter a shop and say, “Thanks, I’ll just _.”",
      evasion: "We have leaflets on that. You are welcome to _.",
    },
    Rhyme {
      word: "allows",
      plea: "I’m as cross as the meter I’m stuck in _!",
      evasion: "I am doing as much as the budget _.",
    },
    Rhyme {
      word: "boughs",
      plea: "Why, the very owls rhyme as they sit in the _!",
      evasion: "Does reform grow on trees? Go and look in the _.",
    },
    Rhyme {
      word: "bows",
      plea: "Do it now, and go out to ovations and _.",
      evasion: "I prefer a petitioner, frankly, who _.",
    },
    Rhyme {
      word: "rows",
      plea: "It takes couples a week to get through their own _.",
      evasion: "Since the curse, we have had such melodious _.",
    },
    Rhyme {
      word: "sows",
      plea: "The poor farmers need sonnets to call in their _.",
      evasion: "I am due at the show, to give prizes to _.",
    },
    Rhyme {
      word: "house",
      plea: "You have more wretched bards than the parish can _.",
      evasion: "And the out-of-work poets, whom I’d have to _?",
    },
  ],
  surrender: "I surrender! Take both the municipal _.",
  farewell: Exchange {
    visitor: "I had hoped for plain speech. Will they help? Do they moo?",
    official: "When the one of them does, then the other must, too.",
  },
}

const like_dose = Family {
  sound: :ohss,
  rhymes: [
    Rhyme {
      word: "gross",
      plea: "What the schoolboys are rhyming with “art” is quite _.",
      evasion: "We sell couplets to tourists at tenpence a _.",
    },
    Rhyme {
      word: "morose",
      plea: "Even limericks leave the poor townsfolk _.",
      evasion: "Have a bun, and stop looking so very _.",
    },
    Rhyme {
      word: "verbose",
      plea: "Shouting “Fire!” in this town is absurdly _.",
      evasion: "I did not get this chain without being _.",
    },
    Rhyme {
      word: "close",
      plea: "You are sweating, Your Worship. I think I am _.",
      evasion: "A brave try, little stranger, but not even _.",
    },
  ],
  surrender: "You are fevered! My tonic! Here, swallow a _.",
  farewell: Exchange {
    visitor: "It’s like drinking a pond. And my tongue has gone green.",
    official: "And you’re rhyming as well as I ever have seen.",
  },
}

const like_mouse = Family {
  sound: :owss,
  rhymes: [
    Rhyme {
      word: "spouse",
      plea: "Don’t you long to say “Pass the salt, dear” to your _?",
      evasion: "For all matters of magic, apply to my _.",
    },
    Rhyme {
      word: "grouse",
      plea: "I have come a long way to deliver this _.",
      evasion: "I am out of the office, and shooting at _.",
    },
    Rhyme {
      word: "blouse",
      plea: "You would look like a hero in that lovely _.",
      evasion: "I can’t alter the law in this color of _.",
    },
    Rhyme {
      word: "house",
      plea: "There is doggerel dripping from every _.",
      evasion: "I would first have to put such a thing to the _.",
    },
  ],
  surrender: "I give in! You may have my chief aide. He’s a _.",
  farewell: Exchange {
    visitor: "Can he lift an enchantment? He’s only said “Squeak.”",
    official: "And been stuck for a rhyme for the best of a week.",
  },
}
