// The second encounter, where the shorter stock of evasions is the one that can't be used up.
import ../script { Deal, Exchange, Family, Rhyme, Script }

pub const verse = Script {
  predicament: "There’s a river in the way. A RIDE would get you over, and so would an OAR.",
  lesson: "Either prize will do, but count before you speak. She burns shared words to "
    + "starve you, and when her last evasion has gone, you still need one more word "
    + "to corner her with.",
  first_deal: Deal {
    visitor: ["side", "cried", "shore", "meal"],
    shared: ["guide", "four", "war", "door", "pour", "snore", "deal"],
    official: ["tide", "wide", "bride", "more", "wheel"],
  },
  first_bargain: Deal {
    visitor: ["tide", "cried", "keel", "deal"],
    shared: ["guide", "snore", "shore"],
    official: ["side", "wheel", "bride", "dyed", "meal", "wide"],
  },
  greeting: Exchange {
    official: "That’s my river you’re looking at. Kindly don’t stare.",
    visitor: "But I’m here, and the rest of the town’s over there.",
  },
  bribery: Exchange {
    visitor: "Here’s a goat, name of Susan. She’s longing to crew.",
    official: "Have a word, then. She’s eaten the anchor. She’ll do.",
  },
  dismissal: Exchange {
    visitor: "I have nothing to add, and the daylight grows dim.",
    official: "Then I’ll give you a tip, free of charge: learn to swim.",
  },
  families: [like_ride, like_oar, like_eel],
}

const like_ride = Family {
  sound: :ide,
  rhymes: [
    Rhyme {
      word: "tide",
      plea: "If we hurry, dear madam, we’ll just catch the _.",
      evasion: "I can’t possibly sail. It’s the wrong sort of _.",
    },
    Rhyme {
      word: "side",
      plea: "I have heard such good things of the opposite _.",
      evasion: "Why not stay? It’s the same, only damper, that _.",
    },
    Rhyme {
      word: "wide",
      plea: "I would jump, but it’s ever so slightly too _.",
      evasion: "With respect, for a boat of this class, you’re too _.",
    },
    Rhyme {
      word: "bride",
      plea: "I am late for a wedding! I may be the _!",
      evasion: "I am booked until June by a runaway _.",
    },
    Rhyme {
      word: "dyed",
      plea: "I can’t wade, for my stockings are recently _.",
      evasion: "I have sent off the sail to be ironed and _.",
    },
    Rhyme {
      word: "cried",
      plea: "When I first saw your beautiful vessel, I _.",
      evasion: "The last person I ferried just sat there and _.",
    },
    Rhyme {
      word: "guide",
      plea: "You are given four stars in my visitor’s _.",
      evasion: "It’s not safe on the water without a trained _.",
    },
  ],
  surrender: "Oh, barnacles! Bother! Get in. Have a _.",
  farewell: Exchange {
    visitor: "What a charming old boat! Is it meant to be wet?",
    official: "Here’s a bucket. Start bailing. We’re not over yet.",
  },
}

const like_oar = Family {
  sound: :ore,
  rhymes: [
    Rhyme {
      word: "shore",
      plea: "I have seen all the sights on this bit of the _.",
      evasion: "I’m a sailor who does her best work on the _.",
    },
    Rhyme {
      word: "four",
      plea: "But the timetable says there’s a sailing at _!",
      evasion: "You have just missed the two, and I’ve canceled the _.",
    },
    Rhyme {
      word: "war",
      plea: "I was very near boats for a lot of the _.",
      evasion: "It’s the swans, I’m afraid. We are sadly at _.",
    },
    Rhyme {
      word: "snore",
      plea: "I shall sleep on your jetty. I warn you, I _.",
      evasion: "Keep it down! There’s a pike. Can’t you hear the thing _?",
    },
    Rhyme {
      word: "door",
      plea: "Must I paddle across on a lavatory _?",
      evasion: "Put complaints in a bottle, and leave by the _.",
    },
    Rhyme {
      word: "pour",
      plea: "Have a heart! Any minute it’s going to _.",
      evasion: "By the ache in my elbow, it’s shortly to _.",
    },
    Rhyme {
      word: "more",
      plea: "I will pay you a shilling, and not a bean _.",
      evasion: "What’s the most you can pay? What a shame. It costs _.",
    },
  ],
  surrender: "Oh, then row it yourself, you great pest! Take the _!",
  farewell: Exchange {
    visitor: "Only one? But I’ll simply go round, and then round.",
    official: "You’ll get over by Thursday, unless you are drowned.",
  },
}

const like_eel = Family {
  sound: :eel,
  rhymes: [
    Rhyme {
      word: "deal",
      plea: "Take me now, and I promise no singing. A _?",
      evasion: "I keep off of the river. We two have a _.",
    },
    Rhyme {
      word: "keel",
      plea: "Has nobody mentioned your elegant _?",
      evasion: "There’s a duck with a family lodged in the _.",
    },
    Rhyme {
      word: "meal",
      plea: "I’ve had nothing since Monday resembling a _.",
      evasion: "It is bad to go boating on top of a _.",
    },
    Rhyme {
      word: "wheel",
      plea: "You could put your feet up, and I’d see to the _.",
      evasion: "She’s in dock for repairs. She is missing a _.",
    },
  ],
  surrender: "You have netted me, stranger. Hold still. Have an _.",
  farewell: Exchange {
    visitor: "This is not what I meant. And it’s gone up my sleeve.",
    official: "Then it likes you. Now both of you, please, take your leave.",
  },
}
