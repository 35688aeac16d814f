// The fourth encounter, where the visitor has to choose how to say a word.
import ../script { Deal, Exchange, Family, Rhyme, Script }

pub const verse = Script {
  predicament: "You need an appointment with the Mayor. She’ll offer you any time at all but "
    + "NOW.",
  lesson: "This time you can say a ⇅ word yourself, in whichever sound you like. She "
    + "loses it either way, but she has to answer in the sound that you chose.",
  first_deal: Deal {
    visitor: ["how", "allow", "row", "ago"],
    shared: ["vow", "bow", "no", "slow", "dough"],
    official: ["brow", "plough", "sow"],
  },
  first_bargain: Deal {
    visitor: ["no", "allow", "toe", "ago"],
    shared: ["bow", "vow"],
    official: ["dough", "brow", "plough", "row", "how"],
  },
  greeting: Exchange {
    official: "Take a ticket. We’re calling for number sixteen.",
    visitor: "Mine’s nine thousand and four. Tell me, when am I seen?",
  },
  bribery: Exchange {
    visitor: "You will find I have stapled a swede to my form.",
    official: "How improper! One word, then. Oh, look, it’s still warm.",
  },
  dismissal: Exchange {
    visitor: "I give up. I have nothing whatever to add.",
    official: "It’s the nicest appointment that I’ve ever had.",
  },
  families: [like_now, like_crow],
}

const like_now = Family {
  sound: :ow,
  rhymes: [
    Rhyme {
      word: "how",
      plea: "I must speak to the Mayor. Only tell me, please, _.",
      evasion: "It can surely be done, but we’ve no idea _.",
    },
    Rhyme {
      word: "vow",
      plea: "I’ll be in and back out in a minute, I _.",
      evasion: "I have never been prompt. I have taken a _.",
    },
    Rhyme {
      word: "brow",
      plea: "I have queued till there’s moss growing over my _.",
      evasion: "I must lie in the dark with a cloth on my _.",
    },
    Rhyme {
      word: "plough",
      plea: "I could get through this queue with a horse and a _.",
      evasion: "There’s a field of old memos I’ve still got to _.",
    },
    Rhyme {
      word: "allow",
      plea: "What’s the soonest your rules could be bent to _?",
      evasion: "That is more than the bylaws (Part Twelve) would _.",
    },
    Rhyme {
      word: "bow",
      plea: "I can curtsy. Or would you prefer a low _?",
      evasion: "Your request was made void by too shallow a _.",
    },
    Rhyme {
      word: "row",
      plea: "I am mild, but I’m ready to kick up a _.",
      evasion: "The two halves of our office are having a _.",
    },
    Rhyme {
      word: "sow",
      plea: "You have just served a man who came in with a _!",
      evasion: "I’m afraid that your file was consumed by a _.",
    },
  ],
  surrender: "You’ll be seen in due… presently… shortly… Oh, _.",
  farewell: Exchange {
    visitor: "What, at once? Straight ahead of the whole of the queue?",
    official: "Which is jumping it. Guards! I’ve a client for you.",
  },
}

const like_crow = Family {
  sound: :oh,
  rhymes: [
    Rhyme {
      word: "no",
      plea: "Is there any reply that you stock besides _?",
      evasion: "I have weighed up your case, and it comes to a _.",
    },
    Rhyme {
      word: "slow",
      plea: "I have known of some glaciers not nearly so _.",
      evasion: "We’ve two speeds in this office. The fast one is _.",
    },
    Rhyme {
      word: "dough",
      plea: "Would it hurry things up if I slipped you some _?",
      evasion: "A request must be left in the warm, like a _.",
    },
    Rhyme {
      word: "ago",
      plea: "I was young when I got here, some ages _.",
      evasion: "You should really have asked me a fortnight _.",
    },
    Rhyme {
      word: "toe",
      plea: "I’ve lost all of the feeling in all but one _.",
      evasion: "I’m on leave. I have dropped a large stamp on my _.",
    },
    Rhyme {
      word: "bow",
      plea: "Here’s my form, in red tape, neatly tied in a _.",
      evasion: "Your red tape has been tied in the wrong kind of _.",
    },
    Rhyme {
      word: "row",
      plea: "I have stood here for seventeen days in a _.",
      evasion: "I can’t start till my pencils are all in a _.",
    },
    Rhyme {
      word: "sow",
      plea: "Do be kind. People say that you reap what you _.",
      evasion: "I have doubt and confusion I’ve still got to _.",
    },
  ],
  surrender: "I am out of excuses. Sign here for one _.",
  farewell: Exchange {
    visitor: "I came in for a meeting. Why give me a bird?",
    official: "He’s been waiting since March, and he’d like to be heard.",
  },
}
