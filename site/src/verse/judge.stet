// The fifth encounter, where the same sound can't be used twice running.
import ../script { Deal, Exchange, Family, Rhyme, Script }

pub const verse = Script {
  predicament: "You’ve been arrested for jumping the queue, and he has no plans to let you LOOSE.",
  lesson: "Asked and answered! The Judge won’t hear the same sound in two couplets "
    + "running. You’ll have to change the subject, so make your small talk cost him "
    + "something.",
  bars_repeats: true,
  first_deal: Deal {
    visitor: ["use", "queues", "tale", "scale"],
    shared: ["deduce", "news", "jail", "bail", "veil"],
    official: ["goose", "excuse", "choose"],
  },
  first_bargain: Deal {
    visitor: ["bail", "veil", "use", "abuse"],
    shared: ["goose", "tale"],
    official: ["scale", "deduce", "juice", "excuse", "snooze"],
  },
  greeting: Exchange {
    official: "You are charged with the jumping of queues. It’s a crime.",
    visitor: "Can we settle this quickly? I haven’t much time.",
  },
  bribery: Exchange {
    visitor: "Here’s a crow for your lordship. He’s not very big.",
    official: "Take a word. I saw nothing. He’ll nest in my wig.",
  },
  dismissal: Exchange {
    visitor: "The defense has run dry, and is taking a rest.",
    official: "Ninety years. We look forward to having a guest.",
  },
  families: [like_loose, like_shoes, like_snail],
}

const like_loose = Family {
  sound: :ooss,
  rhymes: [
    Rhyme {
      word: "goose",
      plea: "I am harmless! I wouldn’t say boo to a _.",
      evasion: "You were seen at the scene by a credible _.",
    },
    Rhyme {
      word: "truce",
      plea: "I am waving my hanky, my lord. Call a _?",
      evasion: "This is law, not a pillow fight. There is no _.",
    },
    Rhyme {
      word: "juice",
      plea: "I’ve had nothing inside but a crust and prune _.",
      evasion: "Let the prisoner stew in the prisoner’s _.",
    },
    Rhyme {
      word: "deduce",
      plea: "I am blameless, as any great mind would _.",
      evasion: "You have criminal ears, from which much I _.",
    },
    Rhyme {
      word: "use",
      plea: "Set me free, and I’ll try to be some sort of _.",
      evasion: "You may prove what you like. It is simply no _.",
    },
    Rhyme {
      word: "excuse",
      plea: "I’ve a note from my aunt with a splendid _.",
      evasion: "The mere fact that you’re innocent’s not an _.",
    },
    Rhyme {
      word: "abuse",
      plea: "They have fed me on sprouts! It’s a form of _!",
      evasion: "Contradicting a judge is a kind of _.",
    },
  ],
  surrender: "I hereby… that is… Oh, let the prisoner _!",
  farewell: Exchange {
    visitor: "I shall always speak well of the might of the law.",
    official: "It’s the worst case of justice that I ever saw.",
  },
}

const like_shoes = Family {
  sound: :ooz,
  rhymes: [
    Rhyme {
      word: "news",
      plea: "If you lock me away, it’ll be in the _.",
      evasion: "I have picked out your cell, which is excellent _.",
    },
    Rhyme {
      word: "choose",
      plea: "I’ll plead guilty, or not, or whichever you _.",
      evasion: "There’s the stocks or the dungeon. I’m letting you _.",
    },
    Rhyme {
      word: "snooze",
      plea: "I object! Half the jury is having a _!",
      evasion: "Court’s adjourned while the bench has a bit of a _.",
    },
    Rhyme {
      word: "queues",
      plea: "I have always had nothing but love for your _.",
      evasion: "What divides us from beasts, if it isn’t our _?",
    },
    Rhyme {
      word: "use",
      plea: "Is there some little loophole a person might _?",
      evasion: "I’ve a lovely new gavel I’m longing to _.",
    },
    Rhyme {
      word: "excuse",
      plea: "It’s a first-time offense, which you might well _.",
      evasion: "Arson, yes. But bad manners I cannot _.",
    },
    Rhyme {
      word: "abuse",
      plea: "Only trust me! It’s trust I would never _.",
      evasion: "What’s the point of a power one cannot _?",
    },
  ],
  surrender: "The court finds in your favor, and grants you… its _.",
  farewell: Exchange {
    visitor: "They’re still warm. And I can’t help but notice I’m chained.",
    official: "You can pace up and down in them. Something is gained.",
  },
}

const like_snail = Family {
  sound: :ail,
  rhymes: [
    Rhyme {
      word: "jail",
      plea: "I have not the complexion for going to _.",
      evasion: "You will find that one meets all the best sorts in _.",
    },
    Rhyme {
      word: "bail",
      plea: "Would you take an old sock and a raisin as _?",
      evasion: "I’m afraid that the usher has eaten your _.",
    },
    Rhyme {
      word: "tale",
      plea: "Fetch a hanky, my lord, for my pitiful _.",
      evasion: "I’ve already skipped on to the end of your _.",
    },
    Rhyme {
      word: "veil",
      plea: "It was some other person, disguised in a _.",
      evasion: "Lady Justice can’t see you. She’s stuck in her _.",
    },
    Rhyme {
      word: "scale",
      plea: "I believe that your lordship’s left thumb’s on the _.",
      evasion: "This is pushing in, done on a staggering _.",
    },
  ],
  surrender: "Very well! I award you a lawyer: this _.",
  farewell: Exchange {
    visitor: "Is he good? Will he get my appeal under way?",
    official: "He should get to the end of the table by May.",
  },
}
