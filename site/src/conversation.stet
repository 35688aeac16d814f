// One try at an encounter: the couplets so far, and the rules that they keep.
import ./board { Board, Position }
import ./encounter { Encounter }
import ./foresight { Search, is_beaten, is_safe }
import ./honesty { has_honest_win, wins_honestly }
import ./reply { best_evasion, stubbornest }
import ./sounds { Ending, Gift, Sound }

part proofs/conversation

pub data Couplet { plea: Ending, reply: Ending }
pub type Outcome = gave(Gift) | out_of_breath | out_of_words

pub type Conversation { pub readonly encounter: Encounter, pub readonly couplets: List<Couplet> }
  claim @couplets.size <= @encounter.breath
  // Every line is answered with a rhyme.
  claim every couplet in @couplets { couplet.reply.sound == couplet.plea.sound }
  // Nobody ends on a word that either side has ended on before.
  claim every couplet in @couplets { couplet.reply.word != couplet.plea.word }
  claim every later in 0..@couplets.size {
    every earlier in 0..later {
      not @couplets[earlier].ends_on(@couplets[later].plea.word)
        and not @couplets[earlier].ends_on(@couplets[later].reply.word)
    }
  }
  // Each side only says what it has a line for, or has bought.
  claim every couplet in @couplets {
    (@encounter.board.pleas.has(couplet.plea) or @encounter.board.sells(couplet.plea))
      and (@encounter.board.evasions.has(couplet.reply) or couplet.gives_way())
  }
  // The bribe only buys one word.
  claim every later in 0..@couplets.size {
    every earlier in 0..later {
      not (@encounter.board.sells(@couplets[earlier].plea)
        and @encounter.board.sells(@couplets[later].plea))
    }
  }
  // Each reply follows from the lines before it, so the same pleas always get the same answers.
  claim every at, couplet in @couplets {
    couplet.reply == answer_to(@encounter, @couplets[..at], couplet.plea)
  }
  // The official only gives way when no safe rhyme remains.
  claim every at, couplet in @couplets {
    if couplet.gives_way() {
      every other in @encounter.board.evasions {
        not is_safe(spoken(@couplets[..at]), couplet.plea, other)
      }
    }
  }
  // An official who bars repeats never hears the same sound in two couplets running.
  claim if @encounter.board.bars_repeats {
    every at in 1..@couplets.size { @couplets[at].plea.sound != @couplets[at - 1].plea.sound }
  }
  // Once the official has given way, there's nothing more to say.
  claim every at, couplet in @couplets {
    if couplet.gives_way() { at == @couplets.size - 1 }
  }

pub fn Outcome.is_win(self) -> Bool {
  claim result == any prize: Gift { prize.is_prize and self == :gave(prize) }

  self is :gave(gift) and gift.is_prize
}

pub fn Couplet.ends_on(self, word: Str) -> Bool { @plea.word == word or @reply.word == word }

pub fn Couplet.gives_way(self) -> Bool { @reply == @plea.sound.last_resort() }

pub fn Conversation.new(encounter: Encounter) -> Conversation {
  Conversation { encounter, couplets: [] }
}

pub fn Conversation.breath_left(self) -> Size {
  claim result + @couplets.size == @encounter.breath

  @encounter.breath - @couplets.size
}

pub spec fn spoken(couplets: [Couplet]) -> [Text] {
  couplets.flat_map(couplet => [couplet.plea.word, couplet.reply.word])
}

pub spec fn bribed(board: Board, couplets: [Couplet]) -> Bool {
  any couplet in couplets { board.sells(couplet.plea) }
}

pub spec fn answer_to(encounter: Encounter, before: [Couplet], plea: Ending) -> Ending {
  (board, breath_after) = (encounter.board, encounter.breath - before.size - 1)
  best_evasion(board, spoken(before), bribed(board, before), plea, breath_after)
    else plea.sound.last_resort()
}

pub fn Conversation.position(self) -> Position {
  claim result.spent == spoken(@couplets)
  claim every word: Text {
    result.spent.has(word) == any couplet in @couplets { couplet.ends_on(word) }
  }

  Position {
    spent: @couplets.flat_map(couplet => [couplet.plea.word, couplet.reply.word]),
    barred: @barred(),
    has_bribed: @has_bribed(),
  }
}

pub fn Conversation.has_bribed(self) -> Bool {
  claim result == bribed(@encounter.board, @couplets)

  @couplets.any(couplet => @encounter.board.sells(couplet.plea))
}

// The sound that the next couplet may not use, if there is one.
pub fn Conversation.barred(self) -> Sound? {
  claim every sound: Sound {
    (result == sound)
      == (@encounter.board.bars_repeats
        and @couplets.last() is some(last)
        and last.plea.sound == sound)
  }

  last = try @couplets.last()
  @encounter.board.barred_after(last.plea)
}

pub fn Conversation.pleas(self) -> List<Ending> { @couplets.map(couplet => couplet.plea) }

pub fn Conversation.open_pleas(self) -> List<Ending> { @encounter.board.open_pleas(@position()) }

// This is none for as long as the conversation goes on.
pub fn Conversation.outcome(self) -> Outcome? {
  spec is_unbeaten = every couplet in @couplets { not couplet.gives_way() }
  spec has_breath = @couplets.size < @encounter.breath
  spec has_word = any plea: Ending {
    @encounter.board.offers(plea, @has_bribed())
      and not spoken(@couplets).has(plea.word)
      and @barred() != plea.sound
  }

  // A gift is given just when the official has ended a line on its name.
  claim every gift: Gift {
    (result == :gave(gift)) == any couplet in @couplets { couplet.reply.word == gift.name }
  }

  // So a win on the last breath is a win.
  claim (result == :out_of_breath) == (is_unbeaten and not has_breath)
  claim (result == :out_of_words) == (is_unbeaten and has_breath and not has_word)
  claim (result is none) == (is_unbeaten and has_breath and has_word)

  // A visitor who has a word that they may say is never told that they have none.
  claim if result == :out_of_words {
    every plea in @encounter.board.pleas {
      spoken(@couplets).has(plea.word) or @barred() == plea.sound
    }
  }

  // Nor is one whose bribe could still buy a word.
  claim if result == :out_of_words and @encounter.board.takes_bribe and not @has_bribed() {
    every word in @encounter.board.evasions {
      spoken(@couplets).has(word.word) or @barred() == word.sound
    }
  }

  if @couplets.last() is some(last) and last.gives_way() { return :gave(last.plea.sound.gift) }
  if @breath_left() == 0 { return :out_of_breath }
  if @open_pleas().is_empty() { return :out_of_words }
  prove @open_pleas().has(@open_pleas()[0])
  none
}

// However a bargain is played, it only ends in a prize if the bribe has been used.
pub proof fn no_prize_without_the_bribe(talk: Conversation) {
  claim if talk.encounter.board.takes_bribe
      and talk.outcome() is some(outcome)
      and outcome.is_win() {
    talk.has_bribed()
  }

  if talk.encounter.board.takes_bribe and not talk.has_bribed() and not talk.couplets.is_empty() {
    honesty_stays_hopeless(talk, talk.couplets.size - 1)
  }
}

// The definition of a line that the visitor may say next.
pub spec fn Conversation.allows(self, plea: Ending) -> Bool {
  @couplets.size < @encounter.breath
    and @encounter.board.offers(plea, @has_bribed())
    and @barred() != plea.sound
    and every couplet in @couplets { not couplet.gives_way() and not couplet.ends_on(plea.word) }
}

// Speaks a plea, and has the official answer it. Returns false if it can't be said now.
pub fn Conversation.speak(edit self, plea: Ending) -> Bool {
  spec board = old @encounter.board
  spec spent = spoken(old @couplets)
  spec had_bribed = bribed(board, old @couplets)
  claim result == old (@outcome() is none and @open_pleas().has(plea))
  claim result == (old self).allows(plea)
  claim @encounter == old @encounter
  claim if not result { @couplets == old @couplets }
  claim if result {
    @couplets.last() is some(last) and last.plea == plea and @couplets == old @couplets + [last]
  }

  // The official gives way if no safe rhyme remains, and never otherwise.
  claim if result and @couplets.last() is some(last) {
    last.gives_way() == every other in board.evasions { not is_safe(spent, plea, other) }
  }

  // No other safe reply would have held out for more of the breath that's left.
  claim if result and @couplets.last() is some(last) {
    every other in board.evasions {
      every breath in 0..=@breath_left() {
        if is_safe(spent, plea, other)
            and is_beaten(board, spent, had_bribed, plea, last.reply, breath) {
          is_beaten(board, spent, had_bribed, plea, other, breath)
        }
      }
    }
  }

  if @outcome() is not none or not @open_pleas().has(plea) { return false }
  var search = Search(@encounter.board)
  evasion = stubbornest(edit search, @position(), plea, @breath_left() - 1)
  @couplets.push(Couplet { plea, reply: evasion else plea.sound.last_resort() })
  true
}

// Goes back to before the last couplet, as if it had never been spoken.
pub fn Conversation.take_back(edit self) {
  claim @encounter == old @encounter
  claim @couplets == (old @couplets)[..max(old @couplets.size - 1, 0)]

  _ = @couplets.pop()
}
