// Says how a conversation ended.
import ./conversation { Conversation, Outcome }
import ./manuscript { CopyButton }
import ./poem { Line }
import ./puzzle { Puzzle }
import ./satchel
import ./scrolling { Landmark }
import ./seals

pub view Verdict(puzzle: Puzzle, talk: Conversation, outcome: Outcome, lines: [Line], on.retry) {
  official = puzzle.official

  // A link can end in a gift too, and only the anthology says whether it's the player's own.
  lacks_gift = outcome is :gave(gift) and not satchel.anthology.has(gift)
  (headline, detail) = announce(outcome, official.title, lacks_gift)
  brings_seal = seals.is_earned_by(talk)
  lacks_seal = brings_seal and not satchel.seals.has(official)

  <div id={Landmark.verdict} class="verdict" class.won={outcome.is_win()} tabindex="-1">
    <div class="announcement">
      <h2>{headline}</h2>
      <p>{detail}</p>
      if brings_seal and not lacks_gift {
        <p>
          if lacks_seal {
            "The “Bribed” seal is still to be earned."
          } else {
            "The door has your “Bribed” seal."
          }
        </p>
      }
    </div>
    if lacks_gift or lacks_seal {
      <button class="primary" on.click={on.retry()}>"Play it from the start"</button>
    } else if not outcome.is_win() {
      <button class="primary" on.click={on.retry()}>"Try again"</button>
    } else if official.next() is some(next) {
      onward = Puzzle { official: next, kind: puzzle.kind }
      <a class="button primary" href={onward.link()}>"On to the {next.title}"</a>
    } else {
      <a class="button primary" href="/">"Back to town"</a>
    }
    <CopyButton
      heading={poem.heading(official.title, outcome)}
      lines={lines}
      title={official.title}
    />
  </div>
}

fn announce(outcome: Outcome, title: Str, lacks_gift: Bool) -> (Text, Text) {
  match outcome {
    :gave(gift) => {
      headline = if gift.is_prize { "Cornered!" } else { "Fobbed off!" }
      if lacks_gift {
        (headline, "This poem won {gift.described}, but that gift isn’t yours yet.")
      } else if gift.is_prize {
        (headline, "You have won {gift.described}.")
      } else {
        (headline, "Wrong corner. Still, you may keep {gift.described}.")
      }
    }
    :out_of_breath => ("Out of breath", "The {title} outlasted you. There is a way, though.")
    :out_of_words =>
      ("Lost for words", "You have nothing left that you may say. Keep a word in hand.")
  }
}
