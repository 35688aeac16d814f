// Lays out a meeting with an official.
import icons { Icon }
import router

import ./bribe { Bribe }
import ./composer { Composer, focus_field }
import ./controls { Controls }
import ./conversation { Conversation }
import ./dealer
import ./manuscript { Verses }
import ./poem { Line }
import ./puzzle { Puzzle, Shuffle }
import ./rhyme_book { RhymeBook }
import ./scrolling { Landmark }
import ./sounds { Ending }
import ./stage { Stage }
import ./verdict { Verdict }

pub view Audience(
  puzzle: Puzzle,
  talk: Conversation,
  lines: [Line],
  can_speak: Bool,
  is_garbled: Bool,
  sheet_height: F64?,
  on.speak: Ending,
  on.take_back,
  on.start_over,
) {
  official = puzzle.official

  <title>"The {official.title} · Cornered by a Rhyme"</title>
  <main class="meeting" class.bargain={puzzle.kind == :bargain}>
    <Stage official={official} talk={talk}/>
    <Lesson puzzle={puzzle}/>
    <section class="paper manuscript" aria-label="The poem">
      <header>
        <Eyebrow puzzle={puzzle}/>
        <h1>"The {official.title}"</h1>
        <p class="predicament">{official.script().predicament}</p>
      </header>
      <div
        id={Landmark.sheet}
        class="sheet"
        style.min-height={if sheet_height is some(height) { "{height}px" }}
      >
        if is_garbled { <GarbledLink/> }
        <div id={Landmark.poem} role="log" class.ongoing={talk.outcome() is none}>
          <Verses
            lines={lines}
            title={official.title}
            is_finished={talk.outcome() is not none}
            acceptance={official.script().bribery.official}
            finale_at={scrolling.start_of_finale(lines)}
          />
        </div>
        if talk.outcome() is some(outcome) {
          <Verdict
            puzzle={puzzle}
            talk={talk}
            outcome={outcome}
            lines={lines}
            on.retry={on.start_over()}
          />
        } else if can_speak {
          <Composer official={official} talk={talk} on.speak={on.speak(value)}/>
        }
        if puzzle.kind == :bargain {
          <Bribe official={official} talk={talk} is_wanting={not can_speak}/>
        }
        <Controls
          talk={talk}
          can_speak={can_speak}
          on.take_back={on.take_back()}
          on.start_over={on.start_over()}
        />
      </div>
    </section>
    <RhymeBook official={official} talk={talk} can_speak={can_speak} on.speak={on.speak(value)}/>
    <Deals puzzle={puzzle}/>
  </main>
}

view GarbledLink() {
  <p id={Landmark.garbled} role="alert">
    "Part of this link couldn’t be read, so this may not be the puzzle or poem that you were sent."
  </p>
}

view Eyebrow(puzzle: Puzzle) {
  <p class="eyebrow">
    {puzzle.official.place}
    match (puzzle.kind, puzzle.shuffle) {
      (:plain, none) => {}
      (:plain, some(shuffle)) => " · Rematch {shuffle.number}"
      (:bargain, none) => " · Hard bargain"
      (:bargain, some(shuffle)) => " · Hard bargain {shuffle.number}"
    }
  </p>
}

view Lesson(puzzle: Puzzle) {
  official = puzzle.official

  <p class="lesson">
    if puzzle.is_first_deal() {
      {official.script().lesson}
    } else {
      match puzzle.kind {
        :plain => "The words have been dealt afresh, and you have just enough breath to win. "
        :bargain => {
          "A bargain takes one bribe to win. Type or tap a word that’s only the "
          "{official.title}’s, and you buy it with the {official.covets.name}. It still costs a breath, "
          "so pick your moment. "
        }
      }
      if official.script().bars_repeats { "You still can’t use the same sound twice running." }
    }
  </p>
}

view Deals(puzzle: Puzzle) {
  fn deal_again() {
    number = 1 + Random.below(dealer.highest_number)
    edition = puzzle.official.script().latest_edition()
    router.push(Puzzle { ..puzzle, shuffle: Shuffle { number, edition } }.link())
    focus_field()
  }

  official = puzzle.official
  first_deal = Puzzle { official, kind: :plain }
  first_bargain = Puzzle { official, kind: :bargain }

  <div class="deals">
    <button class="link" on.click={deal_again()}>
      <Icon name={icons.shuffle}/>"Deal new words"
    </button>
    if puzzle.kind == :bargain and puzzle.shuffle is not none {
      <a href={first_bargain.link()}>"Back to the first bargain"</a>
    }
    if not puzzle.is_first_deal() { <a href={first_deal.link()}>"Back to the first deal"</a> }
    if puzzle.kind == :plain {
      <a href={first_bargain.link()}>
        "The {official.title} covets the {official.covets.name}. Drive a hard bargain"
      </a>
    }
  </div>
}
