// The screen where a conversation is played. Its whole state is in the address, so a reload keeps
// it and a link shares it.
import icons { Icon }
import router

import ./app { Frame }
import ./bribe { Bribe }
import ./composer { Composer, focus_field }
import ./controls { Controls }
import ./manuscript { Verses }
import ./officials { Kind, Official }
import ./poem
import ./puzzle { Puzzle, Shuffle }
import ./rhyme_book { RhymeBook }
import ./satchel
import ./script { Edition }
import ./seals
import ./sounds { Ending }
import ./stage { Stage }
import ./steady { steady_words }
import ./transcript
import ./verdict { Verdict }
import ./winnings { Keepsake }

const rematch_count = 99_999

// The deal and the edition are kept as text, so that a move can drop one that can't be read.
view Meeting(
  official: Official,
  edit deal: Text?,
  edit edition: Text?,
  edit said: Text = "",
) at "/meet/{official}" in Frame {
  <Audience
    official={official}
    kind={:plain}
    deal={edit @deal}
    edition={edit @edition}
    said={edit @said}
  />
}

view Bargain(
  official: Official,
  edit deal: Text?,
  edit edition: Text?,
  edit said: Text = "",
) at "/bargain/{official}" in Frame {
  <Audience
    official={official}
    kind={:bargain}
    deal={edit @deal}
    edition={edit @edition}
    said={edit @said}
  />
}

view Audience(
  official: Official,
  kind: Kind,
  edit deal: Text?,
  edit edition: Text?,
  edit said: Text,
) {
  live deal_number = @deal?.to_int()
  live named_edition = Edition.from_name(@edition else "")

  // A link that names no edition is dealt from the first, as it was before there were others.
  live shuffle = @deal_number.map(number => Shuffle { number, edition: @named_edition else :first })
  live puzzle = Puzzle { official, kind, shuffle: @shuffle }
  live encounter = @puzzle.encounter()
  live talk = transcript.replay(@encounter, @said)
  live lines = poem.compose(official.script(), @talk)
  live can_speak = kind == :plain or satchel.contents.has(official.covets)
  live steady = steady_words(@talk)

  // A parameter is none if it's empty too, so only the query tells whether the link has one.
  live is_garbled = (router.query("deal") is not none and @deal_number is none)
    or (router.query("edition") is not none and @named_edition is none)
    or transcript.leaves_out(@talk, @said)

  // In a narrow window the poem scrolls. It's laid out from the bottom, so 0 is its latest line.
  task show_latest_line {
    restart on @talk

    Window.scroll("poem", 0, 0)
  }

  // Each move drops whatever couldn't be read, so that the page's own links are always whole.
  fn move_to(words: Str) {
    @said = words
    if @deal_number is none { @deal = none }
    if @named_edition is none { @edition = none }
  }

  fn speak(plea: Ending) {
    if not @can_speak { return }
    move_to(transcript.after_speaking(@talk, plea))
    if @talk.outcome() is some(:gave(gift)) {
      seal: Official? = if seals.is_earned_by(@talk) { official } else { none }
      satchel.keep(Keepsake { gift, lines: @lines }, seal)
    }

    if @talk.outcome() is none {
      @steady.hold()
      focus_field()
    }
  }

  fn take_back() { move_to(transcript.after_taking_back(@talk)) }

  <title>"The {official.title} · Cornered by a Rhyme"</title>
  <main class="meeting" class.bargain={kind == :bargain}>
    <Stage official={official} talk={@talk}/>
    <Lesson puzzle={@puzzle}/>
    <section class="paper manuscript" aria-label="The poem">
      <header>
        <Eyebrow puzzle={@puzzle}/>
        <h1>"The {official.title}"</h1>
        <p class="predicament">{official.script().predicament}</p>
      </header>
      <div
        class="sheet"
        style.min-height={if @steady.sheet_height is some(height) { "{height}px" }}
      >
        if @is_garbled { <GarbledLink/> }
        <div id="poem" role="log" class.ongoing={@talk.outcome() is none}>
          <Verses
            lines={@lines}
            title={official.title}
            is_finished={@talk.outcome() is not none}
            acceptance={official.script().bribery.official}
            finale_id="finale"
          />
        </div>
        if @talk.outcome() is some(outcome) {
          <Verdict
            puzzle={@puzzle}
            talk={@talk}
            outcome={outcome}
            lines={@lines}
            on.retry={move_to("")}
          />
        } else if @can_speak {
          <Composer official={official} talk={@talk} on.speak={speak(value)}/>
        }
        if kind == :bargain {
          <Bribe official={official} talk={@talk} is_wanting={not @can_speak}/>
        }
        <Controls
          talk={@talk}
          can_speak={@can_speak}
          on.take_back={take_back()}
          on.start_over={move_to("")}
        />
      </div>
    </section>
    <RhymeBook official={official} talk={@talk} can_speak={@can_speak} on.speak={speak(value)}/>
    <Deals puzzle={@puzzle}/>
  </main>
}

view GarbledLink() {
  // This waits for a finished poem to scroll to its ending, which could hide the notice.
  task come_into_view {
    await next_draw()
    Window.scroll_into_view("garbled")
  }

  <p id="garbled" role="alert">
    "Part of this link couldn’t be read, so this may not be the puzzle or poem that you were sent."
  </p>
}

view Eyebrow(puzzle: Puzzle) {
  <p class="eyebrow">
    {puzzle.official.place}
    match (puzzle.kind, puzzle.shuffle) {
      (:plain, none) => {}
      (:plain, some(shuffle)) => " · Rematch {shuffle.number}"
      (:bargain, none) => " · Hard bargain"
      (:bargain, some(shuffle)) => " · Hard bargain {shuffle.number}"
    }
  </p>
}

view Lesson(puzzle: Puzzle) {
  official = puzzle.official
  reminder = if official.script().bars_repeats {
    "You still can’t use the same sound twice running."
  } else {
    ""
  }

  <p class="lesson">
    match (puzzle.kind, puzzle.shuffle) {
      (:plain, none) => "{official.script().lesson}"
      (
        :plain,
        some(_),
      ) => "The words have been dealt afresh, and you have just enough breath to win. {reminder}"
      (:bargain, _) => {
        "A bargain takes one bribe to win. Type or tap a word that’s only the "
        "{official.title}’s, and you buy it with the {official.covets.name}. It still costs a breath, "
        "so pick your moment. {reminder}"
      }
    }
  </p>
}

view Deals(puzzle: Puzzle) {
  fn deal_again() {
    number = 1 + Random.below(rematch_count)
    edition = puzzle.official.script().latest_edition()
    router.push(Puzzle { ..puzzle, shuffle: Shuffle { number, edition } }.link())
    focus_field()
  }

  official = puzzle.official
  first_deal = Puzzle { official, kind: :plain }
  first_bargain = Puzzle { official, kind: :bargain }

  <div class="deals">
    <button class="link" on.click={deal_again()}>
      <Icon name={icons.shuffle}/>"Deal new words"
    </button>
    if puzzle.kind == :bargain and puzzle != first_bargain {
      <a href={first_bargain.link()}>"Back to the first bargain"</a>
    }
    if puzzle != first_deal { <a href={first_deal.link()}>"Back to the first deal"</a> }
    if puzzle.kind == :plain {
      <a href={first_bargain.link()}>
        "The {official.title} covets the {official.covets.name}. Drive a hard bargain"
      </a>
    }
  </div>
}
