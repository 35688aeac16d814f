// The screen where a conversation is played. Its whole state is in the address, so a reload keeps
// it and a link shares it.
import icons { Icon }
import router

import ./app { Frame }
import ./bribe { Bribe }
import ./composer { Composer, focus_field }
import ./controls { Controls }
import ./manuscript { Verses }
import ./officials { Official }
import ./poem
import ./rematch
import ./rhyme_book { RhymeBook }
import ./satchel
import ./script { Edition }
import ./seals
import ./sounds { Ending }
import ./stage { Stage }
import ./steady { steady_words }
import ./transcript
import ./verdict { Verdict }
import ./winnings { Keepsake }

const rematch_count = 99_999

// A link that names no edition is dealt from the first, as it was before there were others.
view Meeting(
  official: Official,
  deal: Int?,
  edition: Edition = :first,
  edit said: Text = "",
) at "/meet/{official}" in Frame {
  <Audience official={official} deal={deal} edition={edition} is_bargain={false} said={edit @said}/>
}

view Bargain(
  official: Official,
  deal: Int?,
  edition: Edition = :first,
  edit said: Text = "",
) at "/bargain/{official}" in Frame {
  <Audience official={official} deal={deal} edition={edition} is_bargain={true} said={edit @said}/>
}

view Audience(official: Official, deal: Int?, edition: Edition, is_bargain: Bool, edit said: Text) {
  live encounter = if deal is some(number) {
    rematch.numbered(official, number, is_bargain: is_bargain, edition: edition)
  } else if is_bargain {
    official.first_bargain()
  } else {
    official.first_encounter()
  }

  live talk = transcript.replay(@encounter, @said)
  live lines = poem.compose(official.script(), @talk)
  live can_speak = not is_bargain or satchel.contents.has(official.covets)
  live steady = steady_words(@talk)

  // In a narrow window the poem scrolls. It's laid out from the bottom, so 0 is its latest line.
  task show_latest_line {
    restart on @talk

    Window.scroll("poem", 0, 0)
  }

  fn speak(plea: Ending) {
    if not @can_speak { return }
    @said = transcript.after_speaking(@talk, plea)
    if @talk.outcome() is some(:gave(gift)) {
      seal: Official? = if seals.is_earned_by(@talk) { official } else { none }
      satchel.keep(Keepsake { gift, lines: @lines }, seal)
    }

    if @talk.outcome() is none {
      @steady.hold()
      focus_field()
    }
  }

  fn take_back() { @said = transcript.after_taking_back(@talk) }

  <title>"The {official.title} · Cornered by a Rhyme"</title>
  <main class="meeting" class.bargain={is_bargain}>
    <Stage official={official} talk={@talk}/>
    <Lesson official={official} is_bargain={is_bargain} is_rematch={deal is not none}/>
    <section class="paper manuscript" aria-label="The poem">
      <header>
        <p class="eyebrow">
          {official.place}
          if is_bargain { " · Hard bargain" } else if deal is not none { " · Rematch" }
          if deal is some(number) { " {number}" }
        </p>
        <h1>"The {official.title}"</h1>
        <p class="predicament">{official.script().predicament}</p>
      </header>
      <div
        class="sheet"
        style.min-height={if @steady.sheet_height is some(height) { "{height}px" }}
      >
        <div id="poem" role="log" class.ongoing={@talk.outcome() is none}>
          <Verses
            lines={@lines}
            title={official.title}
            is_finished={@talk.outcome() is not none}
            acceptance={official.script().bribery.official}
            finale_id="finale"
          />
        </div>
        if @talk.outcome() is some(outcome) {
          <Verdict
            official={official}
            is_bargain={is_bargain}
            outcome={outcome}
            lines={@lines}
            on.retry={@said = ""}
          />
        } else if @can_speak {
          <Composer official={official} talk={@talk} on.speak={speak(value)}/>
        }
        if is_bargain {
          <Bribe official={official} talk={@talk} is_wanting={not @can_speak}/>
        }
        <Controls
          talk={@talk}
          can_speak={@can_speak}
          on.take_back={take_back()}
          on.start_over={@said = ""}
        />
      </div>
    </section>
    <RhymeBook official={official} talk={@talk} can_speak={@can_speak} on.speak={speak(value)}/>
    <Deals official={official} is_bargain={is_bargain} is_rematch={deal is not none}/>
  </main>
}

view Lesson(official: Official, is_bargain: Bool, is_rematch: Bool) {
  <p class="lesson">
    if is_bargain {
      "A bargain takes one bribe to win. Type or tap a word that’s only the "
      "{official.title}’s, and you buy it with the {official.covets.name}. It still costs a breath, "
      "so pick your moment. "
    } else if is_rematch {
      "The words have been dealt afresh, and you have just enough breath to win. "
    } else {
      {official.script().lesson}
    }
    if (is_bargain or is_rematch) and official.script().bars_repeats {
      "You still can’t use the same sound twice running."
    }
  </p>
}

view Deals(official: Official, is_bargain: Bool, is_rematch: Bool) {
  fn deal_again() {
    number = 1 + Random.below(rematch_count)
    edition = official.script().latest_edition()
    match (is_bargain, edition) {
      (true, :first) => router.push("/bargain/{official.name}?deal={number}")
      (true, _) => router.push("/bargain/{official.name}?deal={number}&edition={edition.name}")
      (false, :first) => router.push("/meet/{official.name}?deal={number}")
      (false, _) => router.push("/meet/{official.name}?deal={number}&edition={edition.name}")
    }

    focus_field()
  }

  <div class="deals">
    <button class="link" on.click={deal_again()}>
      <Icon name={icons.shuffle}/>"Deal new words"
    </button>
    if is_bargain and is_rematch {
      <a href="/bargain/{official.name}">"Back to the first bargain"</a>
    }
    if is_bargain or is_rematch { <a href="/meet/{official.name}">"Back to the first deal"</a> }
    if not is_bargain {
      <a href="/bargain/{official.name}">
        "The {official.title} covets the {official.covets.name}. Drive a hard bargain"
      </a>
    }
  </div>
}
