// The screen where a conversation is played. Its whole state is in the address, so a reload keeps
// it and a link shares it.
import icons { Icon }
import router

import ./app { Frame }
import ./composer { Composer, focus_field }
import ./controls { Controls }
import ./manuscript { Verses }
import ./officials { Official }
import ./poem
import ./rematch
import ./rhyme_book { RhymeBook }
import ./satchel
import ./sounds { Ending }
import ./stage { Stage }
import ./transcript
import ./verdict { Verdict }
import ./winnings { Keepsake }

const rematch_count = 99_999

view Meeting(official: Official, deal: Int?, edit said: Text = "") at "/meet/{official}" in Frame {
  live encounter = if deal is some(number) {
    rematch.numbered(official, number)
  } else {
    official.first_encounter()
  }

  live talk = transcript.replay(@encounter, @said)
  live lines = poem.compose(official.script(), @talk)

  // In a narrow window the poem scrolls. It's laid out from the bottom, so 0 is its latest line.
  task show_latest_line {
    restart on @talk

    Window.scroll("poem", 0, 0)
  }

  fn speak(plea: Ending) {
    @said = transcript.after_speaking(@talk, plea)
    if @talk.outcome() is some(:gave(gift)) { satchel.keep(Keepsake { gift, lines: @lines }) }
    if @talk.outcome() is none { focus_field() }
  }

  fn take_back() { @said = transcript.after_taking_back(@talk) }

  <title>"The {official.title} · Cornered by a Rhyme"</title>
  <main class="meeting">
    <Stage official={official} talk={@talk}/>
    <Lesson official={official} is_rematch={deal is not none}/>
    <section class="paper manuscript" aria-label="The poem">
      <header>
        <p class="eyebrow">
          {official.place} if deal is some(number) { " · Rematch {number}" }
        </p>
        <h1>"The {official.title}"</h1>
        <p class="predicament">{official.script().predicament}</p>
      </header>
      <div id="poem" role="log" class.ongoing={@talk.outcome() is none}>
        <Verses lines={@lines} title={official.title} is_finished={@talk.outcome() is not none}/>
      </div>
      if @talk.outcome() is some(outcome) {
        <Verdict official={official} outcome={outcome} lines={@lines} on.retry={@said = ""}/>
      } else {
        <Composer official={official} talk={@talk} on.speak={speak(value)}/>
      }
      <Controls talk={@talk} on.take_back={take_back()} on.start_over={@said = ""}/>
    </section>
    <RhymeBook official={official} talk={@talk} on.speak={speak(value)}/>
    <Deals official={official} is_rematch={deal is not none}/>
  </main>
}

view Lesson(official: Official, is_rematch: Bool) {
  <p class="lesson">
    if is_rematch {
      "The words have been dealt afresh, and you have just enough breath to win. "
      if official.script().bars_repeats { "You still can’t use the same sound twice running." }
    } else {
      {official.script().lesson}
    }
  </p>
}

view Deals(official: Official, is_rematch: Bool) {
  fn deal_again() {
    number = 1 + Random.below(rematch_count)
    router.push("/meet/{official.name}?deal={number}")
    focus_field()
  }

  <div class="deals">
    <button class="link" on.click={deal_again()}>
      <Icon name={icons.shuffle}/>"Deal new words"
    </button>
    if is_rematch { <a href="/meet/{official.name}">"Back to the first deal"</a> }
  </div>
}
