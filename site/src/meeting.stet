// The screen where a conversation is played. Its whole state is in the address, so a reload keeps
// it and a link shares it.
import icons { Icon }

import ./app { Frame }
import ./composer { Composer }
import ./manuscript { Verses }
import ./officials { Official }
import ./poem
import ./rhyme_book { RhymeBook }
import ./satchel
import ./sounds { Ending }
import ./stage { Stage }
import ./transcript
import ./verdict { Verdict }
import ./winnings { Keepsake }

view Meeting(official: Official, edit said: Text = "") at "/meet/{official}" in Frame {
  live talk = transcript.replay(official.first_encounter(), @said)
  live lines = poem.compose(official.script(), @talk)

  fn speak(plea: Ending) {
    @said = transcript.write(@talk.pleas() + [plea])
    if @talk.outcome() is some(:gave(gift)) { satchel.keep(Keepsake { gift, lines: @lines }) }
  }

  fn take_back() {
    var earlier = copy @talk
    earlier.take_back()
    @said = transcript.write(earlier.pleas())
  }

  <title>"The {official.title} · Cornered by a Rhyme"</title>
  <main class="meeting">
    <Stage official={official} talk={@talk}/>
    <section class="paper manuscript" aria-label="The poem">
      <header>
        <p class="eyebrow">{official.place}</p>
        <h1>"The {official.title}"</h1>
        <p class="predicament">{official.script().predicament}</p>
      </header>
      <div role="log">
        <Verses lines={@lines} title={official.title} is_finished={@talk.outcome() is not none}/>
      </div>
      if @talk.outcome() is some(outcome) {
        <Verdict official={official} outcome={outcome} on.retry={@said = ""}/>
      } else {
        <Composer official={official} talk={@talk} on.speak={speak(value)}/>
      }
      <footer>
        <Breath left={@talk.breath_left()} total={@talk.encounter.breath}/>
        <button class="ghost small" disabled={@talk.couplets.is_empty()} on.click={take_back()}>
          <Icon name={icons.undo_2}/>"Take it back"
        </button>
        <button class="ghost small" disabled={@talk.couplets.is_empty()} on.click={@said = ""}>
          <Icon name={icons.rotate_ccw}/>"Start over"
        </button>
      </footer>
    </section>
    <div class="wings">
      <RhymeBook official={official} talk={@talk} on.speak={speak(value)}/>
      <p class="lesson">{official.script().lesson}</p>
    </div>
  </main>
}

view Breath(left: Int, total: Int) {
  <p class="breath">
    for puff in 0..total {
      <svg class="puff" class.gone={puff >= left} viewBox="0 0 26 20" aria-hidden="true">
        <path d="M7 18a5.5 5.5 0 0 1-.5-11 6.5 6.5 0 0 1 12.5 0 5.5 5.5 0 0 1 0 11z"/>
      </svg>
    }
    <span>"{left.with_noun("breath", "breaths")} left"</span>
  </p>
}
