// The screen where a conversation is played. Its whole state is in the address, so a reload keeps
// it and a link shares it.
import ./app { Frame }
import ./composer { Composer, focus_field }
import ./controls { Controls }
import ./manuscript { Verses }
import ./officials { Official }
import ./poem
import ./rhyme_book { RhymeBook }
import ./satchel
import ./sounds { Ending }
import ./stage { Stage }
import ./transcript
import ./verdict { Verdict }
import ./winnings { Keepsake }

view Meeting(official: Official, edit said: Text = "") at "/meet/{official}" in Frame {
  live encounter = official.first_encounter()
  live talk = transcript.replay(@encounter, @said)
  live lines = poem.compose(official.script(), @talk)

  fn speak(plea: Ending) {
    @said = transcript.write(@talk.pleas() + [plea])
    if @talk.outcome() is some(:gave(gift)) { satchel.keep(Keepsake { gift, lines: @lines }) }
  }

  fn take_back() {
    var earlier = copy @talk
    earlier.take_back()
    @said = transcript.write(earlier.pleas())
  }

  <title>"The {official.title} · Cornered by a Rhyme"</title>
  <main class="meeting">
    <Stage official={official} talk={@talk}/>
    <section class="paper manuscript" aria-label="The poem">
      <header>
        <p class="eyebrow">{official.place}</p>
        <h1>"The {official.title}"</h1>
        <p class="predicament">{official.script().predicament}</p>
      </header>
      <div role="log">
        <Verses lines={@lines} title={official.title} is_finished={@talk.outcome() is not none}/>
      </div>
      if @talk.outcome() is some(outcome) {
        <Verdict official={official} outcome={outcome} on.retry={@said = ""}/>
      } else {
        <Composer official={official} talk={@talk} on.speak={speak(value)}/>
      }
      <Controls talk={@talk} on.take_back={take_back()} on.start_over={@said = ""}/>
    </section>
    <div class="wings">
      <RhymeBook
        official={official}
        talk={@talk}
        on.speak={
          focus_field()
          speak(value)
        }
      />
      <p class="lesson">{official.script().lesson}</p>
    </div>
  </main>
}
