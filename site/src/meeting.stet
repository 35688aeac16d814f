// The screen where a conversation is played. Its whole state is in the address, so a reload keeps
// it and a link shares it.
import ./app { Frame }
import ./composer { Composer }
import ./manuscript { Verses }
import ./officials { Official }
import ./poem
import ./sounds { Ending }
import ./transcript

view Meeting(official: Official, edit said: Text = "") at "/meet/{official}" in Frame {
  live talk = transcript.replay(official.first_encounter(), @said)
  live lines = poem.compose(official.script(), @talk)

  fn speak(plea: Ending) { @said = transcript.write(@talk.pleas() + [plea]) }

  <title>"The {official.title} · Cornered by a Rhyme"</title>
  <main class="meeting">
    <section class="paper manuscript" aria-label="The poem">
      <header>
        <p class="eyebrow">{official.place}</p>
        <h1>"The {official.title}"</h1>
        <p class="predicament">{official.script().predicament}</p>
      </header>
      <div role="log"><Verses lines={@lines} title={official.title}/></div>
      if @talk.outcome() is none {
        <Composer official={official} talk={@talk} on.speak={speak(value)}/>
      }
    </section>
  </main>
}
