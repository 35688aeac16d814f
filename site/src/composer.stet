// The field where the player types an ending, and sees it drop into its line.
import ./conversation { Conversation }
import ./manuscript { Verse }
import ./officials { Official }
import ./poem
import ./sounds { Ending }
import ./typing

// That's 24 characters of any kind, since a browser counts the longest emoji as 15.
const field_length = 24 * 15

// On a phone, taking the focus would cover the words with a keyboard.
pub fn focus_field() {
  if not Window.matches_media("(pointer: coarse)") { Window.focus("ending") }
}

pub view Composer(official: Official, talk: Conversation, on.speak: Ending) {
  var typed = ""
  var complaint = ""
  live word = typing.tidy(@typed)
  live meaning = typing.meaning_of(@word, talk, official.script())
  live ways: List<Ending> = if @meaning is :sayable(endings) { endings } else { [] }

  // A half-typed word or a complaint belongs to one turn, however that turn comes to an end.
  task start_afresh {
    restart on talk

    @typed = ""
    @complaint = ""
  }

  fn submit() {
    match @meaning {
      :nothing => @complaint = "Type the word that you want your line to end on."
      :refused(refusal) => {
        @complaint = typing.explain(refusal, @word, official.title)
        @typed = ""
      }
      :sayable([only]) => on.speak(only)
      :sayable(_) => {
        @complaint = "{@word.upper_ascii()} can be said in two ways. Choose one."
        Window.focus_match(".draft button", 0)
      }
    }
  }

  <form class="composer" on.submit={submit()}>
    <div class="drafts">
      for way in @ways key way.sound.name {
        <div class="draft">
          <Verse line={poem.plea_line(official.script(), way)} title={official.title}/>
          if @ways.size > 1 {
            <button type="button" class="small" on.click={on.speak(way)}>
              "Rhyme it with {way.sound.label()}"
            </button>
          }
        </div>
      }
      if @ways.is_empty() {
        <p class="meter" aria-hidden="true">"da da dum, da da dum, da da dum, da da …"</p>
      }
    </div>
    <div class="entry">
      <input
        id="ending"
        aria-label="Your ending"
        placeholder="Type one of your words"
        autocomplete="off"
        autocapitalize="none"
        spellcheck="false"
        maxlength={field_length}
        value={edit @typed}
        on.input={@complaint = ""}
        on.mount={focus_field()}
      />
      <button class="primary">"Say it"</button>
    </div>
    <p class="complaint" role="alert">{@complaint}</p>
  </form>
}
