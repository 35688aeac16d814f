// The screen where a conversation is played. Its whole state is in the address, so a reload keeps
// it and a link shares it.
import ./anthology { Keepsake }
import ./app { Frame }
import ./audience { Audience }
import ./composer { focus_field }
import ./links { Link }
import ./officials { Kind, Official }
import ./poem
import ./satchel
import ./scrolling { meeting_scroller }
import ./seals
import ./sounds { Ending }
import ./transcript

view PlainMeeting(
  official: Official,
  edit deal: Text?,
  edit edition: Text?,
  edit said: Text = "",
) at "/meet/{official}" in Frame {
  <Meeting
    official={official}
    kind={:plain}
    deal={edit @deal}
    edition={edit @edition}
    said={edit @said}
  />
}

view BargainMeeting(
  official: Official,
  edit deal: Text?,
  edit edition: Text?,
  edit said: Text = "",
) at "/bargain/{official}" in Frame {
  <Meeting
    official={official}
    kind={:bargain}
    deal={edit @deal}
    edition={edit @edition}
    said={edit @said}
  />
}

// Makes the player's moves. Each one rewrites the address, and all that's shown follows from that.
view Meeting(
  official: Official,
  kind: Kind,
  edit deal: Text?,
  edit edition: Text?,
  edit said: Text,
) {
  live link = Link { official, kind, deal: @deal, edition: @edition }
  live puzzle = @link.puzzle()
  live encounter = @puzzle.encounter()  // Dealing is slow, so it isn't done again for each move.
  live talk = transcript.replay(@encounter, @said)
  live lines = poem.compose(official.script(), @talk)
  live is_garbled = @link.is_garbled(@said, @talk)
  live can_speak = kind == :plain or satchel.anthology.has(official.covets)
  live scroller = meeting_scroller(@talk, @is_garbled)

  // Each move drops whatever couldn't be read, so that the page's own links are always whole.
  fn move_to(words: Str) {
    @said = words
    if @link.deal_number() is none { @deal = none }
    if @link.named_edition() is none { @edition = none }
  }

  fn speak(plea: Ending) {
    if not @can_speak { return }
    move_to(transcript.after_speaking(@talk, plea))
    if @talk.outcome() is some(:gave(gift)) {
      seal: Official? = if seals.is_earned_by(@talk) { official } else { none }
      satchel.keep(Keepsake { gift, lines: @lines }, seal)
    }

    if @talk.outcome() is none {
      @scroller.keep_words_still()
      focus_field()
    }
  }

  <Audience
    puzzle={@puzzle}
    talk={@talk}
    lines={@lines}
    can_speak={@can_speak}
    is_garbled={@is_garbled}
    sheet_height={@scroller.sheet_height}
    on.speak={speak(value)}
    on.take_back={move_to(transcript.after_taking_back(@talk))}
    on.start_over={move_to("")}
  />
}
