// The picture of a conversation: both speakers, and the last two words that they ended on.
import ./art/gifts { Medallion }
import ./art/portraits { Portrait }
import ./art/scenery { Backdrop }
import ./art/visitor { Visitor }
import ./conversation { Conversation }
import ./mood { mood_of }
import ./officials { Official }
import ./poem { Speaker }

pub view Stage(official: Official, talk: Conversation) {
  feeling = mood_of(talk, official.script().sounds())
  holding = if talk.has_bribed() { ", with the {official.covets.name}" } else { "" }

  <svg
    class="stage drawing"
    viewBox="0 0 600 260"
    role="img"
    aria-label="The {official.title}, looking {feeling.name}{holding}"
  >
    <Backdrop official={official}/>
    <g transform="translate(122 172)"><g class="actor"><Visitor officials_mood={feeling}/></g></g>
    <g transform="translate(446 122)">
      <g class="actor {feeling.name}"><Portrait official={official} mood={feeling}/></g>
    </g>
    if talk.has_bribed() {
      <g transform="translate(520 212) scale(1.2)">
        <g class="pocketed"><Medallion gift={official.covets}/></g>
      </g>
    }
    if talk.couplets.last() is some(last) {
      // A new key makes new bubbles, so that they pop up again for each couplet.
      <g key={last.plea.word}>
        <g transform="translate(218 70) rotate(-4)">
          <Bubble speaker={:visitor} word={last.plea.word}/>
        </g>
        <g transform="translate(290 148) rotate(3)">
          <Bubble speaker={:official} word={last.reply.word}/>
        </g>
      </g>
    }
    if talk.outcome() is some(:gave(gift)) {
      <g transform="translate(232 212) scale(1.35)">
        <g class="handed-over"><Medallion gift={gift}/></g>
      </g>
    }
  </svg>
}

table outline(speaker: Speaker) -> Literal {
  :visitor  => "M-44 -25 H44 a25 25 0 0 1 0 50 H-20 L-56 54 L-44 25 a25 25 0 0 1 0 -50Z"
  :official => "M-44 -25 H44 a25 25 0 0 1 25 22 L92 4 L66 12 a25 25 0 0 1 -22 13 H-44 a25 25 0 0 1 0 -50Z"
}

view Bubble(speaker: Speaker, word: Str) {
  <g class="bubble by-{speaker.name}">
    <path d={outline(speaker)} fill="#fffdf6"/>
    <text y="8">"…{word}!"</text>
  </g>
}
