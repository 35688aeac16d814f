// The first screen, which explains the curse and lists the officials.
import ./app { Frame }
import ./art/gifts { GiftIcon }
import ./art/portraits { Portrait }
import ./art/scenery { Backdrop }
import ./art/skyline { Skyline, Stars }
import ./manuscript { Verses }
import ./mood { Mood }
import ./officials { Official }
import ./poem
import ./satchel
import ./sounds { Gift }
import ./stage { Stage }
import ./transcript

view Town() at "/" in Frame {
  <title>"Cornered by a Rhyme"</title>
  <main>
    <div class="hero">
      <Horizon/>
      <div class="pitch">
        <h1>"Cornered " <span>"by a Rhyme"</span></h1>
        <Welcome/>
      </div>
      <Sample/>
    </div>
    <div class="streets">
      <Bylaws/>
      if satchel.are_seals_unreadable {
        <p class="notice paper" role="alert">
          <strong>"Your saved seals couldn’t be read."</strong>
          "What was saved hasn’t been erased, and you can still bargain for more."
        </p>
      }
      <ol class="officials" aria-label="The officials">
        for official in Official.all {
          <li><Door official={official}/><SideDoor official={official}/></li>
        }
      </ol>
    </div>
  </main>
}

view Horizon() {
  <svg
    class="horizon"
    viewBox="0 0 2400 520"
    preserveAspectRatio="xMidYMax slice"
    aria-hidden="true"
  >
    <Stars count={110} width={2400} height={401}/>
    for block in 0..4 {
      <g transform="translate({block * 600} 521)"><Skyline wall="#322a52" roof="#41366a"/></g>
    }
  </svg>
}

view Welcome() {
  <p class="welcome">
    if Official.all.all(official => satchel.seals.has(official)) {
      "The curse is lifted, and all six officials are in your pocket. There is a crow on the "
      "bench and a goat at the helm, and everyone agrees that the town has never been better run."
    } else if satchel.anthology.has(:prose) {
      "The curse is lifted. The townsfolk are out in the square, ending their sentences however "
      "they like. Someone has just said “orange,” and nothing happened."
    } else {
      "This town is cursed to finish every couplet. Use up a stubborn official’s safe rhymes, "
      "until the only one left gives you what you want."
    }
  </p>
  if satchel.anthology.next_official() is some(next) {
    <a class="button begin" href="/meet/{next.name}">"Face the {next.title}"</a>
  }
}

view Sample() {
  talk = transcript.replay(Official.gatekeeper.first_encounter(), "tea.ee")
  lines = poem.compose(Official.gatekeeper.script(), talk)

  <figure class="sample" aria-label="An example">
    <Stage official={:gatekeeper} talk={talk}/>
    <figcaption class="paper">
      <Verses lines={lines[2..]} title={Official.gatekeeper.title} is_finished={false}/>
    </figcaption>
  </figure>
}

view Bylaws() {
  <ul class="bylaws" aria-label="The rules">
    <li>
      <h2>"Every line must be rhymed"</h2>
      "Type one of your words, and it drops into a line of verse. The official has to answer it."
    </li>
    <li>
      <h2>"No word ends two lines"</h2>
      "Once either of you has ended on a word, it’s spent for you both. So get there first."
    </li>
    <li>
      <h2>"The last rhyme must be said"</h2>
      "Leave the Gatekeeper nothing but KEY, and he’ll say it. Just don’t run out of breath."
    </li>
  </ul>
}

view Door(official: Official) {
  is_cornered = satchel.anthology.has_cornered(official)
  feeling: Mood = if is_cornered { :beaten } else { :smug }

  <a class="door paper" href="/meet/{official.name}">
    <svg
      class="drawing likeness"
      viewBox="326 0 250 260"
      preserveAspectRatio="xMidYMid slice"
      aria-hidden="true"
    >
      <Backdrop official={official}/>
      <g transform="translate(446 126)"><Portrait official={official} mood={feeling}/></g>
    </svg>
    <div class="plate">
      <p class="eyebrow">"Canto {Int(official) + 1}"</p>
      <h2>"The {official.title}"</h2>
      <p class="place">{official.place}</p>
      <div class="shelf">
        for gift in official.gifts() { <Trophy gift={gift}/> }
      </div>
    </div>
    if is_cornered { <span class="seal">"Cornered"</span> }
    if satchel.seals.has(official) { <span class="seal bribed">"Bribed"</span> }
  </a>
}

view SideDoor(official: Official) {
  <a class="side-door" href="/bargain/{official.name}">
    <span class="price" class.unpaid={not satchel.anthology.has(official.covets)}>
      <GiftIcon gift={official.covets}/>
    </span>
    <span>
      "The {official.title} covets the {official.covets.name}. " <u>"Drive a hard bargain"</u>
    </span>
  </a>
}

pub view Trophy(gift: Gift) {
  is_held = satchel.anthology.has(gift)

  <span
    class="trophy"
    class.held={is_held}
    role="img"
    aria-label={if is_held { "{gift.name}: yours" } else { "{gift.name}: not yet" }}
  >
    <GiftIcon gift={gift}/>
  </span>
}
