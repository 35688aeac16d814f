// The screen that shows every gift, and the poems that got them.
import ./app { Frame }
import ./art/gifts { GiftIcon }
import ./manuscript { CopyButton, Verses }
import ./officials { Official }
import ./poem { Line }
import ./satchel
import ./sounds { Gift }
import ./town { Trophy }

view AnthologyScreen() at "/anthology" in Frame {
  <title>"Anthology · Cornered by a Rhyme"</title>
  <main class="anthology">
    <h1>"Your Collected Works"</h1>
    <p class="tally">
      "You have {satchel.anthology.count()} of the town’s {Gift.all.size} gifts. "
      "Booby prizes count, and a gift that’s out of reach may need new words to be dealt."
    </p>
    <div class="cabinet">
      for gift in Gift.all { <Trophy gift={gift}/> }
    </div>
    if satchel.is_anthology_unreadable or satchel.anthology.count() == 0 {
      <div class="notice paper">
        if satchel.is_anthology_unreadable {
          <p role="alert">
            <strong>"Your saved gifts couldn’t be read."</strong>
            <br/>
            "What was saved hasn’t been erased, and you can still play for more."
          </p>
        } else {
          <p>
            "There is nothing in here but a very blank page."
            <br/>
            "Go and put an official or two in a rage."
          </p>
        }
        <a class="button primary" href="/meet/gatekeeper">"Face the Gatekeeper"</a>
      </div>
    }
    <div class="pages">
      for official in Official.all {
        for gift in official.gifts() {
          lines = satchel.anthology.poem_for(gift) else continue
          <Leaf official={official} gift={gift} lines={lines}/>
        }
      }
    </div>
  </main>
}

view Leaf(official: Official, gift: Gift, lines: [Line]) {
  heading = poem.heading(official.title, :gave(gift))

  <article class="paper">
    <header>
      <GiftIcon gift={gift}/>
      <h2>{heading}</h2>
      <CopyButton heading={heading} lines={lines} title={official.title}/>
    </header>
    <Verses lines={lines} title={official.title} is_finished={true}/>
  </article>
}
