// Cornered by a Rhyme. This is the frame that every screen is drawn in.
import ./meeting
import ./town

pub view Frame(children: view()) {
  <div class="frame light">
    <header class="masthead">
      <a class="wordmark" href="/">"Cornered by a Rhyme"</a>
    </header>
    children()
  </div>
}

view Lost() at else in Frame {
  <title>"Lost · Cornered by a Rhyme"</title>
  <main class="notice paper">
    <h1>"No such street"</h1>
    <p>
      "You have taken a turning that isn’t in town."
      <br/>
      "Go on back to the start, and there’s no need to frown."
    </p>
    <a class="button primary" href="/">"Back to town"</a>
  </main>
}
