// Cornered by a Rhyme. This is the frame that every screen is drawn in.
import widgets/toasts
import widgets/tooltips

import ./anthology_screen
import ./meeting
import ./satchel
import ./sounds { Gift }
import ./town
import ./transcript

// No screen can change what's saved, except by keeping a gift, with or without a seal.
claim never uses Storage.set except [satchel.keep]

// Each is kept for speaking a word, and never for just showing a finished conversation.
claim before satchel.keep(_, _) { transcript.after_speaking called }

pub view Frame(children: view()) {
  <div class="frame light">
    <header class="masthead">
      <a class="wordmark" href="/">"Cornered by a Rhyme"</a>
      <nav>
        <a class="wide-only" href="/">"Town"</a>
        <a href="/anthology">"Anthology {satchel.anthology.count()}/{Gift.all.size}"</a>
      </nav>
    </header>
    children()
    <toasts.ToastList/>
    <tooltips.Tooltips/>
  </div>
}

view Lost() at else in Frame {
  <title>"Lost · Cornered by a Rhyme"</title>
  <main class="notice paper">
    <h1>"No such street"</h1>
    <p>
      "You have taken a turning that isn’t in town."
      <br/>
      "Go on back to the start, and there’s no need to frown."
    </p>
    <a class="button primary" href="/">"Back to town"</a>
  </main>
}
