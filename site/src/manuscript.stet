// Draws lines of verse, and copies them.
import browser
import icons { Icon }
import widgets/toasts

import ./poem { Line }
import ./scrolling { Landmark }

// The line that accepts a bribe doesn't wait, since the couplet after it arrives at the same time.
// `finale_at` is the line that a meeting scrolls to when it ends.
pub view Verses(
  lines: [Line],
  title: Str,
  is_finished: Bool,
  acceptance: Str? = none,
  finale_at: Int? = none,
) {
  <ol class="verses" class.finished={is_finished}>
    for at, line in lines key line.text {
      <li id={if at == finale_at { Landmark.finale }} class.hasty={line.text == acceptance}>
        <Verse line={line} title={title}/>
      </li>
    }
  </ol>
}

pub view Verse(line: Line, title: Str) {
  (lead, word, tail) = line.parts()

  <span class="speaker by-{line.speaker.name}">
    if line.speaker == :visitor { "You" } else { {title} }
  </span>
  <span class="verse by-{line.speaker.name}">
    {lead}<span class="ending"><b>{word}</b>{tail}</span>
  </span>
}

pub view CopyButton(heading: Str, lines: [Line], title: Str) {
  <button
    class="ghost icon"
    aria-label="Copy the poem"
    data-tip="Copy the poem"
    on.click={copy_poem(poem.as_text(heading, lines, title))}
  >
    <Icon name={icons.clipboard}/>
  </button>
}

action copy_poem(text: Text) {
  restart if running

  if await Clipboard.write(text) {
    toasts.show("The poem is on your clipboard.", kind: :success)
  } else {
    toasts.show("This browser wouldn’t copy the poem.", kind: :error)
  }
}
