// Draws lines of verse.
import ./poem { Line }

pub view Verses(lines: [Line], title: Str, is_finished: Bool) {
  <ol class="verses" class.finished={is_finished}>
    for line in lines key line.text {
      <li><Verse line={line} title={title}/></li>
    }
  </ol>
}

pub view Verse(line: Line, title: Str) {
  (lead, word, tail) = line.parts()

  <span class="speaker by-{line.speaker.name}">
    if line.speaker == :visitor { "You" } else { {title} }
  </span>
  <span class="verse by-{line.speaker.name}">
    {lead}<span class="ending"><b>{word}</b>{tail}</span>
  </span>
}
