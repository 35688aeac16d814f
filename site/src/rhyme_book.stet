// Shows every word that's in play, a sound at a time, with the last resort that lies behind them.

import ./art/gifts { GiftIcon }
import ./conversation { Conversation }
import ./officials { Official }
import ./scrolling { Landmark }
import ./sounds { Ending }
import ./stock { Stock, Tile, stock_of }

pub view RhymeBook(official: Official, talk: Conversation, can_speak: Bool, on.speak: Ending) {
  <section id={Landmark.words} class="rhyme-book" aria-label="The words in play">
    <div class="holders" aria-hidden="true">
      <span class="yours">"Only you"</span>
      <span class="shared">"Shared"</span>
      <span class="theirs">"Only the {official.title}"</span>
      <span class="resort">"Last resort"</span>
    </div>
    for sound in official.script().sounds() {
      words = stock_of(talk, sound)
      <div
        class="family like-{sound.gift.name}"
        class.barred={words.is_barred}
        role="group"
        aria-label="Rhymes with {sound.label()}"
      >
        <div class="hand yours" role="group" aria-label="Only you">
          <Pleas tiles={words.visitor} can_speak={can_speak} on.speak={on.speak(value)}/>
        </div>
        <div class="hand shared" role="group" aria-label="Shared">
          <Pleas tiles={words.shared} can_speak={can_speak} on.speak={on.speak(value)}/>
        </div>
        <div class="hand theirs" role="group" aria-label="Only the {official.title}">
          if talk.encounter.board.takes_bribe {
            <Pleas
              tiles={words.official}
              can_speak={can_speak}
              is_for_sale={true}
              on.speak={on.speak(value)}
            />
          } else {
            for tile in words.official key tile.ending.word {
              <span class="tile" data-spent-by={tile.spent_by?.name}><Word tile={tile}/></span>
            }
          }
        </div>
        <LastResort words={words}/>
      </div>
    }
  </section>
}

view Pleas(tiles: [Tile], can_speak: Bool, is_for_sale: Bool = false, on.speak: Ending) {
  verb = if is_for_sale { "Buy" } else { "Say" }

  for tile in tiles key tile.ending.word {
    is_open = can_speak and tile.can_be_said
    <button
      class="plain tile"
      aria-label="{verb} {tile.ending.word}, to rhyme with {tile.ending.sound.gift.name}"
      data-spent-by={tile.spent_by?.name}
      disabled={not is_open}
      on.click={on.speak(tile.ending)}
    >
      <Word tile={tile}/>
      if is_for_sale and is_open { <span class="price-tag">"Buy"</span> }
    </button>
  }
}

view Word(tile: Tile) {
  if tile.spent_by is none { <b>{tile.ending.word}</b> } else { <del>{tile.ending.word}</del> }
  if tile.other_sound is some(other) { <small>"⇅ {other.gift.name}"</small> }
}

view LastResort(words: Stock) {
  <div class="last-resort" class.prize={words.sound.gift.is_prize} class.exposed={words.is_exposed}>
    <GiftIcon gift={words.sound.gift}/>
    <div>
      <strong>{words.sound.label()}</strong>
      <small class="evasions">{words.evasions_left.with_noun("evasion", "evasions")}</small>
      if words.is_barred { <small class="resting">"barred this turn"</small> }
    </div>
  </div>
}
