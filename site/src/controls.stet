// The foot of the poem: the breath that's left, a hint, and the ways to go back.
import icons { Icon }

import ./advice { advise }
import ./composer { focus_field }
import ./conversation { Conversation }

pub view Controls(talk: Conversation, can_speak: Bool, on.take_back, on.start_over) {
  var hint = ""

  task forget_hint {
    restart on talk, can_speak

    @hint = ""
  }

  // Each button hands the focus back to the field, since the next thing to do is to type.
  <footer>
    <p class="hint" role="status">{@hint}</p>
    <Breath left={talk.breath_left()} total={talk.encounter.breath}/>
    <div class="buttons">
      <button
        class="ghost small"
        disabled={not can_speak or talk.outcome() is some(:gave(_))}
        on.click={
          @hint = hint_for(talk)
          if talk.outcome() is none { focus_field() }
        }
      >
        <Icon name={icons.feather}/>"Hint"
      </button>
      <button
        class="ghost small"
        disabled={talk.couplets.is_empty()}
        on.click={
          on.take_back()
          focus_field()
        }
      >
        <Icon name={icons.undo_2}/>"Take it back"
      </button>
      <button
        class="ghost small"
        disabled={talk.couplets.is_empty()}
        on.click={
          on.start_over()
          focus_field()
        }
      >
        <Icon name={icons.rotate_ccw}/>"Start over"
      </button>
    </div>
  </footer>
}

fn hint_for(talk: Conversation) -> Text {
  match advise(talk) {
    :end_on(plea) => {
      price = if talk.encounter.board.sells(plea) {
        " It has to be bought with your bribe."
      } else {
        ""
      }

      "Your muse whispers: try {plea.word.upper_ascii()}, to rhyme with {plea.sound.label()}.{price}"
    }
    :take_back(count) => "Your muse sighs: you can’t win from here. Take back {count.with_noun("couplet", "couplets")}."
  }
}

view Breath(left: Int, total: Int) {
  <p class="breath">
    for puff in 0..total {
      <svg class="puff" class.gone={puff >= left} viewBox="0 0 26 20" aria-hidden="true">
        <path d="M7 18a5.5 5.5 0 0 1-.5-11 6.5 6.5 0 0 1 12.5 0 5.5 5.5 0 0 1 0 11z"/>
      </svg>
    }
    <span>"{left.with_noun("breath", "breaths")} left"</span>
  </p>
}
