// Says where a bargain's bribe is: still to be won, in hand or used.
import ./art/gifts { GiftIcon }
import ./conversation { Conversation }
import ./officials { Official }

pub view Bribe(official: Official, talk: Conversation, is_wanting: Bool) {
  gift = official.covets
  bought = talk.pleas().first_where(plea => talk.encounter.board.sells(plea))

  <div class="bribe" class.used={bought is not none and not is_wanting}>
    <GiftIcon gift={gift}/>
    <p role="status">
      if is_wanting {
        owner = officials.owner_of(gift)
        <strong>"The {official.title} wants the {gift.name},"</strong>
        " and won’t hear a word from you till then. "
        <a href="/meet/{owner.name}">"Get the {gift.name} from the {owner.title}"</a>
      } else if bought is some(plea) {
        <strong>"The bribe is used."</strong>
        " It bought {plea.word.upper_ascii()}."
      } else {
        <strong>"You hold the bribe."</strong>
        if talk.open_pleas().any(plea => talk.encounter.board.sells(plea))
            and talk.outcome() is none {
          " It buys one word tagged BUY."
        } else {
          " There’s nothing to buy now."
        }
      }
    </p>
  </div>
}
