# Cornered by a Rhyme

This is a word puzzle that you play in a web page. A town is cursed to finish every couplet, and six officials stand between you and the end of the curse. You use up an official's safe rhymes, until the only one left gives you what you want. Every conversation ends as a comic poem.

To start it, run this in the project's folder and open http://127.0.0.1:8080.

    stet run --watch

## A first game

Click **Face the Gatekeeper**. He would rather say anything than KEY, and his safe rhymes for it are TEA, FEE, QUAY, BRIE and DECREE. Type each of these words, and press Enter after it.

| You type | Your line | His reply |
|-|-|-|
| `tea` | I have walked forty miles, and I’m gasping for tea. | There’s a form, and a form for the form, and a fee. |
| `quay` | I was sick on the boat, and again on the quay. | I was bribed once before, and I still smell of brie. |
| `knee` | Look, I’m begging you nicely. I’m down on one knee. | All the hinges are resting, by royal decree. |
| `three` | You will open this gate when I’ve counted to three! | Oh, there must be another… no… Blast! Here’s the key. |

A closing couplet follows, and the page says "Cornered! You have won the key to the town." TEA and QUAY were words that you shared with him, so each cost him two rhymes: the one that you took, and his reply.

## How to play

- **Type or tap a word.** It drops into a line of verse, and the official must answer with a rhyme. Every word in play is on show. Some are yours, some are theirs, and a shared one goes to whoever says it first.
- **No word ends two lines.** Once either of you has ended on it, it's spent for you both.
- **Each sound has a last resort,** which the official says only when no safe rhyme remains, and which you can't say. A gold one, such as KEY, is a prize and wins. Any other ends the conversation with a booby prize, such as a goat. Both count as gifts.
- **Each couplet costs a breath,** and you have exactly as many as the best play needs, which is never more than six. You lose if you run out of breath, or of words that you may say.
- **The Judge and the Mayor** won't hear the same sound in two couplets running.
- **Hint** and **Take it back** are free, and you can meet the officials in any order.
- **Deal new words** swaps an official's fixed first deal for a rematch, which is a new puzzle from the same verse.
- **The anthology** keeps each of the 16 gifts in your browser, with the latest poem that got it.
- **The page's address** holds the conversation, so you can reload it or send it to a friend.

### Hard bargains

Each official covets another's booby prize. The Ferrywoman wants the goat, the Innkeeper the eel, the Clerk the swede, the Judge the crow, the Mayor the shoes, and the Gatekeeper the cows. Until you have that gift, you can read their **hard bargain**, but can't speak or get hints.

- Once in a bargain, and in no other deal, you can use the gift as a **bribe**. It buys a word that's only the official's, which you say like any other. The gift stays in your anthology.
- A bargain has at least four breaths, counted for the best play with the bribe. Against the replies that are really given, nothing wins a prize without it.
- Saying the line that wins a bargain's prize puts a **"Bribed" seal** on that official's door, for good. With all six, the town's welcome changes.
- Each official has a fixed first bargain, and **Deal new words** deals another. A bargain's verdict leads on to the next official's.

## What is proved

Stet's prover has checked these for every deal, bargains included, and every way of playing.

- **A conversation keeps the rules of play** on rhymes, spent words, barred sounds, breath, last resorts and what a bribe can buy. That covers the lines that you choose and their replies, but not the fixed couplets. Until it ends, you can say any word that those rules allow, whether you type it or tap it. It ends only in the ways given above, and the gift is the one that the official named.
- **Every deal can be won,** whatever the official replies, and there's no sure win in fewer breaths. It keeps to the limits on breath, and has only words from that official's verse. Only a bargain has a bribe, and none is won without it.
- **The official is as stubborn as possible.** Against your best play, no other safe reply would keep a prize from you for longer.
- **The hints are right.** Following them from the start wins. A hint to take couplets back goes far enough for a sure win, and no further. Once a hint says that you can't win, no word changes that.
- **An address brings back its conversation,** replies and all, given the same deal. Saying a word adds just its couplet, and taking it back restores what was there. A link's words count as all read just when they're exactly your words in its poem, as they are after either move.
- **A poem has its lines in order,** from the greeting to the gift's farewell, or to the dismissal if there's no gift.
- **The lists of words are right.** Each sound's list has who may say each word, who spent it, how many safe rhymes are left, and whether its gift is one line away. An edition has its own words and the earlier ones, and no later ones. A word only counts as not dealt if it's in the verse and nobody holds it, and none of the verse's counts as unknown.
- **Adding a gift or a seal, or putting two copies together, loses none.** A gift takes its new poem and the others keep theirs. Only a conversation whose bribe was used counts for a seal, and no screen saves anything except straight after speaking a word.

The proofs take the verse, its stored sounds, the prizes and the limits on breath as given, and they only cover work that finishes. Replaying an address and playing by the hints are proved to finish without a panic, given enough stack and memory. So is dealing, if the first deal and the first bargain pass their checks. Writing out a poem isn't.

Each deal is checked as it's made, by the proved search. A first deal or first bargain that failed would panic, and after 500 failed tries the dealer would repeat the first.

## What is only tested

No proof says what a screen draws, what it passes to the rules, or what reaches the browser's storage. So every other rule on this page is only tested. That includes picking the word out of what you type, the reasons for refusing it, reading a link's deal and edition, a bargain's need for its gift, which gift or seal is saved, and all scrolling.

- **All of the verse** is checked against a separate dictionary. Every fixed couplet rhymes, and every word can be typed and is listed under just the sounds that it rhymes with. Each line ends on its word, and no fixed line shares an ending with another of that official's. Each gift has one owner, the prizes are those that the predicaments name, and the twelve first deals and bargains can be won.
- **Samples of deals** are played at random, and end as whole, rhyming poems. The search and the replies agree with a slow model that plays every conversation out. Each official's first twenty deals of each kind and edition are recorded, so that a change to them is noticed.
- **The page** is tested in a simulated browser and in Chromium, with damaged saves, a killed browser and six sizes of touch screen. No other browser or real phone has been tried.

Only the writer's ear checks the dictionary, the meter, and the sense of a word with two sounds. Speed was measured by hand: the slowest of 1,080 bargains took a fifth of a second to deal, which is no more than a rematch can.

## The finer points

### Words and replies

- Rhymes are judged by stored sounds, and BLOUSE has its American one. A word marked ⇅, such as BOW, has two sounds, and saying it either way spends both.
- Capitals, punctuation and emoji make no difference to a typed word, unless the emoji is also a letter or a digit. A word that's refused costs nothing.
- A deal needn't use every word of the verse. One that sits out is refused as "not dealt this time".
- The opening couplet costs no breath, but its endings are spent. So it is with the couplet that hands over a bribe, just before the bought word. Taking that word back removes both couplets, and returns the bribe.
- A bribe can't buy a word that's spent, barred or not dealt, or a last resort. You aren't lost for words while it could buy one, and the replies and the hints both count on it until it's used.
- An official guards only prizes, since a booby prize is a way to be rid of you. Replies that outlast your breath count as equal, and a tie goes to the first.
- Hint is off once a gift has been given, and "Start over" can't be undone.
- The Gatekeeper is the first lesson, so his rematches may be easy. His verse has a second edition, which adds TREE, BEE, SEA, BOAT and VOTE to his twelve words. "Deal new words" draws twelve of the seventeen for a rematch and eleven for a bargain, and any of them can be yours, his or shared. His first deal and first bargain keep their words.

### Links

- A link must always open the same puzzle and poem. Links carry no version, so any new kind of deal will get links of its own, as bargains have under /bargain. A link with `edition=second` is dealt from that edition, and one without from the first. Only the Gatekeeper's new deals have it. The heading doesn't name the edition.
- Opening a link never changes what's saved. If it ends in a gift or a seal that you lack, the verdict says so, and offers the same deal from the start. Saying the last line yourself earns it, however the earlier lines got there.
- A copied poem is in its speaker's voice, title and all, whoever copies it.
- The page doesn't guess at what a spoiled link meant. A deal or an edition that can't be read counts as missing, and the poem stops before the first word that can't be said. An empty `deal=` or `edition=`, or a hyphen after the last word, counts as unread. Anything extra, such as a tracking tag, doesn't.
- A notice above the poem says when something was unread. Saying a word, taking one back, starting over or opening another deal ends the notice, and drops that part from the address.

### Saving

- The anthology and the seals are each saved twice, and outlast a crash of the browser. Whenever you're given a gift, even one that you have, everything goes into both copies, and either is then enough. The seals are kept apart, so that an older version of the page can't drop them.
- If something is saved but no copy can be read, the anthology says so until another gift is saved, and the town says so until a seal is. You can still play. The unread text is kept in the browser's storage, under keys with ".unread" in them, but the page doesn't restore it.

### The screen

- On a touch screen, tapping a word moves no word, unless it ends the conversation. The poem's box takes over the room of a hint or a message that has gone. A stray tap after the end isn't guarded against.
- In a narrow window, the lesson comes before anything to play with, and the poem's box turns to each new line, even if it's partly off the screen. In a wide one, a meeting doesn't scroll past its end.
- When a conversation ends, its last two couplets come into view, and so does the verdict as far as there's room.
- No control can be pressed before it shows. Whatever Tab can reach shows a ring when it has the focus, and "barred this turn" covers no other text.

## Known limits

- A copy of the anthology that a crash, damage or an older version has left behind stays so until your next gift. Until then, damage to the other copy can lose what it lacks.
- After a crash, the browser takes a fraction of a second to put back what was lost. A gift that's won in that moment can leave both copies behind, each with gifts that the other lacks.
- A poem won in a tab with the old one-copy page may not replace the earlier one.
- In a window under 360 pixels wide, the Mayor's door is cut off.

## Working on it

The game is drawn in HTML and SVG, and written in Stet, whose pages are experimental.

    stet prove
    stet test --scripts # the scripts in site/test need Python and Chromium
    stet release        # writes the site to site/dist

A host has to serve the site at its top, and answer addresses such as /meet/judge and /bargain/judge with index.html. The code is all in site/src, and each claim is beside the code that it's about.

| Part | Files |
|-|-|
| The rules and the search | sounds, board, foresight, reply, honesty, encounter, conversation, advice, proofs/ |
| The writing | verse/, script, officials, poem |
| Deals and their links | puzzle, dealer, links, transcript |
| What's saved | anthology, seals, satchel, saved_twice |
| The screens | app, town, meeting, anthology_screen |
| A meeting's parts | audience, stage, rhyme_book, manuscript, composer, bribe, controls, verdict, scrolling, typing, stock, mood, art/ |
| What the tests share | playing, saves, sketches, playthroughs, slow_model, dictionary |

To add a word, put it in dictionary.tests too, and give it a new `Edition` as its `since`. It can't have a hyphen or a full stop, which the address puts between words. Adding one in any other way changes what people's links open, and so does removing or reordering words, or changing the dealer.

The page uses Stet's look, icons, toasts and tooltips, and leaves out two parts that might have fitted. The words in play are a game board, with nothing to sort, filter or select, so they aren't an extra/data_table. The field isn't a combobox, since every word is already on show and a list would only repeat them.
