# Cornered by a Rhyme

A puzzle game in a web page, drawn in HTML and SVG. The town is cursed to finish every couplet, and six officials stand between you and the end of the curse. Use up an official's safe rhymes, until the only one left gives you what you want.

> You will open this gate when I've counted to **three**!\
> Oh, there must be another… no… Blast! Here's the **key**.

It's written in Stet, whose pages are experimental, and has only been tried in Chromium.

    stet run --watch    # serves it on port 8080
    stet prove
    stet test --scripts # the scripts in site/test need Python and Chromium
    stet release        # writes the site to site/dist

A host has to serve the site at its top, and answer addresses such as /meet/judge and /bargain/judge with index.html.

## How to play

Type one of your words, or tap it. It drops into a line of verse, and the official answers with a rhyme. Every word in play is on show: some are yours, some are theirs, and a shared one goes to whoever says it first.

- Each sound has a **last resort**, which the official says when nothing else rhymes. A gold one, such as KEY, wins. Any other ends the conversation with a booby prize, such as a goat. You can't say a last resort yourself.
- Each couplet costs a **breath**, and you have exactly as many as the best play needs. You also lose if you have no word left that you may say. A word that's refused costs nothing. The opening couplet costs no breath, but its endings are spent.
- Capitals, punctuation and emoji make no difference to a typed word. An emoji that's also a letter or a digit counts as one.
- A deal needn't use every word of an official's verse. One that sits out is refused as **not dealt this time**, and a bribe can't buy it.
- A word marked ⇅, such as BOW, has **two sounds**. Saying it either way spends both.
- The Judge and the Mayor won't hear the same sound in two couplets running.
- **Hint** and **Take it back** are free, and you can meet the officials in any order. **Deal new words** makes a new puzzle from the same official's verse.
- On a **touch screen**, tapping a word moves no word, unless it ends the conversation. The poem's box turns to its latest line, even if part of the box is off the screen, and takes over the room of a hint or a message that has gone.
- When a conversation ends, its last two couplets come into view, and so does the verdict as far as there's room.
- The Gatekeeper's verse has a **second edition**, which adds TREE, BEE, SEA, BOAT and VOTE to his twelve words. A new rematch draws twelve of the seventeen and a new bargain eleven, and their links have `edition=second`. A link without that is dealt from the original twelve, as it always was, and his first deal and first bargain keep their words.
- The **anthology** keeps each of the 16 gifts in your browser, with the latest poem that got it. A conversation is kept in the page's address, so you can reload it or send it to a friend.
- **Opening a link** never changes your anthology. If a conversation ends in a gift that your anthology lacks, the verdict names it, says that it isn't yours yet, and offers the same deal from the start. Saying the last line yourself earns the gift, however the earlier lines got there. A copied poem is in its speaker's voice, title and all, whoever copies it.
- If a link's deal or edition **can't be read**, it opens as if it had none, and its poem stops before the first word that can't be said. A notice above the poem says so, until you say a word, take one back, start over or open another deal. That also drops the unread part from the address. An empty `deal=` or `edition=`, or a hyphen after the last word, counts as unread. Anything extra, such as a tracking tag, doesn't.
- The anthology is **saved twice**. Whenever you're given a gift, even one that you have, all of it goes into both copies, and either is then enough.
- If something is saved but **no copy can be read**, the anthology says so until another gift is saved. You can still play, and the unread text is kept in the browser's storage, under keys with ".unread" in them.

### Hard bargains

Each official covets another's booby prize: the Ferrywoman the goat, the Innkeeper the eel, the Clerk the swede, the Judge the crow, the Mayor the shoes, and the Gatekeeper the cows. Until your anthology has that gift, you can read their **hard bargain**, but can't speak or get hints. Bribing never takes a gift from the anthology.

- Once in a bargain, the **bribe** buys a word that's only the official's, and you say it. That couplet costs a breath, spends the word and is answered, like any other. A spent word, a barred sound or a last resort can't be bought.
- Just before it comes a couplet in which the gift changes hands. It costs no breath, but its endings are spent. Taking the bought word back removes both, and returns the bribe.
- You aren't lost for words while the bribe could buy one. The official's replies and your hints both count on an unused bribe.
- A bargain has four to six breaths, exactly as many as the best play needs with the bribe. Against the replies that are really given, nothing wins a prize without it.
- Each official has a fixed first bargain, and **Deal new words** deals another. Their links begin with /bargain. First deals and rematches have no bribe.
- Saying the line that wins a prize in any bargain puts a **"Bribed" seal** on that official's door, for good. A booby prize or a link doesn't. With all six, the town's welcome changes.
- A bargain's verdict leads on to the next official's bargain. If a link ends in a prize that you have, but you lack the seal, it says so and offers the same bargain from the start.
- Seals are saved twice, apart from the gifts, so that an older version of the page can't drop them. If no copy can be read, the town says so, and the unread text is kept.

### Known limits

- A copy of the anthology that a crash, damage or an older version has left behind stays so until your next gift. Until then, damage to the other copy can lose what it lacks.
- After a crash, the browser takes a fraction of a second to put back what was lost. A gift that's won in that moment can leave both copies behind, each with gifts that the other lacks.
- A poem won in a tab with the old one-copy page may not replace the earlier one.
- In a window under 360 pixels wide, the Mayor's door is cut off.

## The rules that it keeps

### Settled by the owner

- Today's links carry no version, and must go on opening the same puzzle and poem. Any new kind of deal will get links of its own.
- An official holds out only against prizes, within the breath that's left. A booby prize is a way to be rid of you, so it isn't guarded.
- BLOUSE stays, with its American sound.
- The Gatekeeper is the first lesson, and his rematches may stay easy.
- The anthology keeps one poem for each gift, the latest.
- Once a gift is saved, damage to either one copy loses no gift or poem.
- On a phone, no word moves when one is tapped, until the conversation ends.
- No link changes what's saved, and the page doesn't guess at what a spoiled one meant.
- "Start over" needn't be undoable, and the page needn't restore unread saves.
- A new rematch at the Gatekeeper's has twelve of his seventeen words, and its heading needn't name the edition.

### Proved

These hold for every deal of words, bargains included, and every way of playing. A word that the bribe could buy counts as one that you may say, and best play counts on an unused bribe.

| Rule | Where |
|-|-|
| Every line that you choose is answered with an ending that has the same stored sound. | conversation.stet |
| Among the lines that you choose and their answers, no word is an ending twice, even in another sound. | conversation.stet |
| An official who bars repeats never hears a sound twice running, and nothing else is ever barred. | conversation.stet |
| A conversation never runs past its breath, or goes on after the official has given way. Until then, you can say any word of yours that isn't spent or barred. | conversation.stet |
| An official gives way if no safe rhyme remains, and never otherwise. | conversation.stet |
| The gift that's given is the one whose name the official ended on. With no gift, you're out of breath if it's all used, and lost for words if you have breath but nothing that you may say. A conversation ends in no other way. | conversation.stet |
| Against your best play, no other safe reply would keep a prize from you for longer than the one that's chosen. Booby prizes don't count. Replies that all outlast your breath count as equal, and a tie goes to the first. | conversation.stet, reply.stet |
| Every encounter can be won whatever the official replies, and there's no sure win in fewer breaths. | encounter.stet |
| The bribe buys at most one word, which is only the official's. | conversation.stet |
| However a bargain is played, it only ends in a prize if the bribe has been used. | conversation.stet, honesty.stet |
| A deal has only words that its official has lines for, and at most six breaths. A bargain has at least four. First deals and rematches have no bribe. | script.stet, officials.stet, rematch.stet |
| Following the hints from the start wins any encounter. A hint to take couplets back goes far enough for a sure win, and no further. | advice.stet |
| Once a hint says that you can't win, no word wins or makes a win possible again. | advice.stet |
| Given the same deal, the words kept in the address bring back the same conversation, replies and all. | transcript.stet |
| Saying a word adds just its couplet, or nothing if it can't be said. Taking it back restores the conversation as it was. | transcript.stet |
| A link's words count as all read just when they're exactly the ones that you say in its poem. Those that are written after saying a word or taking one back always are. | transcript.stet |
| A poem is its greeting and then each couplet's prepared lines, in order, with the bribe's couplet just before a bought word. A finished one closes with its gift's farewell, or with the dismissal if there's no gift. | poem.stet |
| Whether you type a word or tap it, you're offered just the sounds in which you may say it. | typing.stet, stock.stet |
| A word only counts as not dealt if it's one of the official's rhymes and nobody holds it. None of their rhymes counts as unknown. | typing.stet |
| An edition's list of words has its own and the earlier ones, and none that came later. The latest has them all. | script.stet |
| Each sound lists its dealt words under those who may say them, with who spent them, how many evasions are left, and whether its gift is one line away. | stock.stet |
| Adding a gift to a copy of the anthology gives it the new poem, and keeps that copy's other gifts and poems. | winnings.stet |
| Putting the anthology's two copies together keeps every gift that's in either. | winnings.stet |
| A copy that catches up with the anthology has all of its gifts and poems, and keeps any other gift that it had. | winnings.stet |
| Adding seals keeps all the others. A conversation only counts for a seal if its bribe was used. | seals.stet |
| No screen keeps a gift or a seal except straight after speaking a word. | app.stet |

The proofs stop in these places:

- **The screens.** Only the last rule is about them, along with the compiler's check that they save through `satchel.keep` alone. No proof says what a screen draws, or what it passes to the rules. So these are only tested:
  - A word is only spoken when you type or tap it, and never by opening a link.
  - A deal is drawn from the edition that its link names.
  - A link gets the notice just when its deal, its edition or a word wasn't read, and any move ends that.
  - A bargain needs the coveted gift.
  - Hint is off after a gift, when it could name a word that can't be said.
- **Saving.** No proof says what reaches the browser's storage. These are only tested:
  - After any gift, each copy has the whole anthology, whatever had become of the other.
  - The gift that's kept is the one that you were given.
  - A bargain's prize seals the right door, and nothing else earns a seal.
  - Either copy of the seals is enough.
- **Typing.** Picking the word out of what you type is only tested. A refusal's wording is only tested too. So is its reason, apart from the rule on words that aren't dealt.
- **What's taken as given.** That's the verse, its stored sounds, which gifts are prizes, and the limits of four and six breaths.
- **Panics and endless loops.** A rule only covers work that finishes. Replaying any list of words from an address, and playing by the hints, are proved to finish without a panic, given enough stack and memory. So is dealing, provided that the first deal and the first bargain pass their checks. Writing out a poem isn't.

### Checked as it runs

- A deal only becomes an encounter if the proved search finds a win in it. A bargain also has to need at least four breaths, and to have no win without the bribe. A first deal or first bargain that failed would panic, and if 500 tries found no new one, the dealer would repeat the first.
- No word has a hyphen or a full stop, which the address puts between words. In the verse, such a word doesn't compile.

### Only tested

On all of the verse:

- Every opening, bribing and closing couplet rhymes, and every word is in just those of its official's families that it rhymes with. Both are checked against dictionary.tests, so a new ending has to be added there too.
- Each prepared line ends on the word that drops into it, and no fixed line shares its ending with another line of that official's.
- Every word can be typed, whatever its capitals and punctuation. No emoji makes a difference, in any of its forms, unless it's also a letter or a digit. Each gift belongs to one official, and the prizes are those that the predicaments name.
- A link to each gift calls it yours just when your anthology has it, and changes nothing that's saved.
- The six first deals and the six first bargains can be won, and only the Judge and the Mayor bar repeats.
- A bargain can be spoken in just when the anthology has its gift.

On samples:

- First deals, rematches and bargains, played at random, end as whole poems whose couplets rhyme, with no ending twice.
- The words that are refused as spent are just those that the poem's lines end on, and those refused as not dealt are just the verse's that the deal leaves out.
- Rematches and bargains find new deals, and a link to one goes on opening the same puzzle with the same replies. Each official's first twenty of each kind and edition are recorded, and a few others. Removing or reordering an official's words changes them, as does a change to the dealer. So does adding a word, unless its `since` is a new `Edition`.
- Each of the Gatekeeper's seventeen words can be yours, shared or only his, in a rematch and in a bargain.
- The search, the choice of reply and the search for a win without the bribe agree with a slow model that plays every conversation out.
- Everything on the page: what's drawn, why a word is refused, the officials' moods, the address, saving and copying.
- A gift, its poem and a seal outlast a crash of the browser. A seal also outlasts damage to either copy, and an older page's saving.
- The anthology warns just when no saved copy can be read, and the next save destroys none of them.
- In a narrow window the lesson comes before anything to play with, and in a wide one a meeting doesn't scroll past its end.
- No control can be pressed before it shows, and in a narrow window the poem's box turns to each new line.
- On six sizes of touch screen, scrolled at random, tapping a word moves no word until the conversation ends, and then its ending comes into view.
- Whatever Tab can reach shows a ring when it has the focus, and "barred this turn" covers no other text.

Nothing but the writer's ear checks that the dictionary is right, that a line for a word with two sounds uses it in the right sense, or that the lines scan. The dealer's speed was only measured by hand: in Chromium, the slowest of 1,080 bargains took a fifth of a second, which is no more than a rematch can. The Gatekeeper's second edition takes about as much work to deal as his first, as counted by `stet eval --cost`.

## The code

It's all in site/src.

| Part | Files |
|-|-|
| The rules and the search | sounds, board, foresight, reply, honesty, encounter, conversation, advice |
| The writing | verse/, script, officials, poem |
| Other plain functions | rematch, typing, transcript, stock, mood, winnings, seals |
| Lemmas for the longer proofs | proofs/ |
| The screens, and what's saved | app, town, meeting, anthology, satchel |
| Their parts | stage, rhyme_book, manuscript, composer, bribe, controls, verdict, steady, art/ |

It uses Stet's look, icons, toasts and tooltips, and leaves out two parts that might have fitted. The words in play are a game board, with nothing to sort, filter or select, so they aren't an extra/data_table. The field isn't a combobox, since every word is already on show and a list would only repeat them.
