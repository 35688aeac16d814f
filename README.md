# Cornered by a Rhyme

A puzzle game in a web page, drawn in HTML and SVG. The town is cursed to finish every couplet, and six officials stand between you and the end of the curse. Use up an official's safe rhymes, until the only one left gives you what you want.

> You will open this gate when I've counted to **three**!\
> Oh, there must be another… no… Blast! Here's the **key**.

It's written in Stet, whose pages are experimental, and has only been tried in Chromium.

    stet run --watch    # serves it on port 8080
    stet prove
    stet test
    stet release        # writes the site to site/dist

A host has to serve the site at its top, and answer addresses such as /meet/judge with index.html.

## How to play

Type one of your words, or tap it. It drops into a line of verse, and the official answers with a rhyme. Every word in play is on show: some are yours, some are theirs, and a shared one goes to whoever says it first.

- Each sound has a **last resort**, which the official says when nothing else rhymes. A gold one, such as KEY, wins. Any other ends the conversation with a booby prize, such as a goat. You can't say a last resort yourself.
- Each couplet costs a **breath**, and you have exactly as many as the best play needs. You also lose if you have no word left that you may say. A word that's refused costs nothing.
- A word marked ⇅, such as BOW, has **two sounds**. Saying it either way spends both.
- The Judge and the Mayor won't hear the same sound in two couplets running.
- **Hint** and **Take it back** are free, and you can meet the officials in any order. **Deal new words** makes a new puzzle from the same official's verse.
- The **anthology** keeps each of the 16 gifts in your browser, with the latest poem that got it. A conversation is kept in the page's address, so you can reload it or send it to a friend.

## The rules that it keeps

These are proved, for every deal of words and every way of playing. The proofs are about calls that return.

| Rule | Where |
|-|-|
| Every line that you choose is answered with an ending that has the same stored sound. | conversation.stet |
| In those couplets, nobody ends on a word that either side has ended on, in any of its sounds. | conversation.stet |
| A conversation never runs past its breath, or goes on after the official has given way. | conversation.stet |
| An official gives way if no safe rhyme remains, and never otherwise. | conversation.stet |
| Against your best play, no other safe reply would hold out longer than the one that's chosen. Replies that all outlast your breath count as equal. | conversation.stet, reply.stet |
| Every encounter can be won whatever the official replies, and there's no sure win in fewer breaths. | encounter.stet |
| Following the hints from the start wins any encounter. | advice.stet |
| Adding a gift to your winnings never loses another. | winnings.stet |

A deal only becomes an encounter if the proved search finds a win in it. These are only tested:

- The six first deals pass that search, and rematches find new deals that do. If 500 tries found none, a rematch would repeat the first deal.
- Each prepared line ends on the word that drops into it, and a finished poem has an opening and a closing couplet, whose endings repeat no others.
- Which sound the Judge and the Mayor bar, and how many couplets a hint tells you to take back.
- Everything on the page: typing, the words and counts on show, the address, saving and copying.

The search and the choice of reply are also compared with a slow model that plays every conversation out. Nothing but the writer's ear checks that the stored sounds are the right ones, that the fixed opening and closing couplets rhyme, or that the lines scan.

## The code

It's all in site/src.

| Part | Files |
|-|-|
| The rules and the search | sounds, board, foresight, reply, encounter, conversation, advice |
| The writing | verse/, script, officials, poem |
| Other plain functions | rematch, typing, transcript, stock, mood, winnings |
| The screens, and what's saved | app, town, meeting, anthology, satchel |
| Their parts | stage, rhyme_book, manuscript, composer, controls, verdict, art/ |

It uses Stet's look, icons, toasts and tooltips, and leaves out two parts that might have fitted. The words in play are a game board, with nothing to sort, filter or select, so they aren't an extra/data_table. The field isn't a combobox, since every word is already on show and a list would only repeat them.
