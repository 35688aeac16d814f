# Reviews

Bugs 1 to 4 have since been fixed. Bugs 5 and 6 are among README.md's known limits, and the owner's answers to the questions are there too.

## 2027-01-08, at fd1c1c5

Two bugs, both seen on the built site in Chromium. None was found in the rules of play.

### Bugs

**1. One damaged copy of the anthology can lose gifts, with no warning.**

- Input, in a new browser:
  1. At the Gatekeeper's, win the goat (COAT, THROAT) and the key (TEA, QUAY, KNEE, THREE).
  2. Kill the browser two seconds later, and open it again. The anthology has both gifts.
  3. At the Ferrywoman's, win the eel (DEAL, MEAL). The anthology has all three.
  4. Damage one copy, by cutting localStorage's `stet-account/:unsent/anthology` to its first 40 characters. Open /anthology.
- Right answer: the key, the goat and the eel, with their poems. README.md says "The anthology is saved twice, and either copy is enough". The other copy is undamaged, and was saved when the anthology had all three.
- What it did: it showed only the eel, and no warning.
- It does the same without a crash, in two ways:
  - Start with the goat and the key saved under `winnings` alone, as an older version of the page leaves them. Win the eel, and cut `winnings` short.
  - Win the goat and the key, cut either copy short, win the eel, and cut the other short. With `winnings` cut last, I also saw the Gatekeeper's door lose "Cornered", and the Ferrywoman's bargain ask for the goat again.

**2. With some emoji, a word that you may say is refused as unknown.** This is minor, and costs no breath.

- Input: in the Gatekeeper's first deal, type `tea‼️` or `tea❤️`, in their emoji forms (U+203C or U+2764, and then U+FE0F).
- Right answer: TEA is spoken, as it is for `tea‼` and `tea❤` without U+FE0F, and as KNEE is for `knee👍`. README.md says that a word can be typed whatever its punctuation, and that no word of the verse gets "You have no line for".
- What it did: "You have no line for TEA. Choose one of your own words, or a shared one.", while TEA was on show as shared. `tree❤️` gets the same refusal, in place of "wasn’t dealt this time".

### For the owner to decide

- **Should a link whose deal or edition can't be read say so?** `/meet/gatekeeper?deal=7&edition=second.`, with a sentence's full stop, opens the first edition's puzzle. It's headed "Rematch 7" too, so a friend can't tell that it's another. `?deal=7.` opens the first deal.
- **Should a player be able to get unread gifts back?** With both copies cut short, the anthology warns, as README.md says. The next gift ends the warning. The old text is kept, but nothing on the page mentions it again or restores it.

### What else was tried

- **The proved rules, on the page.** A separate model in Python agreed with it through 686 conversations on 196 openings of first deals, rematches and bargains, typed and tapped. It checked the breath, open words, evasions, replies, hints and verdicts. No poem had an ending twice, and no bargain was won without its bribe.
- **The dealer.** In 9,718 presses of "Deal new words", every deal had four to six breaths, none fell back to the first, and all seventeen of the Gatekeeper's words came up. The slowest took 0.35 s.
- **Links and typing.** Extreme deal numbers, repeated words, bad escapes, 5,000 words in an address, each kind of refusal, and words with two sounds. Hint is off after a gift.
- **Changing your mind.** Taking back a bought word and buying another, Back and Forward between officials and deals, and reloading a win.
- **Saving.** Two tabs, blocked storage, and a crash after a seal and a newer poem, which both came back.
- **Layout.** No words overlap or overflow at four widths from 320 to 1,010 pixels.
- **The verse,** by reading: the couplets rhyme, and each word with two sounds is used in the right sense.

## 2027-01-08, again, at 4a746cb

This review looked where the first didn't: at the page under a real mouse, finger and keyboard, in windows as short as a phone's. It found four small bugs, all seen on the released site in Chromium, with a phone emulated where one is named. None loses a gift or breaks a rule of play. Their numbers go on from the first review's, since the code hasn't changed and bugs 1 and 2 are still open.

### Bugs

**3. On a phone, the winning line can be spoken off the screen.**

- Input: on a touch screen of 390 × 664, open /meet/mayor and scroll to the foot of the page, where the words are. Tap HOUSE (as in COWS), NOSE, BOWS (as in COWS), CLOSE (as in PROSE), SPOUSE and ROWS (as in PROSE).
- Right answer: "Let the people speak prose!" and the closing couplet come into view. README.md says that "a narrow window scrolls to each new line", and this is the line that the whole game leads up to.
- What it did: it stopped with the verdict at the top of the screen, and no line of the poem in sight. The Mayor's surrender was 132 pixels above the top. The player has to scroll up to find it.
- It does the same in her first bargain, and at 360 × 640 in the Ferrywoman's first deal (FOUR, DOOR, SNORE, SHORE). It depends on how far the page is scrolled.

**4. On a phone, tapping a word can make the page jump, and put "Start over" under your finger.**

- Input, with the crow, on a touch screen of 360 × 640:
  1. Open `/bargain/judge?said=goose.ooss-tale.ail-use.ooss`, and scroll down 478 pixels, so that the poem's last lines and the first words both show.
  2. Tap EXCUSE (as in SHOES).
  3. A second later, tap the same spot.
- Right answer: the words stay where they are. app.tests asks for that, in "on a phone, tapping a word doesn't move the others" and "buying a word shows both of its couplets, and moves no word".
- What it did: the page jumped by 192 pixels, which took every word off the screen. The second tap hit "Start over", and wiped the conversation.
- It needs no bargain. At 390 × 664, scroll to the foot of /meet/ferrywoman, and tap FOUR and DOOR. The words drop by 53 pixels each time, which is more than a word's height.

**5. A poem won in a tab with an older version of the page doesn't replace the earlier one.** This is rare.

- Input: keep a tab open on the page as it was just before 5533462. In another tab, on today's page, win the goat with COAT, THROAT. In the old tab, win it with BRIE, COAT, THROAT. Open /anthology on today's page.
- Right answer: the poem with BRIE. README.md says that the anthology keeps each gift "with the latest poem that got it", and allows for older versions saving.
- What it did: it showed the earlier poem, without BRIE.

**6. On a small phone, the Mayor's door cuts off the mouse.** This is only a matter of looks.

- Input: open the town in a window 320 pixels wide.
- Right answer: her door shows its four gifts whole, as it does from 360 pixels up.
- What it did: the door's edge hid 22 of the mouse's 38 pixels, and the end of "Balcony". At 340 pixels, the width that app.tests calls a small phone, it hid 10.

### For the owner to decide

- **Should "Start over" be undoable?** It wipes the conversation at one tap, and Back then leaves the meeting. After "Deal new words", Back does bring the conversation back. Bug 4 makes a stray tap likelier.

### What else was tried

- **Doing it twice.** All twelve first deals and bargains were won by clicks or taps, in eleven sizes of window. Where a word moved and left another control under the pointer, the double clicks and double taps that I tried did nothing more. A held Enter doesn't choose one of BOW's sounds.
- **Typing fast.** A whole win typed in one burst, also with the processor slowed six times, and a word half composed in a phone's keyboard. Leaving, reloading or dealing straight after a word loses nothing, and the address is still right after 260 quick changes.
- **Saving.** Storage that's really full shows its notice and keeps the earlier gifts. A gift is saved after the site's data is cleared under an open tab. A page that Back restores from the browser's cache knows of a gift won in another tab.
- **The network.** The game plays on offline. A screen whose script can't be fetched says so, and comes once it can.
- **Speed of play.** In 144 random conversations on new deals, the slowest reply took 0.16 s and the slowest hint 0.08 s.
- **Other ways of reading it.** Copied poems match the anthology's. Dark mode, forced colors and a meeting's accessibility tree showed nothing wrong. No real phone or screen reader was tried.
