# Reviews

## 2027-01-08, at fd1c1c5

Two bugs, both seen on the built site in Chromium. None was found in the rules of play.

### Bugs

**1. One damaged copy of the anthology can lose gifts, with no warning.**

- Input, in a new browser:
  1. At the Gatekeeper's, win the goat (COAT, THROAT) and the key (TEA, QUAY, KNEE, THREE).
  2. Kill the browser two seconds later, and open it again. The anthology has both gifts.
  3. At the Ferrywoman's, win the eel (DEAL, MEAL). The anthology has all three.
  4. Damage one copy, by cutting localStorage's `stet-account/:unsent/anthology` to its first 40 characters. Open /anthology.
- Right answer: the key, the goat and the eel, with their poems. README.md says "The anthology is saved twice, and either copy is enough". The other copy is undamaged, and was saved when the anthology had all three.
- What it did: it showed only the eel, and no warning.
- It does the same without a crash, in two ways:
  - Start with the goat and the key saved under `winnings` alone, as an older version of the page leaves them. Win the eel, and cut `winnings` short.
  - Win the goat and the key, cut either copy short, win the eel, and cut the other short. With `winnings` cut last, I also saw the Gatekeeper's door lose "Cornered", and the Ferrywoman's bargain ask for the goat again.

**2. With some emoji, a word that you may say is refused as unknown.** This is minor, and costs no breath.

- Input: in the Gatekeeper's first deal, type `tea‼️` or `tea❤️`, in their emoji forms (U+203C or U+2764, and then U+FE0F).
- Right answer: TEA is spoken, as it is for `tea‼` and `tea❤` without U+FE0F, and as KNEE is for `knee👍`. README.md says that a word can be typed whatever its punctuation, and that no word of the verse gets "You have no line for".
- What it did: "You have no line for TEA. Choose one of your own words, or a shared one.", while TEA was on show as shared. `tree❤️` gets the same refusal, in place of "wasn’t dealt this time".

### For the owner to decide

- **Should a link whose deal or edition can't be read say so?** `/meet/gatekeeper?deal=7&edition=second.`, with a sentence's full stop, opens the first edition's puzzle. It's headed "Rematch 7" too, so a friend can't tell that it's another. `?deal=7.` opens the first deal.
- **Should a player be able to get unread gifts back?** With both copies cut short, the anthology warns, as README.md says. The next gift ends the warning. The old text is kept, but nothing on the page mentions it again or restores it.

### What else was tried

- **The proved rules, on the page.** A separate model in Python agreed with it through 686 conversations on 196 openings of first deals, rematches and bargains, typed and tapped. It checked the breath, open words, evasions, replies, hints and verdicts. No poem had an ending twice, and no bargain was won without its bribe.
- **The dealer.** In 9,718 presses of "Deal new words", every deal had four to six breaths, none fell back to the first, and all seventeen of the Gatekeeper's words came up. The slowest took 0.35 s.
- **Links and typing.** Extreme deal numbers, repeated words, bad escapes, 5,000 words in an address, each kind of refusal, and words with two sounds. Hint is off after a gift.
- **Changing your mind.** Taking back a bought word and buying another, Back and Forward between officials and deals, and reloading a win.
- **Saving.** Two tabs, blocked storage, and a crash after a seal and a newer poem, which both came back.
- **Layout.** No words overlap or overflow at four widths from 320 to 1,010 pixels.
- **The verse,** by reading: the couplets rhyme, and each word with two sounds is used in the right sense.
