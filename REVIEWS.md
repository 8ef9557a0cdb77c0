# Reviews

## 2027-01-08, at 3c2e086

**No bug found.** The built page was tried in Chromium, and no code was changed.

- **Play.** A separate referee, with its own search, followed 75 whole games on the page, in every mood, with reloads, Take back and a growing book of odd phrases. Every drop, tale, turn and score agreed, as did 343 hints and the storybook's 70 tales. Following Hint won all 38 games against Legendary Anansi.
- **Deals.** 600 new deals, made through the rules, showed all 105 phrases, with no card or character twice. Nor did 200 with nine of the twelve as a player's own. The most lopsided books were dealt in under half a second.
- **Upgrading.** 30 addresses from the build before the twelve opened the same cards and threads. A book written there, with five of the twelve in it, was kept and dealt.
- **Input.** 24 cut, doubled, oversized or otherwise odd addresses, and phrases with İ, ß, ŉ, Ɛ, odd spaces, odd apostrophes or 5,000 letters.
- **Saving and interruptions.** Two tabs, a killed browser, blocked storage, a double click or tap on Remove or Keep, and a tale that lands over an open dialog. I looked at it at 1280x800, 375x667 and 667x375.

### For the owner to decide

None of these breaks SPEC.md or README.md.

1. **Should Aso keep a win possible when that costs nothing?** At `/?deal=v2.172.end&moves=0a5a0b1c0c2c`, Hint gives "mistook a hippo for a sofa" on the left thread, and says "That's safest, but it gives up the win." But "grew feathers" on the center thread is just as sure of a tie, and can still win. In 300 games of random cards against Crafty Anansi, an equally safe card kept the win at 16 of the 35 turns where she'd give it up.
2. **Should Remove be undoable?** It acts on one press. If you wrote "danced" before he did, that's final: typing it again, or Keep, gets "already one of mine".
3. **Should he offer a phrase that he won't let you keep?** At `/?deal=own.77.m-danced.end`, My phrases offers "danced" with a Keep button that always refuses.
4. **Should a typed phrase outlast closing the book?** Add is now the bright button, but type "My aunt Esi" and press Escape, or click beside the book, and it's gone without a word.
5. **Should a second press of Add be ignored?** A double click adds the phrase, but leaves him saying "That's 0 words", which reads as a refusal.
6. **Should a separate accent be joined to its letter?** Pasted as e and U+0308, "Zoë" gets "I can't count “Zoë”", and the player can't see what's wrong with it.

## 2027-01-08, a second look, at abea81f

**No bug found.** This looked where the review above didn't, in Chromium, with emulated phones. No code was changed.

- **Mouse, touch and keys.** Drags in and out of turn, swipes, the number pad, a composed accent, and keys pressed behind four dialogs. A quick double click or tap on Hint, New deal or a button that closes a dialog never played a card.
- **What he says and marks.** About 250 games of random cards and stray presses, with the page's timers sped up, on a laptop and a phone either way up. A separate check agreed with his sum, remark and word of a missed turn, and with every star and diamond, after each of about 2,800 cards. Nothing panicked.
- **The slowest cases.** I timed the rules alone on 8,356 deals, 5,937 of them with ten phrases of a player's own, and on 48,663 hints. No deal had to be stacked. On the page, the slowest of those deals opened in 1.2 s, and the slowest hint took 0.7 s.
- **The largest input.** An address of 6,540 characters, with ten cards of the longest words, was won and reloaded under `stet run`. A storybook of 3,000 tales opened in under 3 s, and took more.
- **Letters.** Through the rules, every allowed letter, first or second in a phrase of each part, came back the same when judged again or written into a deal's name.
- **The browser.** Back in the middle of a count, Back and Forward between games, site data cleared under an open page, and damaged preferences. A whole game at seven sizes from 321x256 to 2560x1440, and a look at dark mode and high contrast.

### For the owner to decide

The six questions above are still open. SPEC.md and README.md don't settle these either.

7. **Should the game support high contrast?** It's the nearest thing to a bug that I saw. With forced colors on, light or dark, as in Windows' contrast themes, open `/?deal=v2.172.end&moves=0a5a0b1c` and press Hint. The threads, stars, diamonds and nearly all the knots are invisible, and he says "You can land from a , and I can from a ." The numbers and words still show.
8. **Should a tale's button show on a phone held sideways?** At 667x375, 844x390 or 932x430, open `/?deal=v2.172.end&moves=0a5a0b1c3a` and let him land. The tale's only button is wholly out of sight, and a tap outside does nothing, so the game can seem stuck until you think to scroll the tale.
9. **Should dropping something other than a card play one?** Pick up a card, select some of Anansi's words, and drag them onto a thread that would take the card. It's played, though Take back returns it.

## 2027-01-08, the owner's answers

All nine questions are settled, and README.md gives each answer. The game changed for 1, 3, 5, 7 and 8, and stays as built for 2, 4, 6 and 9.
