# Reviews

## 2027-01-08, at 3c2e086

**No bug found.** The built page was tried in Chromium, and no code was changed.

- **Play.** A separate referee, with its own search, followed 75 whole games on the page, in every mood, with reloads, Take back and a growing book of odd phrases. Every drop, tale, turn and score agreed, as did 343 hints and the storybook's 70 tales. Following Hint won all 38 games against Legendary Anansi.
- **Deals.** 600 new deals, made through the rules, showed all 105 phrases, with no card or character twice. Nor did 200 with nine of the twelve as a player's own. The most lopsided books were dealt in under half a second.
- **Upgrading.** 30 addresses from the build before the twelve opened the same cards and threads. A book written there, with five of the twelve in it, was kept and dealt.
- **Input.** 24 cut, doubled, oversized or otherwise odd addresses, and phrases with İ, ß, ŉ, Ɛ, odd spaces, odd apostrophes or 5,000 letters.
- **Saving and interruptions.** Two tabs, a killed browser, blocked storage, a double click or tap on Remove or Keep, and a tale that lands over an open dialog. I looked at it at 1280x800, 375x667 and 667x375.

### For the owner to decide

None of these breaks SPEC.md or README.md.

1. **Should Aso keep a win possible when that costs nothing?** At `/?deal=v2.172.end&moves=0a5a0b1c0c2c`, Hint gives "mistook a hippo for a sofa" on the left thread, and says "That's safest, but it gives up the win." But "grew feathers" on the center thread is just as sure of a tie, and can still win. In 300 games of random cards against Crafty Anansi, an equally safe card kept the win at 16 of the 35 turns where she'd give it up.
2. **Should Remove be undoable?** It acts on one press. If you wrote "danced" before he did, that's final: typing it again, or Keep, gets "already one of mine".
3. **Should he offer a phrase that he won't let you keep?** At `/?deal=own.77.m-danced.end`, My phrases offers "danced" with a Keep button that always refuses.
4. **Should a typed phrase outlast closing the book?** Add is now the bright button, but type "My aunt Esi" and press Escape, or click beside the book, and it's gone without a word.
5. **Should a second press of Add be ignored?** A double click adds the phrase, but leaves him saying "That's 0 words", which reads as a refusal.
6. **Should a separate accent be joined to its letter?** Pasted as e and U+0308, "Zoë" gets "I can't count “Zoë”", and the player can't see what's wrong with it.
