# Reviews

## 2027-01-08, at fe6f10d

Three bugs, all on the page. None was found in the rules or the scores.

### What I tried

- **The built page, in Chromium,** by mouse and by emulated touch, from 320 to 1,366 pixels wide, alone and with three people. That included the ticket's cases 1, 2, 4 and 5, double clicks and double taps on each of a day's moves, two tabs, replaying a town, reloading, sorting the final table, dark mode, and negative and 19-digit town numbers. With the browser's storage full, the page says that it couldn't save.
- **600 more weeks of random play** in the rules, with every choice of players. No household paid twice or came back once burned, no purse went below zero, the scoreboard's rule told no computer's or covered secret, and every save replayed to the same week.
- **Not tried:** a real phone, another browser, a screen reader, or the sounds.

### Bugs, worst first

**1. A tab left at the final edition erases an unfinished replay without asking.**

- *Input:* Finish the ticket's case 5 (town 4242), and leave that tab open. Open / in a second tab, and press "Replay this town". Play Monday and Tuesday as before: the first card from the suggested doorstep, claiming 4 and then 5 stars, with no checks. Close the second tab. In the first, press "Play a new town".
- *Right answer:* It asks "Give up your saved week in Long Tattling?". README.md says that a second tab "asks before it replaces an unfinished week".
- *What it did:* It asked nothing, and replaced Wednesday's save with a new town that has no moves. "New town" and "Replay this town" also erase such a replay unasked. It does ask if the replay claimed 3 stars on Monday, so the week that's lost is one that has so far repeated the first.

**2. On a touch screen, a card's tip can't be opened.**

- *Input:* On a touch screen 390 pixels wide, play the ticket's case 5 and tap the Bugle's Saturday card. Tap it again, or hold it for a second and a half. Or play case 1, and tap the Bugle's Monday card.
- *Right answer:* The tip shows. Case 5 gives Saturday's tip and then says "On a phone 390 pixels wide, all of it can be read".
- *What it did:* No tip appeared. In case 1, "Letter Arrives a Year Late" is nowhere on the screen, so a phone's player can't see the real headline of their own unchecked story until the week is over. The last closing note mentioned this, but README.md doesn't.

**3. An open tip keeps an old count of readers.**

- *Input:* Play the ticket's case 1. About half a second after printing, rest the mouse on the Bugle's Monday card to watch its trail, and leave it there until the evening.
- *Right answer:* The tip says "19 readers", as case 1 gives it for that evening, and as the card's label does.
- *What it did:* It still said "4 readers", beside a purse of 29 coins.

### For the owner to decide

These may be deliberate, but a player could be hurt by each.

1. **Should the reach leave out readers who are about to be burned anyway?** README.md says that it counts them, but the page doesn't warn whoever is about to pay. The save below says of the Lantern's Thursday story "A correction could reach 23 readers", and an earlier correction is already on its way to 19 of them. Pass, and the Comet pays for that check. In the 600 weeks, 7 of the 511 lies that computers exposed had fewer than five readers left to turn.

       {"seed":1148,"moves":[{"print":{"subject":5,"claimed":4,"doorstep":35}},{"check":2},"sleep",{"print":{"subject":6,"claimed":2,"doorstep":54}},{"check":1},"sleep",{"print":{"subject":7,"claimed":2,"doorstep":50}},{"check":5},"sleep",{"print":{"subject":20,"claimed":2,"doorstep":53}},{"check":11},"sleep",{"print":{"subject":8,"claimed":4,"doorstep":14}}]}

2. **Should a slow double tap lift the next person's cover?** At /?town=7&friends=comet,lantern, on a touch screen 390 by 664, tap "Print it face down" twice. With 0.5 seconds between the taps the second is dropped. With 0.55 it presses "Show my cards", which is now under the finger, and the Bugle sees the Comet's hand.
3. **Are two printings on one doorstep a dead heat?** At the same address, the Bugle prints from Cobb and has 1 loyal household. The Comet then prints from Cobb, and both have 0. The help says "A tie goes to the paper that it bought first", and everyone saw the Bugle get there first.
4. **May a cleared paper be doubted more than an exposed one?** At the same address, the Bugle claims four stars on Monday, Tuesday and Wednesday, and the Comet checks Monday's. If that was the true four ("Shed Sighted Over France"), Wednesday's story is doubted by 60%. If it was the two ("Letter Arrives a Year Late"), it's doubted by 45%. That follows from the count of the cards that you settled, but README.md's heading was "Honesty never hurts".

README.md's own question, about showing a friend's printed cards beside their hand, is still open.
