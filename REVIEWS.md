# Reviews

## 2027-01-08, at fe6f10d

Three bugs, all on the page. None was found in the rules or the scores.

### What I tried

- **The built page, in Chromium,** by mouse and by emulated touch, from 320 to 1,366 pixels wide, alone and with three people. That included the ticket's cases 1, 2, 4 and 5, double clicks and double taps on each of a day's moves, two tabs, replaying a town, reloading, sorting the final table, dark mode, and negative and 19-digit town numbers. With the browser's storage full, the page says that it couldn't save.
- **600 more weeks of random play** in the rules, with every choice of players. No household paid twice or came back once burned, no purse went below zero, the scoreboard's rule told no computer's or covered secret, and every save replayed to the same week.
- **Not tried:** a real phone, another browser, a screen reader, or the sounds.

### Bugs, worst first

**1. A tab left at the final edition erases an unfinished replay without asking.**

- *Input:* Finish the ticket's case 5 (town 4242), and leave that tab open. Open / in a second tab, and press "Replay this town". Play Monday and Tuesday as before: the first card from the suggested doorstep, claiming 4 and then 5 stars, with no checks. Close the second tab. In the first, press "Play a new town".
- *Right answer:* It asks "Give up your saved week in Long Tattling?". README.md says that a second tab "asks before it replaces an unfinished week".
- *What it did:* It asked nothing, and replaced Wednesday's save with a new town that has no moves. "New town" and "Replay this town" also erase such a replay unasked. It does ask if the replay claimed 3 stars on Monday, so the week that's lost is one that has so far repeated the first.

**2. On a touch screen, a card's tip can't be opened.**

- *Input:* On a touch screen 390 pixels wide, play the ticket's case 5 and tap the Bugle's Saturday card. Tap it again, or hold it for a second and a half. Or play case 1, and tap the Bugle's Monday card.
- *Right answer:* The tip shows. Case 5 gives Saturday's tip and then says "On a phone 390 pixels wide, all of it can be read".
- *What it did:* No tip appeared. In case 1, "Letter Arrives a Year Late" is nowhere on the screen, so a phone's player can't see the real headline of their own unchecked story until the week is over. The last closing note mentioned this, but README.md doesn't.

**3. An open tip keeps an old count of readers.**

- *Input:* Play the ticket's case 1. About half a second after printing, rest the mouse on the Bugle's Monday card to watch its trail, and leave it there until the evening.
- *Right answer:* The tip says "19 readers", as case 1 gives it for that evening, and as the card's label does.
- *What it did:* It still said "4 readers", beside a purse of 29 coins.

### For the owner to decide

These may be deliberate, but a player could be hurt by each.

1. **Should the reach leave out readers who are about to be burned anyway?** README.md says that it counts them, but the page doesn't warn whoever is about to pay. The save below says of the Lantern's Thursday story "A correction could reach 23 readers", and an earlier correction is already on its way to 19 of them. Pass, and the Comet pays for that check. In the 600 weeks, 7 of the 511 lies that computers exposed had fewer than five readers left to turn.

       {"seed":1148,"moves":[{"print":{"subject":5,"claimed":4,"doorstep":35}},{"check":2},"sleep",{"print":{"subject":6,"claimed":2,"doorstep":54}},{"check":1},"sleep",{"print":{"subject":7,"claimed":2,"doorstep":50}},{"check":5},"sleep",{"print":{"subject":20,"claimed":2,"doorstep":53}},{"check":11},"sleep",{"print":{"subject":8,"claimed":4,"doorstep":14}}]}

2. **Should a slow double tap lift the next person's cover?** At /?town=7&friends=comet,lantern, on a touch screen 390 by 664, tap "Print it face down" twice. With 0.5 seconds between the taps the second is dropped. With 0.55 it presses "Show my cards", which is now under the finger, and the Bugle sees the Comet's hand.
3. **Are two printings on one doorstep a dead heat?** At the same address, the Bugle prints from Cobb and has 1 loyal household. The Comet then prints from Cobb, and both have 0. The help says "A tie goes to the paper that it bought first", and everyone saw the Bugle get there first.
4. **May a cleared paper be doubted more than an exposed one?** At the same address, the Bugle claims four stars on Monday, Tuesday and Wednesday, and the Comet checks Monday's. If that was the true four ("Shed Sighted Over France"), Wednesday's story is doubted by 60%. If it was the two ("Letter Arrives a Year Late"), it's doubted by 45%. That follows from the count of the cards that you settled, but README.md's heading was "Honesty never hurts".

README.md's own question, about showing a friend's printed cards beside their hand, is still open.

## 2027-01-08, a second review, at 8520ae2

Three more bugs, all on the page, and each needs a particular device or setting. None was found in the rules or the scores. The code hasn't changed since the review above, so its bugs and questions stand.

### What I tried

All but the last was on the built page, in Chromium.

- **Eight whole weeks of random play,** by mouse and by emulated touch, with every choice of players and a reload each night. What was picked was what got printed or checked, each night reloaded the same, and the coins added up. Of 96 drafts, 93 got the readers that they promised. The other three got fewer, each in a paper that had an earlier lie exposed.
- **Rare weeks:** a paper that all 64 households refuse, two papers that burn the town equally, and a three-way tie with nothing printed.
- **The keyboard and the dialogs:** held and repeated keys on "New town", "Players" and "Print it face down", and a dialog left open through the gossip. A friend's open tip leaves both the page and its accessibility tree when they print.
- **The browser:** storage blocked (it plays on, and says that it couldn't save), no clipboard, Back, malformed addresses, and two idle minutes, in which memory stayed level.
- **The device:** a processor slowed up to 15 times, high-contrast colors, a restart of the graphics process, and six screens from 320 by 568 to 1,024 by 600, including a phone on its side.
- **The recorded saves,** replayed as the page's JavaScript by `stet test --js site/src/rules/saves.tests`. They match.
- **Not tried:** a real phone, another browser, a screen reader, or the sounds.

### Bugs, worst first

**1. On a slow touch screen, a quick double tap shows the next person's hand, or takes their turn.**

- *Input:* Emulate a touch screen 390 by 664, and open /?town=7&friends=comet,lantern. Press "Show my cards", and slow the processor eight times, as DevTools' CPU throttling does. Tap "Print it face down" twice on one spot, 0.2 seconds apart. Or, on Monday evening of the ticket's case 6, tap the Bugle's "Check nothing tonight" in that way.
- *Right answer:* The desk says "Pass to The Comet", or in the evening "The Comet’s turn to check". README.md says that "Nobody moves for another paper, even by a double click", and that a hand shows only to the person who asked for it.
- *What it did:* At 8 and 10 times slower, it showed the Comet's three cards to the Bugle in 7 tries of 8. In the evening it passed for the Comet, and saved that, in 2 tries of 8. At 10 times slower, a double tap on the right half of "See the final map" pressed "Play a new town" in all 5 tries, so the result was gone, with its save.
- It never failed at 6 times slower, nor did a mouse's double click on "Print it face down" at 15. This machine draws without a GPU, so a real phone's threshold will differ. Unlike question 2 above, these taps are well inside half a second.

**2. In high-contrast colors, the chosen card can't be read, and there are no red corners.**

- *Input:* Emulate `forced-colors: active`, which is what Windows' contrast themes turn on, and open the ticket's case 4.
- *Right answer:* All three cards in the hand can be read, and the Bugle's Tuesday card has its corner.
- *What it did:* With a light theme, the chosen card's stars, picture and headline are white on cream (#ffffff on #fffaf0), so it looks blank. With a light or a dark theme, Tuesday's card has no corner, or any mark in its place.

**3. If the browser's graphics process restarts, the map loses its lanes.**

- *Input:* Open the ticket's case 4, and end the graphics process, as a driver's reset would. I sent DevTools' `Browser.crashGpuProcess`.
- *Right answer:* The whole map comes back, as the houses do.
- *What it did:* The houses stood on a blank page, with no lanes, river, bridges or gardens, so the player couldn't see who is whose neighbor. It was still so 30 seconds later, and after changing the claim. The ground came back once the story was printed. Nothing was lost from the game.

### For the owner to decide

1. **Should a double tap count as one if the finger moves?** At full speed, on the screen of bug 1, two taps 0.2 seconds apart count as one if they're 25 pixels apart, and as two at 30. At 40 pixels, which is still on the same button, they did all three harms of bug 1 in every try. Three taps on one spot, 0.3 seconds apart, also lift the next cover.
2. **Should a finished week be so easy to lose?** "Play a new town" appears where the right half of "See the final map" was. A second tap there 0.6 seconds later replaces the week without asking, before anyone has read who won, and it can't be got back.
3. **Should a phone on its side show the race?** At 844 by 390, the map is taller than the screen, and the page scrolls to the desk. Only the bottom fifth or so of the map is in view while the stories run.
4. **Should Back bring the cover back, as a reload does?** Press "Show my cards", go to another page in that tab, and press Back. The hand is still showing, to whoever has the screen by then.
