# Reviews

## 2027-01-09, at 4056f7a

One small bug. No wrong answer, lost record or panic was found.

### What was tried

- **Dealing.** Every round of games 1 to 1,200 and 998,800 to 999,999, and 15,000 practice cords, through a native build of the same code. A knot determinant, worked out separately, agreed with both twins' answers every time. Every frame of every reveal crossed itself as its record says. The slowest deal took 1.1 s.
- **Windows.** Three of the largest tangles, in 692 sizes of window each, on the built site in Chromium. The narrowest gap was 2.2 pixels, nothing scrolled, and the answers stayed in view.
- **Links.** Fifteen odd addresses, such as a doubled, huge or badly escaped round. Copying with the clipboard allowed, refused and missing.
- **Saving.** A record that's cut short or edited, storage that's full or blocked, two tabs, and forgetting during practice.
- **Pressing.** Double clicks across a change of screen, Ctrl and Shift with an answer's key, starting a game offline, and 5,000 random clicks, keys and resizes.

### Bug

**1. If the browser can't save, the notice covers the answers on a phone, and its "Dismiss" can hardly be read.**
- Input: block site data in Chromium, or fill the site's storage. At 320 by 568 or 375 by 553, open `?game=4242`, press "Play" and answer round 1.
- Right: the warning can be read, and the clock and the buttons stay in view. README.md promises that for these windows, and allows for a browser that can't save.
- Seen: "Your changes couldn't be saved on this device." lies over "Next cord", and then over both answers while the clock runs. A press on the middle of "Knot" does nothing, and the round ends "Too slow." In round 6 it hides both answers' labels and nearly half of the clock. It stays until it's dismissed, and "Dismiss" is near-black on dark blue (#121416 on #1b3e4e). Once dismissed, it didn't come back.

### For the owner to decide

README.md names each of the first five gaps.

1. **Should a game that's under way still count once its cords are answered by link?** Open `?game=4242` and press "Play". In another tab, answer `?game=4242&round=1` to `round=12`. The first tab's clock waits at 10 s. Finish there: "2,400 points. That's your best yet!" is saved, with the counts. You allowed two tabs that start a game together, but that was before a cord had a link.
2. **Should one shared cord cost a friend the whole game?** With no record, answer `?game=4242&round=2`, and then play `?game=4242` with the clock: "A replay doesn't count toward your record." The ticket doesn't ask for this, and the cord's page doesn't warn of it. By the first point, it doesn't stop a cheat either.
3. **May the cord hide a pair's names?** In `?game=16&round=12` at 568 by 320, neither "A" nor "B" can be read, and the "Cord A" button lies under cord B. The cord covered 30% or more of the letter A in 7 of 160 questions (rounds 10 and 12 of games 1 to 40, at 568 by 320 and 320 by 568).
4. **May the ring cover a crossing?** It passes over another one in `?game=4242&round=10`, with the slider at 57 or 58 of 294. An earlier ticket says that nothing covers a crossing during the pull.
5. **Two gaps that you've accepted behave as described.** A practice tab that's left open brings a forgotten level 4 back with its next answer. A reveal's gaps can be narrow: 1.5 pixels in `?game=79&round=12` at 568 by 320.
6. **Should the answer keys work in other alphabets?** With a Russian layout, the K key sends "л", which does nothing. The buttons still work.

### What's called proved

These four slips were planted together in a copy, and `stet prove` still passed. README.md called the first three rules proved. The tests caught each of those three.
- The second cord of a pair is always the free one, so that half of the pairs have no knot.
- The stamps "Knot" and "No knot" are swapped.
- One right answer in practice jumps from level 1 to level 5.
- A tangle may lie nearer to the table's edge than the proof of the close-up's size assumes.

## 2027-01-09, a second look, at f6d7d46

No new bug was found. The code hasn't changed since the review above, so its bug and its questions still stand. This one looked where that one didn't, again only in Chromium.

### What was tried

- **Dealing in the browser.** The 480 cord links of games 2,001 to 2,040 drew the same shapes as a native build dealt, with the same verdicts and stamps.
- **The coin from round to round.** Over all 999,999 games, the 4,096 patterns of twelve answers come evenly, and neighboring games don't copy each other's.
- **Reveals.** In the 7,200 rounds of games 2,001 to 2,600, no loop passed round an end or left the table, placing the ring never panicked, and no tangle was dealt twice. Four reveals, two of them in the results' dialog with a shared link, were dragged through in 214 sizes of window. No caption covered a crossing, and no control was cut off.
- **Touch,** which no test turns on. Questions, reveals, practice and the dialog fitted 128 sizes of window. Taps, two fingers at once and dragging the slider did no harm.
- **The keyboard alone,** through rounds, the results, the dialog and practice, and with Enter or Space held across a change of screen.
- **Losing work by accident.** Back and Forward between two games and a cord's link kept every answer. A double click on "Forget my record" erased nothing, even at 1280 by 1480, where "Forget" opens under the pointer. A drag that ended outside the dialog didn't close it.
- **Slow and long.** With the processor slowed six times, all twelve clocks ran true to a tenth of a second. Practice survived 20 starts and stops on a slow network, and 400 cords in a row left it at 4 MB of memory.

### For the owner to decide

README.md names each of the first three gaps.

1. **Should the answers stay in view with a larger font?** Set the browser's font to 20 pixels, and open `?game=22&round=6` at 568 by 320. Only the top edges of the answers show, and "Cord B" runs off the side. At 24 pixels neither shows until you scroll. Upright phones fit, though a gap falls to 1.9 pixels at 375 by 553 with the larger of those fonts.
2. **Should the results outlast a reload?** Finish a game that wasn't opened by a link, and reload, as a phone may do while you're sending one of its cords. The first screen opens. The game's number was in neither the address nor the page, so unless you've already copied a link, its cords can't be seen or shared again.
3. **How small may a cord be when it's pulled again from the results?** Play game 79 at 568 by 320, pick the twelfth cord, and move the slider to the start. Its gaps are 1.3 pixels wide, and 1.1 once it's shared. You accepted narrower gaps in a reveal, but this is where a player goes to study a mistake.
4. **Should "Next cord" wait a moment after the verdict?** The focus moves to it from "Skip" as the pull ends. In `?game=77`, answer round 1, and press Enter to skip just too late, or press it twice. The verdict is gone before it can be read, and the next clock is running.
5. **Must a slip loop look doubled?** Its tip and its icon show two sides that weave through the same strands together. In 799 of 1,200 slip rounds the knotted twin has no such loop, as in `?game=2013&round=5`, where it's a wide arc round a crossing. It does go over and under, and it backs out, so the answer is right.
