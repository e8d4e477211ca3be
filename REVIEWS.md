# Reviews

## 2027-01-09, at 4056f7a

One small bug. No wrong answer, lost record or panic was found.

### What was tried

- **Dealing.** Every round of games 1 to 1,200 and 998,800 to 999,999, and 15,000 practice cords, through a native build of the same code. A knot determinant, worked out separately, agreed with both twins' answers every time. Every frame of every reveal crossed itself as its record says. The slowest deal took 1.1 s.
- **Windows.** Three of the largest tangles, in 692 sizes of window each, on the built site in Chromium. The narrowest gap was 2.2 pixels, nothing scrolled, and the answers stayed in view.
- **Links.** Fifteen odd addresses, such as a doubled, huge or badly escaped round. Copying with the clipboard allowed, refused and missing.
- **Saving.** A record that's cut short or edited, storage that's full or blocked, two tabs, and forgetting during practice.
- **Pressing.** Double clicks across a change of screen, Ctrl and Shift with an answer's key, starting a game offline, and 5,000 random clicks, keys and resizes.

### Bug

**1. If the browser can't save, the notice covers the answers on a phone, and its "Dismiss" can hardly be read.**
- Input: block site data in Chromium, or fill the site's storage. At 320 by 568 or 375 by 553, open `?game=4242`, press "Play" and answer round 1.
- Right: the warning can be read, and the clock and the buttons stay in view. README.md promises that for these windows, and allows for a browser that can't save.
- Seen: "Your changes couldn't be saved on this device." lies over "Next cord", and then over both answers while the clock runs. A press on the middle of "Knot" does nothing, and the round ends "Too slow." In round 6 it hides both answers' labels and nearly half of the clock. It stays until it's dismissed, and "Dismiss" is near-black on dark blue (#121416 on #1b3e4e). Once dismissed, it didn't come back.

### For the owner to decide

README.md names each of the first five gaps.

1. **Should a game that's under way still count once its cords are answered by link?** Open `?game=4242` and press "Play". In another tab, answer `?game=4242&round=1` to `round=12`. The first tab's clock waits at 10 s. Finish there: "2,400 points. That's your best yet!" is saved, with the counts. You allowed two tabs that start a game together, but that was before a cord had a link.
2. **Should one shared cord cost a friend the whole game?** With no record, answer `?game=4242&round=2`, and then play `?game=4242` with the clock: "A replay doesn't count toward your record." The ticket doesn't ask for this, and the cord's page doesn't warn of it. By the first point, it doesn't stop a cheat either.
3. **May the cord hide a pair's names?** In `?game=16&round=12` at 568 by 320, neither "A" nor "B" can be read, and the "Cord A" button lies under cord B. The cord covered 30% or more of the letter A in 7 of 160 questions (rounds 10 and 12 of games 1 to 40, at 568 by 320 and 320 by 568).
4. **May the ring cover a crossing?** It passes over another one in `?game=4242&round=10`, with the slider at 57 or 58 of 294. An earlier ticket says that nothing covers a crossing during the pull.
5. **Two gaps that you've accepted behave as described.** A practice tab that's left open brings a forgotten level 4 back with its next answer. A reveal's gaps can be narrow: 1.5 pixels in `?game=79&round=12` at 568 by 320.
6. **Should the answer keys work in other alphabets?** With a Russian layout, the K key sends "л", which does nothing. The buttons still work.

### What's called proved

These four slips were planted together in a copy, and `stet prove` still passed. README.md called the first three rules proved. The tests caught each of those three.
- The second cord of a pair is always the free one, so that half of the pairs have no knot.
- The stamps "Knot" and "No knot" are swapped.
- One right answer in practice jumps from level 1 to level 5.
- A tangle may lie nearer to the table's edge than the proof of the close-up's size assumes.
