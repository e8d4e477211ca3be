# Knot or No Knot

A tangled pair of earphones lies on a mat. You have a few seconds to say whether pulling the ends will leave a knot, and then you watch it tighten or fall free.

- A game is 12 rounds, from 4 crossings up to 12. Answer with the buttons, or with K and N.
- Four of the later rounds show near twins that differ at one crossing. Pick the knot, with A or B.
- After each answer the cord is pulled. Drag the slider to go back and forth, or ask to see the cord's twin.
- A question or a reveal ignores presses for its first 350 ms, since those were meant for the screen before.
- The button that leaves a reveal also drops any press that begins within 350 ms of the verdict's first appearing, since that was meant for "Skip". It gets the focus at once, unless the slider was used.
- A right answer scores 100, and 10 for each whole second left. You can also play with no clock, which sets no best score. The clock stops while the tab is hidden.
- The results show how often you took a free cord for a knot, by its round's kind of loop: curls, twists, folds, coils or slip loops. Only free cords that you answered in time count. The counts, your best score and which games you've played are kept in your browser.
- "Practice" works at one kind of loop, through five levels, and lets you lift loops off a cord with L.
- "Challenge a friend" copies a link that deals the same cords. Reloading leaves the game that you're in.
- "Share this cord" copies a link to just one round of it.
- If the browser couldn't save an answer, its verdict says "Your changes couldn't be saved on this device." So does the report of loops, if the last save of the record or of the levels failed. A question never has that warning.

It's written in Stet, whose pages are experimental. It has only been tried in Chromium, and it can't be played without seeing the picture.

    stet run --watch    # serves it at http://127.0.0.1:8080
    stet test           # with --scripts, also test/*.mjs, which need node and Chromium
    stet prove
    stet release        # writes the site to site/dist

## Replays, mistakes and links

**A replay doesn't count.** A game is a replay if, when it's started, this browser has already answered a round of that game number, with or without the clock. Running out of time is an answer. A replay is played and scored as usual, but sets no best score and changes no loop's counts. Its link's first screen and its results both say so.
- "Forget my record" also forgets which games were played. A record from before replays were noted has no games played.
- A game is settled as a replay or not when it starts. So two tabs that both start it before either answers will both count.
- A game that was left partway is a replay from then on, and so is a random game that happens to have a played one's number.
- Only this browser's record is asked, so the first play of a friend's link counts, and so does a game whose earlier answers couldn't be saved. A best score that's edited by hand is believed, however large.

**The page doesn't say what fooled you.** A mistake is counted under its round's kind of loop, but a count can't say which loop fooled the player. Every free cord also holds its twin's knot with one crossing switched, which can look like a fold or a slip loop, and the twins of a pair have the same loops. So a reveal only says which loops the cord had.

**A link needn't outlast a new version.** It holds only the game's number and any round, so a version with a changed tangler can deal it different tangles. That number would still be a replay for anyone who had played it.

## Sharing one cord

In the results, a cord that's picked to pull again has "Share this cord". It copies the game's link with the round added, counting from 1, as in `?game=4242&round=10`, and shows the link until that cord is closed. A press on the link selects all of it. Practice cords have no link.

Such a link opens straight on that round's question, with no clock, points or lifting. After the verdict, "Back to the start" opens the ordinary first screen and leaves the link behind. Opening the link again asks the same question again.
- A round that isn't written as a whole number from 1 to 12 is ignored, which leaves an ordinary link to the game. A round without a valid game opens the ordinary first screen.
- Answering never changes the best score, the counts or the levels.
- **Answering does make that game a replay,** since this browser has then answered one of its rounds. Otherwise twelve links would give away every answer of a game that still counted. Only looking at the question marks nothing, as in a game.

## Practice

"Practice" on the first screen opens the report of loops. There and in the results, each kind has its level and a button. Practice deals new random cords of that kind, with no clock, points or last round. Level 5 deals pairs, and the others single cords, with this many crossings:

| Level | Curls | Twists | Folds | Coils | Slip loops |
|-|-|-|-|-|-|
| 1 | 4 | 5 | 5 | 6 | 7 |
| 2 | 5 | 6 | 6 | 7 | 8 |
| 3 | 6 | 7 | 8 | 9 | 9 |
| 4 | 7 | 8 | 10 | 10 | 11 |
| 5 | 8 | 8 | 12 | 12 | 12 |

**Levels.** A run of three right answers goes up a level, or at level 5 masters the kind. A wrong answer goes down one, never below 1. Either starts the run again. Mastery stays marked. The top of the page changes only with the verdict.

**Lifting.** While a question is open, "Lift a loop" or L pulls out the loop that was made last, on both twins of a pair, until only the bare knot or its lookalike is left. A press during a lift is ignored. Once a lift has begun, a right answer leaves the level and the run alone, and a wrong one counts as usual. The pull goes on from where the lifting got to. Games have no lifting.

**Leaving and saving.** "Stop practicing" goes back to the report that practice was started from, which may be a game's results. It takes a press at once, even in the first 350 ms of a screen or a verdict. An unanswered cord counts neither way. Levels and mastery are saved with each answer that counts, before its verdict. Runs aren't saved. "Forget my record" clears levels and mastery too.
- Between two tabs, the level saved last stands. A tab keeps to the level at its top, and each answer that counts there saves that kind's level, even if it hasn't changed. So the saved level can jump to that tab's, even after the record was forgotten in another.
- Such an answer leaves the other kinds alone, and neither takes a mastery away nor brings a forgotten one back.

## How a tangle is made

Every tangle is made twice. One twin starts as an overhand, figure-eight or figure-nine knot. The other starts straight, and is worked into the same shape with one crossing switched. Then the same loops are pulled out of both, and a coin decides which you see.

The code that pulls out loops only proposes motions. Each is watched at every frame, and again between any two looks in which a crossing has moved by more than a bead. It's refused unless every change that's seen is one of the three Reidemeister moves. Those moves are recorded, and the reveal plays them backward. A change that comes and goes in one spot, between two looks, isn't seen, and is in no frame that's drawn.

## The rules that it keeps

Some words that are used below:
- A cord's shape is a string of points, called *beads*, that lie on a *table*.
- A *motion* is one step of the tangling, such as making a loop. It's drawn as 42 *frames*.
- A *scene* is what the page is given to draw one frame from.
- The *coin* is the random draw that decides whether a lone cord, or cord A of a pair, is the knot.

These gaps are shared by all the rules:
- No proof says what the page shows, or what a button or a key does. So the picture, the verdict and the words of the final stamp, "Knot" or "No knot", are only tested.
- Finding a shape's crossings, and measuring their angles and distances, is only tested. The proofs trust those findings.
- No proof says that the code always finishes. That the search for a tangle succeeds is only tested.

**Every answer is guaranteed by the recorded moves.**
- Proved: each cord's crossings are what its recorded moves make of a plain cord or a known knot. The answer that's marked right is true of a lone cord, and of cord A in a pair. That cord B is A's twin, so that just one of them is a knot, is only tested.
- Proved: each move can be undone by its opposite, so a free cord's moves lead back to a straight one.
- Proved: no sequence of these moves, however long, can take a known knot to a plain cord. The proof is by Fox colorings. That Reidemeister's moves are all that a real cord can do is his theorem, which is taken on trust. That the code allows every one of them is only tested.
- Proved: the moves that a cord's motions show are just those in its record, in the same order. The question's scene is exactly the tangle that was checked. In each scene of the reveal, the moves say which strand is on top, and the last scene has the crossings that the cord began with.
- Checked on every deal: the tangle's shape crosses itself where its record says, and so does every frame of a motion as it's watched. It's proved that nothing gets by without those checks.
- Only tested: that crossings slide from frame to frame and never jump, that a motion's frames still match the record when it's played backward or on the other twin, that each motion starts where the last one ended, and that the SVG has the right strand on top. The tests read the drawn lines back, work out their knot determinant, and win whole games that way.

**Exactly two strands meet at each crossing, with a readable gap.**
- Proved: in the record, each crossing has just two strands, one over and one under.
- Checked on every deal: crossings are at least four cord widths apart and no shallower than 40 degrees, strands that don't cross keep two and a half widths apart, and no loop lies round an end. It's proved that the check holds every question to those numbers, measured at its beads. While a cord is being pulled, its strands do slide together.
- Proved: a question's scene asks for a gap of half a cord width on each side of the upper strand, and no scene for less than half of that.
- Only tested: that the smoother line that's drawn keeps the same angle and distance between crossings, and that the gap really shows. test/gaps.mjs plays the built site from screenshots, on five sizes of screen, and fails if a gap is faint or narrow, or if anything covers the tangle.

**A question's gaps are at least two pixels wide, in a window of 320 by 568, 375 by 553, 568 by 320 or larger.**
- Proved: if a cord keeps within the table's margins, its close-up is at most 785 by 657 units, and a gap is 6 of those units. That every cord keeps within them, and that the close-up shows the whole tangle, are only tested.
- Only tested: that windows of those sizes, and those on each side of where the styles change, have room for a close-up that large, with the clock and the buttons in view.
- Only tested: in a window where the whole table would have gaps under three pixels, a question is a close-up of its tangle.
- The rule is for questions. On a small phone the reveal's words and controls take back some of the mat, so its gaps can be narrower.

**With a browser's font of 16 to 24 pixels, questions and reveals fit all those windows, with no scrolling.**
- Their text follows the browser where there's room, as at 1024 by 600. Otherwise it's smaller than the browser asks for, but never smaller than with a 16-pixel font. In the three smallest windows it stays at that size.
- Nothing is promised for a font over 24 pixels.
- The other screens follow the browser, and scroll. But the results shrink with a cord that's pulled again in front of them, and go back to its tile when it's closed.
- Only tested: test/large_font_on_phones.mjs plays on phones at 20 and 24 pixels. test/every_font_and_window.mjs tries each kind of question and reveal in about thirty windows at 18 and 24, and in more if it's given the fonts to try.

**No caption or name covers a crossing or the ring, before or during the pull.**
- They have a strip along the top of the mat, and the picture below it holds every crossing and the whole ring. Only the final stamp leaves the strip, to lie beside the taut cord.
- A question that needs the strip's height for its gaps takes it. So on a small mat the cord shifts when it's answered. Otherwise it stays still, but for drawing back a little if the ring needs the room.
- Only tested: all of this. test/covering.mjs drags the slider through every reveal of a game, in seven windows. test/covering_practice.mjs also tries larger fonts. The ring itself can pass over another crossing as the strands slide together.

**While a pair's question is open, both names can be read, each on its own cord's mat.**
- A name may lie over a loose end, but over no part of the tangle. A close-up that takes the strip leaves the name a gutter down its side.
- When the cords are side by side, each answer's button is under its own cord.
- Only tested: test/names.mjs checks, in about 150 windows and at each stop of a lift, that nothing is on top of a name and that it's outside all the room that a tangle may take. slow/names.mjs does so for the largest pairs of forty games.

**The warning of a failed save covers nothing.**
- It's a line of the verdict, with nothing to dismiss. If it doesn't fit, the mat shrinks.
- Only tested: test/unsaved.mjs plays a game, a link and practice with storage that works, is full and is blocked. It fails if anything lies on a part of a question or a reveal.

**Only "Stop practicing" can take you past a new verdict in its first 350 ms.**
- Only tested: with Enter, Space and the pointer, pressed briefly or held, after a pull that ends by itself, by "Skip", by the slider or with reduced motion.

**Knotted and unknotted puzzles are matched in crossing count, and nothing else gives the answer away.**
- Checked on every deal: twins have the very same shape, differ at exactly one crossing, and have the number of crossings that's set for their round. It's proved that no puzzle is dealt without passing these checks.
- Proved: until it's pulled, a cord's scene is the same as its twin's but for that one crossing.
- Proved: a round's answer is what its coin says.
- Only tested: that the coin is fair, which is tried in every round of all 999,999 games.
- Only tested: that the page adds no hint of its own. Two games with opposite answers in every round have to show the same words, classes and styles.
- Only tested: that the coin is unrelated to the tangle's shape. They come from different draws of one random generator, and the first round of 600 games is compared by five measures of shape.

**The score is fair.**
- Proved: a round is answered once and can't be skipped. A right answer scores 100, and 10 for each second that the clock reports. Any other scores nothing, and isn't counted as right.
- Proved: in a first play, each free cord or pair that's answered in time adds one to its loop's count, and is a mistake if the answer was wrong. No other answer changes a count.
- Proved: only finishing a timed first play changes the best score, which becomes the higher of the old best and the new score.
- Proved: recording an answer marks its game as played, and no other. A game is a replay just when it was marked before it started, and a replay changes neither the best score nor any count. So a game that's under way still counts, even if its cords are then answered in another tab.
- Only tested: that the page records each answer once, and starts each game from the newest saved record.
- Proved: loops are ranked by the whole percentage of times that they fooled you, and the one that's named as your weakness has the highest.
- Checked on every deal: on the knotted twin, a round's loops don't add up to a twist, a fold or a slip loop that isn't its kind, as two curls can to a twist. It's proved that no puzzle is dealt without this check. The free twin's switched crossing can still make one.
- Checked as a saved record is read: one whose counts can't be true is set aside. Its best score is taken on trust.
- Only tested: the clock, the total score, how each kind of loop is recognized, and saving.

**All that's said above of answers, gaps, captions and matching holds in practice too.**
- Checked on every deal: a practice cord has the kind and the number of crossings of the level that its answer counts at, and is a pair just at level 5. It's proved that no other can be asked. That the table is the one above is only tested.
- Proved: its answer is what its coin says, and its tangle doesn't depend on the coin. The coin and the tangle's seed are two draws of the browser's random numbers.
- Only tested: that the coin is fair, over 20,000 tosses, and that about half of 300 cords that the page shows are knots. The tests have random numbers of their own, so the browser's are taken on trust.
- Only tested: that the windows above have room for the largest close-up with "Lift a loop" and "Stop practicing" in view, and for the longest verdicts. Where a verdict doesn't fit, the mat shrinks as it appears. test/gaps.mjs also reads each stop from screenshots, and test/covering_practice.mjs drags through lifted reveals.

**Lifting never gives the answer away.**
- Checked on every deal: at every frame that lifting can reach, the twins have the same shape and differ at just one crossing. Each *stop*, where a lift ends, passes the same check of readability as a question, and the last has as many crossings as the bare knot.
- Checked on every lift: it doesn't go past those frames.
- Proved: at each of them, a cord's scene is the same as its twin's but for one crossing, and has full gaps.
- Only tested: that the page adds no hint of its own, as by its close-up or its button. A cord and its twin are lifted side by side, and have to show the same words, classes, styles and lines, but for one bridge. Also that a lift takes one loop and ends at a stop, which gets a close-up of its own.

**A level rises by one, only after three unaided right answers at that level with no wrong one between.**
- Proved: the code that counts runs keeps that rule within one visit, and mastering takes the same run at level 5. That practice counts each unaided right answer by that code, and just once, is only tested.
- Proved: a cord is answered once. A wrong answer goes down one level, never below 1, and ends the run. A right one after a lift changes neither.
- Proved: saving an answer that counts sets its kind's level, and leaves the other kinds alone. It marks mastery only for a full run at level 5, and never clears it.
- With two tabs open, the saved level can move by more than one, since the last save stands.
- Only tested: that the page reports each lift and answer, saves them, and holds its top back until the verdict.

**Practice never changes the best score, the counts or the played games, and a game never changes a level.**
- Levels are saved under a key of their own, which only practice and "Forget my record" write. If they can't be read, they're set aside and the rest of the record is kept.
- Only tested: that each leaves the other's saved text exactly as it was.

**A cord's link shows exactly what that round showed, with A and B in the same order, and has the same right answer.**
- Proved: a round's tangle, its answer and the order of its twins follow from the game's number and the round alone. A link's round is read back as it was written, and only a number from 1 to 12 is accepted.
- Only tested: that the page puts those numbers in the address, and deals by them. Every round of two games is compared with its link, line for line, and the cords and answers have to lie in the same places in windows of many sizes. So what's said above of gaps and captions holds for a link too.
- Only tested: that the link's notice covers nothing. The mat shrinks to make room for it. test/sharing.mjs selects the link in a browser that refuses to copy.

**Answering a shared cord never changes the best score, the counts or the levels.**
- Proved: recording its answer marks its game as played, and no other, and leaves the rest of the record as it was. That game is a replay whenever it's next started.
- Checked by the compiler: the code that takes the answer saves in no other way.
- Only tested: that the page saves just that change, to the newest record, and leaves the levels' saved text as it was.

## The code

| In site/src | |
|-|-|
| knots/ | Crossings, the moves, and each cord's history. knots/proof/ has the coloring proof |
| shapes/ | Curves, where they cross, when they can be read, and how they settle |
| tangles/ | Making twins, recording their motions, and checking that they can be lifted |
| game/ | Rounds, scoring, practice and its levels, the player's record, and the page's sentences |
| pictures/ | The scene, which is all that a picture may know of a cord, and how it's drawn |
| screens/ | The views |
| session.stet, memory.stet, links.stet | The game in progress, what's saved, and links to a game or a cord |
| practice_session.stet, chance.stet | The practice in progress, and its random draws |

The page uses Stet's look, icons, dialog and the key caps of shortcuts. It waits for the answer keys on the window, since a shortcuts listener on the question would hear them only while the focus was inside it. It leaves out extra/data_table, since the five kinds of loop are a ranked list of pictures and bars, with nothing to sort or filter. It leaves out toasts, since a copied link has to stay in view in case the copy failed. For a failed save it leaves out both toasts and storage's own notice, since on a phone they lie over the answers.
