# Knot or No Knot

A tangled pair of earphones lies on a mat. You have a few seconds to say whether pulling the ends will leave a knot, and then you watch it tighten or fall free. The game trains your eye for knots, and shows you which kinds of loop you mistake for them.

## Run it and play

The game is a web page, written in Stet. Run this in the project's folder:

    stet run --watch

Then try one cord:

1. Open http://127.0.0.1:8080/?game=4242&round=2. The top says "Game 4242 · round 2", and the page asks "Will it pull into a knot?"
2. Look at each crossing. The broken strand is the one underneath.
3. Press N for "No knot". The cord is pulled, and the verdict is "Right! It falls free.", with "It was all folds and slack, one crossing away from an overhand knot."
4. Drag the slider to go back and forth, or press "Show its twin" to see that knot.

Press "Back to the start" and then "Play" for a whole game. You can answer with the buttons, or with K and N. When a round shows two cords, you pick the knot with A or B.

These commands check the game and ship it:

    stet prove
    stet test --scripts   # needs node and Chromium
    stet release          # writes the site to site/dist

## How sure you can be

- **It's proved** that a cord's recorded moves guarantee its answer, and that no moves can untie a cord that's called a knot. The arithmetic of a round's points, the record and the levels is proved too.
- **It's checked on every deal** that the tangle's shape agrees with its moves, that its crossings are far enough apart to read, and that a knot and its free twin differ at just one crossing.
- **It's only tested** that the page shows all this truly: the picture, the verdict, the layout, and what each button and key does. So are the clock, saving and the fairness of the random draws.

The proofs trust the code that finds a shape's crossings and measures their angles and distances, which is only tested. No proof says that the code always finishes, so it's also only tested that the search for a tangle succeeds.

Below, a rule is proved or checked only where it says so, and the others are at most tested. Where a rule is checked on every deal, it's also proved that no puzzle is dealt without passing that check.

## The rules

### Tangles and their answers

Every tangle is made twice. One *twin* starts as an overhand, figure-eight or figure-nine knot. The other starts straight, and is worked into the same shape with one crossing switched. Then the same loops are pulled out of both. A random draw, the *coin*, decides whether a lone cord, or cord A of a pair, is the knot. These rules hold in games, links and practice.

A cord's shape is a string of points, called *beads*, on a *table*. A *motion* is one step of the tangling, drawn as 42 *frames*, and a *scene* is all that the page is given to draw one frame from.

Each motion is looked at in every frame, and again between two looks in which a crossing has moved by more than a bead. It's refused unless every change that's seen is one of Reidemeister's three moves. Those moves are recorded, and the *reveal* plays them backward after the answer. A change that comes and goes in one spot between two looks is missed, but it's in no frame that's drawn.

**Every answer is guaranteed by the recorded moves.**
- Proved: a cord's crossings are what its moves make of a plain cord or a known knot, and the answer that's marked right is true of a lone cord or cord A. That cord B is A's twin is only tested.
- Proved: each move can be undone, so a free cord's moves lead back to a straight one. No sequence of moves can take a known knot to a plain cord. That these moves are all that a real cord can do is Reidemeister's theorem, which is taken on trust. That the code allows every one of them is only tested.
- Proved: the motions show just the recorded moves, in order. A question's scene is exactly the tangle that was checked. In a reveal's scenes the moves say which strand is on top, and the last scene has the crossings that the cord began with.
- Checked on every deal: the tangle crosses itself where its record says, and so does each frame of a motion as it's made.
- It's only tested that crossings slide and never jump, that each motion starts where the last one ended, and that its frames still match the record when it's played backward or on the other twin. The same goes for drawing the right strand on top, and for the final stamp, "Knot" or "No knot".

**Exactly two strands meet at each crossing, with a readable gap.**
- Proved: each recorded crossing has one strand over and one under. A question's scene asks for a gap of half a cord width on each side of the upper strand, and no scene asks for less than half of that.
- Checked on every deal, at the beads: a question's crossings are at least four cord widths apart and no shallower than 40 degrees, strands that don't cross keep two and a half widths apart, and no loop lies round an end. Strands do slide together during a pull.
- It's only tested that the smoother line that's drawn keeps those angles and distances between crossings, and that the gaps really show.

**Nothing but the crossings gives the answer away.**
- Checked on every deal: twins have the very same shape, differ at exactly one crossing, and have the number of crossings that's set for their round.
- Proved: the answer is what the coin says. Until it's pulled, a cord's scene is the same as its twin's but for that one crossing.
- It's only tested that the coin is fair, that a game's coin is unrelated to its tangle's shape, and that the page adds no hint of its own.

### Games and the record

A game has 12 rounds, from 4 crossings up to 12, and four of the later ones show a pair of twins. You can play with the clock or without it. The clock stops while the tab is hidden, and running out of time is an answer. Reloading leaves the game.

Your *record* has your best score, the games that you've played, and how often you took a free cord for a knot. Those mistakes are counted by the round's kind of loop: curls, twists, folds, coils or slip loops. The results show them in the *report*.

- Proved: a round is answered once and can't be skipped. A right answer scores 100, and 10 for each whole second that the clock says is left. Any other scores nothing, and isn't counted as right. The total is only tested.
- Proved: recording an answer, with or without the clock, marks its game as played, and no other. A game is a *replay* just when it was marked before it started, and a replay changes neither the best score nor any count.
- Proved: only finishing a timed first play changes the best score, which becomes the higher of the old best and the new score.
- Proved: in a first play, each free cord or pair that's answered in time adds one to its loop's count, and is a mistake if the answer was wrong. No other answer changes a count.
- Proved: loops are ranked by the whole percentage of times that they fooled you, and the one that's named as your weakness has the highest.
- It's only tested that the page records each answer once, and starts each game from the newest saved record.

A replay is played and scored as usual, and its link's first screen and its results say that it won't count. A game that you left partway is a replay, and so is a random game that happens to have a played one's number. A game that's under way still counts if its cords are then answered in another tab, so two tabs that both start it before either answers will both count. Only this browser's record is asked, so a friend's link counts the first time, and so does a game whose earlier answers couldn't be saved.

A reveal says which loops the cord had, but never what fooled you, since a count can't know that. A pair's twins have the same loops, and a free twin's switched crossing can itself look like a twist, a fold or a slip loop. It's checked on every deal that the knotted twin's loops don't add up to one of those three that isn't its round's kind. How each kind is recognized is only tested.

### Practice

"Practice" on the first screen opens the report, where each kind of loop has its level and a button. Practice deals new random cords of that kind, with no clock, points or last round. Level 5 deals pairs, and the others deal lone cords, with this many crossings:

| Level | Curls | Twists | Folds | Coils | Slip loops |
|-|-|-|-|-|-|
| 1 | 4 | 5 | 5 | 6 | 7 |
| 2 | 5 | 6 | 6 | 7 | 8 |
| 3 | 6 | 7 | 8 | 9 | 9 |
| 4 | 7 | 8 | 10 | 10 | 11 |
| 5 | 8 | 8 | 12 | 12 | 12 |

It's checked on every deal that a cord suits the kind and the level that its answer counts at. That the code's table is this one is only tested. It's proved that the tangle doesn't depend on the coin. The coin and the tangle's seed come from the browser's random numbers, which are taken on trust.

**Three right answers in a row go up a level.**
- Proved: within one visit, a level rises by one, and only after a run of three unaided right answers at that level. At level 5 such a run masters the kind. Either starts the run again. That practice counts each such answer just once, by the proved code, is only tested.
- Proved: a cord is answered once. A wrong answer ends the run and goes down one level, never below 1. Once a lift has begun, a right answer changes neither.
- The top of the page changes only with the verdict. "Stop practicing" goes back to the report that you started from, which may be a game's results, and an unanswered cord counts neither way.

**Lifting a loop never gives the answer away.** While a question is open, "Lift a loop" or L pulls out the loop that was made last, on both twins of a pair, until only the bare knot or its lookalike is left. A press during a lift is ignored, and the pull goes on from where the lifting got to. Only practice has lifting.
- Checked on every deal: at every frame that lifting can reach, the twins have the same shape and differ at just one crossing. Each *stop*, where a lift ends, passes a question's check of readability, and the last has as many crossings as the bare knot. Every lift is checked not to go past those frames.
- Proved: at each of those frames, a cord's scene is the same as its twin's but for one crossing, and has full gaps.
- It's only tested that a lift takes one loop and ends at a stop with a close-up of its own, and that the page reports each lift and adds no hint.

### Links

In the results, "Challenge a friend" copies a link that deals the same game. You can also pick a cord to pull it again, and "Share this cord" then copies a link to just that round, counting from 1. The link is shown until the cord is closed, it covers nothing, and one press selects all of it. Practice cords have no link.

A cord's link opens straight on its question, with no clock or points, and asks it again each time that it's opened. "Back to the start" leaves the link behind. A round that isn't a whole number from 1 to 12 is ignored, which leaves a link to the game. A round without a valid game opens the first screen.

- Proved: a round's tangle, its answer and the order of its twins follow from the game's number and the round alone. A link's round is read back as it was written, and only 1 to 12 is accepted. It's only tested that the page writes and deals by those numbers, and lays the cords out just as the game did.
- Proved: recording a shared cord's answer marks its game as played, and changes nothing else in the record. The compiler checks that the answer saves in no other way. It's only tested that the page makes just this change, to the newest record, and leaves the levels alone.
- So answering makes that game a replay, or twelve links could give away a game that still counted. Only looking at a question marks nothing, here or in a game.

### Saving

The record and the levels are kept in your browser, under separate keys. Practice never changes the record, and a game never changes a level. "Forget my record" clears both, with the games that you've played and your mastery.

- Each practice answer that counts is saved before its verdict, but runs aren't saved. Proved: saving an answer sets its kind's level and leaves the other kinds alone. It marks mastery only for a full run at level 5, and never clears it.
- Between two tabs, the level that's saved last stands. A tab keeps to the level at its top, and saves that even if it hasn't changed. So the saved level can jump by more than one, even after the record was forgotten in another tab. A forgotten mastery doesn't come back that way.
- A saved record is checked as it's read, and set aside if its counts can't be true. Its best score is believed, however large, and one with no list of games has none played. Levels that can't be read are set aside on their own.
- If an answer couldn't be saved, its verdict has the line "Your changes couldn't be saved on this device." It covers nothing, and there's nothing to dismiss. The report has it too if the last save of the record or of the levels failed. A question never has it.

### Presses that come too soon

A question or a reveal ignores presses for its first 350 ms, since those were meant for the screen before. The button that leaves a reveal also drops any press that begins within 350 ms of the verdict's first appearing, since that was meant for "Skip". It gets the focus at once, unless the slider was used. Only "Stop practicing" always takes a press at once.

### Windows and fonts

These rules hold in a window of 320 by 568, 375 by 553, 568 by 320 or larger, with the browser's font at 16 to 24 pixels. Nothing is promised for a larger font.

- **Questions and reveals fit, with no scrolling.** Their text follows the browser's font where there's room, as at 1024 by 600. Elsewhere it's smaller, but never smaller than with a 16-pixel font, and in the three smallest windows it stays at that size. If a verdict or a link doesn't fit, the mat shrinks.
- **The other screens follow the browser's font, and scroll.** The results shrink behind a cord that's pulled again, and go back to its tile when it's closed.
- **A question's gaps are at least two pixels wide.** Where the whole table would have gaps under three pixels, a question is a *close-up* of its whole tangle. It's proved that a close-up is at most 785 by 657 units, where a gap is 6, if the cord keeps within the table's margins. That every cord does, and that each window has room for that size, is only tested.
- **No caption or name covers a crossing, or the ring round the one where twins differ.** They have a strip along the top of the mat, and the picture below holds every crossing and the whole ring. Only the final stamp leaves the strip. A question may take the strip's height for its gaps, so on a small mat the cord shifts when it's answered. Otherwise it stays still, but for drawing back a little if the ring needs room.
- **While a pair's question is open, both names can be read,** each on its own cord's mat. A name may lie over a loose end, but over no part of the tangle, so a close-up that takes the strip leaves it a gutter. When the cords are side by side, each answer's button is under its own cord.

### Accepted limits

- Stet's pages are experimental, and this one has only been tried in Chromium. It can't be played without seeing the picture.
- The answer keys are Latin letters.
- A reload leaves the results.
- A slip loop needn't look doubled.
- A cord that's pulled again may have narrow gaps, and so may any reveal on a small phone.
- The ring can pass over another crossing as the strands slide together.
- With a large font on a phone, the report and the results may scroll sideways.
- A link holds only numbers, so a new version with a changed tangler can deal it different tangles. That game would still be a replay for anyone who had played it.

## The code

| In site/src | What it has |
|-|-|
| knots/ | Crossings, the moves, and each cord's history. knots/proof/ has the proof by Fox colorings |
| shapes/ | Curves, where they cross, when they can be read, and how they settle |
| tangles/ | Making twins, recording their motions, and checking that they can be lifted |
| game/ | Rounds, scoring, practice and its levels, the record, and the page's sentences |
| pictures/ | The scene, the close-up, and how they're drawn |
| screens/ | The views and their styles. Read round.css before you change the layout of a question or a reveal |
| session.stet, practice_session.stet | The game or the practice that's in progress |
| memory.stet, links.stet | What's saved, and links to a game or a cord |
| dealer.stet, chance.stet, frames.stet | Dealing in a worker, practice's random draws, and timing |
| *.tests | The page tests, a file to each subject. Their helpers are in playing.tests, measuring.tests and saved_text.tests |

The rules have their tests beside them. The page tests play by reading the drawn lines back and working out their knot determinant. The scripts in test/ try the built site in Chromium, and each begins by saying what it checks. slow/names.mjs is a longer search, to run by hand.

The page uses Stet's look, icons, dialog and the key caps of shortcuts. It leaves out these parts:
- A shortcuts listener would hear the answer keys only while the focus was inside the question, so the page waits for them on the window.
- extra/data_table has nothing to sort or filter in the report, which is a ranked list of five pictures and bars.
- Toasts would take away a link that has to stay in view in case the copy failed. They and storage's own notice of a failed save would also lie over the answers on a phone.
