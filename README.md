# Knot or No Knot

A tangled pair of earphones lies on a mat. You have a few seconds to say whether pulling the ends will leave a knot, and then you watch it tighten or fall free.

- A game is 12 rounds, from 4 crossings up to 12. Answer with the buttons, or with K and N.
- Four of the later rounds show near twins that differ at one crossing. Pick the knot, with A or B.
- After each answer the cord is pulled. Drag the slider to go back and forth, or ask to see the cord's twin.
- A right answer scores 100, and 10 for each whole second left. You can also play with no clock, which sets no best score. The clock stops while the tab is hidden.
- The results show which loops you take for knots: curls, twists, folds, coils or slip loops. Only free cords that you answered in time count. The counts and your best score are kept in your browser.
- "Challenge a friend" copies a link that deals the same cords. Reloading leaves the game that you're in.

It's written in Stet, whose pages are experimental. It has only been tried in Chromium, and it can't be played without seeing the picture.

    stet run --watch    # serves it at http://127.0.0.1:8080
    stet test
    stet prove
    stet release        # writes the site to site/dist

## How a tangle is made

Every tangle is made twice. One twin starts as an overhand, figure-eight or figure-nine knot. The other starts straight, and is worked into the same shape with one crossing switched. Then the same loops are pulled out of both, and a coin decides which you see.

The code that pulls out loops only proposes motions. Each is watched frame by frame, and refused unless every change in its crossings is one of the three Reidemeister moves. Those moves are recorded, and the reveal plays them backward.

## The rules that it keeps

**Every answer is guaranteed by the recorded moves.**
- Proved: each cord's crossings are what its recorded moves make of a plain cord or a known knot, and "knot" is marked right just when it began as a knot.
- Proved: each move can be undone by its opposite, so a free cord's moves lead back to a straight one.
- Proved: no sequence of these moves, however long, can take a known knot to a plain cord. The proof is by Fox colorings. That these moves are all that a real cord can do is Reidemeister's theorem, which is taken on trust.
- Checked on every deal: the tangle's shape crosses itself where its record says.
- Only tested: finding a shape's crossings, that each frame of the reveal matches the record, and that the SVG has the right strand on top. The tests read the drawn lines back, work out their knot determinant, and win whole games that way.

**Exactly two strands meet at each crossing, with a readable gap.**
- Proved: in the record, each crossing has just two strands, one over and one under.
- Checked on every deal: crossings are at least four cord widths apart and no shallower than 40 degrees, and strands that don't cross keep clear of each other. That's for the tangle that you're asked about. While a cord is being pulled, its strands do slide together.
- Only tested: that check itself, and that the drawing leaves a gap on both sides of the upper strand.

**Knotted and unknotted puzzles are matched in crossing count.**
- Checked on every deal: twins have the very same shape, differ at exactly one crossing, and have the number of crossings that's set for their round. It's proved that no puzzle is dealt without passing these checks.
- Only tested: that about half of the cords are knots, and that the search for a tangle succeeds.

**The score is fair.**
- Proved: a round is answered once and can't be skipped, a right answer scores at least 100, and any other scores nothing.
- Proved: an answer is counted as mistaking a loop for a knot only if it called a free cord a knot.
- Only tested: the clock and its bonus, the totals, the ranking of loops, saving, and all that the page shows.

## The code

| In site/src | |
|-|-|
| knots/ | Crossings, the moves, and each cord's history. knots/proof/ has the coloring proof |
| shapes/ | Curves, where they cross, when they can be read, and how they settle |
| tangles/ | Making twins, and recording their motions |
| game/ | Rounds, scoring, the player's record, and the page's sentences |
| pictures/, screens/ | The drawings and the views |
| session.stet, memory.stet, links.stet | The game in progress, what's saved, and challenge links |

The page uses Stet's look, icons, dialog and shortcuts. It leaves out extra/data_table, since the five kinds of loop are a ranked list of pictures and bars, with nothing to sort or filter. It leaves out toasts, since a copied link has to stay in view in case the copy failed.
