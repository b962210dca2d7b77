# Reviews

The four bugs below are fixed, and the owner has answered every question. README.md has the rules that hold now.

## 2027-01-08, after Rename (6c8cba0)

I played the released site in Chromium, by mouse, touch and keyboard, at desktop, tablet and the four phone sizes. I found two bugs, and neither is in the puzzle's rules.

What else I tried, and found right:

- 500 random routes in the story, surprise and workshop valleys. The tally and the mark matched a model of my own at all 5,861 roads, and Undo brought each route back after Clear. In the one walk that I measured, Milo sat exactly on the mark.
- Renaming to emoji, markup, right-to-left text and broken characters, and then reloading and sending the link. Links that were cut short, mistyped or had a name outside the limits.
- Storage that was full or blocked, leaving the page and coming back, and the widest tag on every spot of every map.
- Double taps on Save, on Cancel, and on a bin that lies under the question's Remove button.

I didn't try another browser, a real phone or a screen reader.

### Bugs

**1. A double tap that closes a box can trace a road, and so lose a cleared route.**

- Input: at 1280x800 by mouse, or 1024x768 by touch, open valley 4. Trace Salt pans, Baker, Well, and press Clear. Open How to play, and double-tap the Diver, which shows to the left of the box.
- Right answer: the box closes with no road traced, and Undo brings back the three roads. README.md says, "If the first half of a double tap closes a box or scrolls the page, the second half doesn't trace a road."
- What it did: the box closed, and a road to the Diver was traced. Undo took that road off and was then disabled, so the cleared route was gone for good.
- A double tap outside Our valleys traces a road too, and so does one on its Close button. At 375x667, open valley 6 and trace Salt mine. Scroll just far enough to tap Our valleys, with the shelf empty, and double-tap Close. The route gains a road to the Harbor.

**2. An unsaved valley's carrots show as saved once another tab shelves it, and a reload loses them.**

- Input: with twelve valleys on the shelf, open a link to "Gift", which is valley 1 with a hill of 8 between Well and Baker. It says that it isn't saved. Win its three carrots by Salt pans, Well, Baker. Remove another valley to make room, and open the link again in a new tab. Go back to the first tab, look at Our valleys, and reload.
- Right answer: both tabs show Gift on the shelf with no route or carrots, since README.md says, "Whatever is put on the shelf starts with neither." At the least, carrots that show on the shelf with no warning last through a reload.
- What it did: the first tab dropped "It isn't saved", kept the route, and listed Gift on the shelf with three carrots. After the reload, Gift had none.
- A removed route comes back in the same way. Keep Gift, and trace those three roads in one tab. In a second, remove it and open its link again. The first tab still has the three roads, and one Undo there saves two of them in the new valley, though a removal is meant to be final.

### For the owner to decide

I saw each of these. README.md allows them, but they could hurt a player.

- **Should making room save the valley that's being played?** With a full shelf, win a linked valley's carrots and remove another valley. The linked one stays unsaved, with no button to keep it. Opening its link again in that tab shelves it, and wipes its route and carrots without asking.
- **Should an old tab be able to replace a newer surprise valley?** Open the surprise valley in two tabs. In the second, shuffle and win carrots. Trace one road in the first, and reload the second. The shuffled valley and its carrots can't be reached again.
- **Should "All delivered!" wait while Rename is open?** Set off, open Rename while Milo walks, and type a name of two words. When he arrives, the box takes the keyboard, and the name's space presses Next valley. The open valley changes behind the shelf, and the name stops at its first word.
- **Is a Hint that freezes the page for seconds all right?** In the valley below, trace Well, Stable four times over, and press Hint. The page froze for about 4 s, and for 15 s with the processor slowed fourfold to stand in for a phone. At full speed, opening the valley froze it for 1.7 s, and Milo's verdict took 1.1 to 1.4 s. It took a search to find a valley this slow. Put this after the page's address:

      #gt8wVbFEU2xvd4MTMGhoO-4HqgLf2V_gwAoEgsSEj7UAAMDatYLEhI-1BgDA-6yCxISPtQEBwNJigsSEj7UADMA5HILEhI-1AQfAvIqCxISPtQAAwO9pgsSEj7UADMCWOoLEhI-1AQHAM1uCxISPtQAAwCxBgsSEj7UBAW7AL9_AxVbAxVbBplAFwMVWwMVWwC_fwMVWwaZQBsFEjgHAxVbBRI4CwUSOAcDFVg.1943431799

- **Should a name that can't be seen be refused?** Rename takes a lone zero-width space (U+200B) or Hangul filler (U+3164), which leaves the valley with no name that shows.

## 2027-01-08, a second look (3b7fd9d)

I played the released site in Chromium, and looked where the review above didn't. I found two more bugs, and neither is in the puzzle's rules. No code has changed since that review, so its two are still open.

What else I tried, and found right:

- 1,500 random steps in the workshop, on all nine maps and a surprise one. The controls always matched the draft, and Undo took the changes back in order. Twelve quick changes to the slow valley above didn't hold up Milo's verdict.
- The workshop with storage full, with a worker that's missing or won't load, and with a name typed mid-word or by a Japanese input method.
- Hints followed to a full delivery in 300 surprise valleys, most of them after a random start. No shuffle took over 0.1 s.
- About 12,000 random roads, on the wide map and the tall one. No ribbon number or mark covered a word or figure.
- Routes, carrots and surprise valleys saved by builds of 91aaa88, d7b5163 and b3bf6a5. They all opened, and an old build's tab that went on playing did no harm to a newly kept valley.
- A link opened during a walk, over "All delivered!" and from the workshop, and then Back and Forward.
- Double taps on Next valley over Undo, on the Place menu, and on Throw it away under its own question. Turning the phone during a walk, dark mode, and eight more window sizes, from 320x568 up.

The touches were Chromium's emulated ones. I didn't try another browser, a real phone or a screen reader.

### Bugs

**1. A question that's left open in one tab destroys work that was made later in another.**

- Input: in valley 1, press Make your own and Throw it away, and leave the question open. In a second tab, press Back to the workshop and Keep it. There, open valley 6, press Make your own, change a road, and name the draft "For Gran". Go back to the first tab, and press Throw away.
- Right answer: "For Gran" is still there. The question was about a draft that has since been kept, so it should close or do nothing. README.md says that a draft is thrown away only after asking, and nobody was asked about this one.
- What it did: the first tab went on asking "Throw away this draft?" over valley 1, with no draft in sight. Throw away deleted "For Gran" for good, and the second tab dropped out of the workshop.
- The shelf's question does the same. Keep a copy of valley 1 as "My valley", press its bin, and leave the question open. In a second tab, remove it, and keep a new copy of valley 1 as "My valley". Win its three carrots, and rename it "Best one". The first tab still asks "Remove “My valley”?", and Remove deletes "Best one" with its route and carrots.

**2. Two fingers on neighboring places fill the route with 24 roads.**

- Input: at 390x800 by touch, open valley 4, and trace Salt pans, Baker. Put one finger on the Baker and one on the Well, and spread them by 15 pixels each, as if to zoom in.
- Right answer: at most one new road, to the Well. README.md says that a route is traced by tapping places or dragging through them, and neither finger left the place that it came down on.
- What it did: in half a second the line went back and forth between the Well and the Baker 22 times, and Milo said, "24 roads is all I'll walk in a day. Undo a few!" That route was saved. Getting the first two roads back takes 22 presses of Undo, or Clear and tracing them again.
- Two resting fingers that tremble by one pixel do it too, as when a child and a parent both point. I saw that on the Stable and the Diver at 390x800, 667x375 and 1024x768. Just after Clear, it also loses the cleared route for good. The same pinch on the grass zooms the page and traces nothing.

### For the owner to decide

I saw both of these. README.md allows them, but they could hurt a player.

- **Should a tab show the saved route of a valley that it has never opened?** Open two tabs. In the second, trace Salt pans, Baker, Well in valley 4. Then open valley 4 in the first, for the first time. It shows no route, and one road traced there replaces the saved three without warning.
- **Should a link forgive a full stop or a space after it?** A whole link with `.` or `%20` on its end, as it might be copied from a sentence, is refused. Milo says to ask for it again, though nothing in it is missing.
