# Reviews

## 2027-01-08, after Rename (6c8cba0)

I played the released site in Chromium, by mouse, touch and keyboard, at desktop, tablet and the four phone sizes. I found two bugs, and neither is in the puzzle's rules.

What else I tried, and found right:

- 500 random routes in the story, surprise and workshop valleys. The tally and the mark matched a model of my own at all 5,861 roads, and Undo brought each route back after Clear. In the one walk that I measured, Milo sat exactly on the mark.
- Renaming to emoji, markup, right-to-left text and broken characters, and then reloading and sending the link. Links that were cut short, mistyped or had a name outside the limits.
- Storage that was full or blocked, leaving the page and coming back, and the widest tag on every spot of every map.
- Double taps on Save, on Cancel, and on a bin that lies under the question's Remove button.

I didn't try another browser, a real phone or a screen reader.

### Bugs

**1. A double tap that closes a box can trace a road, and so lose a cleared route.**

- Input: at 1280x800 by mouse, or 1024x768 by touch, open valley 4. Trace Salt pans, Baker, Well, and press Clear. Open How to play, and double-tap the Diver, which shows to the left of the box.
- Right answer: the box closes with no road traced, and Undo brings back the three roads. README.md says, "If the first half of a double tap closes a box or scrolls the page, the second half doesn't trace a road."
- What it did: the box closed, and a road to the Diver was traced. Undo took that road off and was then disabled, so the cleared route was gone for good.
- A double tap outside Our valleys traces a road too, and so does one on its Close button. At 375x667, open valley 6 and trace Salt mine. Scroll just far enough to tap Our valleys, with the shelf empty, and double-tap Close. The route gains a road to the Harbor.

**2. An unsaved valley's carrots show as saved once another tab shelves it, and a reload loses them.**

- Input: with twelve valleys on the shelf, open a link to "Gift", which is valley 1 with a hill of 8 between Well and Baker. It says that it isn't saved. Win its three carrots by Salt pans, Well, Baker. Remove another valley to make room, and open the link again in a new tab. Go back to the first tab, look at Our valleys, and reload.
- Right answer: both tabs show Gift on the shelf with no route or carrots, since README.md says, "Whatever is put on the shelf starts with neither." At the least, carrots that show on the shelf with no warning last through a reload.
- What it did: the first tab dropped "It isn't saved", kept the route, and listed Gift on the shelf with three carrots. After the reload, Gift had none.
- A removed route comes back in the same way. Keep Gift, and trace those three roads in one tab. In a second, remove it and open its link again. The first tab still has the three roads, and one Undo there saves two of them in the new valley, though a removal is meant to be final.

### For the owner to decide

I saw each of these. README.md allows them, but they could hurt a player.

- **Should making room save the valley that's being played?** With a full shelf, win a linked valley's carrots and remove another valley. The linked one stays unsaved, with no button to keep it. Opening its link again in that tab shelves it, and wipes its route and carrots without asking.
- **Should an old tab be able to replace a newer surprise valley?** Open the surprise valley in two tabs. In the second, shuffle and win carrots. Trace one road in the first, and reload the second. The shuffled valley and its carrots can't be reached again.
- **Should "All delivered!" wait while Rename is open?** Set off, open Rename while Milo walks, and type a name of two words. When he arrives, the box takes the keyboard, and the name's space presses Next valley. The open valley changes behind the shelf, and the name stops at its first word.
- **Is a Hint that freezes the page for seconds all right?** In the valley below, trace Well, Stable four times over, and press Hint. The page froze for about 4 s, and for 15 s with the processor slowed fourfold to stand in for a phone. At full speed, opening the valley froze it for 1.7 s, and Milo's verdict took 1.1 to 1.4 s. It took a search to find a valley this slow. Put this after the page's address:

      #gt8wVbFEU2xvd4MTMGhoO-4HqgLf2V_gwAoEgsSEj7UAAMDatYLEhI-1BgDA-6yCxISPtQEBwNJigsSEj7UADMA5HILEhI-1AQfAvIqCxISPtQAAwO9pgsSEj7UADMCWOoLEhI-1AQHAM1uCxISPtQAAwCxBgsSEj7UBAW7AL9_AxVbAxVbBplAFwMVWwMVWwC_fwMVWwaZQBsFEjgHAxVbBRI4CwUSOAcDFVg.1943431799

- **Should a name that can't be seen be refused?** Rename takes a lone zero-width space (U+200B) or Hangul filler (U+3164), which leaves the valley with no name that shows.
