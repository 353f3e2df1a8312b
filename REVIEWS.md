# Reviews

## 2027-01-08, of 8130849

### What was tried

All of it was on the built page, in Chromium.

- 700 generated designs of 2 to 24 points, opened by link, with Round figures on and off. The three copied formats, the count, the tolerance, the exact corners, the measures and the jolts all agreed with a separate model, and Chromium played each CSS export within its tolerance.
- About 650 imports of `linear(…)` and `cubic-bezier(…)`, with those that were accepted compared with Chromium's own playing of the text. That found bug 1. Also springs with extreme figures, text that only looks like an easing, and every preset's round export at 24 tolerances, which was always accepted both ways.
- Odd entries in the fields, an unfinished entry before a click or a tap, keys behind a dialog and during a drag, 130 steps of Undo, two tabs, links, full storage, and a killed browser. No work was lost without a warning.

### Bugs, worst first

**1. A list of stops that waits and then jumps is imported as a ramp.**

- Input: import `linear(0 50% 50%, 1 50% 100%)`, with Smooth it on or off.
- Right answer: a refusal, "That easing jumps at 50%", which is what the same motion gets as `linear(0 0% 50%, 1 50% 100%)`. Chromium plays it at 0 until halfway, and then at 1. README.md says that an imported curve is within 1% of the easing at every moment, or is refused.
- What it did: accepted it, as a curve that climbs steadily from 0 to 100% over the first half. So at 49% of the time it's 98% out. The page says "Widest gap from the original: 0%" with Smooth it off, and 1% with it on.
- The same happens with `linear(0 30%, 0 30%, 0.5 30%, 1)`, and with the out-of-order `linear(0 40%, 0 20%, 0.5 30%, 1)`.

**2. A script's property named `ease` is imported as the easing `ease`.**

- Input: import Framer Motion's `transition={{ duration: 0.3, ease: [0.34, 1.56, 0.64, 1] }}`, or GSAP's `gsap.to(".box", { x: 100, duration: 1, ease: "bounce.out" })`.
- Right answer: a refusal. There `ease` is only the name of a setting, and its value isn't in a form that the page reads. README.md says that text with no easing is refused.
- What it did: replaced her curve with CSS's `ease`, which neither overshoots nor bounces, and said "Widest gap from the original: 0%". Nothing says that it isn't the motion that she pasted.
- The other way round, `{ ease: "cubic-bezier(0.34, 1.56, 0.64, 1)" }` is refused with "That text has several easings". It has one, and README.md says that an easing in quotes counts.

**3. A Duration with a unit is taken, but the page says that it isn't valid.**

- Input: on a fresh page, type `300ms` in Duration, and press Enter or Tab, or click elsewhere. `0.3s` does the same.
- Right answer: Duration becomes 300, with no complaint. README.md gives both of those as ways to type it.
- What it did: Duration became 300, and a notice said "Duration: This isn't valid." The notice was still there after 15 seconds and a change of preset. On a 390 px phone it can lie over the code's Copy button, and take the tap. `stet eval` shows the notice too, though report.tests passes.

**4. A link that's opened straight after a crash is dropped without a word.** This one is rare, and her own work survives.

- Input: copy a link to Spring. In a new browser profile, set Point 2's time to 30, and kill the browser 1.5 seconds later. Start it again on that link.
- Right answer: "Open the curve in this link?", as README.md says, and as happens if the browser is killed 8 seconds after the edit.
- What it did: showed Spring for under a tenth of a second without asking, and then her own curve. The link was gone from the address, with no message.

### For the owner to decide

Each of these follows README.md or a ticket, but could hurt her.

- **Smooth can clear a jolt's flag and leave the jolt.** Import `ease-out` at 800 ms, and press Smooth on the start's jolt. The page says "0 jolts", but the curve has moved by only 0.1%, and the export still goes from rest straight to 188 %/s (`0 0%, 0.391 26%`). The finish of `ease-in` is the same. This is the limit that a quick change beside a join isn't flagged, but here the page's own button leads her into it.
- **Round figures isn't always round,** though its ticket has no exception. One drag of Panel's peak gave `1.112 43.5%`, and `spring(1, 100, 10)` keeps `1.163 28.5%` and `0.973 57.1%`. At a tolerance of 0.1%, 30 of Panel's 42 stops aren't round. The Export card does say so.
- **Some keyframes still become a straight line.** That's so with `@-webkit-keyframes`, and in minified CSS where a `url(//…)` comes before `@keyframes`, since `//` hides the rest of the line. A `//` in base64 data hid a second easing in the same way, so the text was accepted.
- **`Ease Out` and `Ease In Out`,** as design tools write them, both import as plain `ease`, with no warning.
- **The first time in the text may not be the easing's.** `transition: opacity 200ms, transform 600ms ease-in` sets Duration to 200, and a `transition-delay: 50ms` that comes first sets it to 50.

## 2027-01-08, second review, of 341f3a6

The code is as it was for the review above, so its four bugs are still open. This one looked at editing, the keyboard, the preview and the ways out of the page.

### What was tried

All of it was on the built page, in Chromium. Phones, languages and high contrast were emulated.

- About 3,300 tries at adding a point, on generated curves, measured with a separate model. None moved the curve by more than 0.5% or changed a jolt, and the slowest took 0.2 seconds.
- 29 random sessions of 45 drags, keys, entries and imports. Time never ran backward, and undoing all, redoing all and reloading each gave the right page. In drags at six window sizes, the graph held still.
- Save against Copy in every format, copying up to 498 stops by selecting them, and Chromium's playing of 40 Keyframes exports. All were right, and so was the playback clock, in slow motion too.
- Figures typed in six languages, a tab that was frozen or left and come back to, blocked storage, damaged links, and a link that arrives while a question is open. No work was lost without a warning.
- About 110 well-known and generated easings, and a 1 MB style sheet, which took a second. Also shortcuts with the focus on many controls, and double clicks on buttons, which with the shortcuts found the two bugs.

### Bugs, worst first

**1. After she adds a point by keyboard, Enter and the arrow keys change a different point.**

- Input: on a fresh page, Tab to Point 3, the corner at time 68, or click it. Press `A`, which adds a point at time 20 and shows it as selected. Press Shift+Up.
- Right answer: the new point rises from 74.3 to 79.3. README.md says that a new point is selected, and that the arrow keys move a point and Enter goes to its figures. Moving the corner that she was on could be defended too.
- What it did: raised the peak at time 40 from 118 to 123, so the overshoot went from 18% to 23%. That's neither the new point nor the one that she was on.
- Enter goes to the same wrong point: `A`, Enter, `25`, Enter moves the peak from time 40 to 25. Delete straight after `A` does take the new point, so the keys disagree about which one is meant.
- `I` also leaves the keys off the new point. From Point 2 with the playhead at 85%, `I` selects the new Point 4, and Up then moves Point 2. Undo reverses each of these.

**2. A double click on "Keep mine" or "Replace it" adds a point to her curve.** This one is small.

- Input: in a window of 1920 by 1080, set Point 2's time to 30, click Ease, and double-click "Keep mine".
- Right answer: her four points stay as they are. README.md says that declining changes nothing.
- What it did: added a fifth point, at time 82.4, with no message, and saved it. The shape stays, but the point is still there after a reload. "Replace it" likewise gives Ease with three points.
- It depends on the window. It also happened at 1920 by 950, and with a double tap on a phone of 390 by 664, but not at six other sizes.

### For the owner to decide

No rule forbids these, but each could hurt her.

- **Putting a point back doesn't put the curve back.** On Panel, mistype Point 2's time as 4, and correct it to 40. Its handles stay squeezed, so the curve is 19.7% away from what it was, and the top speed is 409 %/s and not 684. Adding a point and then removing it moves Panel by 16.2%, and Wind-up by 20.6%. Only Undo restores the shape.
- **Smooth it can add an overshoot.** `linear(0, 1 80%, 1)` never passes its target, but its import does, and exports `1.009 85.5%`. That's within the 1%, and the Measures card shows it, but a 1000 px panel would go 9 px too far.
- **The Slide box leaves its frame on a large overshoot.** It's cut off from about 140%, and gone at 160% or at -45%, though points may go from -100% to 200%. At the first peak of `spring(1, 100, 3)`, neither it nor the original's box can be seen.
- **With high contrast on, the preview is empty.** Under forced colors, light or dark, none of the four samples' boxes can be seen, and nor can the playheads or the chosen preset's name.
- **Some shipped easings, and some of the page's own exports, can't be imported.** README.md allows this for steep ones, but gives only extreme examples. `cubic-bezier(0.9, 0.1, 1, 0.2)` and `cubic-bezier(0, 1, 0.5, 1)` are refused. Of 50 presets that were given three random drags, 12 had a CSS export that was refused with Smooth it off, and one of those with it on too.
- **Separate moves of the tolerance slider are one step to undo.** After a drag from 1% to 3.1%, and a click at 2.6% three seconds later, Undo goes straight to 1%.
