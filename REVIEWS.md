# Reviews

## 2027-01-08, of 8130849

### What was tried

All of it was on the built page, in Chromium.

- 700 generated designs of 2 to 24 points, opened by link, with Round figures on and off. The three copied formats, the count, the tolerance, the exact corners, the measures and the jolts all agreed with a separate model, and Chromium played each CSS export within its tolerance.
- About 650 imports of `linear(…)` and `cubic-bezier(…)`, with those that were accepted compared with Chromium's own playing of the text. That found bug 1. Also springs with extreme figures, text that only looks like an easing, and every preset's round export at 24 tolerances, which was always accepted both ways.
- Odd entries in the fields, an unfinished entry before a click or a tap, keys behind a dialog and during a drag, 130 steps of Undo, two tabs, links, full storage, and a killed browser. No work was lost without a warning.

### Bugs, worst first

**1. A list of stops that waits and then jumps is imported as a ramp.**

- Input: import `linear(0 50% 50%, 1 50% 100%)`, with Smooth it on or off.
- Right answer: a refusal, "That easing jumps at 50%", which is what the same motion gets as `linear(0 0% 50%, 1 50% 100%)`. Chromium plays it at 0 until halfway, and then at 1. README.md says that an imported curve is within 1% of the easing at every moment, or is refused.
- What it did: accepted it, as a curve that climbs steadily from 0 to 100% over the first half. So at 49% of the time it's 98% out. The page says "Widest gap from the original: 0%" with Smooth it off, and 1% with it on.
- The same happens with `linear(0 30%, 0 30%, 0.5 30%, 1)`, and with the out-of-order `linear(0 40%, 0 20%, 0.5 30%, 1)`.

**2. A script's property named `ease` is imported as the easing `ease`.**

- Input: import Framer Motion's `transition={{ duration: 0.3, ease: [0.34, 1.56, 0.64, 1] }}`, or GSAP's `gsap.to(".box", { x: 100, duration: 1, ease: "bounce.out" })`.
- Right answer: a refusal. There `ease` is only the name of a setting, and its value isn't in a form that the page reads. README.md says that text with no easing is refused.
- What it did: replaced her curve with CSS's `ease`, which neither overshoots nor bounces, and said "Widest gap from the original: 0%". Nothing says that it isn't the motion that she pasted.
- The other way round, `{ ease: "cubic-bezier(0.34, 1.56, 0.64, 1)" }` is refused with "That text has several easings". It has one, and README.md says that an easing in quotes counts.

**3. A Duration with a unit is taken, but the page says that it isn't valid.**

- Input: on a fresh page, type `300ms` in Duration, and press Enter or Tab, or click elsewhere. `0.3s` does the same.
- Right answer: Duration becomes 300, with no complaint. README.md gives both of those as ways to type it.
- What it did: Duration became 300, and a notice said "Duration: This isn't valid." The notice was still there after 15 seconds and a change of preset. On a 390 px phone it can lie over the code's Copy button, and take the tap. `stet eval` shows the notice too, though report.tests passes.

**4. A link that's opened straight after a crash is dropped without a word.** This one is rare, and her own work survives.

- Input: copy a link to Spring. In a new browser profile, set Point 2's time to 30, and kill the browser 1.5 seconds later. Start it again on that link.
- Right answer: "Open the curve in this link?", as README.md says, and as happens if the browser is killed 8 seconds after the edit.
- What it did: showed Spring for under a tenth of a second without asking, and then her own curve. The link was gone from the address, with no message.

### For the owner to decide

Each of these follows README.md or a ticket, but could hurt her.

- **Smooth can clear a jolt's flag and leave the jolt.** Import `ease-out` at 800 ms, and press Smooth on the start's jolt. The page says "0 jolts", but the curve has moved by only 0.1%, and the export still goes from rest straight to 188 %/s (`0 0%, 0.391 26%`). The finish of `ease-in` is the same. This is the limit that a quick change beside a join isn't flagged, but here the page's own button leads her into it.
- **Round figures isn't always round,** though its ticket has no exception. One drag of Panel's peak gave `1.112 43.5%`, and `spring(1, 100, 10)` keeps `1.163 28.5%` and `0.973 57.1%`. At a tolerance of 0.1%, 30 of Panel's 42 stops aren't round. The Export card does say so.
- **Some keyframes still become a straight line.** That's so with `@-webkit-keyframes`, and in minified CSS where a `url(//…)` comes before `@keyframes`, since `//` hides the rest of the line. A `//` in base64 data hid a second easing in the same way, so the text was accepted.
- **`Ease Out` and `Ease In Out`,** as design tools write them, both import as plain `ease`, with no warning.
- **The first time in the text may not be the easing's.** `transition: opacity 200ms, transform 600ms ease-in` sets Duration to 200, and a `transition-delay: 50ms` that comes first sets it to 50.
