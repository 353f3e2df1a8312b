# Easing Curve Workshop

This page helps an interface designer make something overshoot, settle and stop without a jolt. You shape a curve of progress against time, and watch sample boxes follow it. Then you copy it out as a short list of straight-line stops that a browser can play. It's written in Stet, and has no server.

## An example: smoothing a panel's jolt

1. Start the page from the project's folder. This needs Node 22.15 or later.

       stet run

2. Open http://127.0.0.1:8080. On your first visit it shows the **Panel** curve, which shoots past its target, dips back and comes to rest in 800 ms.
3. Look at the Measures card, which says "Point 3 jumps by 213 %/s". That sudden change of speed is a **jolt**, and it's marked in red on both graphs.
4. Press **Smooth** beside it. The card now says "No jolts, from start to finish." The overshoot is 18% at 320 ms, and the motion settles in 693 ms.
5. Press **Copy** above the code in the Export card. You get these 14 stops, which stay within 1% of the curve.

```css
:root {
  --duration: 800ms;
  --easing: linear(
    0 0%,
    0.038 4.2%,
    0.154 8.3%,
    0.394 13.4%,
    0.795 21.1%,
    0.991 26.3%,
    1.116 31.7%,
    1.176 37.8%,
    1.18 40%,
    1.135 48.1%,
    0.955 65%,
    0.938 73.7%,
    1 98%,
    1 100%
  );
}
```

Paste that into your style sheet, and give both variables to a transition:

```css
.panel { transition: translate var(--duration) var(--easing) }
```

## Making your own curve

1. Pick a preset to start from, or **Import** an easing that you already have.
2. Drag its round points and diamond handles, move them with the arrow keys, or type exact figures under the graph. A double click adds a point, `I` adds one at the playhead, and `?` lists the keys.
3. Watch the samples slide, open, fade and grow beside the graph of their speed. You can scrub them, slow them down, or have them play the exported stops.
4. Read off the overshoot, the settling time and the top speed, and smooth any jolts.
5. Choose a tolerance, and copy or save the stops as CSS `linear()`, as keyframes or as JSON. **Round figures** makes them easier to read and to type.

Your design is kept in the browser, and **Copy link** puts all of it in a link.

## What's proved, and what's only tested

Each of [the rules](#the-rules) is checked in one or more of three ways, and says which.

- A rule that's **proved** holds for every input. The main ones are that time never runs backward, that the stops run from exactly zero to exactly one, and that a join is flagged just when its speeds differ by more than your limit.
- For a rule that's **checked on every call**, the page measures its own answer, and it's proved never to use one that fails. That's how the stops keep your tolerance, a new point keeps the curve's shape, and an import stays within 1%. It's only tested that the measuring finishes, and that it agrees with a slow model of the curve.
- A rule that's **only tested** was tried on examples, and on generated curves of 2 to 24 points that reach every limit. That goes for the measures, the reading of pasted text, the keyboard, undo, saving and links. The slow model shares no code with the page's geometry (samples.tests).

The proofs are about the page's calculations. For every rule, it's only tested that your drags and settings reach those calculations, and that their answers are shown, played and written as code correctly. Stet's pages are experimental, and this one has only been tried in Chromium.

## Known limits

- A link that you open straight after a crash of the browser can be dropped without a word. Your own design survives.
- A double click on "Keep mine" or "Replace it" can add a point to the curve behind the question.
- With high contrast on, you can't see the samples' boxes, the playheads or the chosen preset's name.
- The Slide box is cut off from about 140% progress, and has left its frame at 160% or at -45%.
- Putting a point back doesn't put the curve back. Only Undo restores handles that were shortened by a move or by a new point.
- Separate moves of the tolerance slider are one step to undo, unless another change comes between them.
- An import can be refused even where a curve exists, as for stops that wobble by nearly 1%. So are easings that stay upright for long, from `cubic-bezier(1, 0, 0, 1)` and `cubic-bezier(0, 1, 0, 1)` to ordinary ones such as `cubic-bezier(0.9, 0.1, 1, 0.2)` and `cubic-bezier(0, 1, 0.5, 1)`. The page's own export of an edited curve can be refused too, mostly with Smooth it off.
- Smooth it can add an overshoot of up to 1%. `linear(0, 1 80%, 1)` gets one of 0.9%.
- Keyframes still import as a straight line if they're written as `@-webkit-keyframes`, or if a `url(//…)` hides the rest of their line as a comment. A `//` can hide a second easing in the same way.
- The first time in the text may not be the easing's. `transition: opacity 200ms, transform 600ms ease-in` sets Duration to 200.

## The rules

### The curve

A curve has at most 24 points, which are at least 1% apart in time and between -100% and 200% in progress. A handle can be 100 times as steep as a steady motion, but not vertical. A figure that's out of range becomes the nearest that's allowed.

**Time never runs backward, however a handle is dragged.**

- It's proved that on every curve that the page can hold, imported or not, the points are in order and time never goes back between them, even where two handles cross (curve.stet, forward.stet). The drawn line has exactly those times (paths.stet). In the played motion, rounding can't set the time back by more than two trillionths of the animation (played.stet).
- The progress that's drawn and played at each time is only tested, and so is the playback clock.

**Editing one point leaves the others alone.**

- It's proved that moving, smoothing or removing a point, or setting a handle, moves no other point and changes no other join's speeds. Setting one handle of a corner leaves its other handle alone (curve.stet).

**Adding a point never moves the curve by more than 0.5%** at any moment. Where one point can't keep the shape, a second comes with it, and a message says so. Yours is at the time that you chose and is selected, one Undo removes both, and neither makes or changes a jolt. If that isn't enough, or would pass 24 points, nothing changes, and the page says "A point there would change the curve's shape." It doesn't try every mix of handles, so on a nearly upright curve it may bring a second point, or refuse, where some other mix would have done.

- The new curve is checked against the old one on every call (split.stet).
- It's proved that your point is at your time, that the one or two new points are kept smooth, that no old point moves or changes its speeds, and that no other segment changes (split.stet).
- The messages, the selection and Undo are only tested, and so is whether points get accepted. Every preset and `cubic-bezier(0.87, 0, 0.13, 1)` take one at every whole percent that isn't too close to another.

### Jolts and measures

Every point is a join. That includes the start and the finish, which have rest on their other side, so an abrupt start or stop is a jolt. Speed is in percent of the way per second, so a shorter Duration makes a jolt harder. Duration is in milliseconds, and can also be typed as `300ms` or `0.3s`. Only an entry that can't be read gets a notice.

**A join is flagged whenever the speeds on its two sides differ by more than your limit,** and at no other time. The limit is a whole number. Only the speeds exactly at the curve's joins are compared, so a quick change just beside a join isn't flagged, and nor are the exported stops' own changes of speed.

- It's proved that just those joins are flagged, and that a point that's kept smooth never is. Each has its point's time, its two speeds to the nearest whole number, and their difference rounded up (joins.stet). The speeds that are compared are the ones that the played motion reports there, to within rounding (join_speeds.stet).
- It's only tested that the motion really moves at the speeds that it reports.

**Smooth gives a join the same speed on both sides, and makes no other jolt.** At the start or the finish, it also lengthens a handle that covers less than a fifth of its segment's time, to a fifth, so that the motion really eases there. At an inner point it lengthens neither handle, so with very short ones the flag clears and the motion barely changes.

- It's proved that no point moves, that no other point's handles change, and that the join's two speeds are equal. An end's handle then covers at least a fifth, rounded up to a thousandth of the animation. Longer handles, and those of inner points, cover just the time that they did (curve.stet).
- It's only tested that the motion is nearly at rest beside a smoothed end, and that one Undo reverses it all.

**The Measures card describes the curve, and the Export card describes the stops** as a browser would play them. Both give an overshoot and a settling time, with the same band, duration and rounding. A motion has settled once it stays within a band around 100%, which starts at ±2%.

- These are only tested. The curve's overshoot, settling time, top speed and speed graph are compared with the slow model, and the stops' measures with sums on their figures.

### The stops

The first four of these rules hold with Round figures on or off.

**The stops start at exactly zero progress and end at exactly one,** and their times only increase.

- This is proved (stops.stet).

**The stops follow the curve within your tolerance,** which is a difference in progress at the same moment, from 0.1% to 5%.

- Each line from one stop to the next is checked against the curve on every call (stops.stet).
- It's only tested that such lines are always found. If even a line that lasts a millionth of the animation strayed too far, the page would panic. On the sharpest curves, such a line uses under half of the finest tolerance.

**Every corner, and every point where the motion is still, is among the stops, exactly.** Those are the points whose two speeds differ at all, or are both zero. A peak between two points isn't a point, so it's only kept to within the tolerance.

- It's proved that each has a stop with exactly its time and progress, whatever your settings (stops.stet).

**The list of stops is short,** but may not be the shortest.

- It's proved that, apart from corners and still points, no one stop could be left out without breaking the tolerance, as the page measures it (stops.stet).
- It's only tested how near the list comes to the shortest that a slow search finds, with Round figures off. The tests allow any one curve a third more stops plus three, and a fixed set of 30 curves 8% more in all.

**With Round figures on, times are whole percents and progress has two decimal places at most,** as in `1.14 33%`. They may be other stops than with it off, and a few more. Each is at the hundredth that's nearest the curve, and only moves off it to keep the figures round, so the stops' overshoot and settling time can differ a little too. There are two exceptions, and the Export card counts the stops that each keeps from being round. A corner or a still point keeps its exact figures, such as Spring's `0.985 82%`. And where no round stops can keep your tolerance, some have more digits, which happens at fine tolerances and on very sharp bends.

- It's proved that the card's two counts add up to the number of stops that aren't round (stops.stet).
- It's only tested that the stops are round. Between one corner or still point and the next, they all are if any round list would keep the tolerance. Otherwise, no stop with more digits could be swapped for round ones. From 0.6% up, every preset's are round, apart from Spring's last turn.
- It's also only tested that the search for round stops always gives a list that keeps the four rules above, and that the card gives the right reason for a stop that isn't round. Over a fixed set of 30 curves, the switch adds at most 15% to the stops.
- Timed by hand in Chromium, it adds a few milliseconds to an edit of a preset, and up to a tenth of a second on the busiest curve.

**Round figures never changes your curve, its measures or its jolts, and the stops that you see are the ones that you copy.** The switch is off at first, is a step to undo, and is saved and shared with the design.

- It's proved that the switch changes nothing else in the design (design.stet).
- It's only tested that the measures and the jolts don't change, and that every format, the count, the dots, the Export card's figures and the preview use the same stops.

### Importing

**Import** opens a box for pasted text, and replaces your curve with the one easing in it. One Undo reverses the whole import. The text may be a whole declaration or this page's CSS export, in either letter case, but not its other exports.

| Easing | The curve that you get |
|-|-|
| `linear`, `ease`, `ease-in`, `ease-out`, `ease-in-out` or `cubic-bezier(…)` | It starts and finishes at the easing's true speeds, or the nearest allowed, and any inner point is smooth. Keywords give two points, as do figures of up to two decimals with x from 0.05 to 0.95 and y from -1 to 2. |
| `linear(…)`, of up to 500 stops, with **Smooth it** on | It has few points, and every inner one is smooth. There's a still point on each peak and dip where that can be done, but the start and the finish aren't brought to rest. |
| The same, with **Smooth it** off | It has straight segments, through exactly the inner stops if they can all be points. A stop becomes a point at the nearest thousandth. |
| `spring(mass, stiffness, damping)` | It has no jolt. Each turn more than 1% from the target is a still point, at the nearest allowed time and progress. |

The page doesn't read scripts, and only looks for an easing that's written as in the table.

- Comments don't count, and `//` begins one too. Nor do parts of longer names, such as `.ease`, `$ease` and `@ease`, but an easing in quotes does. Figures have to be plain numbers, with no `calc()` or `var()`.
- A keyword is a setting's name, and no easing, when a colon follows it directly (`ease:` or `"ease":`), or when `=` comes next. So `{ ease: "bounce.out" }` has no easing, and `{ ease: "ease-out" }` has one. So does `open?"ease-out":"ease-in"`, which with spaces has two.
- A list is read as a browser plays it, however many stops share a time. If its first two do, it waits at the second one's progress until then, as Chromium does.
- A spring sets Duration to the first whole millisecond from which it stays within 0.1% of its target, and is refused if that's out of range. Otherwise the text's first time in `ms` or `s` sets Duration, to the nearest allowed.
- The page refuses `steps(…)`, an invalid easing, text with none or several, and text that has `@keyframes` if its one easing is the keyword `linear`. It also refuses `ease` followed by the separate word `in` or `out`, as in `Ease Out` or `Ease In-Out`, and says to write `ease-in`, `ease-out` or `ease-in-out`.

**An imported curve is within 1% of the easing at every moment, or the import is refused.** So a list may start or end up to 1% off, or jump by up to 2%, if such a curve is found. A refusal gives its reason, keeps your text, and changes nothing.

- The curve is checked on every call against the easing as the page read it (importing.stet).
- It's proved that a refusal leaves the design as it was, and that no import changes your jolt limit, Settled within, tolerance or Round figures (importing.stet).
- It's only tested that the page reads your text correctly. If it misreads an easing, the curve, the dashed line and the gap all agree with each other, and are all wrong. Generated settings are read just as their values alone are, whatever they're named. Lists of two to four stops, in every mix of eleven timings, are read as a slow model of a browser plays them (browser_stops.tests).
- All that the table says is only tested, and so are Duration, the box and Undo. A spring's motion is compared with small steps of Newton's law.
- It's only tested that easings get accepted. Every preset's CSS export is, at every tolerance and with Smooth it on or off. So are generated springs of mass 1, stiffness 50 to 1000 and damping 10 to 50.
- Timed by hand in Chromium, most answers take a tenth of a second. The slowest that was found, for 500 noisy stops, took one second.

**The easing stays as the original, which never changes your curve's measures, jolts or exported code.** It's a dashed line on the Progress graph and a faint box in the Slide sample, and the page gives your curve's widest gap from it. It stretches with Duration, outlasts edits and presets, and is saved and shared with the design. Another import replaces it, and **Forget original** removes it, which Undo reverses.

- It's proved that forgetting it changes nothing else in the design (design.stet).
- The gap that's shown is only tested. So is the rule that the measures, the jolts and the code are the same with the original and without it.

### The keyboard and the pointer

These rules are only tested, the first two in focus.tests.

**The arrow keys and Enter never change a point other than the one that's shown as selected.** If you're on a point or a handle when you add a point, they then act on the new one. If you're on any other control, you stay there. Enter on a button, such as a jolt's Smooth, presses that button. The tests try generated sessions of keys and clicks, and add a point in each way from each of Panel's points and handles.

**A figure that you type straight after Enter has taken you to a field is the whole entry.** Enter on a point or a handle goes to that point's time, or to its speed at the start and the finish, and selects the figure there. So the keyboard reaches every point's figures. To edit the old figure, press an arrow key first. Going there changes nothing in your design, and is no step to undo. The tests try this from every point and handle of three generated curves, and straight after a nudge, a new point or an earlier visit to the field.

**A point or a handle follows the pointer,** and a touch on a phone takes the one that it's on. A drag finishes an entry in a field, and is abandoned by Escape or when the window loses the focus.

### Keeping your work

These rules are only tested too.

- The saved design outlasts a crash of the browser, though a real crash was only tried by hand.
- Tabs share one design, and a change in one clears the others' undo history. That history doesn't outlast a reload.
- A link or a preset asks before it replaces your work, and declining changes nothing. A preset keeps all of your settings, and doesn't ask if your curve is exactly one of the presets.
- A design from a link or from the browser's storage is refused if it breaks a rule. A refused link says so. After a refused saved design, the page opens on Panel and says that it has started afresh. Links are tested on both sides of the limits.

## Working on the code

    stet run --watch    # serves the page, and follows your edits
    stet test           # runs the tests, some of them in Chromium
    stet prove          # proves the claims
    stet release        # writes the site to site/dist

The code is all in site/src. Each file's tests are beside it, and driving.tests has what the page tests share.

| Job | Files |
|-|-|
| Rules | curve, duration, joins, stop, stops, design and importing |
| Proofs that aren't built | forward, played and join_speeds |
| Geometry | cubic, spot, motion, grip, drag, split and presets |
| Reading an easing | tokens, parsing, list_timing, import_refusal, easing and spring |
| Searching for its curve | fit, knot and polish |
| Searching for round stops | rounding |
| Text and layout | formats, figures, paths and scale |
| State | workshop, saving, history, dragging, selection and playback |
| Changing the design | points, settings and sharing |
| The keyboard | commands for its shortcuts, and focus for its place |
| Views | app, and the rest |

The page uses Stet's look, icons, tabs, dialog, toasts, tooltips, shortcuts, code_view and undo. It leaves out extra/data_table, since the stops are code to copy and the jolts are a few notices; extra/zoomable, since the graph fits itself to the curve and needs drags and double clicks for editing; and extra/panes, since the cards have to flow into one column on a phone.
