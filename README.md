# Easing Curve Workshop

Shape an animation's timing from joined curve segments, watch its speed, and export the short list of straight-line stops that reproduces it. It's a web page with no server, written in Stet. Stet's pages are experimental, and this one has only been tried in Chromium.

    stet run --watch    # serves the page, and needs Node 22.15 or later
    stet test           # runs the tests, some of them in Chromium
    stet prove          # proves the claims
    stet release        # writes the site to site/dist

## Using it

1. Pick a curve to start from, or import the easing that you already have. Drag its round points and diamond handles, move them with the arrow keys, or type exact figures under the graph, which Enter goes to. A double click adds a point, `I` adds one at the playhead, and `?` lists the keys.
2. Watch the samples slide, open, fade and grow beside the graph of their speed. You can scrub them, slow them down, or have them play the exported stops.
3. Read off the overshoot, the settling time and the top speed. Each jolt is marked in red, and has a button that smooths it.
4. Choose a tolerance, and copy or download the stops as CSS `linear()`, as keyframes or as JSON. **Round figures** makes them easier to read and to type.

Your design is kept in the browser, and **Copy link** puts all of it in a link.

## Round figures

With this switch on, the stops' times are whole percents and their progress has two decimal places at most, as in `1.14 33%`. They may be other stops than before, and a few more. Every format, the count, the dots, the Export card's figures and the preview all use those same stops. The switch is off at first, is saved and shared with the design, and is a step to undo. Presets and imports leave it as it is.

Two of the rules below come before it, and the Export card says how many stops each has kept from being round.

- A corner or a still point keeps its exact figures, such as Spring's `0.985 82%`.
- Where no round stops can stay within your tolerance, some have more digits. That happens at fine tolerances, and on very sharp bends.

## Importing

**Import** opens a box for pasted text, and replaces your curve with the one easing in it. The text may be a whole declaration or this page's CSS export, in either letter case. Comments, and parts of longer names, don't count. One Undo reverses the whole import.

The page doesn't read scripts, and only looks in them for an easing that's written as in the table below. Two rules keep it from taking the word "ease" for one.

- A keyword is a setting's name, and no easing, when a colon follows it directly (`ease:` or `"ease":`), or when `=` comes next. So `{ ease: "bounce.out" }` has no easing, and `{ ease: "ease-out" }` has one. So does `open?"ease-out":"ease-in"`, which with spaces has two.
- `ease` followed by the separate word `in` or `out`, as in `Ease Out` or `Ease In-Out`, is refused. The reason says to write `ease-in`, `ease-out` or `ease-in-out`.

| Easing | The curve that you get |
|-|-|
| `linear`, `ease`, `ease-in`, `ease-out`, `ease-in-out` or `cubic-bezier(…)` | It starts and finishes at the easing's true speeds, or the nearest allowed, and any inner point is smooth. Keywords give two points, as do figures of up to two decimals with x from 0.05 to 0.95 and y from -1 to 2. |
| `linear(…)`, of up to 500 stops | With **Smooth it** on, it has few points, and every inner one is smooth. With it off, it has straight segments, through exactly the inner stops if they can all be points. |
| `spring(mass, stiffness, damping)` | It has no jolt. Each turn more than 1% from the target is a still point, at the nearest allowed time and progress. |

A spring sets Duration to the first whole millisecond from which it stays within 0.1% of its target, and is refused if that's out of range. Otherwise the text's first time in `ms` or `s` sets Duration, to the nearest allowed. Your other settings stay.

The curve keeps all the usual limits, and is within 1% of the easing at every moment. If the page finds no such curve, it refuses. It also refuses `steps(…)`, an invalid easing, text with none or several, and text that has `@keyframes` if its one easing is the keyword `linear`. A refusal gives its reason, keeps your text, and changes nothing.

The easing itself then stays as the **original**: a dashed line on the Progress graph, and a faint box in the Slide sample, with your curve's widest gap from it. It stretches with Duration, outlasts edits and presets, and is saved and shared with the design. Another import replaces it, and **Forget original** removes it, which Undo reverses. It never changes your curve's measures, jolts or exported code.

## The rules

Each rule says how it's checked.

- **Proved** means that it holds for every input.
- **Checked on every call** means that the page measures its own answer, and it's proved never to use one that fails. The measuring itself is only tested: that it finishes, and that it agrees with a slow model of the curve.
- **Only tested** means that it was tried on examples, and on generated curves of 2 to 24 points that reach every limit. The slow model shares no code with the page's geometry (samples.tests).

The proofs are about the page's calculations. For every rule, it's only tested that your drags and settings reach those calculations, and that their answers are shown, played and written as code correctly. REVIEWS.md lists the bugs that reviews found. Two are still open: a link that's opened straight after a crash can be dropped, and a double click on a question's button can add a point.

**Time never runs backward, however a handle is dragged.**

- Proved: on every curve that the page can hold, the points are in order and time never goes back between them, even where two handles cross (curve.stet, forward.stet). The drawn line has exactly those times (paths.stet). In the played motion, rounding can't set the time back by more than two trillionths of the animation (played.stet).
- Only tested: the progress that's drawn and played at each time, and the playback clock.

**The stops start at exactly zero progress and end at exactly one.**

- Proved: they do, and their times only increase (stops.stet).

**A join is flagged whenever the speeds on its two sides differ by more than your limit,** and at no other time. Only the speeds exactly at the curve's joins are compared. So a quick change just beside a join isn't flagged, and nor are the exported stops' own changes of speed.

- Proved: just those joins are flagged, and a point that's kept smooth never is. Each has its point's time, its two speeds to the nearest whole number, and their difference rounded up (joins.stet). The speeds that are compared are the ones that the played motion reports there, to within rounding (join_speeds.stet).
- Only tested: that the motion really moves at the speeds that it reports.

**Smooth moves no point, and makes no other jolt.** It gives a join the same speed on both sides. At the start or the finish, it also lengthens a handle that covers less than a fifth of its segment's time, to a fifth, so that the motion really eases there. At an inner point it lengthens neither handle, so with very short ones the flag clears and the motion barely changes.

- Proved: no point moves, no other point's handles change, and the join's two speeds are equal. An end's handle then covers at least a fifth, rounded up to a thousandth of the animation. Longer handles, and those of inner points, cover just the time that they did (curve.stet).
- Only tested: that the motion is nearly at rest beside a smoothed end, and that one Undo reverses it all.

**The stops follow the curve within your tolerance.**

- Checked on every call: each line from one stop to the next is measured against the curve (stops.stet).
- Only tested: that such lines are always found. If even a line that lasts a millionth of the animation strayed too far, the page would panic. On the sharpest curves, such a line uses under half of the finest tolerance.

**Every corner, and every point where the motion is still, is among the stops, exactly.** Those are the points whose two speeds differ at all, or are both zero. A peak between two points isn't a point, so it's only kept to within the tolerance.

- Proved: each has a stop with exactly its time and progress, whatever your settings (stops.stet).

**The list of stops is short,** but may not be the shortest.

- Proved: apart from corners and still points, no one stop could be left out without breaking the tolerance, as the page measures it (stops.stet).
- Only tested: how near it comes to the shortest list that a slow search finds, with Round figures off. The tests allow any one curve a third more stops plus three, and a fixed set of 30 curves 8% more in all.

**Round figures never changes your curve, its measures or its jolts, and the stops that you see and preview are the ones that you copy.**

- Proved: the switch changes nothing else in the design (design.stet), and all that's proved of the stops above holds with it on too. The Export card's two counts add up to the number of stops that aren't round (stops.stet).
- Only tested: that the formats, the count, the dots and the preview have the same stops, and that the measures and the jolts don't change.
- Only tested: that the stops are round. Between one corner or still point and the next, they all are if any round list would keep the tolerance. Otherwise, no stop with more digits could be swapped for round ones. From 0.6% up, every preset's are round, apart from Spring's last turn.
- Only tested: that the search for round stops always gives a list, and that the card gives the right reason for a stop that isn't round. Over a fixed set of 30 curves, the switch adds at most 15% to the stops, and with it off their export is as it was before there was a switch.
- Timed by hand in Chromium: it adds a few milliseconds to an edit of a preset, and up to a tenth of a second on the busiest curve.

**Adding a point never moves the curve by more than 0.5%** at any moment. Where one point can't keep the shape, a second comes with it, and a message says so. Yours is at the time that you chose and is selected, one Undo removes both, and neither makes or changes a jolt. If that isn't enough, or would pass 24 points, nothing changes, and the page says "A point there would change the curve's shape."

- Checked on every call: the new curve is measured against the old one (split.stet).
- Proved: your point is at your time, the one or two new points are kept smooth, no old point moves or changes its speeds, and no other segment changes (split.stet).
- Only tested: the messages, the selection, Undo, and that points get accepted. Every preset and `cubic-bezier(0.87, 0, 0.13, 1)` take one at every whole percent that isn't too close to another.
- The page doesn't try every mix of handles. So on a nearly upright curve it may bring a second point, or refuse, where some other mix would have done.

**The arrow keys and Enter never change a point other than the one that's shown as selected.** If you're on a point or a handle when you add a point, they then act on the new one. If you're on any other control, you stay there. Enter on a button, such as a jolt's Smooth, still presses that button.

- Only tested: on generated sessions of keys and clicks, and by adding a point in each way from each of Panel's points and handles (focus.tests).

**A figure that you type straight after Enter has taken you to a field is the whole entry.** Enter on a point or a handle goes to that point's time, or to its speed at the start and the finish, and selects the figure there. To edit the old figure, press an arrow key first. Going there changes nothing in your design, and is no step to undo.

- Only tested: from every point and handle of three generated curves, and straight after a nudge, a new point or an earlier visit to the field (inspector.tests).

**An imported curve is within 1% of its original at every moment, or the import is refused and nothing changes.**

- Checked on every call: the curve is measured against the original, which is the easing as the page read it (importing.stet).
- Only tested: that the page reads your text correctly. If it misreads an easing, the curve, the dashed line and the gap all agree with each other, and are all wrong. Generated settings are read just as their values alone are, whatever they're named. Lists of two to four stops, in every mix of eleven timings, are read as a slow model of a browser plays them (browser_stops.tests).
- Proved: a refusal leaves the design as it was, and no import changes your jolt limit, Settled within, tolerance or Round figures (importing.stet). The rules above hold for an imported curve as for any other.
- Only tested: a spring's motion, against small steps of Newton's law; the gap that's shown; Duration; all that the table under Importing says; and the box and Undo.
- Only tested: that easings get accepted. Every preset's CSS export is, at every tolerance and with Smooth it on or off. So are generated springs of mass 1, stiffness 50 to 1000 and damping 10 to 50.
- The search doesn't try every curve, so it may refuse where one exists, as for stops that wobble by nearly 1%. It also refuses easings that stay upright for long, such as `cubic-bezier(1, 0, 0, 1)` and `cubic-bezier(0, 1, 0, 1)`.
- Timed by hand in Chromium: most answers take a tenth of a second, and the slowest that was found, for 500 noisy stops, took one second.

**Keeping or forgetting an original never changes your curve's measures, jolts or exported code.**

- Proved: forgetting it changes nothing else in the design (design.stet).
- Only tested: that the measures, the jolts and the code are the same with it and without it.

**Editing one point leaves the others alone.**

- Proved: moving, smoothing or removing a point, or setting a handle, moves no other point and changes no other join's speeds. Setting one handle of a corner leaves its other handle alone (curve.stet).

**The rest is only tested.**

- The overshoot, the settling time, the top speed and the speed graph are compared with the slow model. The stops' own overshoot and settling time are compared with sums on their figures.
- A design from a link or from the browser's storage is refused if it breaks a rule. A refused link says so. After a refused saved design, the page opens on Panel and says that it has started afresh. Links are tested on both sides of the limits.
- A point or a handle follows the pointer, and a touch on a phone takes the one that it's on. A drag finishes an entry in a field, and is abandoned by Escape or when the window loses the focus. The keyboard reaches every point's figures.
- A preset asks first, and undo, saving and links work. The saved design outlasts a crash of the browser, though a real crash was only tried by hand.

## What was decided

- The start and the finish are joins too, with rest on their other side. So an abrupt start or stop is a jolt.
- Speed is in percent of the way per second, so a shorter duration makes a jolt harder. The limit is a whole number, and a jump is rounded up when it's shown.
- Duration is in milliseconds, and can also be typed as `300ms` or `0.3s`. Only an entry that can't be read gets a notice.
- The tolerance, from 0.1% to 5%, is a difference in progress at the same moment.
- A round stop is at the hundredth that's nearest the curve, and only moves off it to keep the figures round. So the stops' overshoot and settling time can differ a little from those with the switch off.
- A motion has settled once it stays within a band around 100%, which starts at ±2%.
- The Measures card describes the curve. The Export card gives the overshoot and the settling time of the stops as a browser would play them, with the same band, duration and rounding.
- A curve has at most 24 points, at least 1% apart in time and between -100% and 200% in progress. A handle can be 100 times as steep as a steady motion, but not vertical. A figure that's out of range becomes the nearest that's allowed.
- Tabs share one design, and a change in one clears the others' undo history. That history doesn't outlast a reload.
- A link or a preset asks before it replaces your work, and declining changes nothing. A preset doesn't ask if your curve is exactly one of the presets, whatever your other settings, which it keeps.
- In pasted text, `//` begins a comment too. `.ease`, `$ease` and `@ease` are longer names, but an easing in quotes counts. Figures have to be plain numbers, with no `calc()` or `var()`. Only the CSS export can be imported.
- A list is read as a browser plays it, however many stops share a time. If its first two do, it waits at the second one's progress until then, as Chromium does.
- A stop becomes a point at the nearest thousandth. A list may start or end up to 1% off, or jump by up to 2%, if a curve is found that stays within 1% of it. Smoothing puts a still point on each peak and dip where it can, and doesn't bring the start or the finish to rest.

## The code

It's all in site/src.

| | |
|-|-|
| Rules | curve, joins, stops, design and importing |
| Proofs that aren't built | forward, played and join_speeds |
| Geometry | cubic, spot, motion, grip, drag, split and presets |
| Reading an easing | tokens, parsing, import_refusal, easing and spring |
| Searching for its curve | fit, knot and polish |
| Searching for round stops | rounding |
| Text and layout | formats, figures, paths and scale |
| State | workshop, playback, sharing, commands and focus |
| Views | app, and the rest |

The page uses Stet's look, icons, tabs, dialog, toasts, tooltips, shortcuts, code_view and undo. It leaves out extra/data_table, since the stops are code to copy and the jolts are a few notices; extra/zoomable, since the graph fits itself to the curve and needs drags and double clicks for editing; and extra/panes, since the cards have to flow into one column on a phone.
