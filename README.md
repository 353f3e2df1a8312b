# Easing Curve Workshop

Shape an animation's timing from joined curve segments, watch its speed, and export the short list of straight-line stops that reproduces it. It's a web page with no server, written in Stet. Stet's pages are experimental, and this one has only been tried in Chromium.

    stet run --watch    # serves the page, and needs Node 22.15 or later
    stet test           # runs the tests, some of them in Chromium
    stet prove          # proves the claims
    stet release        # writes the site to site/dist

## Using it

1. Pick a curve to start from, or import the easing that you already have. Drag its round points and diamond handles, move them with the arrow keys, or type exact figures under the graph, which Enter goes to. A double click adds a point, `I` adds one at the playhead, and `?` lists the keys.
2. Watch the samples slide, open, fade and grow beside the graph of their speed. You can scrub them, slow them down, or have them play the exported stops.
3. Read off the overshoot, the settling time and the top speed. Each jolt is marked in red, and has a button that smooths it.
4. Choose a tolerance, and copy or download the stops as CSS `linear()`, as keyframes or as JSON. **Round figures** makes them easier to read and to type.

Your design is kept in the browser, and **Copy link** puts all of it in a link.

## Round figures

With this switch on, the stops' times are whole percents and their progress has two decimal places at most, as in `1.14 33%`. They may be other stops than before, and a few more. Every format, the count, the dots, the Export card's figures and the preview all use those same stops. The switch is off at first, is saved and shared with the design, and is a step to undo. Presets and imports leave it as it is.

Two of the rules below come before it, and the Export card says how many stops each has kept from being round.

- A corner or a still point keeps its exact figures, such as Spring's `0.985 82%`.
- Where no round stops can stay within your tolerance, some have more digits. That happens at fine tolerances, and on very sharp bends.

## Importing

**Import** opens a box for pasted text, and replaces your curve with the one easing in it. The text may be a whole declaration or this page's CSS export, in either letter case. Comments, and parts of longer names, don't count. One Undo reverses the whole import.

| Easing | The curve that you get |
|-|-|
| `linear`, `ease`, `ease-in`, `ease-out`, `ease-in-out` or `cubic-bezier(…)` | It starts and finishes at the easing's true speeds, or the nearest allowed, and any inner point is smooth. Keywords give two points, as do figures of up to two decimals with x from 0.05 to 0.95 and y from -1 to 2. |
| `linear(…)`, of up to 500 stops | With **Smooth it** on, it has few points, and every inner one is smooth. With it off, it has straight segments, through exactly the inner stops if they can all be points. |
| `spring(mass, stiffness, damping)` | It has no jolt. Each turn more than 1% from the target is a still point, at the nearest allowed time and progress. |

A spring sets Duration to the first whole millisecond from which it stays within 0.1% of its target, and is refused if that's out of range. Otherwise the text's first time in `ms` or `s` sets Duration, to the nearest allowed. Your other settings stay.

The curve keeps all the usual limits, and is within 1% of the easing at every moment. If the page finds no such curve, it refuses. It also refuses `steps(…)`, an invalid easing, text with none or several, and text that has `@keyframes` if its one easing is the keyword `linear`. A refusal gives its reason, keeps your text, and changes nothing.

The easing itself then stays as the **original**: a dashed line on the Progress graph, and a faint box in the Slide sample, with your curve's widest gap from it. It stretches with Duration, outlasts edits and presets, and is saved and shared with the design. Another import replaces it, and **Forget original** removes it, which Undo reverses. It never changes your curve's measures, jolts or exported code.

## The rules

The generated curves that the tests use have from 2 to 24 points, and reach every limit. The slow model that they're compared with shares no code with the page's geometry (samples.tests).

**Time never runs backward, however a handle is dragged.**

- Proved: every curve that the page can hold has its points in order and its handles inside their segments, and time never goes back along a segment, even where its handles cross (curve.stet, forward.stet). The curve's SVG path has exactly those times (paths.stet). The segments that are played follow them in floating point, where rounding can't set the time back by more than two trillionths of the animation, within a segment or at a join (played.stet).
- Only tested: the heights that are drawn and played, finding the place on the curve for a given time, the playback clock, and that the page shows that path.

**The stops start at exactly zero progress and end at exactly one.**

- Proved: that holds for the numbers that are handed to each format, and the stops' times only increase (stops.stet).
- Only tested: writing those numbers as code, by reading each format back.

**A join is flagged whenever the speeds on its two sides differ by more than your limit,** and at no other time. That has two limits. Jolts belong to the curve's joins, so the exported stops' own changes of speed aren't flagged. And only the speeds exactly at a join are compared, so a quick change just beside one isn't flagged either.

- Proved, with no rounding, for the slopes that a point stores. So is that a join has its point's time, that its two speeds are the nearest whole numbers, that its jump is the exact difference rounded up, and that a point which is kept smooth is never flagged (joins.stet). Those slopes are the speeds that the played segments report at their ends, to a millionth of a steady speed (join_speeds.stet).
- Only tested: that those are also the speeds that you'd clock from the motion's places, and that the page lists and marks the flagged joins.

**The stops follow the curve within your tolerance.**

- Checked on every call: the page measures each line's gap from the curve, and it's proved that no line is returned which fails that measurement (stops.stet). If even a line that lasts a millionth of the animation failed, the page would panic.
- Only tested: that the measurement agrees with the slow model, and that the panic never comes. On the sharpest curves, such a line uses under half of the finest tolerance.

**Every corner, and every point where the motion is still, is among the stops, exactly.** Those are the points whose two speeds differ at all, or are both zero. That's so in every format and at every tolerance, with Round figures on or off, whatever the jolt limit and the duration.

- Proved: the list has a stop with exactly the time and the progress of each such point (stops.stet).
- Only tested: writing that list as code. A peak between two points isn't a point, so it's only kept to within the tolerance.

**The list of stops is short,** but may not be the shortest. Any other stop is left out if the tolerance can be kept without it.

- Proved: by that same measurement, no one stop could be left out, other than a corner or a still point (stops.stet).
- Only tested, with Round figures off: how it compares with the fewest lines that a search of the slow model's samples finds, with those points kept. A generated curve may have a third more and three besides, and a fixed set of 30 curves may have 8% more in all.

**Round figures never changes your curve, its measures or its jolts, and the stops that you see and preview are the ones that you copy.**

- Proved: the switch changes nothing else in the design (design.stet). The search for round stops only proposes them, so all that's proved of the stops above holds with it on too. The Export card's two counts add up to the stops that aren't round (stops.stet).
- Only tested: that the stops are round. From one corner or still point to the next, they all are if any round list would keep the tolerance, which is compared with trying every line between round stops. Where some aren't, none of those could be swapped for round ones. From 0.6% up, every preset's are round, but for Spring's last turn.
- Also only tested: that the search always gives a list; that it adds at most 15% to the stops of a fixed set of 30 curves, whose export with the switch off is just as it was; which reason a stop is counted under; and that the formats, the count, the dots and the preview agree, beside the same measures and jolts.
- Timed by hand in Chromium: it adds a few milliseconds to an edit of a preset, and up to a tenth of a second on the busiest curve.

**Adding a point never moves the curve by more than 0.5%** at any moment. Where one point can't keep the shape, a second comes with it, and a message says so. Yours is at the time that you chose and is selected, one Undo removes both, and neither makes or changes a jolt. If that isn't enough, or would pass 24 points, nothing changes, and the page says "A point there would change the curve's shape."

- Checked on every call: the page measures the divided segment against the old one, and it's proved that no curve is returned which fails that measurement (split.stet).
- Proved: your point is at your time, the one or two new points are kept smooth, no old point moves or changes its speeds, and no other segment changes (split.stet).
- Only tested: that the measurement ends and agrees with the slow model; the messages, the selection and Undo; and that points get accepted. Every preset and `cubic-bezier(0.87, 0, 0.13, 1)` take one at every whole percent that isn't too close to another.
- The page tries every length for a lone point's handles, and then every time in the segment for a second point. It doesn't try every mix of handles, so on a nearly upright curve it may bring a second point, or refuse, where some other mix would have done.

**An imported curve is within 1% of its original at every moment, or the import is refused and nothing changes.**

- Checked on every call: the page measures the curve that its search proposes against the original, and it's proved that no import succeeds which fails that measurement (importing.stet). It bounds the gap between samples too, and knows a spring to within a millionth.
- Proved: a refusal leaves the design as it was, and no import changes your jolt limit, band, tolerance or Round figures (importing.stet). An imported curve is a curve like any other, so the proofs above cover its time and its stops.
- Only tested: that the measurement ends and agrees with slow models, as does the gap that's shown; that the original is the easing in the text; a spring's motion, against small steps of Newton's law; Duration, and all that the table under Importing says; and the box and Undo.
- Also only tested: that easings get accepted. Every preset's export is, both ways and at every tolerance, and so are generated springs of mass 1, stiffness 50 to 1000 and damping 10 to 50.
- The search doesn't try every curve, so it may refuse where one exists, as for stops whose noise is nearly 1%. It also refuses easings that stay upright for long, such as `cubic-bezier(1, 0, 0, 1)` and `cubic-bezier(0, 1, 0, 1)`.
- Timed by hand in Chromium: most answers take a tenth of a second, and the slowest that was found, for 500 noisy stops, took one second.

**Keeping or forgetting an original never changes your curve's measures, jolts or exported code.**

- Proved: forgetting it changes nothing else in the design (design.stet).
- Only tested: that the page shows the same measures, jolts and code with it and without it.

It's also proved that moving, smoothing or removing a point, or setting a handle, moves no other point and changes no other join's speeds, and that setting one handle of a corner leaves the other alone (curve.stet). Turning a drag into a handle's figures is only tested.

A design from a link or from the browser's storage is checked against the rules as it's read, and refused if it breaks one. A refused link says so, and after a refused saved design, the page opens on Panel and says that it has started afresh. Links are tested on both sides of the limits.

The rest is only tested. The overshoot, the settling time, the top speed and the speed graph's readings are compared with the slow model, and the stops' own measures with sums on their figures. Page tests cover that a point or a handle follows the pointer, that Escape or the window's loss of focus abandons a drag, that a drag finishes an entry in a field, that a touch on a phone takes the knob that it's on, that the keyboard reaches every point's figures, that a preset asks first, and undo, saving and links. The design is saved in an area that outlasts a crash of the browser, though a real crash was only tried by hand.

## What was decided

- The start and the finish are joins too, with rest on their other side. So an abrupt start or stop is a jolt.
- Speed is in percent of the way per second, so a shorter duration makes a jolt harder. The limit is a whole number, and a jump is rounded up when it's shown.
- Duration is in milliseconds, and can also be typed as `300ms` or `0.3s`.
- The tolerance, from 0.1% to 5%, is a difference in progress at the same moment.
- A round stop is at the hundredth that's nearest the curve, and only moves off it to keep the figures round. So the stops' overshoot and settling time can differ a little from those with the switch off.
- A motion has settled once it stays within a band around 100%, which starts at ±2%.
- The Measures card describes the curve. The Export card gives the overshoot and the settling time of the stops as a browser would play them, with the same band, duration and rounding.
- A curve has at most 24 points, at least 1% apart in time and between -100% and 200% in progress. A handle can be 100 times as steep as a steady motion, but not vertical. A figure that's out of range becomes the nearest that's allowed.
- Tabs share one design, and a change in one clears the others' undo history. That history doesn't outlast a reload.
- A link or a preset asks before it replaces your work, and declining changes nothing. A preset doesn't ask if your curve is exactly one of the presets, whatever your other settings, which it keeps.
- In pasted text, `//` begins a comment too. `.ease`, `$ease` and `@ease` are longer names, but an easing in quotes counts. Figures have to be plain numbers, with no `calc()` or `var()`. Only the CSS export can be imported.
- A stop becomes a point at the nearest thousandth. A list may start or end up to 1% off, or jump by up to 2%, if a curve is found that stays within 1% of it. Smoothing puts a still point on each peak and dip where it can, and doesn't bring the start or the finish to rest.

## The code

It's all in site/src.

| | |
|-|-|
| Rules | curve, joins, stops, design and importing |
| Proofs that aren't built | forward, played and join_speeds |
| Geometry | cubic, spot, motion, grip, drag, split and presets |
| Reading an easing | tokens, parsing, refusal, easing and spring |
| Searching for its curve | fit, knot and polish |
| Searching for round stops | rounding |
| Text and layout | formats, figures, paths and scale |
| State | workshop, playback, sharing and commands |
| Views | app, and the rest |

The page uses Stet's look, icons, tabs, dialog, toasts, tooltips, shortcuts, code_view and undo. It leaves out extra/data_table, since the stops are code to copy and the jolts are a few notices; extra/zoomable, since the graph fits itself to the curve and needs drags and double clicks for editing; and extra/panes, since the cards have to flow into one column on a phone.
