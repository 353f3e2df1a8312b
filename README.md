# Easing Curve Workshop

Shape an animation's timing from joined curve segments, watch its speed, and export the short list of straight-line stops that reproduces it. It's a web page with no server, written in Stet. Stet's pages are experimental, and this one has only been tried in Chromium.

    stet run --watch    # serves the page, and needs Node 22.15 or later
    stet test           # runs the tests, some of them in Chromium
    stet prove          # proves the claims
    stet release        # writes the site to site/dist

## Using it

1. Pick a curve to start from. Drag its round points and diamond handles, move them with the arrow keys, or type exact figures under the graph. A double click adds a point, and `?` lists the keys.
2. Watch the samples slide, open, fade and grow beside the graph of their speed. You can scrub them, slow them down, or have them play the exported stops.
3. Read off the overshoot, the settling time and the top speed. Each jolt is marked in red, and has a button that smooths it.
4. Choose a tolerance, and copy or download the stops as CSS `linear()`, as keyframes or as JSON.

Your design is kept in the browser, and **Copy link** puts all of it in a link.

## The rules

**Time never runs backward, however a handle is dragged.** It's proved that every curve the page can hold has its points in order and its handles inside their segments (curve.stet), and that time never goes back anywhere along such a segment, even where its handles cross (forward.stet). That's about the exact curve. Drawing and playing it in floating point is only tested.

**The stops start at exactly zero progress and end at exactly one.** That's proved, and so is that their times only increase (stops.stet). Writing them as code is only tested, by reading each format back.

**A join is flagged whenever the speeds on its two sides differ by more than your limit,** and at no other time. That's proved with no rounding, as is that the jump given for a flagged join is over the limit, and that a point which is kept smooth is never flagged (joins.stet). Showing the flags is only tested.

**The stops follow the curve within your tolerance.** This is tested, against a slow model, on generated curves and on extreme ones. What's proved is less: each line passed the page's own measurement of its gap, or else lasts just a millionth of the animation. The list is short, but may not be the shortest.

The rest is only tested. That includes the overshoot, settling time and top speed, that a point or a handle follows the pointer, and undo, saving and links.

## What was decided

- The start and the finish are joins too, with rest on their other side. So an abrupt start or stop is a jolt.
- Speed is in percent of the way per second, so a shorter duration makes a jolt harder. The limit is a whole number, and a jump is rounded up when it's shown.
- Jolts are those of the curve. Straight lines change speed a little at every stop, and less with a finer tolerance.
- The tolerance, from 0.1% to 5%, is a difference in progress at the same moment.
- A motion has settled once it stays within a band around 100%, which starts at ±2%.
- A curve has at most 24 points, at least 1% apart in time and between -100% and 200% in progress. A handle can be 100 times as steep as a steady motion, but not vertical. A figure that's out of range becomes the nearest that's allowed.
- Tabs share one design, and a change in one clears the others' undo history. A link asks before it replaces your work.

## The code

It's all in site/src.

| | |
|-|-|
| Rules | curve, forward, joins, stops and design |
| Geometry | cubic, spot, motion, grip, drag, split and presets |
| Text and layout | formats, figures, paths and scale |
| State | workshop, playback, sharing and commands |
| Views | app, and the rest |

The page uses Stet's look, icons, tabs, dialog, toasts, tooltips, shortcuts, code_view and undo. It leaves out extra/data_table, since the stops are code to copy and the jolts are a few notices; extra/zoomable, since the graph fits itself to the curve and needs drags and double clicks for editing; and extra/panes, since the cards have to flow into one column on a phone.
