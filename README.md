# Load the Excavator

A puzzle for children who love big machines. Drive a digger onto a trailer, fold its arm and tuck its spare tools into the gaps. Then press **Go!**, and watch the truck take it past low bridges, humps and a weighbridge. There are six jobs, from a duck pond to a dinosaur dig.

    stet run --watch    # serves it at http://127.0.0.1:8080
    stet test           # needs Node 22.15 or later, and Chromium
    stet release        # writes the site to site/dist

It's written in Stet, whose pages are experimental. It has only been tried in Chromium.

## How to play

- Drag the tracks to drive, and the boom, the stick or the bucket to bend the arm. **Turn round** faces the digger the other way.
- Drag a tool into a gap, or back down to the yard. Tap it to stand it up or lay it down.
- Keep under the dotted line, and keep the three scales green.
- Leave room for humps, which the yard doesn't warn about. They lift the load, dip its tail and rock the cab.

The sliders and buttons do all that dragging does, and work from the keyboard. The stars and the sound switch are kept in the browser. Each job's load is kept until the page is reloaded.

## The rules, and how they're checked

The rules are in site/src/rules, in whole millimeters and kilograms. The proofs assume that the arithmetic doesn't overflow, which would panic.

**Joints stay within their limits.** A pose with a joint out of range can't be made. It's proved that a lever moves by just one notch at a time, and is refused only at its limit or when two parts would overlap.

**No part passes through another.** It's proved that, in every load, a straight line separates each two pieces of different parts, and that every loaded tool stands wholly on the trailer. Parts may touch, and the pieces on one pin may overlap, as a hinge's leaves do. The first load, and a load that has just lost a tool, are checked on every call. These are only tested:
- that a notch, which is a quarter of a degree or a centimeter, is too small to jump anything
- that the stick's and the bucket's hinges overlap only near their pins
- that turning round is refused if the arm would swing through something
- that shapes which are apart are never said to overlap
- that the pieces are where the angles put them, and are drawn there

**The axle loads are whole numbers that add up exactly to the total.** That's proved. So is that the trailer's weight is split between its axle and the kingpin, and the truck's between its two axles, to within half a kilogram of the law of the lever. Where each weight sits, and that the page shows these numbers, are only tested.

**The trip stops at the first obstacle that the loaded outline fails to clear.** The outline is checked every 2 cm of the road. It's proved that it was clear of every bridge and hump at each step so far, that a trip stops short only when the next step has the trouble that it names, and that an overloaded truck never gets past a weighbridge's barrier. How the truck and the trailer lean on a hump is only tested.

It's also tested that each job can be done by a player's own moves. The page's tests cover the controls, dragging, interrupted gestures, the figures and messages, saved progress and small screens. The sounds are run by a test, but nobody has listened to them.

## What was decided where the brief is silent

- The truck won't leave without the digger and every tool, but it will leave with a load that's too tall or too heavy.
- Each route has one weighbridge, and its own limit for each axle. The total includes the truck and the trailer. A digger that's partly aboard counts in proportion.
- A load may be exactly as tall as a bridge, and an axle may carry exactly its limit. Heights are shown rounded up to the centimeter.
- Tools are lifted in from the side, so one that's being dragged passes in front of everything. They stand on the deck or the step, and don't stack.
- The digger can't turn on the ramp, which is put away once the tracks have left it.
- Every job is open from the start.

## The code

| In site/src | |
|-|-|
| rules/ | Shapes, the machines, the load, the scales, the trip and the jobs. There are no vars or views here. |
| game.stet, hand.stet, progress.stet | The state: the levers and the trip, dragging, and what's saved. |
| picture/ | The SVG, whose outlines are the rules' own shapes. |
| panels/ | The controls and the readouts. |
| words.stet, sound.stet | What the page says, and its noises. |

The page uses Stet's look, icons, tabs and dialogs. It leaves out toasts, because advice has to stay until a slow reader has finished it; shortcuts, because the sliders already take the arrow keys; tooltips, because a finger can't hover; extra/zoomable, because a drag in the picture moves the digger; and extra/undo, because any move can simply be made backward.
