# Load the Excavator

A puzzle for children who love big machines. Drive a digger onto a trailer, fold its arm and tuck its spare tools into the gaps. Then press **Go!**, and watch the truck take it past low bridges, humps and a weighbridge. There are sixty jobs, from a duck pond to a dinosaur dig.

    stet run --watch    # serves it at http://127.0.0.1:8080
    stet test           # needs Node 22.15 or later, and Chromium
    stet release        # writes the site to site/dist

It's written in Stet, whose pages are experimental. It has only been tried in Chromium.

## How to play

- Drag the tracks to drive, and the boom, the stick or the bucket to bend the arm. **Turn round** faces the digger the other way.
- Drag a tool into a gap, or back down to the yard. Tap it to stand it up or lay it down.
- Keep under the dotted line, and keep the three scales green. The **kg** and **lb** switch on the Scales panel puts every weight in kilograms or in pounds.
- Leave room for humps, which the yard doesn't warn about. They lift the load, dip its tail and rock the cab.
- If you're stuck, **Show me** draws an outline of an answer and marks its setting on each slider. Arriving then earns a silver star instead of a gold one, until you **Start over** in that job.
- **More jobs** opens a board of all sixty.

The sliders and buttons work from the keyboard, and can put a tool wherever dragging can. They move a lever by a degree or 5 cm. Dragging is finer, but no job needs that. The stars, where **Show me** was pressed, each job's load, the unit and the sound switch are kept in the browser.

## The jobs

The first six are one for each place. Jobs 7 to 60 borrow those places' scenery, and three kinds take turns:

- **Squeeze** has three or four tools.
- **Bumps** has a hump under its lowest bridge, which stops some load that's all green in the yard.
- **Balance** can't be done with the usual fold (Bucket -120 degrees, Stick -150, Boom 6). The weight has to go further forward, or further back.

Their roads have three to five obstacles: one weighbridge, at least one bridge of 3.20 to 4.50 m, and any humps of 20 to 40 cm. No two jobs have the same tools and limits. Every job has an answer that the sliders and buttons can make. From job 7 on, it leaves 50 to 200 kg to spare on the trailer axle and on the drive axle, and 5 cm under every bridge.

## The rules, and how they're checked

The rules are in site/src/rules, in whole millimeters and kilograms. The proofs are about those rules, and all have the same gaps:
- That the controls reach the rules, and that the page draws and shows what the rules say, are only tested.
- So is that each piece is where the angles put it. The proofs take the pieces as they're given.
- The proofs leave out arithmetic that overflows, which would panic.

**Joints stay within their limits.** A pose with a joint out of range can't be made. It's proved that, in the yard, a lever moves one notch at a time, and is refused just when it's at its limit or two pieces would overlap. A notch is a quarter of a degree or a centimeter. The limits' own values are only tested.

**No part passes through another.** Parts may touch. The pieces of one part may overlap, and so may those on one pin, as a hinge's leaves do. It's proved that:
- no other two pieces overlap, in any load. That takes in every piece of the digger, of each loaded tool and of the yard, and the ramp while it's out
- two shapes are only said to overlap if no line that's parallel to one of their edges separates them
- every loaded tool stands wholly on the deck or the step, and a given spot is refused just when the tool wouldn't stand there, or would overlap something
- stowing or unloading a tool moves nothing else
- turning round is refused just when the digger is on the ramp, or wouldn't fit afterward, or its body or arm would sweep across something else, as seen from the side

That nothing overlaps in the first load, in one that was saved, or in one that has just lost a tool, is checked on every call. These are only tested:
- the search for a spot when a tool is dropped, slid or tipped, and so that "no room" is true
- that every piece is convex, which is what makes it enough to try their edges
- that a notch is too small to jump anything
- that each hinge overlaps only near its pin
- that the sweep agrees with a turn that's made half a degree at a time
- that nothing can reach the truck's own wheels, which aren't solid

**The axle loads are whole numbers that add up exactly to the total.** That's proved, and so are these:
- once the digger is aboard, the total is the truck, the trailer, the digger and each loaded tool
- the weight is shared by the law of the lever, to within half a kilogram: the trailer's between its axle and the coupling, and the truck's between its two axles

Where each weight sits, and the share of a digger that's partly aboard, are only tested.

**They add up in pounds too, and every weight is less than a pound from the exact figure,** which is its whole kilograms times 2.20462. That's proved, and so are these:
- in kilograms, each figure is just the weight that the rules go by
- an overloaded axle reads more than its limit, and one with room to spare reads less
- an axle that's exactly full reads the same as its limit, and the weighbridge's figure is the overloaded axle's reading less its limit

The last of those is proved only while the other two axles are under their limits. That they always are is only tested, and so is that the page never mixes units.

**Switching units never changes the load, what's green or red, what's refused, where a trip stops or any star.** The game never reads the unit. That's only tested, by playing the same random game with and without switching, and by switching on the way to a gold star.

**The trip stops at the first obstacle that the loaded outline fails to clear.** The outline is checked at every millimeter of the road while a wheel is on a hump, and every 2 cm on the level. It's proved that:
- the outline is every piece of the digger, the loaded tools and the trailer, with the truck's chassis and cab. The wheels and the coupling are left out
- it was clear of every bridge and hump at each of those places so far, and the load was clear of the chassis and the cab whenever a wheel was on a hump
- a bridge is in the way for 2 m up from its stated clearance, and no lower
- a trip stops short only when the next 2 cm have the kind of trouble that it names, and a trip that's stopped never counts as arriving
- an overloaded truck never gets past a weighbridge's barrier, and no truck is turned back more than 42 cm before it
- an obstacle only counts as passed once the tail and all of the cargo, taken as level, are beyond it
- the height that the rules give for a load is that of its highest corner, or of the truck's roof if that's higher

How the truck and the trailer lean on a hump, the shape of a hump, which part gets the blame, and that each route is long enough to take the whole load past everything, are only tested. So is that 2 cm is close enough on the level, that random loads stop where a slow model says, and that they're never carried through the road or the coupling.

**The load on the road is the one that's judged.** It's proved that, whatever a control calls, a trip takes the load from the yard down its own job's route, with the digger and all of the job's tools aboard. That a tool belongs to the job is checked on every call that stows one.

**After a refusal, the reason stays and the digger stands still until the next move.** It's proved that:
- while a reason is up, the digger doesn't move by itself, and the reason doesn't go by itself
- a hint doesn't stop the digger, and stays up as it moves, unless something is refused
- a moving lever never stops short by itself without giving a reason

Which presses and drags count as moves, and that the levers move at all, are only tested.

**In the yard, every tool and every part of the digger can be seen and dragged, at any window size.** It's proved that, with or without **Show me**, the picture aims to be:
- wide enough for the whole digger and all of the job's tools, aboard or not, with 25 cm to spare at each side
- tall enough for the digger and the tools that are aboard

These are only tested: that it gets there, that it goes low enough for the tools in the yard, that it takes in the knobs, that it doesn't zoom out when everything fits, and that a drag takes what's under the pointer.

**Every job can be done, and a copy of what Show me draws arrives.** That's tested for each of the sixty, by the rules and again through the page's sliders and buttons. So is each rule under "The jobs". A Balance job is tried with the usual fold at every centimeter, either way round. It's proved that the digger counts as a copy just when it faces the answer's way and each lever is within half a step of its mark. The tests check that every such load is all green in the yard, and drive one for each job. slow/every_copy.stet drives all of them, some 10,500, in about ten minutes. That two rounds of the sliders copy each job's digger is only tested, from a fresh start and with each slider left to stop before the next.

**Show me never changes the load, the readings, what's refused or where a trip stops.** That's only tested, by playing the same random game with it and without it. It's proved that the picture aims to zoom out far enough for whatever width it's asked to show. That this width takes in the outline, the digger and the tools is tested for every job.

**No star is ever lost, and a gold one never turns silver.** It's proved of every rule that changes the stars. That the stars are saved, and that those from before there were two kinds count as gold, are only tested.

**After Show me, a job earns no new gold star until Start over has emptied its trailer, however many tabs are open.** Starting over begins a new *round* of the job, and each load belongs to the round in which it was begun. It's proved that:
- help is only forgotten when the job's round goes up, and starting over does that for just that job
- a load from an earlier round earns no star
- any other load that arrives earns gold unless the job has had help, and leaves other jobs' stars alone

These are only tested, partly by playing three tabs at random against a model:
- that only arriving earns a star, that **Show me** counts as help, and that a load goes by the right round
- that starting over empties the saved load and the trailer in every tab that's on the job, and that a load saved in an earlier round doesn't come back

**A hidden page is silent within a second.** It's proved that a note only goes to the speaker when the browser has just said that the page is visible, and that each is set to end within a second. That the game pauses, and goes on with its noise when it's shown, is only tested.

It's also tested that the buttons reach every spot, and that a load comes back from a reload as it was. The page's tests cover the controls, dragging, interrupted gestures, the figures and messages, saved progress and small screens. What stays in view on a small screen is tested with a mouse and with an emulated touch screen, but not on a real phone. The sounds are run and counted by tests, but nobody has listened to them. The tiles' colors are tested to differ, and to contrast with both stars. The other colors, such as the tools' outlines and the dotted line against each sky, have only been looked at.

## What was decided where the brief is silent

- The truck won't leave without the digger and every tool, but it will leave with a load that's too tall or too heavy.
- Each route has one weighbridge, and its own limit for each axle. The total includes the truck and the trailer. A digger that's partly aboard counts in proportion.
- A load may be exactly as tall as a bridge, and an axle may carry exactly its limit. Heights are shown rounded up to the centimeter.
- Tools are lifted in from the side, so one that's being dragged passes in front of everything. They stand on the deck or the step, and don't stack.
- The digger can't turn on the ramp, which is put away once the tracks have left it.
- A ram is a piece of the part that it's mounted on, so it may overlap that part.
- The first obstacle is the first to stop the truck, which isn't always the first on the map.
- The front axle keeps its limit, though no load reaches it.
- When anything is refused in the yard, the whole digger stops, and every slider goes to its nearest step to where the digger is. The reason stays until the next move. A button or an arrow key that's still held does nothing until it's pressed again.
- A move is sending a lever somewhere, dragging further, picking up or moving a tool, **Turn round**, **Go!**, starting over or changing jobs. Pushing on into the same bump leaves its message up, so that it doesn't flicker.
- **Hint** stops nothing, and stays until the next move or refusal. Asking for it replaces a reason, and the digger stays stopped.
- Both parts in a bump glow red, except for the ground.
- The picture goes up to 6.4 m, and zooms out for a taller arm. In the yard it moves along to keep the digger and the job's tools at least 30 cm inside its edges, and zooms out if that isn't enough. It may leave out the truck. It holds still during a drag, and catches up afterward.
- Nobody travels on a load, so the digger's cab is empty from **Go!** until it's back in the yard.
- Every message calls the bucket on the arm "the digger's bucket".
- The map gives each bridge's height in meters, and each hump's in centimeters.
- The page starts in kg. The unit is for every job and every open tab, and lasts through reloads and **Start over**. Switching works in the yard and on the road. It isn't a move or help, and a message that's up stays up, in the new unit. Heights stay in meters.
- A kilogram is 2.20462 pounds, and every weight shown is less than a pound from the exact figure. The total, the limits and the tools are rounded to the nearest pound, so the total holds still while weight shifts. So is each axle, unless the three then wouldn't add up to the total. In that case one is rounded the other way, but never the one with the least to spare. The weighbridge's figure is that axle's reading less its limit, as the scales show them.
- On a phone, the three axles' weights and limits are just under the picture. In any window that's under 700 pixels wide and at least 600 high, they, the picture and the whole message stay in view as the controls scroll, and every control can be scrolled clear of them.
- On a phone on its side, from 640 by 360 to 932 by 430, the picture and that row show whole without scrolling. The top bar makes the room, by putting its buttons in one row and its title on two lines.
- Every job is open from the start. The page opens at the first that has no star of either kind. No star is ever lost, a gold one never turns silver, and those from before there were two kinds are gold.
- The tabs are the first six jobs. A tag with the picture gives the number, the place or kind, and the star of the job that's being played. On the board, a later job goes by its kind, and the arrow keys move between jobs.
- On the board, each of the first six jobs, and each kind of later one, has its own color and small picture. The job that's being played is yellow, with a thick ring.
- A gold star is solid, on a disc. A silver one is hollow, on a square.
- The outline is only a picture, and isn't shown on the road. Pressing **Show me** isn't a move. The outline goes when it's pressed again, or on **Start over**, a reload or a change of job. The button is disabled on the road.
- While there's an outline, the picture zooms out as far as it must to show that, the digger, the trailer and the tools. A phone may leave out the truck.
- The sliders are in the order Drive, Bucket, Stick, Boom. Sending them to their marks from the top down, each once the last has stopped, with **Turn round** after Drive if it's needed, copies any job's digger from a fresh start within two rounds.
- A tool's outline is dashed, in the tool's own color, and turns solid green when the tool is exactly there. The digger's does when it faces the right way and every slider shows its mark, which allows up to half a step. A bump or a held button leaves a lever between steps, and a tap then moves it by a whole one, so the buttons alone might never get it any closer. A mark turns green when its slider is on it.
- A reload ends a trip, and the load is back in the yard. If two tabs play the same job, the last move is the one that's kept.
- **Start over** empties the job's saved load, and acts in every tab that's on that job as if it had been pressed there. A trip that's under way ends, with no star. Other jobs, and stars already earned, are left alone. A tab that was asleep catches up when it's shown.

## Known limits

- **Hurrying the sliders.** Each has to stop before the next is sent, and the page doesn't say so. In a job whose digger faces backward, hurrying can leave **Turn round** refused, with no mark that leads out of it.
- **High contrast.** With forced colors, the sliders and the scales' bars can't be seen. The buttons and figures still show.
- **Touch screens 320 pixels wide.** The **Load** buttons stick out, and the page scrolls sideways.
- **Scrolling in windows under 600 pixels high.** The picture and the message scroll away, so the tools' buttons may have to be used without seeing either.
- **Saved stars that can't be read.** The page shows none of them, and doesn't say so. Their text is kept, under "stars.unread".
- **Two tabs that save within a few milliseconds.** One's change can be missed.
- **A tab that's still running an earlier version of the page.** It doesn't start over with the others until it's reloaded.

## The code

| In site/src | |
|-|-|
| rules/ | Shapes, the machines, the load, the scales and their units, the trip, the jobs and their answers, the stars, the delivery that ties a job to its load and trip, and the controls that tie the levers to the page's message. Jobs 7 to 60 are in catalog.stet. There are no vars or views here. |
| game.stet, hand.stet, show_me.stet, unit_choice.stet, progress.stet | The state: the levers and the trip, dragging, the outline, the unit, and what's saved. |
| picture/ | The SVG, whose outlines are the rules' own shapes. shot.stet says what it aims to show. |
| panels/ | The controls and the readouts. |
| words.stet, sound.stet, speaker.stet | What the page says, its noises, and the port that plays them. |

The page uses Stet's look, icons, tabs and dialogs. It leaves out toasts, because advice has to stay until a slow reader has finished it; shortcuts, because the sliders already take the arrow keys; tooltips, because a finger can't hover; extra/zoomable, because a drag in the picture moves the digger; widgets/list_keys, because the board is a grid and not a list; and extra/undo, because any move can simply be made backward.
