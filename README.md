# Load the Excavator

This is a puzzle for children who love big machines. You drive a digger onto a trailer, fold its arm and tuck its spare tools into the gaps. Then a truck takes the load past low bridges, humps and a weighbridge, which show what you overlooked. There are sixty jobs, from a duck pond to a dinosaur dig.

It's a web page written in Stet, whose pages are experimental. It has only been tried in Chromium.

## Play the Farm

You need Stet, and Node 22.15 or later. Run this, and open http://127.0.0.1:8080.

    stet run --watch

A new player starts on the Farm. If you've played before, choose **Farm** and press **Start over**. Let the digger stop after each move.

1. Pull the **Drive** slider all the way right. The digger climbs aboard, and stops with a harmless "Bump!" when its bucket meets the truck.
2. Pull **Bucket** all the way left, and then **Stick**. The arm curls up.
3. Pull **Boom** all the way left. The arm comes down until it bumps the trailer. The height now reads 3.95 m of 4.20 m, so the load is under the dotted line.
4. Press **Load** beside the small bucket. It goes on the *step*, which is the raised front of the trailer. The three scales are green, and read 5,588, 7,119 and 3,843 kg.
5. Press **Go!** When the truck gets there, the page says "You made it!", and the Farm has a gold star.

**Next job** takes you on, and **More jobs** opens a board of all sixty. In later jobs, leave room for humps, which the yard doesn't warn about. They lift the load, dip its tail and rock the cab.

## Check it

    stet prove --thorough           # proves the claims, in about a minute
    stet test --thorough --scripts  # runs the tests, in about eight minutes, and needs Chromium
    stet release                    # does both, and writes the site to site/dist

A proof covers every input, and a test covers only those that it tries. Each subject below says what's proved, and **everything else is only tested.** The proofs are about the rules, in whole millimeters and kilograms, and they all have the same gaps. They don't show that the controls reach the rules, that the page shows what the rules say, or that each piece is where the angles put it. They also leave out arithmetic that overflows, which would panic.

Nobody has listened to the sounds, or tried a real phone. The tiles' colors are tested to differ and to contrast with both stars, but the other colors have only been looked at.

## The rules

### Moving the digger and its tools

You can drag the tracks to drive, and the boom, the stick or the bucket to bend the arm. The sliders and buttons do the same, and work from the keyboard. They move a lever by a degree or 5 cm. Dragging is finer, but no job needs that. **Turn round** faces the digger the other way. The ramp is put away once the tracks have left it.

You can drag a tool into a gap or back to the yard, and tap it to stand it up or lay it down. The buttons reach every spot that dragging does. Tools don't stack. They're lifted in from the side, so one that's being dragged passes in front of everything.

A pose with a joint out of range can't be made. Parts may touch. The pieces of one part may overlap, and a ram is a piece of the part that it's mounted on. Pieces on one pin may overlap too, as a hinge's leaves do. It's proved that:
- No other two pieces overlap, in any load. That takes in the digger, each loaded tool, the yard, and the ramp while it's out. Two shapes are only said to overlap if no line that's parallel to one of their edges separates them.
- In the yard, a lever moves by one notch at a time, which is a quarter of a degree or a centimeter. It's refused just when it's at its limit or two pieces would overlap.
- Every loaded tool stands wholly on the deck or the step. A spot is refused just when the tool wouldn't stand there, or would overlap something. Stowing or unloading a tool moves nothing else.
- Turning is refused just when the digger is on the ramp, or wouldn't fit afterward, or its body or arm would sweep across something, as seen from the side.

That nothing overlaps in the first load, in a saved one, or in one that has just lost a tool, is checked on every call. The limits' own values are only tested, and so is the search for a spot, which decides that there's "no room". So is what the proofs take for granted: every piece is convex, a notch is too small to jump anything, a hinge overlaps only near its pin, the sweep matches a real turn, and nothing can reach the truck's wheels, which aren't solid.

### Weights

Each route has its own limit for each axle, and an axle may carry exactly that. The front axle has one too, though no load reaches it. A digger that's partly aboard counts in proportion.

The switch on the Scales panel puts every weight in **kg** or **lb**, and starts at kg. Heights stay metric. The choice is for every job and every open tab, and outlasts **Start over**. It works in the yard and on the road, and isn't a move or help. It never changes the load, what's green or red, what's refused, where a trip stops or any star. A message that's up stays up, in the new unit.

The total, the limits and the tools are rounded to the nearest pound, so the total holds still while weight shifts. So is each axle, unless the three then wouldn't add up. In that case one is rounded the other way, but never the one with the least to spare.

It's proved that:
- The axle loads are whole numbers that add up exactly to the total, in either unit. Once the digger is aboard, that's the truck, the trailer, the digger and each loaded tool.
- The weight is shared by the law of the lever, to within half a kilogram. The trailer's goes to its axle and the coupling, and the truck's to its two axles.
- A figure in kilograms is the very weight that the rules go by. One in pounds is less than a pound from that weight times 2.20462.
- An overloaded axle reads more than its limit, and one with room to spare reads less.
- While the other two axles are under their limits, one that's exactly full reads the same as its limit, and the weighbridge's figure is the overloaded axle's reading less its limit.

That the other two always are under their limits is only tested. So are where each weight sits, and that the page never mixes units.

### The trip

The truck will leave with a load that's too tall or too heavy. It stops at the first obstacle that the loaded outline fails to clear, which isn't always the first on the map. The outline is checked at every millimeter while a wheel is on a hump, and every 2 cm on the level. A load may be exactly as tall as a bridge, and heights are shown rounded up to the centimeter. The map gives bridges in meters and humps in centimeters. Nobody travels on a load, so the digger's cab is empty from **Go!** until it's back in the yard.

It's proved that:
- A trip takes the load from the yard down its own job's route, and never leaves without the digger and all of the job's tools. That a tool belongs to the job is checked on every call that stows one.
- The outline is every piece of the digger, the loaded tools and the trailer, with the truck's chassis and cab. It leaves out the wheels and the coupling.
- At each check so far, the outline was clear of every bridge and hump, and on a hump the load was clear of the chassis and the cab.
- A bridge is in the way for 2 m up from its stated clearance, and no lower. A load's height is that of its highest corner, or of the truck's roof if that's higher.
- A trip stops short only when the next 2 cm have the kind of trouble that it names, and it then never counts as arriving.
- An overloaded truck never gets past a weighbridge's barrier, and no truck is turned back more than 42 cm before it.
- An obstacle only counts as passed once the tail and all of the cargo, taken as level, are beyond it.

A hump's shape, how the rig leans on it, and which part gets the blame are only tested. So is that 2 cm is close enough, and that each route takes the whole load past everything. Random loads are tested against a slow model, and for being carried through the road or the coupling.

### Messages

When anything is refused in the yard, the whole digger stops, and every slider goes to its nearest setting to where the digger is. A button or an arrow key that's still held does nothing until it's pressed again. Both parts in a bump glow red, except for the ground. Every message calls the bucket on the arm "the digger's bucket".

A reason or a hint stays until the next *move*. A move is sending a lever somewhere, dragging further, picking up or moving a tool, **Turn round**, **Go!**, starting over or changing jobs. Pushing on into the same bump leaves its message up, so that it doesn't flicker. **Hint** replaces a reason, and the digger stays stopped.

It's proved that:
- While a reason is up, the digger doesn't move by itself, and the reason doesn't go by itself.
- A hint doesn't stop the digger, and stays up as it moves, unless something is refused.
- A moving lever never stops short by itself without giving a reason.

That the levers move at all is only tested.

### The jobs

The first six jobs are one for each place. Jobs 7 to 60 borrow those places' scenery, and three kinds take turns:
- **Squeeze** has three or four tools.
- **Bumps** has a hump under its lowest bridge, which stops some load that's all green in the yard.
- **Balance** can't be done with the usual fold, which is Bucket -120 degrees, Stick -150 and Boom 6. The weight has to go further forward, or further back.

Every road has one weighbridge. From job 7 on, a road has three to five obstacles, with at least one bridge of 3.20 to 4.50 m, and any humps are 20 to 40 cm. No two jobs have the same tools and limits. Every job has an answer that the sliders and buttons can make. From job 7 on, it leaves 50 to 200 kg to spare on the trailer axle and on the drive axle, and 5 cm under every bridge. None of this is proved, but it's tested for each job.

Every job is open from the start, and the page opens at the first that has no star. The tabs along the top are the first six. A tag with the picture gives the current job's number, its place or kind, and its star. On the board, a later job goes by its kind. Each of the first six and each kind has its own color and small picture, and the current job is yellow with a thick ring. The arrow keys move between jobs there.

### Show me

**Show me** draws an outline of the job's answer, and marks its setting on each slider. It isn't a move, and never changes the load, the readings, what's refused or where a trip stops. On the road, the outline is hidden and the button is disabled. The outline goes on a second press, **Start over**, a reload or a change of job.

The sliders are in the order Drive, Bucket, Stick, Boom. Send them to their marks from the top down, each once the last has stopped, with **Turn round** after Drive if it's needed. From a fresh start, two passes copy any job's digger.

A mark turns green when its slider is on it. A tool's outline is dashed in the tool's own color, and turns solid green when the tool is exactly there. The digger's turns green when it counts as a copy. It's proved that it counts just when it faces the answer's way and each lever is within half a press of its mark. That much is allowed because a bump or a held button can leave a lever between presses, where the buttons might never get it any closer.

The tests check that every such copy is all green in the yard, and that one for each job arrives. This drives all of them, some 10,500, in about ten minutes:

    stet build slow/every_copy.stet && tmp/every_copy

### Stars, saving and starting over

Arriving earns a gold star, which is solid, on a disc. **Show me** counts as help, and after help a job earns a silver one, which is hollow, on a square. Stars from before there were two kinds are gold.

The browser keeps the stars, the help, each job's load, the unit and the sound switch. A reload ends a trip, and the load is back in the yard as it was. If two tabs play the same job, the last move is the one that's kept.

**Start over** empties the job's trailer and its saved load, forgets its help, and begins its next *round*. A load belongs to the round in which it was begun. Starting over acts in every tab that's on that job, and one that was asleep catches up when it's shown. A trip that's under way ends with no star, and a load from an earlier round doesn't come back. Other jobs are left alone.

It's proved that:
- No star is ever lost, and a gold one never turns silver.
- Help is only forgotten when the job's round goes up, and starting over does that for just that job.
- A load from an earlier round earns no star. Any other that arrives earns gold unless the job has had help, and leaves other jobs' stars alone.

That only arriving earns a star, that a load goes by the right round, and all of the saving are only tested, partly by three tabs that play at random against a model.

### The picture, small screens and sound

In the yard, every tool and every part of the digger can be seen and dragged, at any window size. The picture goes up to 6.4 m, and zooms out for a taller arm. It moves along to keep the digger and the job's tools at least 30 cm inside its edges, and zooms out only if that isn't enough. With **Show me**, it also zooms out to take in the outline and the trailer. It may leave out the truck. It holds still during a drag, and catches up afterward.

It's proved that, with or without **Show me**, the picture aims to be wide enough for the digger and all of the job's tools, with 25 cm to spare at each side, and tall enough for the digger and the tools that are aboard. It's also proved that it aims to zoom out far enough for any width that it's asked to show. That it gets there, and takes in the outline, the knobs and the tools that lie below the road, is only tested.

On a phone, the three axles' weights and limits are just under the picture. In a window that's under 700 pixels wide and at least 600 high, they, the picture and the whole message stay in view as the controls scroll, and every control can be scrolled clear of them. On a phone on its side, from 640 by 360 to 932 by 430, the picture and the weights show without scrolling, since the top bar puts its buttons in one row and its title on two lines.

A hidden page pauses, is silent within a second, and goes on with its noise when it's shown. It's proved that a note only starts when the browser has just said that the page is visible, and that each is set to end within a second.

## Known limits

- Each slider has to stop before the next is sent, and the page doesn't say so. In a job whose digger faces backward, hurrying can leave **Turn round** refused, with no mark that leads out of it.
- With forced high-contrast colors, the sliders and the scales' bars can't be seen. The buttons and figures still show.
- On a touch screen that's 320 pixels wide, the **Load** buttons stick out, and the page scrolls sideways.
- In a window under 600 pixels high, the picture and the message scroll away, so the tools' buttons may have to be used without seeing either.
- If the saved stars can't be read, the page shows none and doesn't say so. Their text is kept under "stars.unread".
- If two tabs save within a few milliseconds, one's change can be missed.
- A tab that's still running an earlier version of the page doesn't start over with the others until it's reloaded.

## The code

| In site/src | What it holds |
|-|-|
| rules/ | The rules and their claims, with no vars or views. All sixty jobs are in catalog.stet. |
| game.stet, hand.stet | The levers and the trip, and dragging. |
| saving.stet, progress.stet | A load from move to save to **Start over**, and the stars. |
| show_me.stet, unit_choice.stet | Whether there's an outline, and the unit. |
| picture/ | The SVG, whose outlines are the rules' own shapes. shot.stet says what it aims to show. |
| panels/ | The controls and the readouts. |
| words.stet, sound.stet, speaker.stet | What the page says, its noises, and the port that plays them. |

The tests of x.stet are in x.tests, and `stet test site/src/saving.tests` runs one file. Subjects that span several files have their own, which are humps.tests, later_jobs.tests, messages.tests, several_tabs.tests and small_screens.tests. The shared helpers are in player.tests, side_by_side.tests and rules/helpers.tests.

The page uses Stet's look, icons, tabs and dialogs. It leaves out toasts, because advice has to stay until a slow reader has finished it; shortcuts, because the sliders already take the arrow keys; tooltips, because a finger can't hover; extra/zoomable, because a drag in the picture moves the digger; widgets/list_keys, because the board is a grid and not a list; and extra/undo, because any move can simply be made backward.
