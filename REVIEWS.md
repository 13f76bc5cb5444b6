# Reviews

## 2027-01-09, after "Weights in pounds" (180ca08)

I played the served page in Chromium, by mouse, keyboard and an emulated touch screen.

- 325 trips in the later jobs, with loads scattered round the answers. Each ended as a separate model of the drawn outline said it should. The axles added up in both units, each pound figure was less than a pound out, and the weighbridge's figure matched the scales.
- Some 600 random presses, drags and reloads. Nothing panicked, the axles always added up, units were never mixed, and each load came back from a reload.
- Keys held through a refusal, two tabs on one job, saved data that was cut short or out of range, dark mode, about twenty window sizes, and the ticket's case 6 at a hurried pace in all sixty jobs.

I found nothing wrong in the joints, the weights or the trip.

### Bugs

**1. On a touch phone that's on its side, the axles' limits can't be seen without scrolling.**
- Input: open a fresh page on a touch screen of 667 by 375, in either unit. In a test, that's `open_blank_tab()`, `add_touch_screen()`, `visit("/")` and `resize(667, 375)`.
- Right answer: the three weights and their limits are in view. The ticket says "On a phone, the three weights and their limits still show without scrolling", and the project's tests ask for it at this very size.
- What it did: the row of weights and limits ran from 376 to 397 px down, wholly below the screen. Only the labels under the wheels showed, and they give no limits. It's the same at 640, 740 and 780 by 360. With a mouse the row fits at 667 by 375, and loses about 8 px at 360 high. With touch it fits at 812 by 375.

**2. Start over isn't kept if another tab has played the job, and the copied load then earns gold.**
- Input: open a fresh page in two tabs, both on the Farm. In the second, press **Show me**, set Drive 300, Bucket -120, Stick -150 and Boom 6, load the bucket, and press **Go!** for a silver star. Close that tab. In the first, press **Start over** and accept. Reload, choose the Farm and press **Go!**
- Right answer: after the reload the trailer is empty, so **Go!** is refused and the star stays silver. README.md counts starting over as a move, and says that with two tabs "the last move is the one that's kept".
- What it did: the copied load was back on the trailer, though the help had been forgotten. It arrived, and the star turned gold. The load comes back without **Show me** too.

**3. On a touch phone that's 320 px wide, the page scrolls sideways.**
- Input: open a fresh page on a touch screen of 320 by 568, in either unit.
- Right answer: nothing scrolls sideways, as the project's tests ask at this size.
- What it did: the page was 332 px wide on the Farm and 341 on Dino dig. The **Load** buttons stuck out of their panel and past the screen's edge. With a mouse it fits. A phone's own font may change these widths.

### For the owner to decide

- **Hurrying spoils the slider order.** README.md says to let each slider stop first, but the page doesn't tell the child. With a second between steps, case 6 ended without a green outline in 27 of the 28 jobs whose digger faces backward, and in none of the others. In the Quarry, **Turn round** is first refused on the ramp. By the second round the arm is folded, so it's refused with "Lift the arm first", and no mark leads the child to do that.
- **A tab that's left open keeps a copied load after another starts over.** The help is forgotten in both, so that load then earns gold with no reload.
- **On an upright phone, a tool can be loaded out of sight.** At 360 by 640, choose Dino dig and tap the big bucket before driving. It goes to the step, which is off the right of the picture, so it seems to vanish.
- **If the saved stars can't be read, the page shows none and doesn't say so.** I only saw this by cutting the saved text short by hand. The old text is kept, under "stars.unread".

## 2027-01-09, a second look at the same code (f32e17f)

I played the build from `stet release` in Chromium, and looked where the review above didn't.

- When the sounds play, hidden tabs, the Back button, blocked storage, and the real six-job page's stars and loads, with that page still open in another tab.
- Small tablets, what a phone's picture leaves out, high contrast, large text, and a trip with the processor slowed six times.
- The keyboard's order and focus, a held Enter, double clicks, and some 470 random drags of the sliders, knobs and tools by mouse and touch. No slider was left away from its lever, and no knob moved another lever.
- 70 trips in the first six jobs with random poses, checked against the drawn shapes at every frame. Nothing passed through a bridge, a hump or the truck, and the 11 that hit something stopped at it. Of the rest, 54 ended at the weighbridge.

I too found nothing wrong in the joints, the weights or the trip. I didn't try the three bugs above again.

### Bugs

**4. In a window that's 480 to 699 px wide, the picture hides the reason for a refusal.**
- Input: open a fresh page on a touch screen of 480 by 800. On the Farm, drive to 300, scroll down just far enough to reach the small bucket's row, and press **Load** and then its right arrow.
- Right answer: "There's no room for the small bucket there." can be read. README.md says that on an upright phone that's at least 600 pixels high, the weights "and the message stay in view as the controls scroll". The ticket "Say why the digger stopped" says that a reason must stay on the screen.
- What it did: the picture and the axles stayed at the top, and the message slid behind them, so the button seemed dead. It's the same on a small upright tablet, at 600 by 960 or 540 by 720, with the drill in Dino dig. It's fine at 479 by 900 and at 700 by 900.

**5. On a phone, a loaded tool can be out of the picture when the digger is aboard.**
- Input: at 390 by 800, choose job 12 and don't press **Show me**. Drive to 155, turn round, and set Bucket 10, Stick -50 and Boom 10, which is the answer's pose and what the hint asks for. Tap the big bucket in the yard.
- Right answer: the bucket can be seen and dragged. README.md only allows a tool to be out of a phone's picture "until the digger is driven aboard". The review above left that earlier case to the owner.
- What it did: the bucket went to the step, wholly past the right edge, and the picture didn't follow. The page said "The drive axle has too much to carry. Move some weight away from the truck.", but the weight to move couldn't be seen or dragged. After **Go!** it was turned back at the weighbridge. It's the same at 430 by 932. In the other eight Balance jobs that face backward (18, 24, ... 60), the first tool was partly or wholly cut off. The tool's buttons still work, and **Show me** brings it into view, at the cost of the gold star.

**6. The engine's noise goes on and on in a hidden tab.**
- Input: with the sound on, load the Farm, press **Go!**, and switch to another tab before the truck arrives.
- Right answer: the noise stops, either with the truck or when the trip would have ended, some ten seconds later.
- What it did: the truck stood still, but the engine played nine notes a second for as long as I watched, which was 90 seconds. It only ended once the tab was shown again and the trip had finished. The digger's noise does the same if the tab is hidden while a lever is moving. I counted the notes that the page started on its running audio context, and didn't listen.

### For the owner to decide

- **In high contrast, the sliders are invisible.** With forced colors emulated, as Windows' contrast themes set them, none of the four has a track or a thumb. **Show me**'s marks float on nothing, and the scales' bars are gone too. The buttons and figures still show.
- **On a short phone, the tools' buttons are used blind.** README.md only keeps the picture in view from 600 px high. At 375 by 553, scrolling to the drill's row in Dino dig takes both the picture and the message off the screen, so neither a move nor a refusal shows.
