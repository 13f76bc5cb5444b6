# Reviews

## 2027-01-09, after "Weights in pounds" (180ca08)

I played the served page in Chromium, by mouse, keyboard and an emulated touch screen.

- 325 trips in the later jobs, with loads scattered round the answers. Each ended as a separate model of the drawn outline said it should. The axles added up in both units, each pound figure was less than a pound out, and the weighbridge's figure matched the scales.
- Some 600 random presses, drags and reloads. Nothing panicked, the axles always added up, units were never mixed, and each load came back from a reload.
- Keys held through a refusal, two tabs on one job, saved data that was cut short or out of range, dark mode, about twenty window sizes, and the ticket's case 6 at a hurried pace in all sixty jobs.

I found nothing wrong in the joints, the weights or the trip.

### Bugs

**1. On a touch phone that's on its side, the axles' limits can't be seen without scrolling.**
- Input: open a fresh page on a touch screen of 667 by 375, in either unit. In a test, that's `open_blank_tab()`, `add_touch_screen()`, `visit("/")` and `resize(667, 375)`.
- Right answer: the three weights and their limits are in view. The ticket says "On a phone, the three weights and their limits still show without scrolling", and the project's tests ask for it at this very size.
- What it did: the row of weights and limits ran from 376 to 397 px down, wholly below the screen. Only the labels under the wheels showed, and they give no limits. It's the same at 640, 740 and 780 by 360. With a mouse the row fits at 667 by 375, and loses about 8 px at 360 high. With touch it fits at 812 by 375.

**2. Start over isn't kept if another tab has played the job, and the copied load then earns gold.**
- Input: open a fresh page in two tabs, both on the Farm. In the second, press **Show me**, set Drive 300, Bucket -120, Stick -150 and Boom 6, load the bucket, and press **Go!** for a silver star. Close that tab. In the first, press **Start over** and accept. Reload, choose the Farm and press **Go!**
- Right answer: after the reload the trailer is empty, so **Go!** is refused and the star stays silver. README.md counts starting over as a move, and says that with two tabs "the last move is the one that's kept".
- What it did: the copied load was back on the trailer, though the help had been forgotten. It arrived, and the star turned gold. The load comes back without **Show me** too.

**3. On a touch phone that's 320 px wide, the page scrolls sideways.**
- Input: open a fresh page on a touch screen of 320 by 568, in either unit.
- Right answer: nothing scrolls sideways, as the project's tests ask at this size.
- What it did: the page was 332 px wide on the Farm and 341 on Dino dig. The **Load** buttons stuck out of their panel and past the screen's edge. With a mouse it fits. A phone's own font may change these widths.

### For the owner to decide

- **Hurrying spoils the slider order.** README.md says to let each slider stop first, but the page doesn't tell the child. With a second between steps, case 6 ended without a green outline in 27 of the 28 jobs whose digger faces backward, and in none of the others. In the Quarry, **Turn round** is first refused on the ramp. By the second round the arm is folded, so it's refused with "Lift the arm first", and no mark leads the child to do that.
- **A tab that's left open keeps a copied load after another starts over.** The help is forgotten in both, so that load then earns gold with no reload.
- **On an upright phone, a tool can be loaded out of sight.** At 360 by 640, choose Dino dig and tap the big bucket before driving. It goes to the step, which is off the right of the picture, so it seems to vanish.
- **If the saved stars can't be read, the page shows none and doesn't say so.** I only saw this by cutting the saved text short by hand. The old text is kept, under "stars.unread".
