# Reviews

## 2027-01-08, at 4b378cb

I tried the built page in Chromium, at desktop and phone sizes.

- **In real time:** keys, mouse and touch; pausing, hiding, going back, reloading and closing; a stamp earned just before leaving; damaged and blocked storage; a busy page and a slow processor; and when the lamps' notes are scheduled. I didn't listen to them.
- **On a scripted clock:** the ticket's plays in cases 2, 3, 4 and 6, which all came out right. Also 70 nights of clean and sloppy play, as far as round 18, with uneven frames, pauses and late presses. After every press the drops matched a separate model, as did each tally's bows, applause and reasons.

### Bug: on a slow or busy page, the same key press gives different tosses

**Input.** Open the page, and begin a night with Space or a click on the picture. Don't click the buttons under it. Then try either of these, with real key events (I used the DevTools protocol's `Input.dispatchKeyEvent`):

1. Slow the processor six times in DevTools, which gave 30 to 40 frames a second. Hold Space for exactly 290 ms, in each of ten fresh nights. Do the same with 275 ms.
2. At full speed, hold Space or the down arrow for 200 ms. Have the page be busy for 500 ms, from 100 ms into that press: `setTimeout(() => { const end = performance.now() + 500; while (performance.now() < end); }, 100)`.

**The right answer.** In 1, every 290 ms press clears the lanterns, and no 275 ms press does. In 2, all 60 drops are tossed and none is spilled, since the dish only pours after 0.4 seconds. SPEC.md says that the same press always gives the same toss. README.md says that a dip's length depends only on the time between its two ends, and that a press that's heard late takes back the ticks played meanwhile.

**What it did.**

| Press | Space, undisturbed | Space, slow or busy | Mouse, slow or busy |
|-|-|-|-|
| 290 ms, slow | 10 of 10 high | **7 of 10 high** | 10 of 10 high |
| 275 ms, slow | 0 of 10 high | **3 of 10 high** | 0 of 10 high |
| 200 ms, busy | no spill | **4 drops poured** | no spill |

It can end a night, too. Holding Space for 3.23 seconds from the start leaves 3 drops. If the page is busy for 500 ms across the release, the dish runs dry, though with the mouse the 3 drops stay. Input 2 also comes out right with Space if Mute was clicked first, and still has the focus.

### For the owner to decide

1. **Should 17 of the 40 late beats be faster?** They're slower than the ticket asks, as README.md's table and question say. The fox gets one sixtieth faster in round 8, and never again. Even so, his round 12 is tight: play 30, 11, 10, 62 is clean, and 40, 11, 10, 62 costs an apology.
2. **May tapping unsteady the beat?** You've accepted that tapping hurries the night, but the latest ticket asks for one steady beat. The monk of round 8 gives up 2.56 seconds after his first lamp if the button is left alone, and 2.20 seconds after it at five taps a second.
3. **Should a late release take back a night's end, as it does a try's?** Hold from the start, and let go at 3.15 seconds, which leaves 4 drops. If the page plays a frame at 3.79 seconds before it hears that release, the tally shows 60 lost, and stays. I only got this order on the scripted clock. Chromium itself delivered the release first in each of my tries.
4. **Should the child get the adults' caption?** In round 3, it's "Bows get longer as the night goes on. Toss before the child bows." Her bow never gets longer, and needs no toss.
5. **Should a night save its record as it goes?** I crashed the tab after three rounds and 4,310 applause, and there was no record afterwards. README.md says so, and the longest nights have the most to lose.
6. **Is it all right that two tabs can lose a stamp?** When I made two save in the same millisecond, one stamp was lost, three times out of three. README.md says so, and one player could hardly do it.
