# Reviews

## 2027-01-08, at 4b378cb

I tried the built page in Chromium, at desktop and phone sizes.

- **In real time:** keys, mouse and touch; pausing, hiding, going back, reloading and closing; a stamp earned just before leaving; damaged and blocked storage; a busy page and a slow processor; and when the lamps' notes are scheduled. I didn't listen to them.
- **On a scripted clock:** the ticket's plays in cases 2, 3, 4 and 6, which all came out right. Also 70 nights of clean and sloppy play, as far as round 18, with uneven frames, pauses and late presses. After every press the drops matched a separate model, as did each tally's bows, applause and reasons.

### Bug: on a slow or busy page, the same key press gives different tosses

**Input.** Open the page, and begin a night with Space or a click on the picture. Don't click the buttons under it. Then try either of these, with real key events (I used the DevTools protocol's `Input.dispatchKeyEvent`):

1. Slow the processor six times in DevTools, which gave 30 to 40 frames a second. Hold Space for exactly 290 ms, in each of ten fresh nights. Do the same with 275 ms.
2. At full speed, hold Space or the down arrow for 200 ms. Have the page be busy for 500 ms, from 100 ms into that press: `setTimeout(() => { const end = performance.now() + 500; while (performance.now() < end); }, 100)`.

**The right answer.** In 1, every 290 ms press clears the lanterns, and no 275 ms press does. In 2, all 60 drops are tossed and none is spilled, since the dish only pours after 0.4 seconds. SPEC.md says that the same press always gives the same toss. README.md says that a dip's length depends only on the time between its two ends, and that a press that's heard late takes back the ticks played meanwhile.

**What it did.**

| Press | Space, undisturbed | Space, slow or busy | Mouse, slow or busy |
|-|-|-|-|
| 290 ms, slow | 10 of 10 high | **7 of 10 high** | 10 of 10 high |
| 275 ms, slow | 0 of 10 high | **3 of 10 high** | 0 of 10 high |
| 200 ms, busy | no spill | **4 drops poured** | no spill |

It can end a night, too. Holding Space for 3.23 seconds from the start leaves 3 drops. If the page is busy for 500 ms across the release, the dish runs dry, though with the mouse the 3 drops stay. Input 2 also comes out right with Space if Mute was clicked first, and still has the focus.

### For the owner to decide

1. **Should 17 of the 40 late beats be faster?** They're slower than the ticket asks, as README.md's table and question say. The fox gets one sixtieth faster in round 8, and never again. Even so, his round 12 is tight: play 30, 11, 10, 62 is clean, and 40, 11, 10, 62 costs an apology.
2. **May tapping unsteady the beat?** You've accepted that tapping hurries the night, but the latest ticket asks for one steady beat. The monk of round 8 gives up 2.56 seconds after his first lamp if the button is left alone, and 2.20 seconds after it at five taps a second.
3. **Should a late release take back a night's end, as it does a try's?** Hold from the start, and let go at 3.15 seconds, which leaves 4 drops. If the page plays a frame at 3.79 seconds before it hears that release, the tally shows 60 lost, and stays. I only got this order on the scripted clock. Chromium itself delivered the release first in each of my tries.
4. **Should the child get the adults' caption?** In round 3, it's "Bows get longer as the night goes on. Toss before the child bows." Her bow never gets longer, and needs no toss.
5. **Should a night save its record as it goes?** I crashed the tab after three rounds and 4,310 applause, and there was no record afterwards. README.md says so, and the longest nights have the most to lose.
6. **Is it all right that two tabs can lose a stamp?** When I made two save in the same millisecond, one stamp was lost, three times out of three. README.md says so, and one player could hardly do it.

## 2027-01-08, at 898c264

A second look at the same code, where the review above didn't go. I tried the released page in Chromium, and didn't listen to it.

- **In real time:** killing the whole browser; stalls of over 0.7 seconds; where the focus goes as buttons come and go; practice by keyboard alone; double clicks and taps; repeating keys; and two mouse buttons at once.
- **On a scripted clock:** thirteen rounds without a spill, reading the lamps, the captions and the eight colors off the page; Show me for all 56; half an hour of the title, which leaked no memory; a page that's been open for 36 minutes to 400 days; full storage; small screens; and a record and stamps from the release before the ticket, with a tab of each release open. None of these showed a bug.

### Bug: a finished night's record is lost if the browser dies soon afterwards

**Input.** Begin with a new browser profile, and open the page. After a few seconds, play a night for 10 applause: begin, wait 1.5 seconds, and hold Space until the dish is dry. Eight seconds later, play one for 30: nod to the child, wait 2.2 seconds, and hold. Its tally says "That's your best night yet!" Leave that showing for 20 seconds, and then kill all of the browser's processes with SIGKILL. Open the page again with the same profile and address, and finish a poor night.

**The right answer.** "Your best is 30." README.md says that the record never falls, and that it's saved as the night ends, so that a crash only loses what's been earned since. This isn't question 5 above, since the night had ended.

**What it did.** It said "Your best is 10.", and nothing had warned that the record wasn't kept. That happened with a kill after 3, 8 and 20 seconds, but not after 45. A first night's record was lost after 1.5 and 3 seconds, but not after 10. Closing the browser properly kept it. Stamps do survive: in two runs, a kill lost the record and kept a stamp that was earned *after* it, as little as half a second before the kill.

### Bug: tapping during a stall makes the game play through it, so a whole signal can go unseen

**Input.** In practice, pick the cook in round 7, and click the picture to begin. Have the page freeze for 2.2 seconds, from 1.2 seconds after that click, which is just before the first lamp: `setTimeout(() => { const end = performance.now() + 2200; while (performance.now() < end); }, 1200)`. As one might with a frozen game, click the picture for 80 ms at 1.5, 2, 2.5 and 3 seconds. I used the DevTools protocol's `Input.dispatchMouseEvent`, with timestamps.

**The right answer.** The three lamps light once the page moves again, as they do if nothing is pressed. README.md says that if the page stalls for over 0.7 seconds, the game waits for it, and SPEC.md that each guest signals early enough to be answered.

**What it did.** No lamp was ever drawn. The cook's first bubble was "OH DEAR! TOO LATE", and the apology cost 12 drops. That happened three times out of three with each of the mouse, a finger, and Space while Mute has the focus. One press is enough in a shorter stall: in a night, with a stall of 1.3 seconds and the mouse held from halfway through it, 6 drops had been poured by the time that it moved again. If the same hold began 0.2 seconds into the stall, the game waited, and none had.

For whoever fixes the first review's bug: with nothing focused, Space does get all three lamps here, so try this input again after that fix.

### For the owner to decide

1. **Should the right mouse button keep him bent?** It does nothing by itself. But if it goes down during a 200 ms dip with the left, he stays bent until it's let go too. Holding it for 0.9 seconds poured 13 drops, with no toss.
2. **Should a long press inside a stall be a toss?** A press of one second, all within a stall of two, tossed all 60 drops. README.md says that a press of over two thirds of a second gives no toss, but also that the game waits for a stall.
3. **Should practice fit a window that's zoomed to 400%?** At 320 by 180, the caption runs off the left edge and Mute off the right.
