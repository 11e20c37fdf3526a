# Reviews

## 2027-01-08, after "Hold still"

One small bug was found. The program wasn't changed.

### Bug: "Try a new pose" can deal the pose whose answer was just shown

- **Input.** Open `/?city=new_york&pose=1`. Press "Drop the curtain", "Spine: Left", "Close the lid" and, at the verdict, "Try a new pose". Repeat, and compare her pose before and after. In a page test with reduced motion, where the random numbers are the same on every run, it happens after the 39th miss.
- **Right answer.** A different pose. The button says so, and README.md says "A miss shows the answer, so the next try is dealt afresh".
- **What it did.** It dealt the same pose for stars, after 22 of 1,800 misses in New York. In one that was followed up, she faced the same way too, and repeating the answer earned three stars. New York has the fewest poses, 82, and the other cities have 124 to 452.

### For the owner to decide

- **While she holds still, her first angle can hide a bent joint.** By the game's own check, it does in 552 of the 2,686 puzzles, and in all 90 of New York's. The slider brings the joint out, and is always labeled "Turn her to see every joint", but nothing says when it's needed. This bears on README.md's open question: without the slider, no New York pose would be wholly shown.
- **On a small phone, a peek can open with that slider under the stage.** With the switch on, scroll down to the knees' buttons and peek. At 320 by 568 the slider is wholly covered, and at 360 by 640 mostly. Scrolling up brings it back.

### What was tried, and held

All of it was in Chromium, on the built page. No real phone or screen reader was used, and nobody listened to the sounds.

- 400 random rounds across all eight cities, against a separate model of the rules. They mixed bends, Undo, peeks, rehearsals, hints, Swap sides and the switch. Every verdict, list of mistakes, count, hint and star agreed, and no remembered pose was dealt.
- Stillness in six cities' rehearsals with a hint showing, judged by the whole canvas at each half second for ten seconds. The slider by finger, across changes of city.
- Storage that's full or blocked: the page says so, and keeps the stars, the switch and the rehearsed poses for that visit. Going Back to a page after the stars and the switch had changed.
- Double clicks and double taps on the buttons that move a round on, with and without reduced motion. Keys with Caps Lock, a French layout, the number pad, the instructions open, and a focused button that had just been disabled.
- Links with negative, huge, repeated and mangled seeds. One that isn't a number, such as `pose=41.`, deals a random pose without saying so.
- Tabbing through the buttons while building and rehearsing, at 13 sizes of window down to 320 by 256, with and without a touch screen. Pictures of a round at eight sizes, and of building in forced colors.
- The gap between a tap and a drag, in the rules alone: with one joint bent, and with an elbow and the spine, a drag from a limb's end to each of its other dots gave that dot's position.

## 2027-01-08, a second look

No new bug was found. The program wasn't changed, so the bug and the two questions above are still open.

### For the owner to decide

- **The stage can't be pinched to zoom where its marks are smallest.** At 568 by 320, a rehearsal's L and R are in 5-pixel type, and at 360 by 640 in 8-pixel type. A pinch on the stage zooms while she's studied, but not in a rehearsal or after the verdict. In a rehearsal, a pinch that begins on the mannequin bends it, which Undo takes back.
- **In Venice, one dot lies so near the middle of a thigh that a drag to it counts as a tap.** Open `/?city=venice&pose=2`, drop the curtain and set Left hip: Out. Take the thigh just past its middle, and drag it 5 pixels to the Forward dot. The hip goes to Back. The right hip does the same when the mannequin faces the other way. This is README.md's rule for drags under 4 cm, and the buttons still work.
- **A damaged save loses every city's stars without a word.** With the saved `tour` cut short, or with 4 stars in one city, the page gives no notice, and the next win saves that city alone. The old text is kept under `tour.unread`, which the page doesn't offer back. The damage was done by hand, and no way was found for play to cause it.

### What was tried, and held

The page was played in Chromium, in real time, with an emulated mouse, pen and fingers. No real phone or screen reader was used, and nobody listened to the sounds.

- **The verdict's marks,** in the rules alone, for 10,800 wrong answers to 1,200 deals. No number covered another or left the stage, and every mistake had its dotted limb. Pictures of a fit and of a mirror image in Vienna, Cairo and Kyoto looked right.
- **Her tags,** in the rules alone, for those deals. At her first held angle none sat on the other side's hand or foot, and at all five every wholly hidden hand or foot had a dotted string.
- **Drags with any mix of bends,** in the rules alone: 381,647 of them, from a limb to each of its other dots, in every seventh pose and every facing. Only the Venice case gave another position. Unless it's turned, the mannequin never reaches behind the curtain.
- **Interrupted drags:** letting go outside the stage, a second mouse button, opening the instructions, and resizing the window, the last at three pixel densities. One is left open: when a mouse's release was withheld, as a context menu might do, the next click on the stage bent nothing. No real menu could be tried here.
- **Keys:** Enter held on the buttons that move a round on, the shortcuts with Ctrl, Alt or Meta, keys after a click on the stage, and 301 bends undone one by one.
- **The notes that the band plays,** for bends and a mirror image, when muted during the drum roll, and when the first action after a link is a drag.
- **An interrupted reveal:** a frozen tab, the instructions and a change of city each kept the stars. So did a win in a tab that had slept through another's win.
- **Old links:** 2,000 seeds give the same pose and facings as they did before rehearsals were added.
- **A slow device and a long sitting.** With the processor six times slower, dealing, rehearsing and closing the lid each took about half a second or less, and a peek was still within two seconds. From the 100th round to the 300th, memory grew by about a quarter of a megabyte.
- **Text at 150% and 200%,** and four short, wide windows, by pictures of studying, rehearsing and the verdict.
- **The release build,** played through the whole tour to 24 stars, which a reload kept.
