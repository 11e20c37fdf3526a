# Reviews

## 2027-01-08, after "Hold still"

One small bug was found. The program wasn't changed.

### Bug: "Try a new pose" can deal the pose whose answer was just shown

- **Input.** Open `/?city=new_york&pose=1`. Press "Drop the curtain", "Spine: Left", "Close the lid" and, at the verdict, "Try a new pose". Repeat, and compare her pose before and after. In a page test with reduced motion, where the random numbers are the same on every run, it happens after the 39th miss.
- **Right answer.** A different pose. The button says so, and README.md says "A miss shows the answer, so the next try is dealt afresh".
- **What it did.** It dealt the same pose for stars, after 22 of 1,800 misses in New York. In one that was followed up, she faced the same way too, and repeating the answer earned three stars. New York has the fewest poses, 82, and the other cities have 124 to 452.

### For the owner to decide

- **While she holds still, her first angle can hide a bent joint.** By the game's own check, it does in 552 of the 2,686 puzzles, and in all 90 of New York's. The slider brings the joint out, and is always labeled "Turn her to see every joint", but nothing says when it's needed. This bears on README.md's open question: without the slider, no New York pose would be wholly shown.
- **On a small phone, a peek can open with that slider under the stage.** With the switch on, scroll down to the knees' buttons and peek. At 320 by 568 the slider is wholly covered, and at 360 by 640 mostly. Scrolling up brings it back.

### What was tried, and held

All of it was in Chromium, on the built page. No real phone or screen reader was used, and nobody listened to the sounds.

- 400 random rounds across all eight cities, against a separate model of the rules. They mixed bends, Undo, peeks, rehearsals, hints, Swap sides and the switch. Every verdict, list of mistakes, count, hint and star agreed, and no remembered pose was dealt.
- Stillness in six cities' rehearsals with a hint showing, judged by the whole canvas at each half second for ten seconds. The slider by finger, across changes of city.
- Storage that's full or blocked: the page says so, and keeps the stars, the switch and the rehearsed poses for that visit. Going Back to a page after the stars and the switch had changed.
- Double clicks and double taps on the buttons that move a round on, with and without reduced motion. Keys with Caps Lock, a French layout, the number pad, the instructions open, and a focused button that had just been disabled.
- Links with negative, huge, repeated and mangled seeds. One that isn't a number, such as `pose=41.`, deals a random pose without saying so.
- Tabbing through the buttons while building and rehearsing, at 13 sizes of window down to 320 by 256, with and without a touch screen. Pictures of a round at eight sizes, and of building in forced colors.
- The gap between a tap and a drag, in the rules alone: with one joint bent, and with an elbow and the spine, a drag from a limb's end to each of its other dots gave that dot's position.
