# Reviews

## 2027-01-08, at 2ef217c

**No bug was found.**

### What was tried

All of it was on the built site in Chromium, and the proved rules were tried too.

- The seven cases of "Let the blur limit follow the sensor".
- About 8,600 random steps with sliders, handles, switches and buttons, by mouse and keyboard. After each, the labels, circles, zone and scaled limit matched a separate model in exact fractions, no zoom had changed the caption, and the controls fit 1280 by 720.
- About 2,000 shared pairs, many at the camera's limits or one step apart. Every row, constant, figure and verdict matched that model. Exact halves in the two figures that the ticket exempts were left out.
- Links that were cut short, doubled, percent-encoded or followed by punctuation, and Back, Forward and reload around them.
- Two tabs keeping into one pair, a damaged saved pair, and storage that's full or blocked. The page says when it can't save.
- The new switch, "Keep as A" and other buttons in the middle of a move, sliders left between notches, touch drags, and windows from 320 to 1440 wide.

### For the owner to decide

Each of these was seen, and could fairly be what's wanted. Each starts from a fresh page, and "the switch" is "Scale the limit with the sensor".

1. **At the slider's end, the limit stops scaling, and a pair's verdict changes.** Choose half size, 50 mm and 60 µm, turn the switch on, and keep it as A. Choose full frame, 100 mm and f/4, and keep it as B. The limit is 100 µm, not 120, so the depths are 86.6 cm and 70.4 cm, More in A. The same two cameras are About the same in the ticket's case 6. Only the essay's "as far as its slider goes" warns her. Likewise, 5 µm on full frame is still 5 µm on half size. This is README.md's second open question.
2. **Turning the switch off and on can lose her limit.** After that B, turn it off and on, and go back to half size. The limit is 50 µm, where she had 60. README.md names this.
3. **Two tiny depths that are 2% apart can read as double.** Focus at 0.4 m at f/4, and keep 41 µm as A and 42 µm as B. They read 0.2 cm and 0.4 cm, More in B. The true depths are 3.94 mm and 4.03 mm. It follows from rounding the zone's ends, and judging figures as written.
4. **The essay's widest view is full frame, but is judged by the smaller sensor's limit.** Turn the switch on, and focus at 1 m. A screen reader is told that all three things in that view are sharp. Choose half size: the view is the same, and now all three are blurred, by 15 µm. Her limit for full frame is still 30 µm.
5. **"Keep Mabel the same size as I walk" moves the focus.** Focus at 9 m, and turn it on and off. The focus is now at 3 m, and nothing on the page said that it would move.
6. **After "Try A on your camera", a toast covers controls at 1280 by 720.** It hides "Reset the camera" and most of the switch's label, for 30 seconds or until it's dismissed.
7. **A depth of kilometers is cut off on a phone.** Keep a pair with 66 mm and f/18, focused at 8.1 m. Its "1,996.145 m" doesn't fit its cell at 320 wide. At 390 wide, it took a hand-made link with a depth of 2,000 km.

## 2027-01-08, second review, at b215dae

**One bug was found, in scrolling on a phone.** No wrong figure, label or verdict was found.

### The bug

**On a phone that's held sideways, the page stops scrolling at the ray diagram.**
- Input: open a fresh page on a touch screen of 667 by 375. Swipe up the middle of the screen by 200 pixels, from 300 down, and keep doing so.
- Right answer: the page goes on to the garden, the sliders and the essay, at least when the finger isn't on a handle. The ticket says "It must work on a phone", and its switch is below the diagram.
- What it did: the first swipe scrolled, and the next eight did nothing. No swipe that starts on the diagram scrolls, even on its empty background. The diagram is 640 by 427 there, so it can fill the screen from top to bottom. Swipes then fail both up and down, except in a strip of 13 pixels at each side. Nothing tells her of those strips.
- It's the same at 740 by 360, with strips of 18 pixels, and at 844 by 390, with 70.

### What was tried

It was all on the built site in Chromium, with touch emulated, and away from what the first review covered.

- All 16 of the sayings' pairs. Each lesson was read against its figures and table, and each pair was made hers and loaded into the camera. Also the tally, clearing, and damaged saved answers.
- The caption against what's painted, for 300 random shots. The painted things shared pixels just when the caption said that they overlap.
- Double clicks and taps on the shared pair's buttons, and a toast's way back to a shared pair that has been closed.
- Swipes that scroll, on upright and sideways phones, and mouse drags that leave the drawing or the window.
- Twelve runs of five essay buttons, some from shots at the garden's limits. Hurried presses ended where they do with reduced motion.
- Leaving the page and coming Back, links under `/index.html` or after an odd query, and fragments that are huge or aren't valid text.
- The picture at two extremes of the camera, forced colors, and speed with every pair open, which was about 17 ms a step.

### For the owner to decide

Each of these was seen, from a fresh page. The first review's seven weren't tried again.

1. **A swipe that scrolls can also move what it started on.** At 390 by 844, put a finger on Mabel in the garden, and swipe up 150 pixels, drifting 10 to the right. The page scrolls, and Mabel moves from 3 m to 2.9 m, where she's blurred. The tree, the focus and the photographer move too, with a drift of 30. Moving Mabel or the focus that way turns off "Keep Mabel the same size". A swipe straight up from a slider's track also sets it, as from 30 µm to 84 µm. There's no undo.
2. **A second press on "Close" can clear her own pair.** Keep A and B, open a shared link at 1280 by 720, and press "Close". "Clear my pair" is now under the pointer, in a section that looks much the same. A double click is ignored, but a second click 0.6 seconds later erases both pictures. So does a second tap at 820 wide, and at 390 it swaps them. The ticket accepts that her pair has no undo, but here she never aimed at that button.
3. **In forced colors with a light theme, the limit's ring is white on white.** Mabel's gauge looks empty, though the essay points to "the dashed ring beside each name". The words "sharp" and "blurred" can still be read.
