# Reviews

## 2027-01-08, at 2ef217c

**No bug was found.**

### What was tried

All of it was on the built site in Chromium, and the proved rules were tried too.

- The seven cases of "Let the blur limit follow the sensor".
- About 8,600 random steps with sliders, handles, switches and buttons, by mouse and keyboard. After each, the labels, circles, zone and scaled limit matched a separate model in exact fractions, no zoom had changed the caption, and the controls fit 1280 by 720.
- About 2,000 shared pairs, many at the camera's limits or one step apart. Every row, constant, figure and verdict matched that model. Exact halves in the two figures that the ticket exempts were left out.
- Links that were cut short, doubled, percent-encoded or followed by punctuation, and Back, Forward and reload around them.
- Two tabs keeping into one pair, a damaged saved pair, and storage that's full or blocked. The page says when it can't save.
- The new switch, "Keep as A" and other buttons in the middle of a move, sliders left between notches, touch drags, and windows from 320 to 1440 wide.

### For the owner to decide

Each of these was seen, and could fairly be what's wanted. Each starts from a fresh page, and "the switch" is "Scale the limit with the sensor".

1. **At the slider's end, the limit stops scaling, and a pair's verdict changes.** Choose half size, 50 mm and 60 µm, turn the switch on, and keep it as A. Choose full frame, 100 mm and f/4, and keep it as B. The limit is 100 µm, not 120, so the depths are 86.6 cm and 70.4 cm, More in A. The same two cameras are About the same in the ticket's case 6. Only the essay's "as far as its slider goes" warns her. Likewise, 5 µm on full frame is still 5 µm on half size. This is README.md's second open question.
2. **Turning the switch off and on can lose her limit.** After that B, turn it off and on, and go back to half size. The limit is 50 µm, where she had 60. README.md names this.
3. **Two tiny depths that are 2% apart can read as double.** Focus at 0.4 m at f/4, and keep 41 µm as A and 42 µm as B. They read 0.2 cm and 0.4 cm, More in B. The true depths are 3.94 mm and 4.03 mm. It follows from rounding the zone's ends, and judging figures as written.
4. **The essay's widest view is full frame, but is judged by the smaller sensor's limit.** Turn the switch on, and focus at 1 m. A screen reader is told that all three things in that view are sharp. Choose half size: the view is the same, and now all three are blurred, by 15 µm. Her limit for full frame is still 30 µm.
5. **"Keep Mabel the same size as I walk" moves the focus.** Focus at 9 m, and turn it on and off. The focus is now at 3 m, and nothing on the page said that it would move.
6. **After "Try A on your camera", a toast covers controls at 1280 by 720.** It hides "Reset the camera" and most of the switch's label, for 30 seconds or until it's dismissed.
7. **A depth of kilometers is cut off on a phone.** Keep a pair with 66 mm and f/18, focused at 8.1 m. Its "1,996.145 m" doesn't fit its cell at 320 wide. At 390 wide, it took a hand-made link with a depth of 2,000 km.
