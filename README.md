# What Stays in Focus

An essay on depth of field, with a camera to play with. Light from a hollyhock, a woman named Mabel and a tree is traced through a thin lens, and the picture that it makes is painted beside the rays.

- **Work the camera.** Drag the lens, its opening, the focus, the three things or the photographer. The arrow keys move those too, and there are sliders. The essay's buttons show each idea, including a walk backward that keeps Mabel the same size. A switch scales the blur limit with the sensor.
- **Compare two pictures of your own.** Keep the camera's picture as A or B, and "Your own pair" sets them side by side, with five figures. It stays in your browser, and a link sends it to the club.
- **Judge six sayings.** Each one opens into pairs of pictures, where it holds and where it fails. Any of them can be loaded into your camera. Your answers stay in your browser.

It's written in Stet, whose pages are experimental, and it has only been tried in Chromium.

    stet run --watch                    # serves it, and prints the address
    stet prove --thorough
    stet test --thorough --scripts      # needs Chromium and Python 3
    stet release                        # writes the site to site/dist

## Open questions

Both are about "Scale the limit with the sensor".

- **Should a walk that starts over scale the limit?** It puts the camera on full frame, and keeps her limit. While the switch is on, that's taken as a change of sensor, so 15 µm on half size becomes 30 µm. If it kept the 15, she'd be back on full frame without the limit that she had there.
- **Should the "Blur limit" slider go further?** It still runs from 5 to 100 µm, as do links and saved pictures. So 60 µm on half size is 100 µm on full frame, and not 120. It's 60 again when she comes back.

## The rules that it keeps

**A thing is labeled sharp exactly when its blur circle is within the chosen limit.**
- Proved: the label follows the thin-lens formula exactly, for each thing at its own distance. So do the sentence that names what's sharp and each picture's description. A circle's width is rounded up to whole microns, and the label never contradicts that number. Whatever is focused on is sharp.
- Proved: the sharp zone's ends are the formula's, rounded inward to whole millimeters, and a thing is in the zone just when it's sharp. The depth of field is taken between those rounded ends. It's never more than the true depth, and is short of it by less than 2 mm. Where the rounded ends meet, it reads "under 2 mm", which is then true. It never reads as zero.
- Only tested: that the formula agrees with a traced ray.

**Each comparison lists every setting that differs between its two pictures.**
- Proved: for any two shots, a setting has a row exactly when its values differ, however slightly, and each of the others is listed as constant. There are no rows only if the shots are the same. A row's two cells are never written alike. Each has its own picture's value, but for the case below, and each number reads back as that value, in the unit that it names.
- Proved: the widths of the opening and the view, which follow from the other settings, are constant only if they're exactly equal. They're written rounded down, to the micron and the millimeter. If two that differ would be written alike, B reads "a shade wider" or "a shade narrower", whichever is true.
- Only tested: that each setting has the right name, and that each pair keeps the settings that it highlights.

**A verdict never contradicts the two figures beside it, and swapping the pictures only swaps the verdicts.**
- Proved: each verdict follows from the two texts beside it. One is more if it's larger by at least a tenth of the smaller. Two zeros, or two endless depths, are about the same, and endless beats any other depth. "Under 2 mm" is about the same as anything up to 0.2 cm, and less than the rest. Swapping the pictures swaps the figures and the verdict's letter, and nothing else.
- Proved: the blur circle and the depth are the picture's own. The circle against the picture's width is the written circle over the sensor's width, to a tenth of a percent, with halves rounded up.
- Only tested: how much tree a circle covers, the tree's height, and that four of the figures read as in the sayings.

**A link shows exactly the two pictures that it was made from, or says that it can't. Opening it changes nothing of the reader's.**
- Proved: the text that any two pictures are written as reads back as just those two, and is refused if it's cut short anywhere. No other text reads as them, so no value is guessed or adjusted, and one beyond the camera's limits is refused. That's checked on every reading, by writing the pair out again.
- A link has no checksum. If someone types another allowed value over one, it's a link to that other picture.
- Only tested: that the page puts that text in the address and takes it out again, and that opening a link leaves her camera, her answers and her pair alone. "Make this my pair" and "Close" both remove the shared pair, and a reload doesn't bring it back.

**Her pair changes only when she keeps a picture, swaps, clears it or makes another pair hers.**
- It outlasts a reload, "Reset the camera" and "Clear my answers". There's no undo.
- During one of the essay's moves, she keeps the picture that it will end on, and the move goes on.
- All of this is only tested.

**Changing focal length from a fixed position never changes which things overlap.**
- Proved: the overlaps that are worked out are those of the outlines as the lens projects them, and the caption's words name just those. Any two shots from one position get the same words. The focal length control moves nothing, unless "Keep Mabel the same size" is on, when it walks the camera on purpose.
- Only tested: that the formula for two shapes meeting agrees with a search of sight lines, and that the picture is painted with the same outlines and projection.

**While "Scale the limit with the sensor" is on, the limit follows the sensor's width. Trying other sensors and coming back gives the limit that she had.**
- Proved: it's scaled from the limit and sensor that she had when she last turned the switch on, moved the limit or loaded a picture. It goes to the nearest whole micron, with halves rounded up, and stops at the slider's ends, 5 and 100 µm. A smaller sensor never gets a looser limit.
- Proved: after any number of turns of any sliders or handles but the limit's, her own sensor has just the limit that she had. Neither the other switch nor a walk that starts over loses it.
- Proved: turning the switch on or off changes no other setting. No slider, handle, walk or loaded picture turns it on or off, and a picture is loaded with its own limit. With the switch off, the sensor leaves the limit alone.
- Turning it off forgets what the limit was scaled from. Turned on again, it goes on from the limit that's showing, even if that was rounded or stopped.
- Only tested: that the page's switch and buttons ask for those changes, that "Reset the camera" and a reload turn it off, that it doesn't stop one of the essay's moves, and that a kept picture has the scaled limit.

**A control changes only what it says.**
- Proved: each control takes just the values that the lens and the garden allow, and leaves alone whatever isn't tied to it. None changes the blur limit, the f-number or the sensor but their own, except that the sensor moves the limit while it's being scaled. The three things stay in order and in the garden, and a walk moves none of them.
- Proved: while Mabel's size is being kept, she's in focus, at a distance in proportion to the focal length, to the millimeter. That holds her size to half a percent. A walk then stops at the first whole focal length that takes it far enough.
- Proved: a control has a notch at the value that it's showing, and none at a value that it would refuse.
- Only tested: where the other notches are, and that each slider, handle and button asks for the right change.
- Some buttons load a whole shot, so this rule doesn't cover them. "Reset the camera", the essay's three limits and "Try A on your camera" replace every setting. When the essay's walk starts over, it replaces all but the limit. There's no undo, and a reload resets the camera too. The essay says beside its buttons when they'll replace her settings.

**A walk button always ends on the first portrait's framing and garden, with the reader's blur limit.**
- Proved: from any settings, the walk that's worked out ends on full frame, with Mabel in focus at 30 times the focal length, the hollyhock 0.7 m in front of her and the tree 6 m behind. The limit is the reader's. While it's being scaled with the sensor, it's her limit for full frame.
- Proved: it starts over just when the lens and the distance are out of that proportion, the sensor is smaller, the hollyhock or the tree isn't that far from Mabel, or the garden has no room left for the walk. It then starts from the first portrait, at f/2, and keeps only her limit. Any other walk keeps her f-number too.
- The garden is measured from Mabel, so moving all three things alike doesn't count as changing it.
- Only tested: that the two buttons play that walk to its end.

**Where the essay's buttons leave the camera never depends on how fast they're pressed.**
- A button that's pressed during a move takes that move straight to its end, and then starts its own. Moving a slider or a handle, by pointer or arrow key, stops a move where it is, and so does "Keep Mabel the same size". No later button finishes it.
- Only tested: hurried presses are compared with patient ones, for every button in the middle of each kind of move, and for generated runs of five.

### Where the proofs stop

- The functions behind these rules are proved to return, with no panic or endless loop, as long as memory and time don't run out. That isn't proved of the notches, the five figures or the rest of the page, where some indexes and sums are checked at run time.
- The proofs take the things' outlines and the sensors' widths as given.
- No proof covers what's drawn, or which shot a view passes to a rule. Page tests read back the labels, figures, rays, outlines and maps. For all 16 pairs they read every value in the table, and check both pictures against it. They also try dragging, keys, interrupted gestures and a phone's screen, and that Tab keeps the camera's and the essay's controls in sight.
- Only test/pixels.py sees what Chromium paints. It looks for Mabel's face in the middle of the picture, across the camera's range, in each saying's first pair, and in a reader's own and shared pairs. It also tries a clipboard that refuses.
- The sayings' verdicts and the saved answers are only tested. The verdicts are computed from their shots, and compared with figures that were worked out separately. None depends on how the zone is rounded.

## What was decided

- Overlap is judged by outlines, before blur and before the frame crops them. A long lens can leave an overlap outside the picture, and it's still listed. So the caption always begins "From here, in or out of frame", and no zoom from one spot changes it.
- A saying is true if it holds when just one control is changed. A difference of less than a tenth of the smaller figure doesn't count. The reader's first answer stands until she clears them all.
- The blur limit is measured on the sensor, and only changes with the sensor while its switch is on.
- Walking keeps the focus on the same spot in the garden, but pushes it along once it's 0.4 m away. It then doesn't return to its spot when she walks back. Moving the focus or Mabel, or changing the sensor, turns off "Keep Mabel the same size".
- The lens is ideal, with no diffraction, and the exposure never changes. The things are flat, and the horizon is unlabeled scenery.
- Lights are painted as discs of their blur circle's width, or their own if that's larger. The rest gets a Gaussian blur of the same variance.
- The garden is drawn to scale. The ray diagram and the three gauges aren't. So a blurred thing can touch the diagram's focus line, and each thing there has a tag that says whether it's sharp.
- A pair's two zone strips share a scale, which shrinks if a tree or a focus is more than 12.6 m away.
- How much tree a circle covers, and the tree's height, are rounded from floats, as in the sayings and the essay. So an exact half can go either way, and the verdict follows what's written.
- A link holds its pair after the `#`, so no server sees it. The one that's shown goes as soon as her pair changes. Half a pair can be cleared, but not swapped or sent. If what's saved can't be read, both letters are missing.

## The code

It's all in site/src, with each file's tests and styles beside it.

| | |
|-|-|
| The rules | optics, outline, shot, scaling, bench, notches, comparison, measure, figures, link, words, numerals |
| The content | scene, lights, artwork, sayings, essay |
| The state | camera, with the current drag in handles, the answers in quiz and the reader's pair in kept |
| The views | app, photo, ray_diagram (laid out by rays), garden, readouts, controls, pair, own_pair, zone_strip, with jumps to go between them |

It uses Stet's look, data table, tabs, toasts and icons. It leaves out these parts:
- dialog, since a saying opens in place, where it can be read beside the others.
- extra/zoomable, since enlarging one picture of a pair would change what looks sharp.
- extra/diff_view, which compares texts, where these comparisons are rows of settings.
- extra/panes, since the drawings have fixed proportions and are sized to the window.
- a toast for "Keep as A" and "Keep as B", since it would cover the controls that she needs for the next picture. The notice is beside the buttons, and next in Tab's order.
- tooltips, since each hint is a caption that a finger can read too.
