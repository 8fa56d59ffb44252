# What Stays in Focus

An essay on depth of field, with a camera to play with. Light from a hollyhock, a woman named Mabel and a tree is traced through a thin lens, and the picture that it makes is painted beside the rays.

- **Work the camera.** Drag the lens, its opening, the focus, the three things or the photographer. The arrow keys move those too, and there are sliders. The essay's buttons show each idea, including a walk backward that keeps Mabel the same size. A switch scales the blur limit with the sensor.
- **Compare two pictures of your own.** Keep the camera's picture as A or B, and "Your own pair" sets them side by side, with five figures. It stays in your browser, and a link sends it to the club.
- **Judge six sayings.** Each one opens into pairs of pictures, where it holds and where it fails. Any of them can be loaded into your camera. Your answers stay in your browser.

It's written in Stet, whose pages are experimental, and it has only been tried in Chromium.

    stet run --watch                    # serves it, and prints the address
    stet prove --thorough
    stet test --thorough --scripts      # needs Chromium and Python 3
    stet release                        # writes the site to site/dist

## The rules that it keeps

The proofs cover what's worked out. That the page draws those answers, and that each slider, handle, switch and button asks for the right change, is only tested.

**A thing is labeled sharp exactly when its blur circle is within the chosen limit.**
- Proved: the label follows the thin-lens formula exactly, for each thing at its own distance. So do the sentence that names what's sharp and each picture's description. A circle's width is rounded up to whole microns, and the label never contradicts that number. Whatever is focused on is sharp.
- Proved: the sharp zone's ends are the formula's, rounded inward to whole millimeters, and a thing is in the zone just when it's sharp. The depth of field is taken between those rounded ends. It's never more than the true depth, and is short of it by less than 2 mm. Where the rounded ends meet, it reads "under 2 mm", which is then true. It never reads as zero.
- Only tested: that the formula agrees with a traced ray.

**The widest view calls a thing sharp exactly when its circle is within her limit for full frame.**
- Proved: that view is on full frame, at 24 mm and f/22, with her focus and from her spot. It's judged by the limit that she'd get by choosing full frame, which is the one that's showing unless it's being scaled. No choice of sensor changes it.

**Each comparison lists every setting that differs between its two pictures.**
- Proved: a setting has a row exactly when its values differ, however slightly, and the rest are listed as constant. So two pictures that differ at all have at least one row. A row's two cells never read alike.
- Proved: each number is its own picture's value, in the unit that it names. Only two are rounded, both down: the opening's width to the micron, and the view's to the millimeter. If two widths differ but would read alike, B reads "a shade wider" or "a shade narrower", whichever is true.
- Only tested: that each setting has the right name, and that each pair keeps the settings that it highlights.

**A verdict never contradicts the two figures beside it, and swapping the pictures only swaps the verdicts.**
- Proved: each verdict follows from the two texts beside it. One is more if it's larger by at least a tenth of the smaller. Two zeros, or two endless depths, are about the same, and endless beats any other depth. "Under 2 mm" is about the same as anything up to 0.2 cm, and less than the rest. Swapping the pictures swaps the figures and the verdict's letter, and nothing else.
- A verdict judges the rounded figures, so it can overstate a difference between tiny ones. Depths of 3.94 mm and 4.03 mm can read 0.2 cm and 0.4 cm, "More in B".
- Proved: the tree's blur circle and the depth are the picture's own. The circle against the picture's width is the written circle over the sensor's width, to a tenth of a percent, with halves rounded up.
- Only tested: how much tree a circle covers, the tree's height, and that four of the figures read as in the sayings.

**A link shows exactly the two pictures that it was made from, or says that it can't. Opening it changes nothing of the reader's.**
- Proved: any two pictures come back from their link unchanged. A link that's cut short anywhere, or is beyond the camera's limits, gives no pictures.
- Checked on every reading: no value is guessed or adjusted. The pair is written out again, and has to match the link.
- A link has no checksum. If someone types another allowed value over one, it's a link to that other picture.
- Only tested: that the page copies and opens the right address, that it tells her when a link can't be shown, and that opening one leaves her camera, her answers and her pair alone. "Make this my pair" and "Close" both remove the shared pair, and a reload doesn't bring it back.

**Her pair changes only when she keeps a picture, swaps, clears it or makes another pair hers.**
- It outlasts a reload, "Reset the camera" and "Clear my answers". There's no undo.
- During one of the essay's moves, she keeps the picture that it will end on, and the move goes on.
- All of this is only tested.

**Pressing again where "Close" or a shared pair's "Make this my pair" was never changes her own pair.**
- Those buttons are in their section's top row. Her own pair takes its place without the page scrolling, and has only its heading in that row. So there's no timer, and "Swap A and B" and "Clear my pair" take one press. Closing by keyboard scrolls her pair to the top.
- Only tested: by mouse and finger, on nine screens and at three scroll positions, no control comes within 16 pixels of where the button was.
- This doesn't cover "Try B on your camera", which jumps to the top of the page. In a wide window, if it's pressed level with "Keep as A", that button can come under the pointer.

**Scrolling with a finger never changes the camera.**
- A swipe is judged once, when the finger is more than 15 pixels from where it landed. If it has gone farther up or down than sideways, it scrolls. Otherwise it drags its slider or handle, and doesn't scroll. Nothing changes until then, and one of the essay's moves plays on. A pen counts as a finger.
- A finger that lifts sooner sets a slider where it landed, or nudges a handle if it went sideways.
- A swipe from the opening's knob, or the small margin round it, drags it whichever way it goes.
- A finger that lands while the page is still gliding from a swipe moves no slider or handle, not even that knob.
- All of this is only tested, with touch emulated in Chromium, and not on a real phone.

**Changing focal length from a fixed position never changes which things overlap.**
- Proved: the overlaps that are worked out are those of the outlines as the lens projects them, and the caption's words name just those. Any two shots from one position get the same words. The focal length control moves nothing, unless "Keep Mabel the same size" is on, when it walks the camera on purpose.
- Only tested: that the formula for two shapes meeting agrees with a search of sight lines, and that the picture is painted with the same outlines and projection.

**While "Scale the limit with the sensor" is on, the limit follows the sensor's width. Trying other sensors and coming back gives the limit that she had.**
- Proved: it's scaled from the limit and sensor that she had when she last turned the switch on, moved the limit or loaded a picture. It goes to the nearest whole micron, with halves rounded up, and stops at the slider's ends, 5 and 100 µm. A smaller sensor never gets a looser limit.
- Proved: coming back to that sensor gives exactly that limit, however she has moved the other sliders and handles meanwhile. Neither "Keep Mabel the same size" nor a walk that starts over loses it.
- Proved: turning the switch on or off changes no other setting. No slider, handle, walk or loaded picture turns it on or off, and a picture is loaded with its own limit. With the switch off, the sensor leaves the limit alone.
- Turning it off forgets what the limit was scaled from. Turned on again, it goes on from the limit that's showing, even if that was rounded or stopped.
- Only tested: that "Reset the camera" and a reload turn the switch off, that it doesn't stop one of the essay's moves, and that a kept picture has the scaled limit.

**A control changes only what it says.**
- Proved: each slider and handle takes just the values that the lens and the garden allow. The three things stay in order and in the garden, and each moves only by its own handles.
- Proved: no slider or handle changes another setting, with three exceptions. Walking changes every distance from the camera, including the focus. While Mabel's size is being kept, walking and zooming go together. While the limit is being scaled, the sensor moves it.
- Proved: turning on "Keep Mabel the same size" also focuses on her, and turning it off leaves the focus there. While it's on, she stays in focus, and her size holds to half a percent. The camera then stops only at distances that suit a whole focal length. Moving the focus or Mabel, or changing the sensor, turns it off.
- Proved: a control can always stop at the value that it's showing, and never offers one that it would refuse.
- Only tested: which other values it stops at, called its notches.
- Some buttons load a whole shot, so this rule doesn't cover them. "Reset the camera", the essay's three limits and "Try A on your camera" replace every setting. When the essay's walk starts over, it replaces all but the limit. There's no undo, and a reload resets the camera too. The essay says beside its buttons when they'll replace her settings.

**A walk button always ends on the first portrait's framing and garden, with the reader's blur limit.**
- Proved: from any settings, the walk that's worked out ends on full frame, with Mabel in focus at 30 times the focal length, the hollyhock 0.7 m in front of her and the tree 6 m behind. The limit is the reader's. While it's being scaled with the sensor, it's her limit for full frame.
- Proved: it starts over only if it has to, because she has changed that framing, that sensor or those gaps, or the garden has no room left for the walk. It then starts from the first portrait, at f/2, and keeps only her limit. Any other walk keeps her f-number too.
- The garden is measured from Mabel, so moving all three things alike doesn't count as changing it.
- Only tested: that the two buttons play that walk to its end.

**Where the essay's buttons leave the camera never depends on how fast they're pressed.**
- A button that's pressed during a move takes that move straight to its end, and then starts its own. Moving a slider or a handle, by pointer or arrow key, stops a move where it is, and so does "Keep Mabel the same size". No later button finishes it.
- Only tested: hurried presses are compared with patient ones, for every button in the middle of each kind of move, and for generated runs of five.

### Where the proofs stop

- The functions behind these rules are proved to return, with no panic or endless loop, as long as memory and time don't run out. That isn't proved of the notches, the five figures or the rest of the page, where some indexes and sums are checked at run time.
- The proofs take the things' outlines, the sensors' widths and the first portrait's f/2 as given.
- Page tests read back the labels, figures, rays, outlines and maps. For all 16 pairs they read every value in the table, and check both pictures against it. They also try dragging, keys, interrupted gestures and a phone's screen, and that Tab keeps the camera's and the essay's controls in sight.
- Only test/pixels.py sees what Chromium paints. It looks for Mabel's face in the middle of the picture, across the camera's range, in each saying's first pair, and in a reader's own and shared pairs. It also tries a clipboard that refuses, and checks that the limit's rings, and other lines that are drawn straight on the page, stand out in light and dark forced colors.
- The sayings' verdicts and the saved answers are only tested. The verdicts are computed from their shots, and compared with figures that were worked out separately. None depends on how the zone is rounded.

## What was decided

- Overlap is judged by outlines, before blur and before the frame crops them. A long lens can leave an overlap outside the picture, and it's still listed. So the caption always begins "From here, in or out of frame", and no zoom from one spot changes it.
- A saying is true if it holds when just one control is changed. A difference of less than a tenth of the smaller figure doesn't count. The reader's first answer stands until she clears them all.
- The blur limit is measured on the sensor, and only changes with the sensor while its switch is on.
- Walking keeps the focus on the same spot in the garden, but pushes it along once it's 0.4 m away. It then doesn't return to its spot when she walks back.
- The lens is ideal, with no diffraction, and the exposure never changes. The things are flat, and the horizon is unlabeled scenery.
- Lights are painted as discs of their blur circle's width, or their own if that's larger. The rest gets a Gaussian blur of the same variance.
- The garden is drawn to scale. The ray diagram and the three gauges aren't. So a blurred thing can touch the diagram's focus line, and each thing there has a tag that says whether it's sharp.
- A pair's two zone strips share a scale, which shrinks if a tree or a focus is more than 12.6 m away.
- How much tree a circle covers, and the tree's height, are rounded from floats, as in the sayings and the essay. So an exact half can go either way, and the verdict follows what's written.
- A link holds its pair after the `#`, so no server sees it. The one that's shown goes as soon as her pair changes. Half a pair can be cleared, but not swapped or sent. If what's saved can't be read, both letters are missing.

## The code

It's all in site/src, with each file's tests and styles beside it.

| | |
|-|-|
| The rules | optics, outline, shot, scaling, bench, notches, comparison, measure, figures, link, words, numerals |
| The content | scene, lights, artwork, sayings, essay |
| The state | camera, with the current drag in handles, told from a scroll by swipe, the answers in quiz and the reader's pair in kept |
| The views | app, photo, ray_diagram (laid out by rays), garden, readouts, controls, pair, own_pair, zone_strip, with jumps to go between them |

It uses Stet's look, data table, tabs, toasts and icons. It leaves out these parts:
- dialog, since a saying opens in place, where it can be read beside the others.
- extra/zoomable, since enlarging one picture of a pair would change what looks sharp.
- extra/gestures, which pans and zooms a surface that never scrolls, where these drawings have to.
- extra/diff_view, which compares texts, where these comparisons are rows of settings.
- extra/panes, since the drawings have fixed proportions and are sized to the window.
- a toast for "Keep as A" and "Keep as B", since it would cover the controls that she needs for the next picture. The notice is beside the buttons, and next in Tab's order.
- tooltips, since each hint is a caption that a finger can read too.
