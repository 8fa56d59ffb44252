# What Stays in Focus

This page helps a camera club settle whether long lenses really blur the background more. It traces light from a hollyhock, a woman named Mabel and a tree through a thin lens, and paints the picture beside the rays.

The reader works the camera by its sliders, by dragging or by the arrow keys, while an essay's buttons show each idea. She judges six sayings, and each opens into pairs of pictures where it holds and where it fails. She can also keep two pictures as her own pair, and send them by a link.

The page has no server. It's written in Stet, whose pages are experimental, and it has only been tried in Chromium.

## Try it

Run this, and open the address that it prints.

    stet run --watch

Scroll to "Walk backward". Press "Walk in to 1.5 m" and then "Keep as A". Press "Walk back to 6 m" and then "Keep as B". A was taken at 50 mm and B at 200 mm, with Mabel the same size in both. Press "See your pair", and you see these figures.

| Figure | A | B | Verdict |
|-|-|-|-|
| The tree's blur circle | 690 µm | 1,725 µm | More in B |
| That circle against the picture's width | 1.9% | 4.8% | More in B |
| How much tree a circle covers | 10.0 cm | 10.0 cm | About the same |
| Depth of field | 10.4 cm | 10.3 cm | About the same |
| The tree's height against Mabel's | 36% | 89% | More in B |

The long lens makes bigger circles, but they hide no more of the tree.

These commands check the page and build it. The tests need Chromium and Python 3, and take about ten minutes.

    stet prove --thorough
    stet test --thorough --scripts
    stet release                        # writes the site to site/dist

## The rules

The first three rules are from SPEC.md. The proofs cover what's worked out. It's only tested that the page draws those answers, and that each control asks for the right change.

### 1. A thing is labeled sharp exactly when its blur circle is within the chosen limit

It's proved that each label, the sentence that names what's sharp and each picture's description follow the thin-lens formula exactly. Whatever is focused on is sharp. A circle's width is rounded up to whole microns, and never contradicts its label.

The essay's widest view is on full frame, at 24 mm and f/22, with her focus and from her spot. It's proved to be judged by the limit that she'd get by choosing full frame, so no choice of sensor changes it.

It's proved that a thing is in the sharp zone just when it's sharp. The zone's ends are rounded inward to whole millimeters, so the depth of field is never too large, and is short by less than 2 mm. It never reads as zero, and where the ends meet it reads "under 2 mm", which is then true.

It's only tested that the formula agrees with a traced ray.

### 2. Each comparison lists every setting that differs between its two pictures

It's proved that a setting has a row exactly when its values differ, however slightly, and that the rest are listed as constant. Two pictures that differ at all have a row, and a row's two cells never read alike. Each number is its own picture's, in the unit that it names. Only the opening's width and the view's are rounded, down to the micron and the millimeter. If they would then read alike, B reads "a shade wider" or "a shade narrower", whichever is true.

It's only tested that each setting has the right name, and that each pair keeps the settings that it highlights.

### 3. Changing focal length from a fixed position never changes which things overlap

Overlap is judged by outlines, before blur and before the frame crops them, so the caption begins "From here, in or out of frame". It's proved that the caption names just the outlines that overlap as the lens projects them, and is the same for any two shots from one position. A zoom moves nothing, unless "Keep Mabel the same size" is on.

It's only tested that the formula for two shapes meeting agrees with a search of sight lines, and that the picture is painted with the same outlines and projection.

### 4. A verdict never contradicts the two figures beside it

One figure is more than another if, as written, it's larger by at least a tenth of the smaller. Two zeros are about the same, and so are two endless depths, which beat any other. "Under 2 mm" is about the same as anything up to 0.2 cm, and less than the rest. For a reader's pair, all of that is proved, and swapping the pictures only swaps the figures and the verdict's letter.

It's proved that the tree's circle and the depth are the picture's own. So is the circle's share of the sensor's width, which goes to a tenth of a percent with halves rounded up. How much tree a circle covers, and the tree's height, are only tested. They're rounded from floats, so an exact half can go either way, but it reads the same in the essay, the sayings and her pair.

A saying is true if it holds, by that same tenth, when just one control is changed. Her first answer stands, and stays in her browser, until she clears them all. This is only tested, against figures that were worked out separately, and no saying's verdict depends on rounding.

### 5. A control changes only what it says

It's proved that each slider and handle takes just the values that the lens and the garden allow, including the one that it shows. The three things stay in order and in the garden, and each moves only by its own handles. No slider or handle changes another setting, except in these three ways, which are proved too.

- **Walking changes every distance from the camera.** The focus stays on its spot in the garden until that's 0.4 m away. It's then pushed along, and doesn't return when she walks back.
- **While "Keep Mabel the same size" is on, walking and zooming go together.** Turning it on focuses on her, and turning it off leaves the focus there. She stays in focus, her size holds to half a percent, and the camera stops only at distances that suit a whole focal length. Moving the focus or Mabel, or changing the sensor, turns it off.
- **While "Scale the limit with the sensor" is on, the sensor moves the limit,** as rule 6 says.

Which other values a control stops at, called its notches, is only tested.

This rule doesn't cover "Reset the camera", a reload, the essay's three limits or "Try A on your camera", which replace every setting with no undo. The essay says beside its buttons when they'll replace hers.

### 6. A scaled limit follows the sensor's width, and comes back with her sensor

The limit is measured on the sensor, and only changes with it while its switch is on. Then it's scaled from the limit and sensor that she had when she last turned the switch on, moved the limit or loaded a picture. It goes to the nearest micron, with halves rounded up, and stops at 5 and 100 µm. A smaller sensor never gets a looser limit. Coming back to her sensor gives exactly her limit, whatever other sliders, handles, "Keep Mabel the same size" or a walk have done meanwhile.

Flipping the switch changes no other setting. Turning it off forgets what the limit was scaled from, so it next goes on from the limit that's showing. No slider, handle, walk or loaded picture flips it, and a picture is loaded with its own limit.

All of that is proved. It's only tested that a reset or a reload turns the switch off, and that a kept picture has the scaled limit.

### 7. A walk button always ends on the first portrait's framing and garden

It's proved that the walk ends on full frame, with Mabel in focus at 30 times the focal length, the hollyhock 0.7 m in front of her and the tree 6 m behind. It has the reader's limit for full frame. It keeps her f-number too, unless it has to start over from the first portrait, at f/2 and with only her limit. That happens only if she has changed that framing, that sensor or those gaps, or the garden has no room left. Moving all three things alike changes no gap.

It's only tested that the two buttons play that walk to its end.

### 8. Where the essay's buttons leave the camera never depends on how fast they're pressed

A button that's pressed during a move takes that move straight to its end, and then starts its own. A slider, a handle or "Keep Mabel the same size" stops a move where it is, and no later button finishes it. The limit's switch lets it go on. So does keeping a picture, which keeps the one that the move will end on.

This is only tested, by comparing hurried presses with patient ones.

### 9. A link shows exactly the two pictures that it was made from, or says that it can't

It's proved that any two pictures come back from their link unchanged. A link that's cut short, or is beyond the camera's limits, gives none. No value is guessed or adjusted, which is checked on every reading by writing the pair out again. The pair comes after the `#`, so no server sees it.

It's only tested that the page copies and opens the right address, and tells her when a link can't be shown. The link that she copied leaves the page as soon as her pair changes. "Make this my pair" and "Close" both remove a shared pair, and a reload doesn't bring it back.

### 10. Her pair changes only when she keeps a picture, swaps, clears it or makes another pair hers

Each of those takes one press, and has no undo. Her pair stays in her browser through a reload, "Reset the camera" and "Clear my answers". Opening a link leaves her pair, her camera and her answers alone. Half a pair can be cleared, but not swapped or sent. If what's saved can't be read, both letters are missing.

A second press where a shared pair's "Close" or "Make this my pair" was never changes her pair. It takes that section's place without the page scrolling, and no control comes within 16 pixels of the spot. Closing by keyboard scrolls her pair to the top.

This is only tested. Second presses are tried by mouse or finger on nine screens, at three scroll positions.

### 11. Scrolling with a finger never changes the camera

A swipe is judged once, when the finger or pen is more than 15 pixels from where it landed. If it has gone farther up or down than sideways, it scrolls. Otherwise it drags its slider or handle, and doesn't scroll. Until then nothing changes, and one of the essay's moves plays on. A finger that lifts sooner sets a slider where it landed, or nudges a handle if it went sideways.

A swipe from the opening's knob, or just round it, drags the knob whichever way it goes. A finger that lands while the page is still gliding moves no slider or handle, not even that knob.

This is only tested, with touch emulated in Chromium, and not on a real phone.

### Where the proofs stop

The functions behind the proved rules are proved to return, with no panic or endless loop, as long as memory and time last. That isn't proved of the notches, the five figures or the rest of the page. The proofs take the things' outlines, the sensors' widths and the first portrait's f/2 as given.

Page tests read back the labels, figures, rays and maps, and every value in the sayings' 16 pairs. They try dragging, keys and a phone's screen, and that Tab keeps each control of the camera and the essay in sight. Only test/pixels.py sees what Chromium paints. It looks for Mabel's face in the pictures, and checks that the limit's rings and other lines stand out in light and dark forced colors. It also tries a clipboard that refuses.

## How it's drawn

- The lens is ideal, with no diffraction, and the exposure never changes. The things are flat, and the horizon is unlabeled scenery.
- A light is painted as a disc as wide as its blur circle, or as itself if that's wider. The rest gets a Gaussian blur of the same variance.
- The garden is drawn to scale, but the ray diagram and the three gauges aren't. A blurred thing can touch the diagram's focus line, so each thing there has a tag that says whether it's sharp.
- A pair's two zone strips share a scale, which shrinks if a tree or a focus is more than 12.6 m away.

## Known limits

- "Try B on your camera" jumps to the top of the page. In a wide window, a second press in the same spot can then land on "Keep as A", and replace her A.
- At 1280 by 720, the toast that follows "Try A on your camera" covers "Reset the camera" and most of the label of the limit's switch, for 30 seconds or until it's dismissed.
- At 320 pixels wide, a depth of kilometers, such as 1,996.145 m, is cut off in a pair's figures.
- A verdict judges rounded figures, so it can overstate a tiny difference. Depths of 3.94 mm and 4.03 mm can read 0.2 cm and 0.4 cm, "More in B".
- A link has no checksum. If someone types another allowed value over one, it's a link to that other picture.

## The code

The code is in site/src, with each file's tests and styles beside it.

| Kind | Files |
|-|-|
| What's worked out | optics, outline, shot, scaling, bench (with its parts, adjusting and bench_rules), notches, portrait_walk, widest_view, comparison, figures, prediction, link, words, numerals, rays, point |
| The content | scene, lights, artwork, sayings, essay |
| The state | camera, kept (her pair), quiz (her answers), handles (the current drag), swipe (whether a touch drags, taps or scrolls) |
| The views | app, photo, ray_diagram, garden, readouts, controls, slider, keep_buttons, pair, zone_strip, own_pair, shared_pair, pair_section, jumps |
| The page tests' helpers | names (of the page's parts), steps (what a reader does), reading (what she sees), textbook (optics to check against) |

The page uses Stet's look, data table, tabs, toasts and icons. It leaves out these parts.

- It has no dialog, since a saying opens in place, where it can be read beside the others.
- It doesn't use extra/zoomable, since enlarging one picture of a pair would change what looks sharp.
- It doesn't use extra/gestures, which suits a surface that never scrolls, where these drawings have to.
- It doesn't use extra/diff_view, which compares texts, where these comparisons are rows of settings.
- It doesn't use extra/panes, since the drawings have fixed proportions and are sized to the window.
- It has no tooltips, since each hint is a caption that a finger can read too.
- Keeping a picture shows no toast, which would cover the controls that she needs next. The notice is beside the buttons, and next in Tab's order.
