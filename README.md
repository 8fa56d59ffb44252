# What Stays in Focus

An essay on depth of field, with a camera to play with. Light from a hollyhock, a woman named Mabel and a tree is traced through a thin lens, and the picture that it makes is painted beside the rays.

- **Work the camera.** Drag the lens, its opening, the focus, the three things or the photographer. The arrow keys move those too, and there are sliders. The essay's buttons show each idea, including a walk backward that keeps Mabel the same size.
- **Judge six sayings.** Each one opens into pairs of pictures, where it holds and where it fails. Any of them can be loaded into your camera. Your answers stay in your browser.

It's written in Stet, whose pages are experimental, and it has only been tried in Chromium.

    stet run --watch                    # serves it, and prints the address
    stet prove --thorough
    stet test --thorough --scripts
    stet release                        # writes the site to site/dist

## The rules that it keeps

**A thing is labeled sharp exactly when its blur circle is within the chosen limit.**
- Proved: the label follows the thin-lens formula exactly, and so do both ends of the sharp zone. A circle's width is rounded up to whole microns, and the label never contradicts that number. Whatever is focused on is sharp.
- Only tested: that the formula agrees with a traced ray, and that each thing is paired with its own distance.

**Each comparison lists every setting that differs between its two pictures.**
- Proved: for any two shots, a setting is in the list exactly when its values differ, and each of the others is listed as constant. The list is empty only if the shots are the same. The widths of the opening and the view follow from the rest, and are compared to the micron and the millimeter.
- Only tested: that differing values are written differently, and that each pair keeps the settings that it highlights.

**Changing focal length from a fixed position never changes which things overlap.**
- Proved: the overlaps that are worked out are those of the outlines as the lens projects them, and any two shots from one position have the same ones. The focal length control moves nothing, unless "Keep Mabel the same size" is on, when it walks the camera on purpose.
- Only tested: that the formula for two shapes meeting agrees with a search of sight lines, and that the picture is painted with the same outlines and projection.

It's also proved that the three things stay in order and in the garden. While Mabel's size is being kept, she's proved to be in focus, at a distance in proportion to the focal length, to the millimeter. That this holds her size to half a percent is only tested.

No proof covers what's drawn. Page tests read back the labels, figures, tables, rays and maps, and try dragging, keys, interrupted gestures and a phone's screen. The sayings' verdicts are computed from their shots, and tested against figures that were worked out separately.

## What was decided

- Overlap is judged by outlines, before blur and before the frame crops them. A long lens can leave an overlap outside the picture, and it's still listed.
- A saying is true if it holds when just one control is changed. A difference of less than a tenth doesn't count. The reader's first answer stands until she clears them all.
- The blur limit is measured on the sensor, and doesn't change by itself when the sensor does.
- Walking keeps the focus on the same spot in the garden. Moving the focus or Mabel, or changing the sensor, turns off "Keep Mabel the same size".
- If the reader has changed the framing, the essay's walk starts over from the first portrait, but keeps her blur limit.
- The lens is ideal, with no diffraction, and the exposure never changes. The things are flat, and the horizon is unlabeled scenery.
- Lights are painted as discs of their blur circle's width, or their own if that's larger. The rest gets a Gaussian blur of the same variance.
- The garden is drawn to scale. The ray diagram and the three gauges aren't.

## The code

It's all in site/src, with each file's tests and styles beside it.

| | |
|-|-|
| The rules | optics, outline, shot, bench, notches, comparison, measure |
| The content | scene, lights, artwork, sayings, essay, words |
| The state | camera, with the current drag in handles and the answers in quiz |
| The views | app, photo, ray_diagram (laid out by rays), garden, readouts, controls, pair, zone_strip |

It uses Stet's look, data table, tabs, toasts and icons. It leaves out these parts:
- dialog, since a saying opens in place, where it can be read beside the others.
- extra/zoomable, since enlarging one picture of a pair would change what looks sharp.
- extra/diff_view, which compares texts, where these comparisons are rows of settings.
- extra/panes, since the drawings have fixed proportions and are sized to the window.
- tooltips, since each hint is a caption that a finger can read too.
