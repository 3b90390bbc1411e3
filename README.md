# Photo Finish Portraits

A puzzle in a web page. A finish-line camera records one thin slit over and over, and lays the slices side by side. Slow things come out long, fast things come out short, and spinning things bend. You set a few plain shapes racing past it so that their smears make a teapot or a horse.

It's written in Stet. Stet's pages are experimental, and this one has only been tried in Chromium.

    stet run --watch                  # serves it at http://127.0.0.1:8080
    stet prove --thorough
    stet test --thorough --scripts    # needs Node 22.15 or later, and Chromium
    stet release                      # writes the site to site/dist

## How to play

- Choose one of the gallery's twelve pictures. Its gray silhouette is the target.
- Drag a shape on the photograph to set its **lane** and **start**. The sliders set those too, and its **speed**, **spin** and **tilt**. **Hint** moves one slider for you, and costs nothing.
- Slide the marker under the photograph to see the track at any column's tick.
- **Run the race** to watch the photograph develop and have it judged. An overlap of 70% wins bronze, 85% silver and 95% gold. Once you have a medal, your best photograph hangs in the gallery.
- **Make your own** opens the studio, where you can race up to twelve shapes and send the picture to a friend as a challenge.

Work is kept in the browser, and a raced photograph can be saved as a PNG. Press ? for the keys.

## Its rules

### Proved

- **Each column shows exactly what covered the slit at one numbered tick.** Each row of it has the frontmost shape that was over the slit then, and is blank only if none was (`camera.stet`).
- **The preview and the raced result are identical.** A race's film is always the preview's first columns, and at the finish it's all of them, however the race was paused, rewound or skipped (`races.stet`).
- **Every target can be made with the shapes and settings offered.** A target is the photograph of a lineup, whether it's the gallery's or a friend's. You're dealt that lineup's shapes, the five settings can turn each into its original, and the original lineup scores 100% (`puzzles.stet`).
- **A photograph is judged by overlap alone.** Its score is the area that it shares with the target, out of the area that either covers, rounded down to a tenth of a percent. It's 100% exactly when the silhouettes are the same (`judge.stet`).

### Only tested

- The geometry that those proofs take as given: where a shape is at a tick, and which points it covers.
- That the page hands the right lineup to those rules, paints their photographs faithfully and shows their scores. The track is painted with smooth curves, and tests compare its slit with the photograph at sampled rows.
- That the sliders offer every setting, and that hints lead to a perfect picture.
- Dragging, Undo, saving, and reading a lineup back from its link.

## What the brief left open

- The race is a handicap. Faster shapes start further back, so each crosses the line 200 ticks after it starts, and a change of speed stretches an image without moving it. The photograph's 400 columns are ticks 200 to 599.
- Shapes run from right to left, so their images aren't mirrored. They pass through each other, and later ones are in front.
- Tilt is an extra setting, which is the angle that a shape's spin has reached as it crosses.
- Settings go in notches, and the camera uses whole numbers, so an exact match can be found by hand.
- A challenge's link holds its solution, thinly coded. It isn't a secret.

## The code

In site/src, rules/ has the plain functions and their claims, state/ has the editor, the playback and the records, paint/ draws on canvases, and views/ has the screens.

It uses Stet's look, icons, dialog, shortcuts, toasts and undo. It leaves out extra/zoomable and extra/panes, since the photograph and the track have to stay at one scale for their rows to line up, and extra/sortable, since the order of the shapes can't change a score. A hint's note is beside its button and not in a toast, because toasts covered the track.
