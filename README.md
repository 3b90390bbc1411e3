# Photo Finish Portraits

A puzzle in a web page. A finish-line camera records one thin slit over and over, and lays the slices side by side. Slow things come out long, fast things come out short, and spinning things bend. You set a few plain shapes racing past it so that their smears make a teapot or a horse.

It's written in Stet. Stet's pages are experimental, and this one has only been tried in Chromium.

    stet run --watch                  # serves it at http://127.0.0.1:8080
    stet prove --thorough
    stet test --thorough --scripts    # needs Node 22.15 or later, and Chromium
    stet release                      # writes the site to site/dist

## How to play

- Choose one of the gallery's twelve pictures. Its gray silhouette is the target.
- Drag a shape on the photograph to set its **lane** and **start**. The sliders set those too, and its **speed**, **spin** and **tilt**. **Hint** moves one slider for you, and costs nothing. Shapes of one kind and size may take each other's places, whatever their colors.
- **Color** paints the selected shape, as one step to undo, and changes nothing else. Its kind and size stay fixed, and the target stays gray. **Reset** puts back the dealt colors with the dealt settings, and a hint never changes a color.
- Slide the marker under the photograph to see the track at any column's tick.
- **Run the race** to watch the photograph develop and have it judged. An overlap of 70% wins bronze, 85% silver and 95% gold. Once you have a medal, your best photograph hangs in the gallery.
- **A race that equals or beats the record hangs exactly as it was raced.** Painting without racing leaves a card alone, and a card with no medal stays gray.
- **A worse race paints the card and moves none of its shapes,** so the medal and the score stay. A shape with no **twin**, which is another of its kind and size, takes its own color in that race. If the race wins a medal, the card's twins are paired with the race's, one to one, and each takes its partner's color. The nearest pair comes first, adding the notches of Lane and Start between them, and ties go to the card's lowest-numbered shape, and then the race's. If it wins no medal, twins keep their colors.
- **Back to my best** restores the record's settings and colors, as one step to undo.
- **Make your own** opens the studio, where you can race up to twelve shapes and send the picture to a friend as a challenge.

On a phone, a finger on the photograph drags shapes, and a swipe anywhere else scrolls and changes nothing, even from a slider. A slider is set when a finger has slid 16 pixels along it, or else when it lifts from it. Held sideways, from 568 by 320 up, the photograph is beside the track, fits the screen, and covers half of it at most.

Work is kept in the browser at each change, and a raced photograph can be saved as a PNG. Press ? for the keys. They work while the Color or Shape menu has the focus and its list is closed. The arrows and the other letters choose from the menu, and so do R and P once its list is open.

## The album

It's on the front page, under the gallery.

- **My pictures** has everything that you've made in the studio, newest made first. Each has its own address, and can be renamed, duplicated or deleted. **Make your own** opens the newest. If there's none it opens a lotus, which joins the album once it's changed or named. Two tabs that each change that lotus make two pictures. The studio's work from before the album is the oldest picture.
- **A name** has up to 40 characters, counted as a reader sees them, so a flag or a family emoji is one, and up to 2,000 bytes in UTF-8. Spaces at its ends are dropped, a longer one is refused, and an empty one reads "Untitled". A link carries its picture's name, and a challenge with none is "A challenge". A link with a longer name is damaged. One that an earlier version saved reads as none, and its picture or challenge keeps its place, work and record.
- **Challenges** has each sound link that you've opened, newest added first, with a record like the gallery's. Links with the same lineup are one challenge. A named link renames it, and an unnamed one opens under the name that it has. A challenge shares nothing with a gallery picture that has its lineup.
- **Deleting** asks first, and erases the work and the record for good. A tab that has it open says so and shows the front page, and so does a deleted picture's address.
- Making, changing or deleting one picture or challenge never changes another, or the gallery, whichever tab does it. With full storage the page warns, and loses nothing that's already kept.
- The cards' names show at once. Their photographs and medals follow, and after a list's first eight they wait until they're nearly in sight.

## Its rules

### Proved

A **lineup** is a picture's shapes, with their colors and settings. All but the last of these proofs are about the plain functions in site/src/rules. That the page gives them the right lineup, and draws and stores their answers correctly, is only tested.

- **Each column shows exactly what covered the slit at one numbered tick.** Each row of it has the frontmost shape that was over the slit then, and is blank only if none was (`camera.stet`). A shape waits clear of the slit, and then moves and turns steadily (`runners.stet`). The shapes' outlines, and the speed or angle that each notch of a slider stands for, are only tested.
- **The preview and the raced result are identical.** A race's photograph is always the preview's first columns, and at the finish it's all of them, however the race was paused, rewound or skipped. Only a finished race has a verdict, which is the preview's score (`races.stet`).
- **Every target can be made with the shapes and settings offered.** A target is the photograph of a lineup, whether it's the gallery's or a friend's, and you're dealt that lineup's shapes, in its colors. From any settings and colors, the sliders that are offered can reach 100%. A slider that's disabled couldn't have changed the photograph (`puzzles.stet`). Which sliders are disabled (Spin and Tilt, for a disc or a ring), and that the deal doesn't give the answer away, are only tested.
- **A photograph is judged by overlap alone.** Its score is the area that it shares with the target, out of the area that either covers, rounded down to a tenth of a percent. It's 100% exactly when the silhouettes are the same, and the shapes' colors and order make no difference (`judge.stet`, `puzzles.stet`).
- **Painting a shape changes only its color.** Its kind, size and settings stay, and so does every other shape. Each point of the photograph shows the same shape as before (`colors.stet`).
- **A link or saved work gives back the lineup that it was made from,** for any one to twelve shapes (`codes.stet`). That it means the same in a later version is only tested.
- **A link gives back exactly the name that was sent.** Its ticket, which is what follows `#challenge/`, has only ASCII letters, digits and hyphens (`links.stet`). Trimming and counting a name are only tested.
- **No name that's made a title has more than 2,000 bytes,** whether it was typed, sent or saved (`names.stet`). That shorter names are accepted, and what becomes of a longer one, are only tested.
- **A link is refused if its ticket is cut short, or has one character mistyped as another letter or digit,** even in the name (`links.stet`). This isn't true of the first version's links, which have no checksum and still open.
- **Finishing a race never loses a record or lowers its score,** in the gallery or on a challenge, and leaves the gallery's other records alone. A race that equals or beats the record becomes the record, in every setting and color, and a worse one changes only its colors (`bests.stet`). A record that can't be read counts as none.
- **After a worse race, a shape with no twin has its raced color, and twins keep theirs unless it won a medal.** If it did, a twin takes the color of the one that was raced in its very lane and start, so long as no other twin is there in the card or the race (`bests.stet`). The pairing of twins is one to one, and nearest first (`twins.stet`). Which shapes count as twins, how nearness is counted and ties are broken, and that the other twins get their colors from that pairing, are only tested.
- **Each picture and challenge in the album has its own place in the browser's storage,** apart from the others and from the gallery (`items.stet`).
- **Photographing, racing and scoring always end, and never crash.** Dealing shapes, and reading a link or a saved lineup, never crash either.
- **Delete erases nothing until its question has been answered yes** (`app.stet`). That the question names the right thing is only tested. The proof doesn't cover what the page clears up by itself, which is a new picture that didn't fit in the storage, or the remains of something that another tab deleted.

### Only tested

- **The geometry.** Whole photographs are compared with a separate model in real numbers, for the gallery, for generated lineups, and for every notch of speed, spin and tilt. The model lets a point within 0.013 rows of an edge fall either way, so the gallery's photographs also have checksums.
- **The drawing.** For one lineup that has every shape and color, every pixel of the canvas is read back from the preview, the finished race, the saved PNG and a friend's target. The gallery's cards, the outlines and a part-run film are read at sampled points. So is the track, which is drawn with smooth curves.
- **The page's wiring.** Each of the gallery's targets, and a challenge with a spinning disc and ring, is made with the page's own sliders, and each slider stops at every notch. The verdict and the record are of the lineup that was raced, even if another tab changes the work.
- **Colors on the page.** A painted shape is read back from its button, the photograph, the track, the race, the saved PNG and its card. So are the colors after a reload, Undo, Reset, hints and Back to my best.
- **Twins' colors** are compared with a plain model of the rule, for generated cards and races with many twins and many ties.
- **Old links and saved work.** The first version's codes are written out for every shape, color and size, for the ends of each setting, and for each picture. If one of those tests fails, mend the code and not the test, since people have these codes.
- **Hints** lead to a perfect picture, move as few sliders as any way of reaching the target's settings would, and never empty a place that's filled.
- **The album.** Its order, names, duplicates and deletions, Back to my best, full storage, and that work from before the album still opens.
- **Touch,** which is emulated. Swipes in four directions from each slider change nothing that's shown or saved, and taps and slides still set it. The photograph is measured on seventy sideways screens.
- **Several tabs.** If another tab saves over a record in the instant that it's won, the tab that won it saves it again, and so it does for a gallery card's new colors. A tab doesn't bring back what another has deleted, even if it hasn't heard.
- **Speed.** test/full_album.mjs opens the built front page with 100 pictures and 100 challenges, each of twelve large, slow shapes, and fails if that takes two seconds. It took 0.8 s when it was written. test/long_names.mjs times names with 100,000 and 500,000 accents, in a link, pasted, and already in the album.
- That no gallery picture is dealt with a medal already won, that the horse's shapes are dealt apart, dragging and Undo, the keys, that the tools don't move when they're used, that Undo and Redo stay side by side, that the Color menu fits a phone, that the verdict fits the track, and that a phone's layout stays still in a race.

Four conditions are `tested claim`s, which tests and development builds check after every event, and a release doesn't. A puzzle's lineup always has its target's shapes, the studio's has from one to twelve, a race on show is always of the lineup that's being worked on, and that lineup is always the one that was last given to the storage.

### Limits

- A browser that crashes or is killed may lose its last saves, up to a minute's worth.
- Undo ends with its screen, so a Reset, or a shape removed in the studio, is final after that.
- A challenge may be dealt with a medal already won. One grid of twelve large discs starts at 87%.
- The canvas has one exact column for each tick, and the browser smooths them as it scales it to fit.
- The first version's links go on opening, and being added to the album. They have no checksum, so one that's cut between two shapes, or mistyped into another valid code, opens a different picture and adds a card for it. Several mistakes in a newer link can cancel out.
- A worse race can't settle which twin is which. The pairing looks only at Lane and Start, and takes the nearest pair first even if that leaves the rest far apart, so a color can land on another part than you meant. Race the record again, or beat it, to hang exactly what you see.
- Chromium itself is slow to open a very long address, whatever page is there. A link of 400 KB is refused in about half a second, but one of 2 MB takes over three, nearly all of it the browser's.
- The Name field holds about 4,000 characters, so a name is refused if it comes with thousands of spaces round it.
- A record that another tab saves over is lost if its own tab closes in that same instant.
- A tab that's still running a version from before painting takes painted work and records for damaged ones, and may save over them. Reload it first.
- If the browser's storage is full, the page says that it couldn't save, and the unsaved work is lost on leaving its screen.
- Going Back to a deleted challenge's link, or restoring a closed tab that had it, opens that link, and so adds the challenge again as dealt.
- Work on a challenge with a gallery picture's very lineup used to be that picture's work too. It stays with the gallery.
- A double click on a card can move a slider on the screen that it opens.
- If the browser's graphics restart, the target and the shapes' buttons are blank until they're next drawn.
- A gallery medal that's won with full storage hangs on its card, but making room doesn't save it. Another gallery race in that tab does.
- A dark high-contrast mode hides the tick's marker and ruler.
- The release has to be served from the top of its site.

## What the brief left open

- The race is a handicap. Faster shapes start further back, so each crosses the line 200 ticks after it starts, and a change of speed stretches an image without moving it. The photograph's 400 columns are ticks 200 to 599.
- Shapes run from right to left, so their images aren't mirrored. They pass through each other, and later ones are in front.
- Tilt is an extra setting, which is the angle that a shape's spin has reached as it crosses.
- Settings go in notches, and the camera uses whole numbers, so an exact match can be found by hand.
- A challenge's link holds its solution, thinly coded. It isn't a secret.

## The code

In site/src, rules/ has the plain functions and their claims, state/ has the editor, the playback, the saved records and the album, paint/ draws on canvases, and views/ has the screens.

It uses Stet's look, icons, dialog, shortcuts, toasts and undo. It leaves out extra/zoomable and extra/panes, since the photograph and the track have to stay at one scale for their rows to line up, and extra/sortable, since the order of the shapes can't change a score. A card's three actions are plain buttons and not a widgets/menus menu, since they fit under it. A hint's note is beside its button and not in a toast, because toasts covered the track.
