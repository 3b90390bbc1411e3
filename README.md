# Photo Finish Portraits

This is a puzzle in a web page. A finish-line camera records one thin slit over and over, and lays the slices side by side. Slow things come out long, fast things come out short, and spinning things bend. You set a few plain shapes racing past it, so that their smears make a teapot or a horse.

The gallery has twelve pictures to make. In the studio you can make your own from up to twelve shapes, and send it to a friend as a challenge.

## Start it

You need Stet, and Node 22.15 or later. Run this in the project's folder, and open http://127.0.0.1:8080.

    stet run

## Win the flying saucer

1. On your first visit, press **Start playing**. The gray saucer is the target, and the teal dome is selected.
2. Slide **Lane** to 24 and **Start** to tick 200. The overlap is now 24.1%.
3. Press the purple disc's button, above the sliders. Slide **Lane** to 28 and **Start** to tick 200, for 49.4%.
4. Slide **Speed** all the way left, to 0.3×. The slow disc comes out long, and the overlap is 100%.
5. Press **Run the race**, and watch the photograph develop. The verdict is "A perfect likeness!"
6. Press **Gallery**. Your saucer hangs on its card, which says "Gold, 100%".

A race wins bronze at 70%, silver at 85% and gold at 95%. Your best race is the picture's **record**, and its card stays gray until that has a medal. Later pictures need **Spin** and **Tilt** too. If you're stuck, **Hint** moves one slider for you, and costs nothing.

## What is proved

A **lineup** is a picture's shapes, with their colors and settings. All but the last of these proofs are about the plain functions in site/src/rules. That the page gives them the right lineup, and draws and stores their answers correctly, is only tested.

- **Each column shows exactly what covered the slit at one numbered tick.** Each row has the frontmost shape that was there, and is blank only if none was (`camera.stet`). A shape waits clear of the slit, and then moves and turns steadily (`runners.stet`).
- **The preview and the raced result are identical,** however the race was paused, rewound or skipped. Until the finish, a race shows the preview's first columns and has no verdict. Its verdict is then the preview's score (`races.stet`).
- **Every target can be made.** A target is the photograph of a lineup, and you're dealt that lineup's shapes in its colors (`dealing.stet`). From any settings and colors, the sliders that are offered can reach 100%, and a disabled one couldn't have changed the photograph (`puzzles.stet`).
- **A photograph is judged by overlap alone.** Its score is the area that it shares with the target, out of the area that either covers, rounded down to a tenth of a percent. It's 100% exactly when the silhouettes are the same, whatever the shapes' colors and order (`judge.stet`, `scoring.stet`).
- **Painting a shape changes only its color.** Every other shape stays as it was, and each point of the photograph shows the same shape as before (`colors.stet`).
- **A race never loses a record or lowers its score,** in the gallery or on a challenge, and it leaves the gallery's other records alone. One that equals or beats the record becomes the record, exactly as it was raced. A worse one changes only [its colors](#a-cards-colors). A record that can't be read counts as none (`bests.stet`).
- **A link or saved work gives back the lineup that it was made from,** for any one to twelve shapes (`codes.stet`). A link also gives back exactly the name that was sent, and has only ASCII letters, digits and hyphens after `#challenge/` (`links.stet`).
- **A link is refused if that part is cut short, or has one character mistyped as another letter or digit** (`links.stet`). The first version's links are an exception, which is among the [limits](#limits).
- **No name that's made a title has more than 2,000 bytes** of UTF-8, whether it was typed, sent or saved (`names.stet`).
- **Each of your pictures and challenges has its own place in the browser's storage,** apart from the others and from the gallery (`items.stet`).
- **Photographing, racing and scoring always end, and never crash.** Dealing shapes, and reading a link or a saved lineup, never crash either.
- **Delete erases nothing until its question has been answered yes** (`app.stet`). This doesn't cover what the page clears up by itself, which is a new picture that didn't fit in the storage, or the remains of something that another tab deleted.

## What is only tested

The steps for the saucer are only tested, and so are [the fine points](#the-fine-points), except where they say otherwise. So are these.

- **The shapes' outlines, and what each notch of a slider stands for,** are compared with a separate model in real numbers, for the gallery, for generated lineups, and for every speed, spin and tilt. The model lets a point within 0.013 rows of an edge fall either way, so the gallery's photographs also have checksums.
- **The drawing is read back from the canvases.** For one lineup with every shape and color, tests read every pixel of the preview, the finished race, the saved PNG and a friend's target. They sample the cards, the outlines, a part-run film, the track and a painted shape's colors.
- **The page's own sliders make each of the gallery's targets,** and a challenge with a spinning disc and ring. Each slider stops at every notch, and only Spin and Tilt are ever disabled, for a disc or a ring.
- **The deal doesn't give the answer away.** No gallery picture is dealt with a medal already won, and the horse's shapes are dealt apart.
- **Hints lead to a perfect picture.** They move as few sliders as any way of reaching the target's settings would, never empty a place that's filled, and never change a color.
- **Old links and saved work keep their meaning,** even from before the album. The tests have the first version's codes written out, for every shape, color, size and picture, and for the ends of each setting. If one of those tests fails, mend the code and not the test, since people have these codes.
- **Several tabs can play at once.** A verdict and a record are of the lineup that was raced, even if another tab changes the work. If another tab saves over a record in the instant that it's won, the winner saves it again, and so it does for a gallery card's new colors. A tab doesn't bring back what another has deleted, even if it hasn't heard.
- **The layout stays still.** The tools don't move when they're used, Undo and Redo stay side by side, and the verdict fits the track. On a phone, the Color menu fits and a race shifts nothing. Touch is only emulated, and the photograph is measured on seventy sideways screens.
- **The front page opens within two seconds** with 100 pictures and 100 challenges, each of twelve large, slow shapes (test/full_album.mjs). Names with 100,000 and 500,000 accents are timed in a link, pasted, and already in the album (test/long_names.mjs).

Tests and development builds check four `tested claim`s after every event, and a release doesn't. A puzzle's lineup has its target's shapes, the studio's has from one to twelve, a race on show is of the lineup that's being worked on, and that lineup is the one that was last given to the storage.

## The fine points

### The tools

- Dragging a shape on the photograph sets its lane and start. Sliding the marker under the photograph shows the track at any column's tick.
- **Color** paints the selected shape, as one step to undo. The target stays gray, and a puzzle fixes each shape's kind and size.
- **Reset** puts back the dealt settings and colors. **Back to my best** restores the record's, as one step to undo.
- Work is kept in the browser at each change, and a raced photograph can be saved as a PNG.
- Press ? to see the keys. They also work while the Color or Shape menu has the focus and its list is closed. The arrows and the other letters choose from the menu, and so do R and P once its list is open.
- On a phone, a finger on the photograph drags shapes, and a swipe anywhere else scrolls and changes nothing, even from a slider. A slider is set when a finger has slid 16 pixels along it, or else when it lifts from it.
- On a phone that's held sideways, from 568 by 320 up, the photograph is beside the track, fits the screen, and covers half of it at most.

### The race

The brief left these open.

- The race is a handicap. Faster shapes start further back, so each crosses the line 200 ticks after it starts, and a change of speed stretches an image without moving it. The photograph's 400 columns are ticks 200 to 599.
- Shapes run from right to left, so their images aren't mirrored. They pass through each other, and later ones are in front.
- Tilt is the angle that a shape's spin has reached as it crosses.
- Settings go in notches, and the camera uses whole numbers, so an exact match can be found by hand.

### The album

The album is on the front page, under the gallery.

- **My pictures** has everything that you've made in the studio, newest made first. Each has its own address, and can be renamed, duplicated or deleted. The studio's work from before the album is the oldest picture.
- **Make your own** opens the newest picture. If there's none it opens a lotus, which joins the album once it's changed or named. Two tabs that each change that lotus make two pictures.
- **Challenges** has each sound link that you've opened, newest added first. Links with the same lineup are one challenge, which shares nothing with a gallery picture that has that lineup. A named link renames it, and an unnamed one opens under the name that it has.
- **A name** has up to 40 characters, counted as a reader sees them, so a flag or a family emoji is one. Spaces at its ends are dropped. A picture with no name reads "Untitled", and a challenge reads "A challenge".
- A name with too many characters or bytes is refused when it's typed, and a link that carries one is damaged. One that an earlier version saved reads as none, and its picture or challenge keeps its place, work and record.
- **Delete** names what it's asking about, and erases its work and its record for good. A tab that has it open says so and shows the front page, and so does a deleted picture's address.
- Making, changing or deleting one picture or challenge never changes another, or the gallery, whichever tab does it.
- The cards' names show at once. Their photographs and medals follow, and after a list's first eight they wait until they're nearly in sight.

### A card's colors

**Twins** are shapes of one kind and size. They may take each other's places in a picture, whatever their colors. Painting without racing leaves a card alone, but a race that's worse than the record paints it by these rules.

1. A shape with no twin takes its own color in that race.
2. If the race wins no medal, twins keep their colors.
3. If it wins one, the card's twins are paired with the race's, one to one, and each takes its partner's color. The nearest pair comes first, adding the notches of Lane and Start between them. Ties go to the card's lowest-numbered shape, and then to the race's.

The first two rules are proved (`bests.stet`). So is the third, for a twin that was raced in its very lane and start with no other twin there in the card or the race. The pairing is proved to be one to one and nearest first (`twins.stet`). Which shapes count as twins, how nearness is counted and ties are broken, and that the other twins get their colors from that pairing, are only compared with a plain model, on generated races.

## Limits

These can cost you work or a medal.

- A browser that crashes or is killed may lose its last saves, up to a minute's worth.
- Undo ends with its screen, so a Reset, or a shape removed in the studio, is final after that.
- A double click on a card can move a slider on the screen that it opens.
- If the browser's storage is full, the page warns, and loses nothing that's already kept. Unsaved work is lost on leaving its screen.
- A gallery medal that's won with full storage hangs on its card, but making room doesn't save it. Another gallery race in that tab does.
- A record that another tab saves over is lost if its own tab closes in that same instant.
- A tab that's still running a version from before painting takes painted work and records for damaged ones, and may save over them. Reload it first.

These are about challenges and their links.

- A link holds its solution, thinly coded, so that isn't a secret.
- A challenge may be dealt with a medal already won. One grid of twelve large discs starts at 87%.
- The first version's links have no checksum, and still open. So one that's cut between two shapes, or mistyped into another valid code, opens a different picture and adds a card for it. Several mistakes in a newer link can cancel out.
- Going Back to a deleted challenge's link, or restoring a closed tab that had it, adds the challenge again as dealt.
- Work on a challenge with a gallery picture's very lineup used to be that picture's work too. It stays with the gallery.
- Chromium itself is slow to open a very long address. A link of 400 KB is refused in about half a second, but one of 2 MB takes over three, nearly all of it the browser's.

The rest are about the page and the browser.

- Stet's pages are experimental, and this one has only been tried in Chromium.
- The release has to be served from the top of its site.
- If the browser's graphics restart, the target and the shapes' buttons are blank until they're next drawn.
- A dark high-contrast mode hides the tick's marker and ruler.
- The canvas has one exact column for each tick, and the browser smooths them as it scales it to fit.
- A worse race can't settle which twin is which, and the nearest pair may leave the rest far apart, so a color can land on another part than you meant. Race the record again, or beat it, to hang exactly what you see.
- The Name field holds about 4,000 characters, so a name is refused if it comes with thousands of spaces round it.

## The code

    stet run --watch                  # follows your edits
    stet prove --thorough
    stet test --thorough --scripts    # needs Chromium
    stet release                      # writes the site to site/dist

In site/src, rules/ has the plain functions and their claims, state/ has the editor, the playback and all that's saved, paint/ draws on canvases, and views/ has the screens. The addresses are in rules/addresses.stet, and the storage's keys are in rules/items.stet. Tests are beside what they test, and what they share is in helpers/.

It uses Stet's look, icons, dialog, shortcuts, toasts and undo. It leaves out extra/zoomable and extra/panes, since the photograph and the track have to stay at one scale for their rows to line up, and extra/sortable, since the order of the shapes can't change a score. A card's three actions are plain buttons and not a widgets/menus menu, since they fit under it. A hint's note is beside its button and not in a toast, because toasts covered the track.
