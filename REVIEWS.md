# Reviews

## 2027-01-09, at b3b2ce4

I drove the built page in Chromium, and found two bugs. Both need twins, which are shapes of one kind and size. The dinosaur, the elephant, the rooster and the horse have them, and so may a challenge.

### Bugs

**1. A 100% race in new colors doesn't reach the card if twins have changed places.**

- Input: with empty storage, open the horse. Put "Shape 1: coal bar" in lane 34 at tick 150, and "Shape 4: brown bar" in lane 19 at tick 290. Press Hint until the overlap is 100%, and race. This horse has a coal front leg and a brown tail. Press Reset, press Hint until it's 100% again, and race. This one has a brown front leg and a coal tail. Go to the front page.
- Right answer: the card has a brown leg and a coal tail. TICKET.md says "Once I've finished a race in new colors, the picture hangs on its card in those colors, even if I had already won it". README.md says that a card has the colors of the latest finished race, and that twins may take each other's places.
- What it did: the card still has the coal leg and the brown tail, also after a reload, and "Back to my best" brings those back.
- A challenge does the same. Solve `#challenge/0u2o207cc0u7o607cc` by hints and race it, with red on the left. Swap the two discs' starts, and race for 100% with blue on the left. The card has red on the left.

**2. A worse race puts a painted color on the wrong part of the card, and a perfect race then leaves it there.**

- Input: with empty storage, open the dinosaur, press Hint until it's 100%, and race. Start shape 1 at tick 235 and shape 2 at tick 175, so that the legs change places. Paint shape 2, which is now the front leg, red. Race for 97.5%, and look at the card. Then start shape 2 at tick 170, race for 100%, and look again.
- Right answer: both times, the card has a red front leg and a teal back leg, as both raced photographs do. The same two rules say so.
- What it did: both times, the card has a teal front leg and a red back leg, which no race ever had. It stays so after a reload, and "Back to my best" gives the red back leg too. README.md's "gives each shape its color and moves none" could excuse the first card, but not the second.

### For the owner to decide

I saw each of these. README.md names or allows them, but they could hurt a player.

- **A tab left open from before painting can erase a medal.** With such a tab on the cat, I won a painted "Gold, 100%" in a new tab and closed it. One race in the old tab, at 14.3%, left the card with no medal. One move of a slider there also replaced the painted work. Neither tab warned.
- **Any finished race repaints the card for good.** I hung a cat with an orange body at 100%, pressed Reset, and raced for 14.3%. After leaving the screen, "Back to my best" gave an all-coal cat. Should a race that wins no medal repaint a card?
- **R paints the shape red while the Color menu has the focus,** so painting and then pressing R to race changes the color just chosen. N and ? do nothing there. In the studio's Shape menu, R makes the shape a ring, which README.md doesn't mention. Each arrow key in the Color menu is also its own step to undo.
- **A prank link can freeze the front page on every visit.** A name's 40 characters may have any number of accents. A sound link of 400 KB, named "a" with 100,000 accents, took 14 s to open and joined the album. The front page, where its Delete button is, then took about 28 s, and again after a reload. With twice the accents it took nearly two minutes. Should a name have a limit in bytes too?
- **Going Back after deleting a challenge adds it again,** if its link was the previous page.

A first-version link that's cut between two shapes also opens another picture, but TICKET.md has settled that.

### What I tried, and found sound

- All twelve pictures, painted and solved by hints. At every step the overlap matched my own count of the canvases' pixels.
- 1,050 random steps over a gallery picture, a challenge and the studio: painting, sliding, dragging, hints, Reset, Back to my best, adding, removing, Undo, Redo and reloads. They matched a model of the history, and in 59 races the photograph was the preview, pixel for pixel.
- Names with emoji families, flags, Hebrew, markup and odd spaces, sent to another browser. Every cut of one named link, a slip at each of its places, and malformed addresses.
- Two tabs finishing in the same instant, a frozen tab whose challenge was deleted and opened again, coming Back to a page that another tab had changed, and going Back with the Delete question open.
- Full storage, and then room again, in the gallery, the studio and a challenge.
- Hints for twelve large twins (0.1 s each), and duplicating and deleting among 200 developed cards (under 0.2 s).
- Widths from 320 to 1,400 pixels. Undo and Redo stayed together, and the page didn't scroll sideways.

I didn't try touch, the saved PNG or any other browser.

## 2027-01-09, at 425e49b

A second look at the same code, in Chromium, where the review above didn't go. Its two bugs are still open. I found two smaller ones, and no wrong photograph or score. Touch was emulated, with no real phone.

### Bugs

**1. On a small phone held sideways, the photograph blocks the way to the sliders.**

- Input: on a touch screen of 667 by 331, open the saucer with its work at 100%. Swipe up once from above the photograph. It now takes all of the screen but the top 45 pixels and a thin margin on each side. Swipe up again, from (333, 240), to go on to the sliders.
- Right answer: ordinary swipes reach the sliders, Hint and Undo, as they do when the phone is upright. No gallery picture can be finished by dragging alone.
- What it did: the page didn't move. The swipe dragged the disc to lane 9, and the saved work fell to 16.8%, with Undo out of sight. The photograph is 376 pixels high, so a little further down it covers the screen from top to bottom. There, none of 15 swipes spread across it scrolled, and only the 20-pixel margins did. It's also as tall as the screen at 667 by 375, 640 by 360 and 568 by 320, but not at 844 by 390.

**2. The target vanishes if the browser's graphics restart.**

- Input: open the cat with accelerated canvases, and restart the GPU process, as a driver's reset would. I forced it with DevTools' `Browser.crashGpuProcess`. Wait four seconds, and press Hint twice.
- Right answer: the gray cat is there, since it's what the player has to make.
- What it did: the shapes and the track were drawn, but the target and its outline were gone, and four of the five shapes' buttons were blank. Nothing said why. Racing and then "Keep adjusting" brought the target back. No work was lost.

### For the owner to decide

I saw each of these. The first two change saved work unasked, and Undo ends with its screen.

- **Scrolling on an upright phone moves a slider, if the finger lands on one.** At 390 by 750, with the saucer at 100%, I swiped straight down from the left part of Start, to get back to the race button. The page scrolled, and the dome also went to tick 45, for 62.7%. A bare slider does this in Chromium too, but here a swipe on the photograph doesn't scroll, and sliders take much of what's left.
- **Double-clicking a card can move a slider on the screen that it opens.** At 1366 by 768, with the saucer's work at 100% and its card under (120, 680), a double click there left it at 66.2%, also after a reload. A picture in the album was changed in the same way. The second click didn't press Reset or Remove.
- **A medal that didn't fit in the storage hangs on its card, but making room doesn't save it.** I won the saucer with full storage, dismissed the warning, and deleted a picture. The card said "Gold, 100%", with no warning on show, and had no medal after a reload. Another gallery race in that tab does save it.
- **In a dark high-contrast mode the tick's marker and ruler are invisible,** and coal shapes lie on black. Help still says to slide the marker.
- **The release is a blank page if it's served from a folder,** such as /game/. That's Stet's default, but README.md doesn't say so, and app.stet says "any static host".

### What I tried, and found sound

- 150 random challenges of one to twelve shapes, with many twins and many settings at their ends. Each target, preview and raced photograph matched my own model in real numbers, apart from points within 0.03 rows of an edge. Their 2,990 hints always led to 100%, and each record was the lineup that was raced. At 600 ticks, the track's slit matched the photograph's column.
- The PNG that's really downloaded, for a painted horse, matched the race in every pixel.
- Dragging and sliding by touch, dragging off the photograph, and one Undo for each.
- Double-tapping Delete with the question's own Delete under the finger, and holding Enter on it. Neither deleted anything. Rename and Delete kept to the right card while another tab reordered the list.
- Keys with a dialog open, in a name, on a slider, after the focused button was disabled, and with a Russian layout.
- Back and Forward through the studio, a race in a hidden tab, and Undo after switching tabs.
- Storage that the browser blocks, where the page warns and still plays. Names with a byte order mark, a zero byte or half an emoji, and addresses such as `#__proto__`.
- 400 changes of screen, with memory steady near 30 MB. With the processor slowed six times, twelve large shapes took 0.4 s for a slide and 6 s for a race.

I didn't try any other browser, or a screen reader.
