# Reviews

## 2027-01-09, at b3b2ce4

I drove the built page in Chromium, and found two bugs. Both need twins, which are shapes of one kind and size. The dinosaur, the elephant, the rooster and the horse have them, and so may a challenge.

### Bugs

**1. A 100% race in new colors doesn't reach the card if twins have changed places.**

- Input: with empty storage, open the horse. Put "Shape 1: coal bar" in lane 34 at tick 150, and "Shape 4: brown bar" in lane 19 at tick 290. Press Hint until the overlap is 100%, and race. This horse has a coal front leg and a brown tail. Press Reset, press Hint until it's 100% again, and race. This one has a brown front leg and a coal tail. Go to the front page.
- Right answer: the card has a brown leg and a coal tail. TICKET.md says "Once I've finished a race in new colors, the picture hangs on its card in those colors, even if I had already won it". README.md says that a card has the colors of the latest finished race, and that twins may take each other's places.
- What it did: the card still has the coal leg and the brown tail, also after a reload, and "Back to my best" brings those back.
- A challenge does the same. Solve `#challenge/0u2o207cc0u7o607cc` by hints and race it, with red on the left. Swap the two discs' starts, and race for 100% with blue on the left. The card has red on the left.

**2. A worse race puts a painted color on the wrong part of the card, and a perfect race then leaves it there.**

- Input: with empty storage, open the dinosaur, press Hint until it's 100%, and race. Start shape 1 at tick 235 and shape 2 at tick 175, so that the legs change places. Paint shape 2, which is now the front leg, red. Race for 97.5%, and look at the card. Then start shape 2 at tick 170, race for 100%, and look again.
- Right answer: both times, the card has a red front leg and a teal back leg, as both raced photographs do. The same two rules say so.
- What it did: both times, the card has a teal front leg and a red back leg, which no race ever had. It stays so after a reload, and "Back to my best" gives the red back leg too. README.md's "gives each shape its color and moves none" could excuse the first card, but not the second.

### For the owner to decide

I saw each of these. README.md names or allows them, but they could hurt a player.

- **A tab left open from before painting can erase a medal.** With such a tab on the cat, I won a painted "Gold, 100%" in a new tab and closed it. One race in the old tab, at 14.3%, left the card with no medal. One move of a slider there also replaced the painted work. Neither tab warned.
- **Any finished race repaints the card for good.** I hung a cat with an orange body at 100%, pressed Reset, and raced for 14.3%. After leaving the screen, "Back to my best" gave an all-coal cat. Should a race that wins no medal repaint a card?
- **R paints the shape red while the Color menu has the focus,** so painting and then pressing R to race changes the color just chosen. N and ? do nothing there. In the studio's Shape menu, R makes the shape a ring, which README.md doesn't mention. Each arrow key in the Color menu is also its own step to undo.
- **A prank link can freeze the front page on every visit.** A name's 40 characters may have any number of accents. A sound link of 400 KB, named "a" with 100,000 accents, took 14 s to open and joined the album. The front page, where its Delete button is, then took about 28 s, and again after a reload. With twice the accents it took nearly two minutes. Should a name have a limit in bytes too?
- **Going Back after deleting a challenge adds it again,** if its link was the previous page.

A first-version link that's cut between two shapes also opens another picture, but TICKET.md has settled that.

### What I tried, and found sound

- All twelve pictures, painted and solved by hints. At every step the overlap matched my own count of the canvases' pixels.
- 1,050 random steps over a gallery picture, a challenge and the studio: painting, sliding, dragging, hints, Reset, Back to my best, adding, removing, Undo, Redo and reloads. They matched a model of the history, and in 59 races the photograph was the preview, pixel for pixel.
- Names with emoji families, flags, Hebrew, markup and odd spaces, sent to another browser. Every cut of one named link, a slip at each of its places, and malformed addresses.
- Two tabs finishing in the same instant, a frozen tab whose challenge was deleted and opened again, coming Back to a page that another tab had changed, and going Back with the Delete question open.
- Full storage, and then room again, in the gallery, the studio and a challenge.
- Hints for twelve large twins (0.1 s each), and duplicating and deleting among 200 developed cards (under 0.2 s).
- Widths from 320 to 1,400 pixels. Undo and Redo stayed together, and the page didn't scroll sideways.

I didn't try touch, the saved PNG or any other browser.
