# Reviews

## 2027-01-09, of d2229bc

Two bugs, both in how the map is drawn. Each was seen on the built page in Chromium. No wrong
number, wrong route or panic was found.

### Bugs, worst first

**1. Doubting a merchant can stretch the road that she has just halved.**

- Input: start map 31, and at day 0 tick Doubt Oda. Wait for the map to rest, and measure Dunmarrow
  to Calder by the map's scale. Oda said 8 days, it's really 5, and the guess is 4.
- Right answer: Calder comes nearer to Dunmarrow, or at least goes no further off. README.md says
  that the map "pencils those days in and bends to fit them", and the ticket's purpose is to "see
  whether the country makes more sense". Oda does exaggerate, and each of her four guesses is within
  a day of the truth.
- What it did: the road grew from 7.0 days to 11.0, with a penciled 4 on it, and a map with no
  crossings got three. So a right doubt looks like a wrong one.
- How often: on 289 of the 9,999 maps, one tick at day 0 makes a halved road over 2 days longer than
  it was, and over 2 days longer than its guess. On 18 of them the merchant does exaggerate, as on
  619, 1639 and 1684. Those counts come from the layout's code, outside the browser.

**2. Two roads cross on some first maps.**

- Input: start map 6442, doubt nobody, and look at the roads from Thole to Orsova and to Wendle. On
  map 434, it's those from Grayle to Durazzo and to Kessock.
- Right answer: no crossing. README.md says "No roads cross on a first map … unless she has doubts."
- What it did: the two inked lines run together and cross in open water, 6 or 7 days from any town.
  It's hard to tell which line goes to which town, or whose number is whose.
- How often: 96 first maps have a crossing that's over 1.2 days from any town. Others are 2417,
  5916, 6145 and 8637.

### For the owner to decide

- **A crash can lose a finished game and its atlas entry.** README.md names this limit. Map 1 was
  won in about 25 seconds, and Chromium was killed 10 seconds later. It opened again on day 24 of
  103, with an empty atlas.
- **A tick can be lost if another tab arrives somewhere at that moment.** One tab was on its way to
  Ilmen on map 1, and another ticked Oda as she reached Jorvale. In 1 of 40 tries aimed at that
  moment, both tabs ended with the box clear, and neither said so. README.md doesn't name this.
- **Doubts cross roads more often than README.md's 37 in 600.** One tick at day 0 does so 5,677
  times in 59,994, which is every merchant on every map. Doubting Ilse on map 1 is an example.
- **A double click or double tap zooms the map, and on a town or a road it also sends her there.**
  She can't turn back, so zooming in on Farrow on map 1 costs 7 days. README.md doesn't name this.

### What was tried, and held

- Against a separate model, in Chromium: 47 whole games with random doubts, checking the days, the
  list, the tallies, the fewest days, the lost days and her best. Also 300 saved games, on a wide
  screen and a phone, checking every town's preview and what a click on each name or number hits.
- Outside the browser: three games on each of 5,000 maps, with and without doubts, for crowded towns
  and for traveled roads off their length or heading. Of 18,000 phone drawings with doubts, 2 had a
  name or a number out of place, which README.md allows.
- Two tabs, a frozen tab, and going Back to a page whose game had moved on. Full and blocked
  storage, which both give a warning. Damaged saves, one of 5,000 journeys, and an atlas of 9,999.
- Pressing Play again, Set out, Cancel and Stop twice. Comparing or opening a dialog during a
  journey, traveling on as the map comes true, odd map numbers, and screens from 320 to 1920 wide.

Only Chromium was tried, and its phones were emulated.
