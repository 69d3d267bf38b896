# Reviews

## 2027-01-09, of d2229bc

Two bugs, both in how the map is drawn. Each was seen on the built page in Chromium. No wrong
number, wrong route or panic was found.

### Bugs, worst first

**1. Doubting a merchant can stretch the road that she has just halved.**

- Input: start map 31, and at day 0 tick Doubt Oda. Wait for the map to rest, and measure Dunmarrow
  to Calder by the map's scale. Oda said 8 days, it's really 5, and the guess is 4.
- Right answer: Calder comes nearer to Dunmarrow, or at least goes no further off. README.md says
  that the map "pencils those days in and bends to fit them", and the ticket's purpose is to "see
  whether the country makes more sense". Oda does exaggerate, and each of her four guesses is within
  a day of the truth.
- What it did: the road grew from 7.0 days to 11.0, with a penciled 4 on it, and a map with no
  crossings got three. So a right doubt looks like a wrong one.
- How often: on 289 of the 9,999 maps, one tick at day 0 makes a halved road over 2 days longer than
  it was, and over 2 days longer than its guess. On 18 of them the merchant does exaggerate, as on
  619, 1639 and 1684. Those counts come from the layout's code, outside the browser.

**2. Two roads cross on some first maps.**

- Input: start map 6442, doubt nobody, and look at the roads from Thole to Orsova and to Wendle. On
  map 434, it's those from Grayle to Durazzo and to Kessock.
- Right answer: no crossing. README.md says "No roads cross on a first map … unless she has doubts."
- What it did: the two inked lines run together and cross in open water, 6 or 7 days from any town.
  It's hard to tell which line goes to which town, or whose number is whose.
- How often: 96 first maps have a crossing that's over 1.2 days from any town. Others are 2417,
  5916, 6145 and 8637.

### For the owner to decide

- **A crash can lose a finished game and its atlas entry.** README.md names this limit. Map 1 was
  won in about 25 seconds, and Chromium was killed 10 seconds later. It opened again on day 24 of
  103, with an empty atlas.
- **A tick can be lost if another tab arrives somewhere at that moment.** One tab was on its way to
  Ilmen on map 1, and another ticked Oda as she reached Jorvale. In 1 of 40 tries aimed at that
  moment, both tabs ended with the box clear, and neither said so. README.md doesn't name this.
- **Doubts cross roads more often than README.md's 37 in 600.** One tick at day 0 does so 5,677
  times in 59,994, which is every merchant on every map. Doubting Ilse on map 1 is an example.
- **A double click or double tap zooms the map, and on a town or a road it also sends her there.**
  She can't turn back, so zooming in on Farrow on map 1 costs 7 days. README.md doesn't name this.

### What was tried, and held

- Against a separate model, in Chromium: 47 whole games with random doubts, checking the days, the
  list, the tallies, the fewest days, the lost days and her best. Also 300 saved games, on a wide
  screen and a phone, checking every town's preview and what a click on each name or number hits.
- Outside the browser: three games on each of 5,000 maps, with and without doubts, for crowded towns
  and for traveled roads off their length or heading. Of 18,000 phone drawings with doubts, 2 had a
  name or a number out of place, which README.md allows.
- Two tabs, a frozen tab, and going Back to a page whose game had moved on. Full and blocked
  storage, which both give a warning. Damaged saves, one of 5,000 journeys, and an atlas of 9,999.
- Pressing Play again, Set out, Cancel and Stop twice. Comparing or opening a dialog during a
  journey, traveling on as the map comes true, odd map numbers, and screens from 320 to 1920 wide.

Only Chromium was tried, and its phones were emulated.

## 2027-01-09, a second review, of 9a56790

Two small bugs, both in the drawing, and both seen on the built page in Chromium. Neither changes a
number, a route or a save. The code is as the review above found it, so its two bugs are still open.

### Bugs, worst first

**1. A doubt that's ticked while twins merge leaves their roads ending at no town, for a moment.**

- Input: open a save of map 40 with roads 1, 16, 15, 3, so that she's in Norrow, and click Selvage.
  About three quarters of a second after she arrives, while Selvage slides toward Pell, tick Doubt
  Cosimo. The boxes are free by then.
- Right answer: every road ends on a town all through the bend. SPEC.md says that the merged town
  keeps every road of both, and README.md says that each road's line stays on its towns, even in "a
  bend that starts in the middle of another".
- What it did: Selvage vanished 2.4 days short of Pell. For 0.7 seconds the roads from Norrow and
  Rushey met in open country, with her pin resting there, and then they slid onto Pell. The map at
  rest is right. It also happens, less visibly, as Brannock merges into Ansk on map 1.

**2. Land can hide part of the map's scale.**

- Input: start map 2663, and look at the bottom left corner.
- Right answer: the whole scale, since it's what she measures the map by.
- What it did: Durazzo's island covers most of the first of its four days, and its words read "ur
  days’ travel". On map 669, the coast clips the other end of it on the ending's last map.
- How often: 20 of the 9,999 maps, in six drawings of each. That count comes from the drawing's
  code, outside the browser.

### For the owner to decide

- **Pressing Enter twice on New map forgets a game, and there's no way back.** On map 1 at day 93,
  two presses 0.12 seconds apart started a random map, before the warning could be read. On a phone,
  "Set out" also comes up just under the Play again of a one-map atlas. A second tap there was
  ignored after 0.4 seconds, but after 0.5 it gave up the game.
- **With a wider font, a screen that's 320 wide scrolls sideways.** The ticket's case 6 holds in
  Times, which is what the tests' browser shows. With the browser's serif set to DejaVu Serif,
  a quarter wider, the page is 355 wide, and "Twin towns merged" and "Her best" are cut off. With
  its condensed form, an eighth wider, it's 322. Screens of 360 and 390 fit. README.md names only
  the map's lettering, where DejaVu Serif made names touch on 9 of 100 first maps on a phone.
- **A click on the road under her pin can send her back along it.** On map 1, click Velm to Yarrow,
  and again just after she arrives, while her pin is still halfway along. She returns to Velm, which
  costs 8 days. A moment earlier, the same click costs nothing.
- **On a low laptop screen, the map's frame changes during a game.** At 1366 by 650 on map 1,
  Farrow's six roads make the page too tall, and its scroll bar takes 15 pixels from the frame.

### What was tried, and held

- Outside the browser, on all 9,999 maps: every step of the shortest way, for crowded towns and for
  traveled roads off their length or heading. Its last map never had a crossing, and its average
  town was always within a fifth of a day. In six drawings of each map, no monster was hidden by
  land or by another monster, and no compass rose by land.
- 1,220 random actions in real time, with and without reduced motion: clicks, keys, doubts, zooms,
  dialogs and resizing, many of them during a journey or a bend. After every 20, the page at rest
  was just what a reload gave. Nothing panicked or stuck.
- Swipes and pinches that start on a town, on phones and tablets either way up, and right clicks.
  None sent her anywhere. Also high contrast, a town with seven roads, and one by the zoom buttons.
- The replay's slider with 136 journeys, after choosing a lost day, and during a journey. Sorting
  the reckoning. Where the focus goes after a merger and at the ending.
- The two maps that take most work to make up, 846 and 6467, which open in under 0.7 seconds.

Only Chromium was tried, its phones were emulated, and none of the fonts that the page names was
installed.
