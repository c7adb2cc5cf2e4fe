# Reviews

## 2027-01-09, at 482ac60

I drove the built page in Chromium by mouse, finger and keyboard, at widths from 320 to 1920 px. Positions below are in px from the window's top left.

These showed nothing wrong:

- 230 random plays of up to 14 words, written in the workshop, pinned at random and solved by hints. The report's three figures, 1,379 hints and the verdicts all agreed with a model of the rules that I wrote separately.
- Taps along the edge between a pin and its gap, and pins on scripts that wrap or run off the rails.
- Pins in a second tab, a frozen tab, and a tab that Back returned to. Double taps on Delete.
- Odd titles in links, odd and very long drafts, typing mid-draft and by IME, removing a word and bringing it back, drafts with no ending, a full cage, and a Program with 50 plays.

### Bugs

**1. A double click on a postcard or a night's ticket changes a mark in the script behind it, and saves that.**

- Input: in a window of 1280 × 720, on night 1, perform these four in order, and open the album. Double-click the fourth postcard at (283, 538).

      GUARDS COOK DUCK. KING GUARDS CROWN, DUCK.
      GUARDS, COOK DUCK. KING GUARDS CROWN, DUCK.
      GUARDS COOK DUCK, KING. GUARDS CROWN DUCK.
      GUARDS, COOK DUCK. KING, GUARDS CROWN DUCK.

- Right answer: the fourth script, as after a single click. "Choosing a postcard gives its whole punctuation back", and the player aimed at no gap.
- What it did: the script is `GUARDS. COOK DUCK. KING, GUARDS CROWN DUCK.`, whose first sentence is nonsense, and it's still that after a reload.
- A ticket does it too. At 1366 × 768 with nothing saved, open the Program and double-click night 15 at (920, 589). The night opens with `FOOLS. QUEEN,` where its draft has `FOOLS, QUEEN,`. So does a double tap on a phone: at 390 × 844, with the first two postcards above, double-tap the second at (105, 622), and its first comma becomes a period.
- It happened where a comma or a period lay under the pointer. A double click over a blank or a pin changed nothing.

**2. A word's tooltip covers the pins beside it, and takes the click that's meant for one.**

- Input: at 1280 × 720, on night 1, put a comma after word 1. Rest the mouse on GUARDS for half a second, move it straight to the pin above the comma, and click once. Press Reset.
- Right answer: the comma is pinned, and Reset leaves it. "A click or a tap puts it in or takes it out."
- What it did: the tooltip stayed over the pin for as long as the pointer was there (I waited 3 s). The click only closed the tooltip, nothing was pinned, and Reset took the comma away. A second click on the pin does work.
- It's the same for word 2 on nights 1 and 15, whether the mouse moves quickly or slowly. A finger isn't affected.

### For the owner to decide

- **Links that are opened together lose plays, without a word.** README.md names this gap: two tabs that save at nearly the same time may lose a change. Opening two different play links at once, as "Open all" does, kept only one play in 9 tries of 10. Both tabs then showed the survivor, and neither address still held its link, so a reload doesn't bring the other back. The lost saves were up to 55 ms apart. Two links opened 100 ms or more apart were always kept, but three at that spacing lost a play in 8 tries of 10.
- **With the browser's storage full, a link's play lasts only until a reload.** The page does say that it couldn't save, but the link has left the address by then.
- **In a narrow laptop window, the reading's notes can be out of sight.** At 1024 × 768 on night 15, perform the draft with a period after word 12. The reading has room for three lines and doesn't scroll by itself, so sentence 4 is cut off and its note is hidden until the player scrolls the list. The reason for the stop does show under the stage.

## 2027-01-09, at e99b0eb

A second review of the same code, which looked where the first didn't. I drove the built page in Chromium by mouse, wheel, finger and keyboard. I didn't try the first review's findings again.

These showed nothing wrong:

- All 65 punctuations of the season that run to their end. Places, props, crouches and shields agreed with a model that I wrote separately, and they fill the album's 52 postcards.
- Hints on nights 9 and 15 in 20 windows, down to 320 × 256, with phones on their sides. The gap and the prompter's words were always in sight.
- The other mouse buttons, two fingers, a long press, a canceled touch, and P or Escape during a drag.
- 900 random edits in the workshop, whose menus always showed what was saved. Double taps on Put it on, where Start it over comes up under the finger.
- Links with a query, stray characters or hostile contents, a link opened while a question is up, and Back and Forward after deleting a link's play.
- Blocked storage, dark mode, reduced motion, a play with 57 endings, and 2,281 random clicks and keys in two tabs.

### Bugs

**1. After a drag just misses a mark, that mark can't be dragged, however often it's tried.**

- Input: at 1280 × 720, on night 1, press the mouse at (550, 538), just left of the period after word 3. Drag to the gap after word 5, at (893, 538), and let go. That highlights KING GUARDS. Now press on the period itself, at (576, 538), and drag it to the same gap.
- Right answer: `GUARDS COOK DUCK KING GUARDS. CROWN, DUCK.` README.md says that a press on a mark which goes further than 15 px is a drag.
- What it did: the script didn't change, in three tries of three. The browser dragged the highlighted text instead, and the highlight stayed.
- It's the same after Ctrl+A, or after selecting the whole line, as if to copy it. With the line selected, a click on a mark that slips by 8 px is lost too, though README.md calls that a tap. A click on a mark doesn't clear the highlight. A click on bare paper does, and then dragging works again.

**2. If the page is scrolled during a drag, the mark lands in the gap that used to be under the pointer.**

- Input: at 900 × 600, on night 15, scroll down 200 px, so that only the script's first row shows. Drag the period after word 3 from (341, 555) to (170, 555). With the button still down, turn the wheel by 120 px, which brings the comma after word 9 under the pointer. Let go without moving the mouse.
- Right answer: the period and that comma trade places, giving `QUEEN BEARS RINGS, DUCK RINGS. BEARS CROWN SEAL. FOOLS. QUEEN, HOUNDS SEAL DUCK.` The carried mark is drawn over that gap, and moving the mouse 1 px before letting go gives just this.
- What it did: the period went to the gap after word 1, a row above the pointer, and the script began `QUEEN. BEARS RINGS DUCK RINGS.` That was three tries of three. The ring that shows the aim had stayed on that gap for the second that I waited.

**3. On a small phone, a long verdict hides a held prop and parts of faces.**

- Input: write the play `DUCK, GUARDS CROWN SEAL. GUARDS SEAL SEAL, FOOLS, QUEEN. DUCK RINGS, HOUNDS GUARDS.` It opens with the hounds in the pot and the seal holding the rings, and its wish is that the seal is free. Perform the draft at 320 × 640.
- Right answer: three are in the cage, and the seal's rings show, as they do on the postcard. README.md says, "With up to six in the cage, the pot or the wings, every face and held prop shows."
- What it did: the verdict's seven lines grew up over the stage, and stayed there. They hid the rings altogether, the seal's chin, and all of the duck below its beak. The season's longest verdict has six lines at that width, and covers only legs.

**4. With the browser's font size at 24 px ("Very large"), the reading can be empty.**

- Input: set that size, and perform night 15's draft in a window of 1366 × 625.
- Right answer: the four sentences are under "The actors read it as", or can be scrolled to. That's where the page says how a script is read, and gives its notes.
- What it did: only the heading showed. The list was 0 px high, so there was nothing to scroll. At 20 px ("Large") it's 35 px high. The first review saw a milder form of this at the usual size.

### For the owner to decide

- **With forced colors, as in a high-contrast theme, the tracks all but vanish.** On a black background, the rails under the words are gone, and the curves under the gaps are dark brown. The stations still show each word's track. In the workshop, the chosen backdrop has no outline.
- **Start it over throws away what another tab typed while the question was up.** With "Start this play over?" open in one tab, give that play a new title in another tab's workshop, and then agree in the first. The new title is gone from both, without a word.
