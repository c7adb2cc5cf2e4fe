# Reviews

## 2027-01-09, at 482ac60

I drove the built page in Chromium by mouse, finger and keyboard, at widths from 320 to 1920 px. Positions below are in px from the window's top left.

These showed nothing wrong:

- 230 random plays of up to 14 words, written in the workshop, pinned at random and solved by hints. The report's three figures, 1,379 hints and the verdicts all agreed with a model of the rules that I wrote separately.
- Taps along the edge between a pin and its gap, and pins on scripts that wrap or run off the rails.
- Pins in a second tab, a frozen tab, and a tab that Back returned to. Double taps on Delete.
- Odd titles in links, odd and very long drafts, typing mid-draft and by IME, removing a word and bringing it back, drafts with no ending, a full cage, and a Program with 50 plays.

### Bugs

**1. A double click on a postcard or a night's ticket changes a mark in the script behind it, and saves that.**

- Input: in a window of 1280 × 720, on night 1, perform these four in order, and open the album. Double-click the fourth postcard at (283, 538).

      GUARDS COOK DUCK. KING GUARDS CROWN, DUCK.
      GUARDS, COOK DUCK. KING GUARDS CROWN, DUCK.
      GUARDS COOK DUCK, KING. GUARDS CROWN DUCK.
      GUARDS, COOK DUCK. KING, GUARDS CROWN DUCK.

- Right answer: the fourth script, as after a single click. "Choosing a postcard gives its whole punctuation back", and the player aimed at no gap.
- What it did: the script is `GUARDS. COOK DUCK. KING, GUARDS CROWN DUCK.`, whose first sentence is nonsense, and it's still that after a reload.
- A ticket does it too. At 1366 × 768 with nothing saved, open the Program and double-click night 15 at (920, 589). The night opens with `FOOLS. QUEEN,` where its draft has `FOOLS, QUEEN,`. So does a double tap on a phone: at 390 × 844, with the first two postcards above, double-tap the second at (105, 622), and its first comma becomes a period.
- It happened where a comma or a period lay under the pointer. A double click over a blank or a pin changed nothing.

**2. A word's tooltip covers the pins beside it, and takes the click that's meant for one.**

- Input: at 1280 × 720, on night 1, put a comma after word 1. Rest the mouse on GUARDS for half a second, move it straight to the pin above the comma, and click once. Press Reset.
- Right answer: the comma is pinned, and Reset leaves it. "A click or a tap puts it in or takes it out."
- What it did: the tooltip stayed over the pin for as long as the pointer was there (I waited 3 s). The click only closed the tooltip, nothing was pinned, and Reset took the comma away. A second click on the pin does work.
- It's the same for word 2 on nights 1 and 15, whether the mouse moves quickly or slowly. A finger isn't affected.

### For the owner to decide

- **Links that are opened together lose plays, without a word.** README.md names this gap: two tabs that save at nearly the same time may lose a change. Opening two different play links at once, as "Open all" does, kept only one play in 9 tries of 10. Both tabs then showed the survivor, and neither address still held its link, so a reload doesn't bring the other back. The lost saves were up to 55 ms apart. Two links opened 100 ms or more apart were always kept, but three at that spacing lost a play in 8 tries of 10.
- **With the browser's storage full, a link's play lasts only until a reload.** The page does say that it couldn't save, but the link has left the address by then.
- **In a narrow laptop window, the reading's notes can be out of sight.** At 1024 × 768 on night 15, perform the draft with a period after word 12. The reading has room for three lines and doesn't scroll by itself, so sentence 4 is cut off and its note is hidden until the player scrolls the list. The reason for the stop does show under the stage.
