# Tonight’s Ending

A puzzle for a toy theater. The script’s words are fixed, but its punctuation is yours, and each night’s audience wants a different ending.

    GUARDS COOK DUCK.     The duck goes in the pot.
    GUARDS, COOK DUCK.    The guards and the cook both duck.

Click a gap to step it through comma, period and blank, or drag a mark to another gap. Then press **Perform**. On a keyboard, the arrows go from gap to gap, `,` `.` and Backspace set the mark, and P pins it. There are five plays of three nights each, a prompter who gives hints, and 52 endings to collect as postcards, in an album whose rows are all one height. Progress is kept in the browser.

A press on a comma or a period is a tap, and steps that mark once, if the pointer never goes more than 15 px from where it began. A press that goes further is a drag, and never also a tap. Escape calls a drag off. Highlighted words make no difference, since text can’t be dragged except in a field.

A double click or tap in a leaflet or a question does what a single one does, and nothing to the page behind. That goes for the workshop’s words and Take back too, though text can still be selected. A double click on a button under the stage counts once. Anywhere else, its second half counts only on the control that the first half pressed, so two quick clicks on a gap step it twice. Two taps make a double tap if they’re within half a second and 40 px, unless they’re on two neighbors that have stayed put.

Resting on a word shows what it means. The pointer passes through that tooltip, to any pin or gap under it.

After a hint, the whole of its gap is in sight below the stage, and so are the prompter’s words. The page scrolls only if one of them isn’t, and never for a hint to change nothing. In a short window, where the stage scrolls away, the prompter’s words stay at the top for as long as the hint lasts, and Perform goes back to the stage.

Under each sentence, the reading notes each deed that was blocked or that missed, and why the play stopped, if it stopped there. A note appears as its deed lands, or on skipping, and stays until the stage is reset. With up to six in the cage, the pot or the wings, every face and held prop shows, unless a long verdict covers it.

At font sizes up to 24 px, in any window, every sentence and note shows or can be scrolled to. Where the reading scrolls in its own box, it keeps the sentence that’s being acted, or that stopped the play, in view with its notes. If they don’t all fit, the sentence’s start shows. That never scrolls the page or moves the gaps. The box is at least 88 px high, and if the audience’s request leaves less room than that, the stage and the script stand lower.

It’s written in Stet, whose pages are experimental. It has been tried only in Chromium.

    stet run --watch     # serves it at http://127.0.0.1:8080
    stet prove           # proves the claims
    stet test            # runs the tests, some of them in Chromium
    stet test --scripts  # also tries large fonts, which needs Python 3.10 or later

## How a script is read

A sentence runs along three tracks: who, does, and to whom. A blank drops to the next track, a comma stays on the same one, and a period starts over. A word’s track decides whether it’s a thing or an action, so a sentence never has two meanings. **How to play** says what each action does, and what ducking and guarding don’t stop.

The brief left these open:

- Actions agree with their doers as in English: KING GUARDS, but GUARDS COOK.
- Several actions are taken in turn, and each is done to the targets in turn. A list can’t repeat a word.
- A sentence that can’t be read is marked as you edit. If it’s performed, the play stops there.
- A deed that’s blocked by a guardian, or that misses someone who has ducked, isn’t impossible. It fails, and the play goes on. A guardian steps in first, and then the duck isn’t spent.
- A guardian blocks a deed that’s aimed at the ward, and a crowning or a fooling that would move a guarded prop to other hands.
- An ending is where everyone is, and who has the props. A play that stops has no ending, and pleases nobody.
- The nights can be played in any order. A play’s punctuation carries over from one of its nights to the next.

The owner has settled these:

- **Ducking** protects only against a deed that’s aimed at the ducker. A ducker still loses the crown when someone else is crowned, or a prop when someone bears it away, and goes on ducking.
- **Guarding** has three exceptions. The bell calls a guarded actor back. A guarded actor can lose a prop that isn’t guarded itself. A guarded prop goes wherever its holder is sent.
- **Tabs** share one night. A change in one shows in the others, and stops a play that’s running there.

## Pins

Each gap has a pin above it, on any night or play. A click, a tap, or P on the gap puts it in or takes it out, and either resets the stage. A blank can be pinned too.

- A mark never changes while it’s pinned, by a click, a tap, a key or a drag.
- **Reset** puts back the draft’s marks in the other gaps, and keeps the pins. It’s disabled when it would change nothing.
- A hint changes an unpinned gap, toward the nearest solution that keeps the pinned marks.
- Choosing a postcard gives its whole punctuation back, and takes out that play’s pins.
- Pins are kept with a play’s punctuation. They go when it starts over, and are never in a link.

The ticket left these open:

- If no solution keeps the pinned marks, the prompter says so and points at a pin to take out, on the way to the solution that needs the fewest taken out, and brings that pin into sight. Taking it out is left to the player.
- A try at changing a pinned mark does nothing at all, so a performance or a hint goes on.
- A mark that’s let go nearest to a pinned gap goes back, and doesn’t land in the gap beside it.
- Tab goes from gap to gap as before, and passes the pins by. A pin that has been clicked takes its gap’s keys.

## Plays of your own

**Write a play,** in the Program, opens the workshop. A play has:

- A title of 1 to 30 characters, and one of the five backdrops.
- A punctuated draft of 3 to 14 words, which name six different actors at most. Words are typed in either case, or tapped. The last period is optional, and the draft may be nonsense.
- An opening: where each actor is, and who has each prop.
- One to three different wishes.

Only the actors and props that the draft names are offered, and a setting or a wish about a removed word is left out. The workshop reports the play’s endings, the punctuations that grant its wishes, and the fewest marks that must change. **Put it on** is refused if a limit is broken, if no punctuation grants all the wishes, or if the draft already does. If no punctuation runs to its end, the workshop says so before it says anything about wishes, with the sentence at which the draft stops, and why. Unfinished work is kept.

Such a play is a single night, with its own punctuation, star and postcards. The season’s counts and Next night leave it out. A new title or backdrop keeps its progress, and any other change starts that over, after asking. Deleting asks too, and if the play was showing, every tab goes back to the season.

**Share** gives a link that holds the whole play, and no solution or progress. Opening it adds the play, once, even if other links are opened at the same moment, and then any of their plays may be the one that shows. A play that’s deleted stays deleted until its link is opened again. Opening or putting on a play that’s identical to one of yours goes to that one, and an edit that would make two identical is refused. A link that can’t be read, or whose play the workshop would refuse, says so and changes nothing.

The ticket left these open:

- Two plays are identical when their titles, backdrops, drafts with their marks, openings and wishes all match. An edit that only reorders the wishes keeps the progress.
- A title’s characters are counted as they’re seen, so an emoji is one. Spaces at its ends are dropped, and a run of them inside it becomes one.
- A draft is refused if it ends with a comma, or has a mark that follows no word.
- A setting or a wish that was left out comes back if its word does, until the play is put on.
- The workshop keeps one unfinished new play, and unfinished changes to each of your plays. Tabs share them.
- A saved play that the workshop would refuse isn’t listed or shown. Damage inside one saved play loses no other, and the season is saved apart from them all.
- The cage and the pot stretch to hold more than two. One actor leans in from the wings, and for more they’re opened up at the side of the stage.

## Limits

- A mark that’s let go after scrolling, before the pointer moves again, lands where it was last aimed.
- On a very small screen or with a large font, a long verdict can cover faces and props.
- With storage full, a link’s play lasts only until a reload.
- At a 24 px font, the page can scroll sideways in windows about 960 to 1024 px wide.
- The tracks are faint with forced colors.
- Start it over drops what another tab typed into that play while the question was up.
- Apart from links, two tabs that save at the same moment may lose a change.

## The rules, and how they’re kept

The proofs cover the game’s rules, and not the page around them. So for every rule below, it’s only tested that the page acts on the right click, tap, key or drag, that it shows, narrates and saves the result, and that tabs agree. The two exceptions, about asking first and about sound, rest on Stet’s experimental model of a page. REVIEWS.md has what each review found wrong, and what’s left of that is under Limits.

**The words never change order.**

- Proved: Setting a mark changes just that mark, moving one swaps just those two, and neither touches a word. Whatever the browser has saved, the script that’s loaded has the play’s words in the play’s order.
- Only tested: Telling a tap from a drag, by mouse and by finger.

**A click or a tap acts on what it was aimed at, and on nothing else.**

- Only tested: That a double press does what a single one does, at points drawn from every leaflet and two of the questions. That highlighting changes no press, and that no tooltip takes one.

**Each word belongs to exactly one sentence.**

- Proved: The sentences make up the whole script, and break just at its periods. A sentence that can be read uses each word once, in order, and changes track just at its blanks. Any other sentence breaks a rule of the grammar, and the word that’s blamed really has the flaw that’s named.
- Only tested: Which word is blamed when several could be.

**The actors do only what the sentences say.**

- Proved: A performance starts from the play’s opening, and does each sentence’s actions in turn, to each target in turn. No deed is added, repeated or left out. Each deed is blocked, misses or takes effect exactly as the rulebook says. (That’s rulebook.stet, which states the ten actions a second time, for the proofs.)
- Proved without the rulebook, in case that’s wrong too:
  - Props never act, nor does anyone in the wings, and a prisoner can only fool someone.
  - Nobody is moved, guarded or made to duck unless the deed says so.
  - A prop changes hands only by a crowning, a bearing or a fooling, and goes to someone whom that deed names.
  - A deed doesn’t move a target who’s ducking.
  - While a guardian is free and isn’t one of the doers, a deed that’s aimed at the guarded actor doesn’t move them, and a guarded prop doesn’t change hands.

**An impossible action stops the play with a reason.**

- Proved: A play stops at the first sentence that’s nonsense or deed that the rulebook forbids, and nowhere else. That deed changes nothing, and the reason that’s given is true. Working out a performance never crashes.
- Only tested: Which reason is given when several are true, and its wording.

**Every requested ending can be reached.**

- Proved: Each of the fifteen nights has a punctuation that runs to the end and grants its wishes. A performance is a triumph just when it does both.
- Only tested: That a triumph, and nothing else, earns the night’s star.

**The hints and the endings are true.** Both come from a search of the play’s punctuations.

- Proved: In the season’s plays, each punctuation that the search finds really has the ending that was found for it, and every night’s solution is found. In any play, a hint changes an unpinned mark, which brings the script one step nearer to the nearest found solution that keeps the pinned marks. It asks for a pin to come out only if no found solution keeps them. The album has each saved ending once, with a script that leads to it.
- Only tested: That the search misses nothing, and so that its counts are right and no solution is nearer. It’s compared with every punctuation of the five plays, and of generated plays of eight words. Also that the pin which a hint names is really in the way, that as few come out as can be, and that following the hints ends in a triumph.

**A mark never changes while it’s pinned.**

- Proved: Setting a mark, moving one and Reset leave every pin in, and every pinned mark as it was. Reset gives the other gaps the draft’s marks, and can be used just when one of them differs. Pinning or unpinning changes that one pin, and no mark. A postcard gives back its whole script, and takes out its play’s pins. None of these touches another play’s marks or pins.
- Only tested: That pins reset the stage, stay out of links, are labeled for a screen reader, and fit 14 words at 320 px.

**Progress isn’t lost.**

- Proved: A script reads back from its saved text with the same marks. Saving an ending gives it a postcard. Saving a mark, an ending or a star leaves the rest of the progress as it was.
- Only tested: That the browser gives a save back, that old and damaged saves load, and that a tab which has missed another’s save doesn’t undo it.
- Not kept: Apart from links, if two tabs save within about a tenth of a second, one of the changes may be lost.

**A play of your own can be solved, and its hints lead to a solution.**

- Proved: A play that passes the workshop’s check has a solution, and its draft isn’t one. That holds because the check performs the solutions each time. The play has 3 to 14 words, six actors at most, and one to three different wishes. The prompter says to change nothing only if the script solves it.
- Only tested: That a fair play isn’t refused, and that only a play which has passed is shown, whether it was written, linked or loaded. Also the title’s limit, reading what’s typed, and the reasons for a refusal, including where a draft with no ending stops. The report’s speed was measured by hand, at about 35 ms for the richest draft that a search found.

**A link gives exactly the play that was shared.**

- Proved: A link reads back as the same title, backdrop, draft, opening and wishes, and the workshop’s check changes none of them.
- Only tested: That a link which is cut short is refused, and that a refused link changes nothing.

**While there’s room to save, every link that’s accepted adds its play, once.** Opening a link saves a record under a key of its own, and leaves the list of plays alone. Every tab adds the new records to the list that it reads.

- Proved: A link’s record holds its play, and is new to the list that the tab has read. Once the new records are added, each has a play in the list, under its id or identical to its own. No play or progress that was there is lost or changed, and nothing else is added. A record that the list has taken in adds nothing again, so it can’t bring back a deleted play.
- Only tested: Saving and finding the records, that two links to one play add it once, that tabs which save before hearing of each other come to agree, and that a deleted play’s records go with it.

**Nothing done to one play changes another’s progress.**

- Proved: Adding, editing, deleting or playing one of your plays leaves your others, and their progress, as they were. An edit keeps the progress if the draft, the opening and the wishes are the same, and otherwise starts it over. A refused edit changes nothing. The page deletes a play or starts it over only after a yes.
- Only tested: That your plays’ progress never mixes with the season’s, and that identical plays aren’t kept twice.

**The reading’s notes are true, and every face shows.**

- Only tested: The notes, everyone’s place for every way to place six actors, and that nothing covers the eyes or a held prop in some full cages, pots and wings. Also that the reading can be reached, at three font sizes in ten windows, and that it follows the play.

**With the sound off, the page is silent.**

- Proved: No tune begins while the sound is off. The build refuses any use of the browser’s audio outside band.stet.
- Only tested: That each deed and verdict has its tune, and that turning the sound off, in any tab, cuts a tune short. The tests use a fake speaker, so none hears the real one.

The proofs take a few definitions from the code, so only tests would notice a slip in them: which words are plural or take a target (words.stet), and the short lookups `place_of`, `holder_of`, `is_ducking`, `cast` and `pins_for`.

## Where things are

All the code is in site/src.

- **The rules,** which have no vars or views: `words`, `script`, `grammar`, `stage`, `performance`, `season`, `endings` and `progress`, and for your own plays `manuscript`, `puzzle`, `repertoire` and `link`. `rulebook` says again what each deed does, for the proofs alone. `narration` puts them into English, and `blocking` says where the cutouts stand.
- **The state:** `house`, with `carrying` for a tap or a drag, `presses` for double clicks and highlighted text, `sightlines` for what’s scrolled into sight, `band` for sound, `workbench` for unfinished plays, and `stage_door` for the records of opened links.
- **The views:** `app`, the `theater` with its `scenery`, `sign`, `cutouts` and `flourishes`, the `desk` with its pins and its `tracks`, the `surtitle`, `request` and `reading` around the stage, and five `leaflet`s: `handbook`, `album`, `program`, the `workshop` with its `worksheets`, and `sharing`, which also opens links.

The page uses Stet’s look, icons, dialog, toasts and tooltips, and the drag helper from extra/sortable. It leaves that package’s lists, because a mark trades places with another and nothing shifts along, and widgets/shortcuts, because its few keys belong to the gap that has the focus. It leaves widgets/combobox too, because a draft repeats its words and has marks between them, and the workshop’s other choices are few enough for plain selects.
