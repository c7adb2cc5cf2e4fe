# Tonight’s Ending

Tonight’s Ending is a puzzle for a toy theater. The script’s words are fixed, but its punctuation is yours, and cutout actors perform whatever the sentences then say. Each night’s audience wants a different ending. There are five plays of three nights each, and you can write plays of your own and send them to friends.

## Run it, and win the first night

The game is a web page written in Stet, whose pages are experimental. It has been tried only in Chromium. Run this in the project’s folder, and open http://127.0.0.1:8080.

    stet run --watch

The first audience wants the duck to be free and the king to have the crown. But in the draft, the guards put the duck in the pot:

    GUARDS COOK DUCK. KING GUARDS CROWN, DUCK.

Click the gap after the first word once, which puts a comma there:

    GUARDS, COOK DUCK. KING GUARDS CROWN, DUCK.

Now the guards and the cook both duck, and nobody is cooked. Press **Perform**. The audience cries “Bravo!”, you earn the night’s star, and **Next night** takes you on.

## The rules

### Sentences

The words never change order, and each belongs to exactly one sentence. A sentence runs along three tracks: who, does, and to whom. A blank drops to the next track, a comma stays on the same one, and a period starts over. A word’s track decides whether it’s a thing or an action, so a sentence never has two meanings.

Actions agree with their doers as in English, so it’s KING GUARDS but GUARDS COOK. A list can’t repeat a word. A sentence that can’t be read is marked as you edit.

### Performances

The actors do only what the sentences say. Several actions are taken in turn, and each is done to the targets in turn. **How to play** says what each action does. Props never act, nor does anyone in the wings, and a prisoner can only fool someone. The play stops, with a reason, at a sentence that can’t be read or a deed that’s impossible.

- **Ducking** protects only against a deed that’s aimed at the ducker. A ducker still loses the crown when someone else is crowned, or a prop when someone bears it away, and goes on ducking.
- **Guarding** blocks a deed that’s aimed at the ward, and a crowning or a fooling that would move a guarded prop to other hands. It has three exceptions. The bell calls a guarded actor back, a guarded actor can lose a prop that isn’t guarded itself, and a guarded prop goes wherever its holder is sent.
- A deed that’s blocked, or that misses a ducker, just fails, and the play goes on. A guardian steps in first, and then the duck isn’t spent.

### Nights and endings

An ending is where everyone is, and who has the props. A play that stops has no ending, and pleases nobody. Every ending that an audience asks for can be reached.

The nights can be played in any order, and a play’s punctuation carries over from one of its nights to the next. The season has 52 endings to collect as postcards. Choosing a postcard gives its whole punctuation back, and takes out that play’s pins.

Progress is kept in the browser. Tabs share one night, so a change in one shows in the others, and stops a play that’s running there. With the sound off, the page is silent, and turning it off in any tab cuts a tune short.

### Marks and pins

Click a gap to step it through comma, period and blank, or drag a mark to another gap, where it trades places with what was there. Escape calls a drag off. On a keyboard, Tab and the arrows go from gap to gap, and `,` `.` and Backspace set the mark.

Each gap has a pin above it, even if it’s blank. A click, a tap, or P on the gap puts the pin in or takes it out, and either resets the stage. Tab passes the pins by, but a pin that has been clicked takes its gap’s keys.

- A mark never changes while it’s pinned. A try at changing it does nothing at all, so a performance or a hint goes on.
- A mark that’s let go nearest to a pinned gap goes back, and doesn’t land in the gap beside it.
- **Reset** keeps the pins, and puts back the draft’s marks in the other gaps. It’s disabled when it would change nothing.
- Pins are kept with a play’s punctuation, and go when the play starts over.

### Hints

**Hint** has the prompter suggest a change to an unpinned gap, toward the nearest solution that keeps the pinned marks. If no solution keeps them, the prompter says so, and points at a pin on the way to the solution that needs the fewest taken out. Taking it out is left to you.

After a hint, its whole gap and any pin that it names are in sight below the stage, and the prompter’s words are in sight too. The page scrolls only if one of them isn’t, and never for a hint to change nothing. In a short window, where the stage scrolls away, the prompter’s words stay at the top for as long as the hint lasts, and Perform goes back to the stage.

### Plays of your own

**Write a play,** in the Program, opens the workshop. A play keeps to these limits:

- It has one of the five backdrops, and a title of 1 to 30 characters. Characters are counted as they’re seen, so an emoji is one. Spaces at the ends are dropped, and a run of them becomes one.
- Its draft has 3 to 14 words, which name six different actors at most. Words are typed in either case, or tapped. The draft may be nonsense, and its last period is optional, but it can’t end with a comma or have a mark that follows no word.
- Its opening says where each actor is, and who has each prop.
- Its audience has one to three different wishes.

Only the actors and props that the draft names are offered. A setting or a wish about a removed word is left out, but comes back if the word does, until the play is put on. The workshop keeps one unfinished new play, and unfinished changes to each of your plays, and tabs share them.

The workshop reports the play’s endings, the punctuations that grant its wishes, and the fewest marks that must change. **Put it on** is refused if a limit is broken, if no punctuation grants all the wishes, or if the draft already does. If no punctuation runs to its end, the workshop says so before anything about wishes, with the sentence at which the draft stops, and why.

Your play is a single night, with its own punctuation, star and postcards. The season’s counts and Next night leave it out. An edit keeps its progress if only the title, the backdrop or the order of the wishes changes, and otherwise asks and then starts it over. Deleting asks too, and if the play was showing, every tab goes back to the season.

Two plays are identical when their titles, backdrops, drafts with their marks, openings and wishes all match. Putting on or opening a play that’s identical to one of yours goes to that one, and an edit that would make two identical is refused.

A saved play that the workshop would refuse isn’t listed or shown. Damage inside one saved play loses no other, and the season is saved apart from them all.

### Links

**Share** gives a link that holds the whole play, and no solution, pins or progress. Opening it adds the play once, even if other links are opened at the same moment, and then any of their plays may be the one that shows. A deleted play stays deleted until its link is opened again. A link that can’t be read, or whose play the workshop would refuse, says so and changes nothing.

### Clicks and taps

A press on a comma or a period is a tap, and steps that mark once, if the pointer never goes more than 15 px from where it began. A press that goes further is a drag, and never also a tap. Highlighted words make no difference, since text can’t be dragged except in a field. Resting on a word shows what it means, and the pointer passes through that tooltip to whatever is under it.

Two taps make a double tap if they’re within half a second and 40 px, unless they’re on two neighbors that have stayed put. What a double press does depends on where it is:

- In a leaflet, such as the Program, or in a question, a double click or tap does what a single one does, and nothing to the page behind. So it counts once on a workshop word or on Take back, though text can still be selected.
- On a button under the stage, a double click counts once.
- Anywhere else, the second half counts only on the control that the first half pressed, so two quick clicks on a gap step it twice.

### The stage and the reading

The cage and the pot stretch to hold more than two. One actor leans in from the wings, and for more they’re opened up at the side of the stage. With up to six in any of those places, every face and held prop shows. The album’s rows of postcards are all one height.

The reading lists the sentences as the actors understand them. Under each, it notes every deed that was blocked or that missed, and why the play stopped, if it stopped there. A note appears as its deed lands, or on skipping, and stays until the stage is reset.

At font sizes up to 24 px, in any window, every sentence and note shows or can be scrolled to. Where the reading scrolls in its own box, it keeps the sentence that’s being acted, or that stopped the play, in view with its notes. If they don’t all fit, the sentence’s start shows. That never scrolls the page or moves the gaps. The box is at least 88 px high, and if the audience’s request leaves less room than that, the stage and the script stand lower.

## Limits

- A mark that’s let go after scrolling, before the pointer moves again, lands where it was last aimed.
- On a very small screen or with a large font, a long verdict can cover faces and props.
- At a 24 px font, the page can scroll sideways in windows about 960 to 1024 px wide.
- With storage full, a link’s play lasts only until a reload.
- The tracks are faint with forced colors.
- Start it over drops what another tab typed into that play while the question was up.
- Apart from links, two tabs that save within about a tenth of a second may lose a change.

## What is proved, and what is only tested

    stet prove           # proves the claims
    stet test            # runs the tests, some of them in Chromium
    stet test --scripts  # also tries large fonts, which needs Python 3.10 or later

The proofs cover the game’s rules. It’s only tested that the page acts on the right press or key, that it shows, narrates and saves the result, and that tabs agree. The two proofs about the page, on asking first and on sound, rest on Stet’s experimental model of one. Only tests would notice a slip in which words are plural or take a target, or in the lookups `place_of`, `holder_of`, `is_ducking`, `cast` and `pins_for`, since the proofs take those from the code.

- **Sentences.** It’s proved that no change of marks and no save changes the words or their order, that the sentences make up the whole script, and that each is read along its tracks or has the flaw that’s named. Which word is blamed, when several could be, is only tested.
- **Performances.** It’s proved that the actors do the sentences’ deeds in order and nothing else, as a separate rulebook says. They stop only at the first nonsense or forbidden deed, which changes nothing, and the reason is true. Working that out never crashes. Without the rulebook, it’s also proved who may act, that nobody is moved and no prop changes hands unless a deed calls for it, and that ducking and guarding protect. The choice among true reasons is only tested.
- **Endings.** It’s proved that all fifteen nights can be won, that a triumph is just a performance that ends and grants the wishes, that each ending which the search finds in the season is real, and that the album has each saved ending once, with a script that leads to it. It’s only tested that a triumph alone earns a star, and that the search misses nothing, which is checked against every punctuation of the five plays and of generated plays of eight words.
- **Hints.** It’s proved that a hint changes an unpinned mark, one step toward the nearest found solution that keeps the pins, and names a pin only if no found solution keeps them. It’s only tested that such a pin is in the way, that as few come out as can be, and that following the hints ends in a triumph.
- **Marks, pins and progress.** It’s proved that setting, moving, pinning, Reset and a postcard change just the marks and pins that the rules say, and none of another play’s. Saving a mark, an ending or a star keeps the rest of the progress, and a script reads back as it was saved. It’s only tested that old and damaged saves load, and that a tab which has missed a save doesn’t undo it.
- **Your plays.** It’s proved that a play which passes the workshop’s check keeps to the limits on words, actors and wishes, and has a solution that isn’t its draft. That holds because the check performs the solutions each time. It’s also proved that the prompter is content only with a solution, that nothing done to one of your plays changes another, that an edit keeps or restarts progress as the rules say, and that the page asks before it deletes or restarts one. It’s only tested that a fair play isn’t refused, that a refused one isn’t shown, that identical plays aren’t kept twice, and that their progress never mixes with the season’s. The title’s limit, what’s made of typed text, the report and the reasons for a refusal are only tested too.
- **Links.** It’s proved that a link reads back as exactly the play that was shared. An opened link is saved as a record, and it’s proved that taking in a new record adds its play or finds an identical one, and changes no other play. One that has been taken in adds nothing again, so it can’t bring back a deleted play. It’s only tested that a bad link is refused, that records are saved, found and forgotten, and that two links to one play add it once.
- **Sound.** It’s proved that no tune begins while the sound is off, and the build refuses any use of audio outside band.stet. The tunes, and cutting one short, are only tested, with a fake speaker.

## Where things are

All the code is in site/src. **The rules** have no vars or views:

- `words`, `script`, `grammar`, `stage` and `performance` take a script from its words to what happens. `rulebook` says again what each deed does, for the proofs alone. Keep it, the spec functions and the tests’ plain models apart from the code that they check.
- `season` has the plays and nights, `endings` searches them and gives hints, and `progress` is what’s saved of them.
- `manuscript`, `puzzle` and `repertoire` take a play of your own from what’s typed to the saved list. `link` puts one in a link, and `link_records` explains how a link’s play is saved.
- `bill` gives a night and a play of your own one shape, `narration` puts things into English, and `blocking` says where the cutouts stand.

**The state** is kept by these:

- `house` has what’s showing and the edits to its script, `playback` has the performance, and `band` has the sound and the mute.
- `saved_season`, `own_plays` and `workbench` save the season, your plays and your unfinished work.
- `presses` decides every double press, so a new button needs no guard of its own. `carrying` tells a tap on a mark from a drag, and `sightlines` scrolls things into sight.

**The views** start at `app`. The `theater` is drawn with `scenery`, `sign`, `cutouts` and `flourishes`, and around it are the `surtitle`, the `request`, the `reading`, and the `desk` with its `tracks`. The five kinds of `leaflet` are `handbook`, `album`, `program`, `workshop` with its `worksheets`, and `sharing`, which also opens links.

**The tests** of x.stet are in x.tests, and `hints`, `layout`, `pins` and `saving` test those subjects across the page. player.tests has the steps that page tests share, and helpers.tests has the sample plays. The script in test/ drives Chromium itself, to set a large font.

The page uses Stet’s look, icons, dialog, toasts and tooltips, and the drag helper from extra/sortable. It leaves that package’s lists, because a mark trades places with another and nothing shifts along, and widgets/shortcuts, because its few keys belong to the gap that has the focus. It leaves widgets/combobox too, because a draft repeats its words and has marks between them, and the workshop’s other choices are few enough for plain selects.
