# Tonight’s Ending

A puzzle for a toy theater. The script’s words are fixed, but its punctuation is yours, and each night’s audience wants a different ending.

    GUARDS COOK DUCK.     The duck goes in the pot.
    GUARDS, COOK DUCK.    The guards and the cook both duck.

Click a gap to step it through comma, period and blank, or drag a mark to another gap. Then press **Perform**. On a keyboard, the arrows go from gap to gap, and `,` `.` and Backspace set the mark. There are five plays of three nights each, a prompter who gives hints, and 52 endings to collect as postcards. Progress is kept in the browser.

It’s written in Stet, whose pages are experimental. It has been tried only in Chromium.

    stet run --watch    # serves it at http://127.0.0.1:8080
    stet prove          # proves the claims
    stet test           # runs the tests, some of them in Chromium

## How a script is read

A sentence runs along three tracks: who, does, and to whom. A blank drops to the next track, a comma stays on the same one, and a period starts over. A word’s track decides whether it’s a thing or an action, so a sentence never has two meanings. **How to play** says what each action does.

The brief left these open:

- Actions agree with their doers as in English: KING GUARDS, but GUARDS COOK.
- Several actions are taken in turn, and each is done to the targets in turn. A list can’t repeat a word.
- A sentence that can’t be read is marked as you edit. If it’s performed, the play stops there.
- A deed that’s blocked by a guardian, or that misses someone who has ducked, isn’t impossible. It fails, and the play goes on.
- An ending is where everyone is, and who has the props. A play that stops has no ending, and pleases nobody.
- The nights can be played in any order. A play’s punctuation carries over from one of its nights to the next.

## The rules, and how they’re kept

| Rule | Proved | Only tested |
|-|-|-|
| The words never change order. | Setting or moving a mark leaves the words as they were. Whatever the browser has saved, the script that’s loaded has the play’s words in the play’s order. | That the page shows that script, and saves each change. |
| Each word belongs to exactly one sentence. | Laid end to end, the sentences are the script, and they break just at its periods. A sentence that can be read uses each of its words once, in order, and changes track just at its blanks. | Which sentences count as nonsense, and the tracks that are drawn. |
| The actors do only what the sentences say. | A sentence’s deeds are its actions, by its doers, to its targets, with none added or left out. A performance follows the deeds in order and does nothing else. Nobody is moved, handed a prop, guarded or made to duck unless the deed says so. Cooking, sealing, hounding, freeing and crowning do what they say unless they’re foiled, and a target who’s ducking, or guarded by someone else, isn’t moved. | The order of deeds within a sentence, just what the other five actions do, that nothing else is foiled, and the drawing and narration. |
| An impossible action stops the play with a reason. | A play stops at the first deed that’s refused or sentence that’s nonsense, and nowhere else, and gives that reason. A refused deed changes nothing. Props never act, nor does anyone in the wings, and a prisoner can only fool someone. | The other things that are impossible, that each gets the right reason, and its wording. |
| Every requested ending can be reached. | Each night has a solution with the play’s words, which the build performs. The proof fails unless all fifteen run to the end and grant their wishes. An audience is pleased just when the play ran to its end and all its wishes hold. | That the solutions can be entered on the page, that hints lead to one, and the number of endings. |

The search for endings is compared with trying every punctuation for the first three plays. The other two have only their totals checked, against a separate program that isn’t kept here. No test listens to the sound.

## Where things are

All the code is in site/src.

- **The rules,** which have no vars or views: `words`, `script`, `grammar`, `stage`, `performance`, `season`, `endings` and `progress`. `narration` puts them into English, and `blocking` says where the cutouts stand.
- **The state:** `house`, with `carrying` for a drag and `band` for sound.
- **The views:** `app`, the `theater` with its `scenery`, `cutouts` and `flourishes`, the `desk` with its `tracks`, the `surtitle`, `request` and `reading` around the stage, and three `leaflet`s: `handbook`, `album` and `program`.

The page uses Stet’s look, icons, dialog and tooltips, and the drag helper from extra/sortable. It leaves that package’s lists, because a mark trades places with another and nothing shifts along, and widgets/shortcuts, because its few keys belong to the gap that has the focus.
