# Cake Cutting Rhythm Wheels

This web page is a drum machine that's a cake. Each tier is a drum, each guest gets a fair slice, and a circling knife plays the cuts. As guests come and go from bar to bar, each new division is turned to keep the most old cuts, so the groove thickens without lurching. The page synthesizes all of its own sound, and can save a groove for other music software. SPEC.md is its brief.

## Starting it

It's written in Stet, whose pages are experimental, and it needs Node 22.15 or later.

    stet run --watch    # serves it at http://127.0.0.1:8080
    stet prove          # proves the claims
    stet test           # runs the tests, a few of which need Chromium; --scripts adds the built page's
    stet release        # writes the site to site/dist

## Using it

This example goes from a first visit to a saved loop. In a pattern, x is a cut, and the first mark is the downbeat, at the top of the cake.

1. The page opens on a cake called Birthday. Choose the **Kick** tab, which is the chocolate tier. Three guests share its eight steps, so it's cut `x..x..x.`.
2. Click the small cake for bar **5**. A fourth guest has come, and the cuts are `x.x.x.x.`. "Why these cuts?" says "This turn keeps 2 of 3 old cuts."
3. Press the **+** under "Guests in bar 5". With five guests the cuts are `xx.x.xx.`, which keeps all three.
4. Press **Play** to hear it. Once through the eight bars is a *round*.
5. Press **Save sound**, choose **Sound that loops**, and press **Save**. You get that round as cake-104bpm-8bars-loop.wav, which lasts 18.5 seconds.

There's more to try:

- You can set each tier's steps and sound, and tick the bars that each guest comes for in the **guest list**. On the marimba, the glass and the bass, a guest's name picks their note.
- The candle is the **pin**, a step that's always cut. Click any step to move it there, or its own step to take it out.
- Each wheel under "Why these cuts?" is a turn that was weighed. Choose one to make it your **favorite**.
- **Hold** stays on one bar, **Recipes** and **Surprise me** give you a new cake, and **Earlier cakes** brings back one of yours.
- **Copy link** passes your cake to a friend, and `?` lists the keys.

## What's proved, and what's only tested

### Proved

These hold for every tier in every bar that the page plans:

- The slices differ by at most one step, are the real gaps between the cuts, and add up to the whole circle. Any run of them is less than a step from its exact share, so ten steps are cut 3, 2, 3, 2, and never 3, 3, 2, 2.
- Each guest has exactly one cut, on a step of its own. A tier with no guests stays whole, and any other is cut at its pin.
- No turn that honors the pin keeps more old cuts than the chosen one. A tie goes to the favorite, then to the turn that moves the other cuts least, and then to the first clockwise from the pin, or from the top if there's no pin. So a favorite is played unless it misses the pin or would keep fewer old cuts.
- If a bar has as many guests as the one before, no cut moves, unless the pin has been put on an uncut step.
- A guest whose cut is kept stays in that seat, and one whose cut has gone takes the nearest that's free. That holds into the next round too, whatever the list has become. Guests are known by an id, which no two on a list share.
- A tier's cuts and seats follow from that tier and its own old cuts and seats alone, so a favorite on another can't change them. It starts a round with old cuts only if its steps haven't changed.

These hold for the edits:

- A tier never has more guests than steps. Inviting, removing, renaming or ticking a guest leaves the others, their ids and their order as they were.
- A tier can be added whenever a flavor is spare. Adding a bar only copies the last bar's boxes to it. Removing a bar, or adding or removing a tier, changes no guest on the tiers that stay.
- The Guests control gives its bar the number that's asked for, or as near as the steps allow. It changes only those who come or go, and never their id, their name or their earlier bars. It takes someone off the list only if they came for no earlier bar and have one of the page's stock names. It never takes a name that's marked as typed, and renaming marks it.
- Changing the steps never drops a guest who comes for any of the bars. It drops no more of the others than it has to, takes stock names before typed ones, and leaves the rest as they were. A pinned downbeat stays put, and any other pin goes to a nearest step.
- Choosing some cuts sets or drops the favorite for their number of guests, and changes nothing else. Changing the steps drops all of a tier's favorites. Steps that stay the same drop none, and nor does any edit of the guests, the pin or the bars.
- A cake that you open from a link, a recipe or Earlier cakes keeps its tempo, bars and tiers, and each tier's steps, pin, sound, guests, typed names and favorites.
- Keeping a cake puts it on top of Earlier cakes, above the others in their order, and takes out any that's just like it. The list has ten at most, and a cake is there until ten newer ones have been kept.

These hold for the music and its files:

- A bar has one hit for each cut of an unmuted tier, and no others. It's on that tier's drum, as far through the bar as the cut is round the tier, and at half volume or more.
- The knife *books* hits a little before they're heard. However unevenly time passes, it has booked every hit that it has passed, once and for its own place in the bar, if that bar didn't change after the booking began.
- Repeating rounds that are offered come to 64 bars at most, and each is the round that the page plans after the one before. The round after the last has just the cuts of the first, in every bar of every unmuted tier, and none between them has.
- In a tier's bar, each cut has one MIDI note, and there are no others. It runs from the tick nearest to the cut to the tick nearest to the next step, stays within the bar, and is over by the time the next one starts. A cut's velocity is 127 on the pin, 79 for the smaller slices where there are two sizes, and otherwise 102.

Three rules are checked as the page runs. A cake has a tier, and no two of one flavor. A link or a saved cake that breaks a rule is refused. A new favorite has just the cuts that you chose.

### Only tested

The proofs are about plain functions, and nothing else in this file is proved. In particular, these are only tested:

- Each control makes the right edit to the right tier, and the drawings, figures and words agree with the plan.
- When the music loops, the last bar's cuts and seats are handed on to the first, and guests and tiers are still known for who they are.
- Inviting by name marks a name as typed, and the Guests control keeps the list in order.
- Links and saved cakes read back as they were written, and those from older versions of the page still open. Undo works, and a cake is kept in Earlier cakes when it should be.
- The knife is given the right bars, and each hit is heard on time, with its own sound, note and loudness. Each drum's level and decay are tested, and the pitch of a few.
- A file has the bars that you chose, in the right bytes, and each MIDI note has its own cut's pitch and velocity. The repeating rounds are the first to repeat, they go on repeating, and they're refused only for over 64 bars.
- The rules below for fingers, clicks, tooltips, keys and high contrast hold, and saving sound leaves the cake and the music alone.

The page tests use a fake speaker. The scripts in test/ measure the built page's Web Audio, with simulated clocks and a simulated sound device, and save the largest files.

### What nobody has tried

Nobody has judged the sounds by ear, or opened a MIDI file in other software. The page has only been tried in Chromium, and never with a screen reader. Touch and high-contrast themes have been emulated, but nobody has used a real phone or a real theme.

## The rules

These add to SPEC.md, and to what's proved above.

### What must always hold

- A favorite never costs the pin or an old cut, and changes nothing on another tier.
- Your cake is replaced only by a change that you make, whatever the links, tabs and Undo do.
- No Undo or Redo gives a guest a name that they never had, or costs a step that Redo holds.
- Scrolling never changes a cake, a friend's link, Earlier cakes, Undo or Redo.
- A file has every hit that the page plays in those bars, once and at its time, and no others.
- When the repeating rounds are looped, every bar has the cuts that the page would play next, even the first after the last.
- Saving sound changes neither your cake nor what you're hearing, even if it's a friend's cake that you save.

### Cuts and seats

- A cake has 1 to 5 tiers of 2 to 32 steps, and plays 1 to 16 bars. Every tier goes round once a bar, so different steps make a polyrhythm. The pin starts on the downbeat.
- A bar's old cuts are those of the bar before it in the plan, even if you've edited, held a bar or jumped to one, so that a link sounds like what you heard. That holds across the loop, so a later round may lie differently. **Back to the start** returns to the first round.
- With no old cuts, as in the very first bar or after an empty one, the cuts start from the pin or the top, unless a favorite can be played.
- How far a turn moves the cuts is the sum of each old cut's steps to the nearest new one, by the shorter way round.
- Guests whose cuts have gone choose new ones in the order of the list, and before any newcomer.

### Guests and tiers

- Guests who share a name are different people, and a renamed guest is the same one, through any edit in any tab. A newcomer never gets an id that's been used, and so had no seat, whatever their name.
- A tier is known by its flavor and its *batch*, a random number that's very unlikely to come twice. One that's added, or that comes from a recipe, a link or Earlier cakes, is new, and has no old cuts.
- The Guests control adds or removes people from the bar that's showing to the end. A drag stays with the bar where it began, and the control shows that bar until it's let go. Someone who then never comes leaves the list, if the page named them.
- If fewer steps need the places of those who never come, the last on the list goes first.
- A name that you've typed, by inviting or renaming, counts as typed however it's spelled, even after Undo, a reload or a link. In older links and saved cakes, a stock spelling counts as stock.

### Favorites

- Choose any wheel, even a faint one, by mouse, touch or keyboard. It gets a heart, and its cuts are that tier's favorite in every bar and round that has that many guests. Choosing another wheel replaces it, and choosing it again drops it.
- Either is a change like any other. It's one step to undo, the music goes on, and saved files have the page's cuts.
- Where the favorite can't be played, the bar is cut as if there were none, and the words say why. Since old cuts come first, a favorite that's chosen in a later round may wait for **Back to the start**, and one that's dropped may sound until then.
- Favorites go with the cake through a reload, a link and Earlier cakes. Recipes, surprises, new tiers, and older links and saved cakes have none.
- A favorite keeps its steps when the pin moves, though the wheels are laid out from the pin. Asking for fewer steps in vain drops none, and nor does dragging Steps away and back without letting go.

### Playing

- Hits are booked a fifth of a second ahead, or more on a slow speaker or in a hidden tab. An edit, even removing their bar, isn't heard in those that are booked, and a new tempo begins where they end. If the page stalls, the music waits for it. Only one bar is ever booked, so a speaker that's over a bar late may play unevenly.
- However Hold is pressed, each bar that you hear is the whole of the bar that you see. So once the next bar has begun to be booked, pressing Hold or letting it go counts in that next bar, though the button answers at once. A bar that's added that late in the last bar is first heard in the next round.
- Pausing, or choosing a bar, returns the knife to the top of the bar. Adding a bar never changes which is showing, even by Undo, Redo or another tab.

### Undo

- Undo brings back a removed guest or tier with their cuts and seats, unless the music has looped since the removal.
- In a guest's name, or an empty "A friend's name", the keys for Undo and Redo do just what those buttons do. While "A friend's name" has text, they're the browser's own, change nothing but that text, and stop at a rename that you made in between. Anywhere else the browser's own Undo and Redo do nothing.

### Links and Earlier cakes

- A friend's link doesn't replace your cake until you change something, and then Undo brings yours back. Until then, Back or Undo returns to yours.
- When a recipe, a surprise, an earlier cake or a change to a friend's cake replaces yours, it's kept in Earlier cakes without asking. Redo of such a step keeps it too, and Undo keeps nothing.
- An untouched recipe or surprise isn't kept, nor one whose changes were all undone. A cake that came back from the list, or was saved before there was one, counts as changed.
- The list outlasts a reload, and is the same in every tab. A damaged entry costs none of the others. If the browser has no room for the list, the page says so, and doesn't save over your old cake until there is.
- An entry shows its tempo, its first four typed names, its tiers and how many guests each bar has. Choosing it is one step to undo, and leaves it on the list, unless it was tenth and yours is new to the list. Then it goes back on when another cake replaces it, but not by Undo.

### Saving sound

The dialog is about the cake, round and bar that were showing when you opened it, and it begins on This round and Sound.

| Choice | What you get |
|-|-|
| This bar, This round | You get just what the page has, even after edits in a later round. Hold makes no difference. |
| The repeating rounds | The page goes on from this round, with no edits or Hold, until a round has the same cuts as an earlier one, in every bar of every unmuted tier. You get the rounds from that earlier one up to the repeat, unless they come to over 64 bars. They have their own notes, though the page may go on to seat the guests differently, and so play another tune. |
| Sound | This WAV file has 1.2 seconds more for the last hits to ring, which the dialog counts. |
| Sound that loops | This WAV file is as long as its bars, to the nearest sample. What rings past its end is heard at its start. |
| MIDI | This file is of format 1, in 4/4 at the cake's tempo, with 960 ticks to a beat. |

- Muted tiers are in no file, and a silent cake gives a silent file of the right length. Each WAV file is scaled to the same peak, and never clips. Files are named like cake-104bpm-8bars.wav, cake-104bpm-8bars-loop.wav and cake-104bpm-1bar.mid.
- After the tempo's track, MIDI has one for each unmuted tier, from the bottom up, named like "Chocolate Kick". They all end with the last bar. Where one note ends as another starts, the end comes first.
- Untuned sounds have General MIDI's keys on channel 10, even if two tiers share one. A tuned tier's channel is its place from the bottom of the cake, and it plays the page's pitches on Electric Bass (finger), Marimba or Glockenspiel.
- The dialog closes half a second after Save, and the file comes when it's made, which takes a few seconds for the largest. A worker finds the repeating rounds and makes the file. If it can't be loaded, the page does that itself, but only while the music is paused.

### Fingers, the mouse and the keys

- A tap on a slider sets it when the finger lifts. A drag along it sets it on the way, but one at a steep slant waits for the lift. A touch that only stops the page from gliding sets nothing.
- A click counts even if the bar goes by during it. A press on a wheel chooses the cuts that it had when the press began, or nothing if that wheel has gone.
- A tooltip goes away when its words stop being true, and is back the next time that the pointer or the focus comes there.
- With a high-contrast theme, whatever can be on or off shows which it is. A ticked box is filled, and a clear one is an outline.
- A shortcut that's held down acts once, apart from those for the bars, Undo and Redo.

## The code

It's all in site/src, where the tests of x.stet are in x.tests. A whole cake is a `Party`, and the way that it's cut in one bar is a `BarPlan`.

| Files | What they have |
|-|-|
| division, rotation, seating, serving, round | The rules for cuts and seats, and their claims |
| guest, tier, party, recipes | What a person chooses |
| tier/guests, tier/headcount, tier/steps, tier/favorites | A tier's edits |
| tier/written, link, earlier | How a tier, a link and Earlier cakes are written and read back |
| drum, synth, score | Sound, as plain functions |
| excerpt, repeat, file_form, recording, midi | Which bars are saved, and the files that they become |
| proofs/ | The longer proofs for score, tier and earlier |
| geometry, commentary | The sums and the words behind the views |
| kitchen, chosen, start_over | The cake that's showing and its Undo, the chosen tier, and replacing the cake |
| playhead, player | The bar that's showing, and the knife that plays it |
| shelf, sharing, speaker, background | The ways out to the browser's storage, links, Web Audio and workers |
| commands, browser_undo, slider, tips | The shortcuts and Help, and what keeps the browser's Undo, a scrolling finger and the tooltips to the rules |
| app, and the other .stet files | The views, each with its own style sheet |
| helpers.tests, midi_reader.tests | What the tests share, and their own reader of MIDI |
| old_cakes.tests | The links and saved cakes of older versions, which have to go on opening |

The scripts in test/ try what a page test can't: real Web Audio, real workers, forced colors, a press on every part of the page, a refused clipboard, and the browser's Undo behind the page's back.

The page uses Stet's look, icons, data_table, undo, tabs, menus, dialog, toasts, tooltips and shortcuts. It leaves out extra/sortable, since the order of guests and tiers hardly matters to the music, and extra/panes, since the cake fits itself to the window. The wheels are plain buttons that Tab goes through, as the bars are, so they don't use list_keys. It leaves out `sound` too: each hit is a ready-made buffer that Web Audio starts on time, so nothing has to run on the audio thread.
