# Cake Cutting Rhythm Wheels

A drum machine that's a cake. Each tier is a drum, each guest gets a fair slice, and a circling knife plays the cuts. As guests come and go from bar to bar, each new division is turned to keep the most old cuts, so the groove thickens without lurching. The page synthesizes all of its own sound.

It's written in Stet, whose pages are experimental. It has only been tried in Chromium.

    stet run --watch    # serves it at http://127.0.0.1:8080 (needs Node 22.15 or later)
    stet prove          # proves the claims
    stet test           # runs the tests, a few of which need Chromium; --scripts adds the built page's
    stet release        # writes the site to site/dist

## Using it

- Press **Play**. Click a small cake to go to that bar, or hold a bar to stay on it.
- Choose a tier, and set its **steps**, its **guests** and its **sound**.
- In the **guest list**, tick the bars that each guest is here for. On the marimba, the glass and the bass, a guest's name picks their note.
- The candle is the **pin**. Click any step on the cake to move it there, or its own step to take it out.
- **Why these cuts?** shows every turn that was weighed, and how many old cuts each one keeps. Choose a wheel to make it your **favorite**.
- **Earlier cakes** has the last ten cakes of yours that were replaced.
- **Save sound** takes a bar, a round or the repeating rounds into other software, as a WAV file, a loop or MIDI.
- Try the **recipes**, or copy a **link** to your cake. Press `?` for the keys.

## Undo, fingers and the mouse

These always hold:

- No Undo or Redo gives a guest a name that they never had, or costs a step that Redo holds.
- Scrolling the page never changes a cake. A swipe leaves a friend's link, Earlier cakes, Undo and Redo as they were too.

In a guest's name, or an empty "A friend's name", the keys for Undo and Redo do just what those buttons do. In "A friend's name" while it has text, they're the browser's own, and change nothing but that text. They stop at a rename that you made in between. Anywhere else the browser's own Undo and Redo, by a menu or another key, do nothing.

- A tap on a slider sets it when the finger lifts, and a drag along it sets it on the way. A drag at a steep slant waits for the lift too. A touch that only stops the page from gliding sets nothing.
- A click counts even if the bar goes by during it.
- A tooltip goes away when its words stop being true. It's back the next time that the pointer or the focus comes there.
- With a high-contrast theme, a ticked box in the guest list is filled, and a clear one is an outline.

## Favorite turns

Choose a wheel, by mouse, touch or keyboard, and its cuts become that tier's favorite for that number of guests. It gets a heart. Choosing another wheel replaces it, and choosing it again drops it. These always hold:

- A cake with no favorites is cut, and sounds, as it did before there were any.
- A favorite on one tier changes nothing on another.
- A favorite never costs the pin or an old cut, since the brief puts those first.

So wherever the tier has that many guests, in any bar or round, the favorite is played if it honors the pin, and no turn that honors the pin keeps more old cuts. It comes ahead of starting from the pin or the top, of moving cuts the shortest way, and of taking the first turn clockwise.

- Any wheel can be chosen, even a faint one. Where the favorite can't be played, the bar is cut as if there were none, and the words say why. A tier whose guests never change keeps its cuts from round to round, so a favorite that's chosen in a later round waits for **Back to the start**.
- A favorite that's dropped in a later round may go on sounding until **Back to the start**, since its cuts are by then the old ones.
- A press chooses the cuts that its wheel had when the press began, even if the bar goes by before it ends. If that wheel has gone by then, it chooses nothing.
- Choosing or dropping one is a change like any other. It's one step to undo, the music goes on, and saved sound and MIDI have the page's cuts.
- Favorites go with the cake through a reload, a link and Earlier cakes. Older links and saved cakes have none, and nor do recipes, surprises or new tiers.
- Changing a tier's steps drops its favorites, and no other edit does. A favorite keeps its steps when the pin moves, though the wheels are laid out from the pin. Asking for fewer steps in vain drops none, and nor does dragging Steps away and back without letting go.

## Saving sound

It's about the cake, round and bar that were showing when you opened it, and the music goes on meanwhile. It begins on This round and Sound. These always hold:

- A file has every hit that the page plays in those bars, once and at its time, and no others.
- When the repeating rounds are looped, every bar has the cuts that the page would play next, even the first after the last.
- Saving changes neither your cake nor what you're hearing. A friend's cake can be saved without replacing yours.

| Which bars | What you get |
|-|-|
| This bar, This round | Just what the page has, even after edits in a later round. Hold makes no difference. |
| The repeating rounds | The page goes on from this round, with no edits or Hold, until a round has the same cuts as an earlier one, in every bar of every unmuted tier. You get the rounds from that earlier one up to the repeat, with their own notes. If they come to over 64 bars, this choice is off. |

The repeating rounds repeat the cuts, but the page may go on to seat the guests differently, and so play another tune.

| Which form | What you get |
|-|-|
| Sound | A WAV file, with 1.2 seconds more for the last hits to ring. |
| Sound that loops | A WAV file as long as its bars, to the nearest sample. What rings past its end is heard at its start. It never clips. |
| MIDI | A file of format 1, in 4/4 at the cake's tempo, with 960 ticks to a beat. |

- After the tempo's track, MIDI has one for each unmuted tier, from the bottom up, named like "Chocolate Kick". They all end with the last bar.
- A note runs from the tick nearest to its cut to the tick nearest to the next step, and where one ends as another starts, the end comes first. Its velocity is 127 on the pin, 79 for the smaller slices where there are two sizes, and otherwise 102.
- Untuned sounds have General MIDI's keys on channel 10. Each tuned tier has a channel of its own, with Electric Bass (finger), Marimba or Glockenspiel, and the pitches that the page plays.
- Muted tiers are in no file, and a silent cake gives a silent file of the right length. Files are named like cake-104bpm-8bars.wav, cake-104bpm-8bars-loop.wav and cake-104bpm-1bar.mid.

## The rules

These are proved, for every tier in every bar that the page plans. A bar's old cuts are those of the bar before it in the plan, which may not be what you last heard if you've edited, held a bar or jumped to one. That the last bar is the one handed on when the music loops is only tested.

- The slices differ by at most one step, are the real gaps between the cuts, and add up to the whole circle. A tier with no guests stays whole.
- The cuts fall as evenly as whole steps allow: any run of neighboring slices is less than a step from its exact share. So ten steps are cut 3, 2, 3, 2, and never 3, 3, 2, 2.
- There are as many cuts as guests in that bar, no two are on the same step, and each guest has exactly one.
- A pinned step is cut, if the tier has a guest.
- No turn that honors the pin keeps more old cuts than the chosen one. A tie goes to the favorite, then to the turn that moves the other cuts least, and then to the first clockwise from the pin, or from the top if there's no pin.
- The tier's favorite for that many guests is played, unless it misses the pin or would keep fewer old cuts.
- A tier's cuts and seats in a round follow from that tier and its own old cuts and seats alone, so a favorite on another can't change them.
- If a bar has as many guests as the one before, no cut moves, unless the pin has been put on an uncut step.
- A guest whose cut is kept stays in that seat, and one whose cut has gone takes the nearest that's free. That holds into the next round too, whatever the list has become. Guests are known by an id, which no two on a list share.
- A tier starts a round with old cuts only if they're its own, and its steps haven't changed. A tier is known by its flavor and its batch, a number that tells it from others that have had that flavor.

These are proved of the edits. That each control makes the right edit, to the right tier, is only tested.

- A tier never has more guests than steps.
- Inviting, removing, renaming or ticking a guest leaves the others, their ids and their order as they were.
- A tier can be added whenever a flavor is spare. Adding a bar only copies the last bar's boxes to it. Removing a bar, or adding or removing a tier, changes no guest on the tiers that stay.
- The Guests control gives its bar the number that's asked for, or as near as the steps allow. It changes only those who come or go, and never their id, their name or their earlier bars.
- That control takes someone off the list only if they came for no earlier bar, and have one of the page's stock names. It never takes a name that's marked as typed, and renaming marks it. That inviting by name marks it too, and that the mark is saved, are only tested.
- Changing a tier's steps never drops a guest who comes for any of the bars. It drops no more of the others than it has to, takes stock names before typed ones, and leaves the rest as they were.
- When the steps change, a pinned downbeat stays put, and any other pin goes to a nearest step.
- Choosing some cuts sets the favorite for their number of guests, or drops it if they already were the favorite. The rest of the tier stays as it was, with its other favorites. That the new favorite has just those cuts is checked each time you choose.
- Changing a tier's steps drops all of its favorites. Steps that stay the same drop none, and nor does any edit of the guests, the pin or the bars.
- A cake that you open from a link, a recipe or Earlier cakes keeps its tempo, bars and tiers, and each tier's steps, pin, sound, guests, typed names and favorites. Writing a link or a saved cake, and reading it back, are only tested.

This is proved of Earlier cakes. Knowing when to keep a cake, and saving the list, are only tested.

- Keeping a cake puts it on top of a list of at most ten, above the others in their order, and takes out any that's just like it. No cake drops more than one place at a time, so it's there until ten newer ones have been kept.

These are proved of the music's hits, which the knife books a little before they're heard. What you hear is only tested: giving the knife the right bars, timing its hits in seconds, and making their sound.

- A bar has one hit for each cut of an unmuted tier, and no others. It's on that tier's drum, as far through the bar as the cut is round the tier, and at half volume or more.
- However unevenly time passes, the knife has booked every hit that it has passed, once and for its own place in the bar. That's for bars that don't change after it has begun to book them.

These are proved of saving sound. That a file gets the bars that you chose, and turning them into its bytes, are only tested.

- Repeating rounds that are offered come to 64 bars at most. Each is the round that the page plans after the one before. The round after the last has just the cuts of the first, in every bar of every unmuted tier, and none between them has. That they're the first to repeat from this round, that they go on repeating, and that the choice is off only for over 64 bars, are only tested.
- In a tier's bar, each cut has one MIDI note, and there are no others. It runs from the tick nearest to the cut to the tick nearest to the next step, stays within the bar, and is over by the time the next one starts.
- A cut's velocity is 127, 102 or 79, by the rule in Saving sound. That each note gets its own cut's velocity, and the right pitch, is only tested.

These are checked as the page runs:

- A cake has a tier, and no two of one flavor.
- A link or a saved cake that breaks a rule is refused.

These are only tested:

- When the music loops, the last bar's cuts and seats are handed on to the first.
- A guest keeps their id, and a tier its batch, through edits of the whole cake, Undo and Redo, in this tab or another. A newcomer or a new tier never gets one that's been used. Batches are random, so for them that's only very unlikely.
- The list keeps its order when the Guests control shortens it.
- Each hit's note and loudness.
- The player sends each booked hit to the speaker on time and in order, even as the tempo changes.
- A saved file has the bars that were showing, and each of their hits. MIDI is read back by a reader of its own, and compared with the page's hits and pitches. A loop has its length and its tail, and doesn't clip.
- Saving leaves the cake and the music alone, and works by keyboard and on a phone.
- However Hold is pressed, each bar that you hear is the whole of the bar that you see.
- A drag of Guests keeps to its bar, and adding a bar doesn't change which is showing.
- The drawings, the figures and the words agree with the plan, and the heart is on the favorite's wheel.
- A wheel can be chosen by mouse, touch or keyboard, while the music goes on. Favorites are saved and put in links, and recipes, surprises and new tiers have none.
- Your cake is replaced only by a change, whatever the links, tabs and Undo do.
- A cake that you've changed is kept whenever it's replaced, in any tab. A damaged entry costs none of the others.
- The controls, Undo, saving and links. A link or a saved cake without ids, batches, favorites or a record of typed names still opens.
- Undo and Redo only move through the guest lists that there have been, by any key and from anywhere on the page.
- A finger that scrolls changes nothing, wherever it lands, and a tap or a drag still sets a slider.
- No click is lost when a bar or a round goes by, and a tooltip stays only while it's true.
- With forced colors, whatever can be on or off shows which it is.
- Each drum's level and decay, and the pitch of a few of them.

The page tests use a fake speaker. test/web_audio.mjs plays the built page through Chromium's Web Audio, and measures the timing, pitch and level of what comes out. It covers Pause, slow headphones, large buffers, a stall, an interruption, the fullest cake and a browser with no sound. Its clocks and its sound device are simulated, and nobody has yet judged the sounds by ear. test/saving.mjs saves the largest files from the built page, with its real workers and with none. No MIDI file has yet been opened in other software.

test/high_contrast.mjs takes pictures of the built page with forced colors, test/presses.mjs looks for anywhere on it that would lose a click, and test/browser_undo.mjs runs the browser's Undo behind its back. Touch and forced colors are emulated, and neither has been tried on a real device.

## Choices that the brief left open

- A cake has 1 to 5 tiers of 2 to 32 steps, and plays 1 to 16 bars. Every tier goes round once a bar, so different steps make a polyrhythm.
- The pin starts on the downbeat, but it can go on any step, or be left out. When the steps change, it goes to the nearest one.
- "Previous cuts" are those of the bar before in the plan, even while a bar is held, so that a link sounds like what you heard. That holds across the loop, so a later round may lie differently from the first. **Back to the start** returns to the first round, whose first bar starts from the pin, unless a favorite can be played. So does a bar that follows an empty one.
- Guests who share a name are different people, and a guest who's renamed is the same one. Someone who's newly invited had no seat, whatever their name.
- A tier that's added, or that comes from a recipe, a link or Earlier cakes, is a new one, and has no old cuts.
- Undo brings back a removed guest or tier with their cuts and seats. If the music has looped since the removal, they weren't in the bar before, so they start afresh.
- If rotations tie, the favorite wins, then the one that moves the other cuts least, and then the first one clockwise. How far they move is the sum of each old cut's steps to the nearest new one, by the shorter way round.
- Guests whose cuts have gone choose new ones in the order of the list, and before any newcomer.
- The Guests control adds or removes people from the bar that's showing to the end. A drag stays with the bar where it began, and the control shows that bar until it's let go. Someone who then never comes leaves the list, if the page gave them their name. If fewer steps need the places of those who never come, the last on the list goes first.
- A name that you've typed, by inviting or renaming, is a typed name however it's spelled, for the Guests control and for fewer steps. That survives Undo, a reload and a link. In older links and saved cakes, a stock spelling counts as stock.
- Hits are booked a fifth of a second ahead, or more on a slow speaker or in a hidden tab. An edit isn't heard in those that are booked already, and a new tempo begins where they end. If the page stalls, the music waits for it.
- Once the next bar has begun to be booked, pressing Hold, or letting it go, counts as done in that next bar, though the button answers at once. A bar that's added that late in the last bar is first heard in the next round. Removing a bar is an edit like any other, so its booked hits still play.
- Only one bar is ever booked, so a speaker that's over a bar late may play unevenly.
- Adding a bar never changes which bar is showing, even if it comes back by Undo or Redo, or from another tab.
- Pausing, or choosing a bar, returns the knife to the top of the bar.
- A friend's link doesn't replace your cake until you change something, and then Undo brings yours back. Until then, Back or Undo returns to yours.
- When a recipe, a surprise, an earlier cake or a change to a friend's cake replaces yours, it's kept in Earlier cakes, without asking. Redo of such a step keeps it too, and Undo keeps nothing. The list has the newest ten, newest first, and a cake that's there already moves to the top. It outlasts a reload, and is the same in every tab.
- An untouched recipe or surprise isn't kept, nor one whose changes were all undone. A cake that came back from the list, or was saved before there was one, counts as changed.
- An entry shows its tempo, its first four typed names, its tiers and how many guests each bar has. Choosing it is one step to undo, and leaves it on the list, unless it was tenth and yours is new to the list. Then it goes back on when another cake replaces it. The tenth earlier cake, once chosen, doesn't go back on the list by Undo.
- If the browser has no room for the list, the page says so, and doesn't save over your old cake until there is.
- Save sound's seconds are the file's, so for Sound they include the tail. The dialog closes half a second after Save, and the file comes when it's made, which takes a few seconds for the largest. Each WAV file is scaled to the same peak.
- A worker finds the repeating rounds and makes the file, so that the music isn't held up. If it can't be loaded, as when the connection has gone, the page does that itself, but only while the music is paused.
- In MIDI, a tuned tier's channel is its place from the bottom of the cake. Two tiers with the same untuned sound share a key on channel 10, each in its own track.
- A shortcut that's held down acts once, apart from those for the bars, Undo and Redo.

## The code

It's all in site/src.

| Files | What they have |
|-|-|
| division, rotation, seating, serving, round | The rules above, and their claims |
| guest, tier, party, recipes, link, earlier | What a person chooses, and how it's written down |
| drum, synth, score | Sound, as plain functions |
| excerpt, repeat, file_form, recording, midi | Which bars are saved, and the files that they become |
| proofs/score, proofs/tier, proofs/earlier | The proofs that a whole performance books each hit once, that fewer steps keep the list in order, and that an earlier cake drops one place at most |
| geometry, commentary | The sums and the words behind the views |
| kitchen, playhead, player, speaker, sharing, background | The page's state, and its ways out to the browser |
| browser_undo, slider, tips | What keeps the browser's Undo, a scrolling finger and the tooltips to the rules above |
| app, and the rest | The views, each with its own style sheet |

The page uses Stet's look, icons, data_table, undo, tabs, menus, dialog, toasts, tooltips and shortcuts. It leaves out extra/sortable, since the order of guests and tiers hardly matters to the music, and extra/panes, since the cake fits itself to the window. The wheels are plain buttons that Tab goes through, as the bars are, so they don't use list_keys. It leaves out `sound` too: each hit is a ready-made buffer that Web Audio starts on time, so nothing has to run on the audio thread.
