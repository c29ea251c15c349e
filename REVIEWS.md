# Reviews

The six bugs below have since been fixed. The owner has answered the nine questions: the page stays as it is for each.

## 2027-01-09, a second look (ba59ac9)

Three more bugs, in typing names, in scrolling by touch, and in high contrast. I found no wrong cut and no wrong file. The code hasn't changed since the review below, so its bugs still stand. Each case starts from a first visit, and was seen in the built page in Chromium.

### Bugs, worst first

1. **Ctrl+Z in a text box renames the wrong guest, even on another cake.**
   - Input: click at the end of Ada's name, press Backspace three times, and type "Mum". Remove Mum with her ×. Click in "A friend's name", and press Ctrl+Z twice.
   - Right answer: Mum comes back, as Help lists that key for Undo, or else nothing happens. Nobody has touched Bo, and README.md says that renaming or removing a guest leaves the others as they were.
   - What it did: Bo became "BoAda", and was saved so. After just one Ctrl+Z, Ctrl+Shift+Z makes him "BoMumMum".
   - It can cost the steps that Redo holds. Rename Ada as above, press "One guest more" and "Add a bar", and press the Undo button three times. Click Ada's name, and press Ctrl+Z. Nothing looks different, but Redo is off, and the three steps are gone for good.
   - It can replace your cake. Rename Ada as above, and with the cursor still there, open in that tab a friend's link whose bottom tier is strawberry, with Zoe first. README.md says that Undo returns to yours. Ctrl+Z saved the friend's cake over it, and moved yours to Earlier cakes. A second press made Zoe "ZoeAda".

2. **On a phone, scrolling the page from a slider changes the cake.**
   - Input: on a touch screen of 390 by 844, tap the marimba's fourth wheel, and go back to the top. Put a finger near the right end of the Steps slider, away from its knob, and swipe straight up to scroll.
   - Right answer: the page scrolls, and the cake stays as it was. The finger never moved along the slider, which lies at the foot of the first screen, where a swipe begins.
   - What it did: the page scrolled, the steps went from 16 to 30, and the favorite was dropped. A swipe from the left end of Guests took Ada, Bo, Cleo, Dev and Eli off the list, and one from Tempo set 164 bpm. On a friend's link, the swipe saved their altered cake over yours. Undo is the way back until a reload, after which the favorite was nowhere, not even in Earlier cakes.
   - Touch was emulated, and a bare slider does the same in Chromium, so try a real phone too.

3. **With a high-contrast theme, the guest list shows no ticks.**
   - Input: open the page with forced colors on, as Windows' contrast themes have them. I emulated that, both light and dark.
   - Right answer: a ticked box looks different from a clear one. Ada comes for all eight bars, and Hana only for 6 and 7.
   - What it did: all 72 boxes were the same empty outline, so the list didn't show who comes when. The cake, the wheels and Hold could still be read.

### For the owner to decide

- **Should the repeating rounds repeat the tune, and not just the cuts?** In Birthday, clear Ada's box for bar 6. Save sound offers "Round 2 alone", but in the page's round 3, 33 of the marimba's 54 notes have another pitch. So the loop isn't the tune that the page goes on to play. README.md promises only the cuts, and the dialog doesn't mention it. By the model, 12 of the marimba's 72 boxes do this, and no untouched recipe does.
- **Should a look at the tenth of Earlier cakes be able to lose it?** With ten on the list and a changed cake showing, choose the tenth, press Undo, and reload. That cake is gone, since choosing it took it off the list and Undo keeps nothing. README.md says both, but also that "it goes back on when it's replaced".
- **Should Save give up on a connection that stalls?** When the worker's script was asked for and never came, there was no file and no message after 20 seconds, only a busy button. A connection that fails outright is handled as README.md says.
- **Should a double click remove two?** On a guest's × it removed Ada and Bo, and on "Remove this tier" the marimba and the hi-hat. Save guards against a double click, and these don't.

### What I tried, and found right

- 192 random cakes, opened by link, with favorites, muted tiers, empty bars and odd names, and 44 of them saved from a later round. Their 192 MIDI files matched a separate model in every note's start, end, pitch, velocity and channel, as did the numbers of the repeating rounds. Their 192 WAV files, of bars, rounds and loops, matched it to within one unit in every sample. The model took each drum's samples from the page's playback, and broke ties between seats as the code does.
- Sound in real time. One passage of each recipe, and five tiers of one drum, never clipped. Going through the sounds at 180 bpm made no hit late, even with the processor slowed four times, and nor did throwing the tempo between 50 and 180. Nothing was judged by ear.
- Saving with the server gone and then back, a second save straight after the fullest cake's, and repeating rounds of over 64 bars.
- Typing a name while the music plays, by an input method, and with emoji, quotes and line separators, through Earlier cakes and a reload.
- Shortcuts with nothing focused, after a button is disabled, and in Help. Removing 15 bars while one is held, and undoing that. Dragging Steps away and back by touch. The site served from a subfolder. No screen reader was tried.

## 2027-01-09, after favorite turns (5e5f1a0)

Three small bugs, all of them when a bar goes by under the mouse. I found no wrong cut and no wrong file. Each case starts from a first visit, and was seen in the built page in Chromium 156.

### Bugs, worst first

1. **A wheel's tooltip goes on describing an earlier bar's wheel.**
   - Input: in Havana, choose the bass's sixth wheel in bar 1. Go to bar 4, press Play, and rest the mouse on the sixth wheel until its tooltip shows. Leave it there.
   - Right answer: from bar 5 that wheel is faint and has no heart, so the tooltip should go, or say "This turn keeps 1 old cut, but misses the pin". The ticket says that the words in "Why these cuts?" stay true, and README.md that they agree with the plan.
   - What it did: in bars 5 to 8 it still said "This turn keeps 3 old cuts, and is chosen. It's your favorite." None of that was true, and moving the mouse within the wheel didn't mend it. It needs no favorite: the first wheel of Birthday's kick shows 2 in bar 5, over a tooltip from bar 4 that says 3.

2. **A click on a step of the cake is lost if the bar goes by during it.**
   - Input: in Havana, choose the bass, go to bar 4 and press Play. Press the mouse on the middle of the bass's step 2 just before bar 5, and let go just after it begins, without moving. The press took 143 ms.
   - Right answer: the pin moves to step 2. README.md says "Click any step on the cake to move it there".
   - What it did: nothing, and the pin stayed on the downbeat. The same click works in the middle of the bar. Across the bar line it works on steps 3 and 4, which look the same in both bars, where step 2 gains a star.

3. **A press on one of a wheel's marks chooses nothing if the bar goes by during it.**
   - Input: as in bug 2, but press on the mark at the top of the bass's sixth wheel, which is `x..x.x..` in bar 4. The press took 300 ms.
   - Right answer: `x..x.x..` becomes the favorite for three guests. README.md says "A press chooses the cuts that its wheel had when the press began, even if the bar goes by before it ends", unless the wheel has gone, and the sixth is still there in bar 5.
   - What it did: nothing was chosen, and the same went for the mark on step 4. It works on the wheel's middle, on the mark on step 6, which bar 5's wheel has too, and by touch. The marks are only a few percent of a wheel.

### For the owner to decide

- **Should a favorite be heard when it's chosen in a later round?** Play Havana into round 2, and choose the clave's seventh wheel. It gets the heart, but the bossa nova isn't played until Back to the start, since the brief puts old cuts first. README.md says so, but the page says only "Your favorite would keep only 3", and doesn't name the way out. Someone who chooses while listening meets this after 17 seconds.
- **Should a favorite stop when it's taken away in a later round?** Choose that wheel in round 1, play into round 2, and press Undo. The heart goes, but the clave stays `x..x..x...x..x..`, since those are now its old cuts. That follows the brief, yet the ticket says that a cake with no favorites sounds as it did before. README.md doesn't give this case.
- **Should Earlier cakes show favorites?** Two Havanas that differ only in the clave's favorite are two entries with just the same words.
- **Should the page say when the saved cake can't be read?** With its text cut short, the page opens on Birthday without a word, though a damaged link gets a message. After the next edit, the old text is only in the browser's storage, as "party.unread".
- **Should fewer steps warn before dropping a typed name?** A tier of three steps has Ada, Bo and Grandma, who has no bar ticked. "One step fewer" takes Grandma off the list without a word. README.md allows that, and Undo is the way back.

### What I tried, and found right

- 2,700 random actions with real mouse and key events: wheels, pins, drags, guests, tiers, bars, Undo, Redo, recipes, Earlier cakes and reloads. After each, the cuts, wheels, hearts and controls matched a separate model of the rules in round 1. So did the note times in 35 MIDI files of the repeating rounds.
- Three rounds at 180 bpm, with favorites, 7 steps against 16 and an empty bar. Every hit was sent to Web Audio for the model's time. Nothing was judged by ear.
- Five tiers of up to 32 steps over 16 bars, with every favorite. An edit took about 50 ms, and its loop took under a second and had the right length.
- Two tabs, with one frozen or brought back by Back. Storage that's full or denied. A friend's link with an edit, Back and Undo. Cut and forged links, and odd names.
- A held Enter, and shortcuts in a select, a slider and the Save dialog. At 18 window sizes from 320 to 1920 pixels wide, the wheels didn't move from bar to bar. Touch was emulated, and no screen reader was tried.
