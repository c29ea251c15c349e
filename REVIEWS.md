# Reviews

## 2027-01-09, after favorite turns (5e5f1a0)

Three small bugs, all of them when a bar goes by under the mouse. I found no wrong cut and no wrong file. Each case starts from a first visit, and was seen in the built page in Chromium 156.

### Bugs, worst first

1. **A wheel's tooltip goes on describing an earlier bar's wheel.**
   - Input: in Havana, choose the bass's sixth wheel in bar 1. Go to bar 4, press Play, and rest the mouse on the sixth wheel until its tooltip shows. Leave it there.
   - Right answer: from bar 5 that wheel is faint and has no heart, so the tooltip should go, or say "This turn keeps 1 old cut, but misses the pin". The ticket says that the words in "Why these cuts?" stay true, and README.md that they agree with the plan.
   - What it did: in bars 5 to 8 it still said "This turn keeps 3 old cuts, and is chosen. It's your favorite." None of that was true, and moving the mouse within the wheel didn't mend it. It needs no favorite: the first wheel of Birthday's kick shows 2 in bar 5, over a tooltip from bar 4 that says 3.

2. **A click on a step of the cake is lost if the bar goes by during it.**
   - Input: in Havana, choose the bass, go to bar 4 and press Play. Press the mouse on the middle of the bass's step 2 just before bar 5, and let go just after it begins, without moving. The press took 143 ms.
   - Right answer: the pin moves to step 2. README.md says "Click any step on the cake to move it there".
   - What it did: nothing, and the pin stayed on the downbeat. The same click works in the middle of the bar. Across the bar line it works on steps 3 and 4, which look the same in both bars, where step 2 gains a star.

3. **A press on one of a wheel's marks chooses nothing if the bar goes by during it.**
   - Input: as in bug 2, but press on the mark at the top of the bass's sixth wheel, which is `x..x.x..` in bar 4. The press took 300 ms.
   - Right answer: `x..x.x..` becomes the favorite for three guests. README.md says "A press chooses the cuts that its wheel had when the press began, even if the bar goes by before it ends", unless the wheel has gone, and the sixth is still there in bar 5.
   - What it did: nothing was chosen, and the same went for the mark on step 4. It works on the wheel's middle, on the mark on step 6, which bar 5's wheel has too, and by touch. The marks are only a few percent of a wheel.

### For the owner to decide

- **Should a favorite be heard when it's chosen in a later round?** Play Havana into round 2, and choose the clave's seventh wheel. It gets the heart, but the bossa nova isn't played until Back to the start, since the brief puts old cuts first. README.md says so, but the page says only "Your favorite would keep only 3", and doesn't name the way out. Someone who chooses while listening meets this after 17 seconds.
- **Should a favorite stop when it's taken away in a later round?** Choose that wheel in round 1, play into round 2, and press Undo. The heart goes, but the clave stays `x..x..x...x..x..`, since those are now its old cuts. That follows the brief, yet the ticket says that a cake with no favorites sounds as it did before. README.md doesn't give this case.
- **Should Earlier cakes show favorites?** Two Havanas that differ only in the clave's favorite are two entries with just the same words.
- **Should the page say when the saved cake can't be read?** With its text cut short, the page opens on Birthday without a word, though a damaged link gets a message. After the next edit, the old text is only in the browser's storage, as "party.unread".
- **Should fewer steps warn before dropping a typed name?** A tier of three steps has Ada, Bo and Grandma, who has no bar ticked. "One step fewer" takes Grandma off the list without a word. README.md allows that, and Undo is the way back.

### What I tried, and found right

- 2,700 random actions with real mouse and key events: wheels, pins, drags, guests, tiers, bars, Undo, Redo, recipes, Earlier cakes and reloads. After each, the cuts, wheels, hearts and controls matched a separate model of the rules in round 1. So did the note times in 35 MIDI files of the repeating rounds.
- Three rounds at 180 bpm, with favorites, 7 steps against 16 and an empty bar. Every hit was sent to Web Audio for the model's time. Nothing was judged by ear.
- Five tiers of up to 32 steps over 16 bars, with every favorite. An edit took about 50 ms, and its loop took under a second and had the right length.
- Two tabs, with one frozen or brought back by Back. Storage that's full or denied. A friend's link with an edit, Back and Undo. Cut and forged links, and odd names.
- A held Enter, and shortcuts in a select, a slider and the Save dialog. At 18 window sizes from 320 to 1920 pixels wide, the wheels didn't move from bar to bar. Touch was emulated, and no screen reader was tried.
