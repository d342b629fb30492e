# Reviews

## 2027-01-08, after "Crack a clump in two"
I found two small bugs, both on a phone's screen, and none in the counts, the splits, the fuel, the crack or the stars. Keys with no time are pressed before the pass's first step, and times are the pass's.

### What I tried
- 240 random passes with presses, arrows, choices, cracks and the autopilot. None panicked or lost a stone. In 600 more, I checked that a merge keeps the largest clump's name, and looked at each crack that gave no new row. In those, a side had landed, escaped, come loose or joined another clump.
- A crack at every third second at which it's allowed, from four sides in each encounter. Letting go at the all-clear in 84 tows, which dropped no stone. Braking the asteroid with all three tanks. Starting the autopilot at five different times.
- In Chromium, with a software GPU: a double click on "Crack", cracking again too soon, after a restart and while the GPU is lost, opening the help during a drag, and 80 random steps. Windows from 320 to 1366 pixels wide, with and without a touch screen.

### Bugs, worst first
1. **In a short window, the tally opens with its verdict and stars out of sight, and the help with its instructions.**
   - Input: a window of 844 by 390, which is a phone on its side. In "A new star", press Down once and Up six times, and wait for the tally. Or tap "Help" at any time.
   - Right answer: each opens at its top. The stars and how many stones missed are what the tally is for, and the help's first lines are the only ones about playing by touch.
   - What it did: both opened scrolled to the bottom. The tally's title and stars were above the window, and its first visible words were "dinosaurs lived." The help began at "Move the tug left", and showed only keys. At 375 by 667, it hid its title and first lines. The rest is there if you think to scroll up.
2. **On a narrow touch screen, the Help button and the clumps' forecasts are cut off.**
   - Input: a window of 320 by 640 with a touch screen, as the page opens. For the forecast, also 390 by 800 with a touch screen: "String of pearls", Left, and look at 6 seconds.
   - Right answer: every button is whole and in the window, as the project's own test asks at 320 without a touch screen. A forecast can be read to its end.
   - What it did: at 320, "Help" ran from 300 to 336, so nearly half of it was off the screen, as was the end of the strain gauge. It was 8 pixels over before "Crack" was added, and is now 16. The row read "hits in 38", and at 390 it read "will miss, via a tid". At 740 by 360, the console overlapped the family tree by 11 pixels, which is new. The ticket's case 7 does hold with a touch screen.

### For the owner to decide
README.md names each of these gaps, so they aren't counted as bugs.
1. **Should the all-clear wait after a crack?** In "Three sisters", press Up, and B at 12 seconds. For about 2.5 seconds the prompt says "Nothing is on course." and the row says "Chicxulub 180 will miss", though the crack has just put half the heap on course. The prompt then warns, and if nothing is done, 96 stones hit. "Spinning top" (Up, and B at 15) and "Short notice" (Down, and B at 15) do the same. It takes a crack of a heap that's already missing, or nearly so.
2. **Should "in orbit" count as safe?** It only means that the clump neither lands nor escapes in the next 90 seconds. In "Three sisters", press Left, Right, Right at the start, at 22 seconds and at 41. At 66 the prompt says "Nothing is on course." and Chicxulub's 112 stones are "in orbit". The pass is called off at 100 with 12 dinosaurs alive. By 213 all 112 have hit, and 3 dinosaurs are left.
3. **Should a path through a tide be green?** In "String of pearls", press Up, and X at 5.8 seconds, just after the path turns green. 18 stones hit, and other tows dropped up to 38. The prompt and the row do mention the tide.

## 2027-01-08, a second look at the same code
I found two more small bugs: one in what the family tree says became of a clump, and one in the picture on a small phone. I found none in the counts, the fuel or the stars. Keys and times are as above, and the window is 1280 by 720 unless I give another.

### What I tried
- 900 random passes, comparing each clump's last words in the tree with its row in the tally, and the stars with the tally's rows. 180 more, choosing a clump at random every seven seconds, to see that the camera keeps it in a given clear area. Two passes left running for an hour of their own time.
- Whether the tug's flight home spoils a path, in 163 tows that let go at the all-clear, many from behind the heap. It never caused a hit. Two tows in "Spinning top" dropped 2 and 3 stones, as README.md warns that a narrow miss can.
- In Chromium, with a software GPU: the autopilot's whole round of six encounters and back to the first, keys during the tally and the help, a touch that's cancelled or lifted under the help, a restart with the tree scrolled, and resizing during a tow, down to 140 pixels high and up to 4,400 wide at double density. Choosing a clump on a touch screen from 270 to 375 pixels high.

### Bugs, worst first
1. **The family tree says that a clump "joined" another when nearly all of it crashed.**
   - Input: "Short notice", with nothing pressed until 20 seconds, and then Left once and Right six times. Read the tree once the tally is up.
   - Right answer: Chicxulub's row says that it landed, at least in part, as a row does when the rest of its clump escapes ("partly landed"). The tally beside it has 117 of Chicxulub's stones on the planet and 50 on the moon. README.md gives "joined" for a clump that loses all its stones to others, and this one lost only its last 3 to Flint.
   - What it did: the whole tree read "Chicxulub joined Flint", "Flint escaped" and "Jasper escaped". So it tells of an asteroid that got away, when 169 stones landed and 10 dinosaurs died. In 14 of the 900 passes, a clump that had hit the planet ended as "joined".
2. **On a small phone held sideways, choosing a clump shrinks the whole scene to a speck.**
   - Input: a window of 640 by 280 with a touch screen, which is about what a browser's bars leave of 640 by 360. In "A new star", tap Chicxulub's row, and wait four seconds, paused or not.
   - Right answer: the clump is clear of the panels, and still large enough to press beside, which is what choosing is for. README.md only has the picture zoom out "if that's needed to keep the planet in sight as well", and both were in sight already.
   - What it did: the picture zoomed out five times, and the asteroid went from about 25 pixels wide to 5. A gentle tow and a tearing one are then about 3 pixels apart. At 667 by 310 it zoomed out nearly four times. At 667 by 270, the asteroid, its path and the planet together were about 12 pixels wide, and the name tag overlapped the tree. A chosen clump was still usable at 667 by 375.

The last review's first bug isn't only a phone's. In "Spinning top", press Left once and Right eight times at 4 seconds, X, Down once and Up four times at 15, B at 23, and X, Right once and Left eight times at 31. The tally has 16 rows, and opens with its verdict above the top of a window of 1280 by 720.

### For the owner to decide
README.md gives this rule, so it isn't counted as a bug.
1. **Should the page say when a pass's stars won't be kept?** Someone who watches the first asteroid hit gets the autopilot without asking, and it stays on through "Start again". In "A new star", do that, take over at 0.2 seconds with X and Up, before the tug has reached the heap, and let go at 16. The tally says "Not a scratch" with three stars, the list gets none, and nothing on the page says why. A newcomer's first win could well go that way.
