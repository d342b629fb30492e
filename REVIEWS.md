# Reviews

## 2027-01-08, after "Crack a clump in two"
I found two small bugs, both on a phone's screen, and none in the counts, the splits, the fuel, the crack or the stars. Keys with no time are pressed before the pass's first step, and times are the pass's.

### What I tried
- 240 random passes with presses, arrows, choices, cracks and the autopilot. None panicked or lost a stone. In 600 more, I checked that a merge keeps the largest clump's name, and looked at each crack that gave no new row. In those, a side had landed, escaped, come loose or joined another clump.
- A crack at every third second at which it's allowed, from four sides in each encounter. Letting go at the all-clear in 84 tows, which dropped no stone. Braking the asteroid with all three tanks. Starting the autopilot at five different times.
- In Chromium, with a software GPU: a double click on "Crack", cracking again too soon, after a restart and while the GPU is lost, opening the help during a drag, and 80 random steps. Windows from 320 to 1366 pixels wide, with and without a touch screen.

### Bugs, worst first
1. **In a short window, the tally opens with its verdict and stars out of sight, and the help with its instructions.**
   - Input: a window of 844 by 390, which is a phone on its side. In "A new star", press Down once and Up six times, and wait for the tally. Or tap "Help" at any time.
   - Right answer: each opens at its top. The stars and how many stones missed are what the tally is for, and the help's first lines are the only ones about playing by touch.
   - What it did: both opened scrolled to the bottom. The tally's title and stars were above the window, and its first visible words were "dinosaurs lived." The help began at "Move the tug left", and showed only keys. At 375 by 667, it hid its title and first lines. The rest is there if you think to scroll up.
2. **On a narrow touch screen, the Help button and the clumps' forecasts are cut off.**
   - Input: a window of 320 by 640 with a touch screen, as the page opens. For the forecast, also 390 by 800 with a touch screen: "String of pearls", Left, and look at 6 seconds.
   - Right answer: every button is whole and in the window, as the project's own test asks at 320 without a touch screen. A forecast can be read to its end.
   - What it did: at 320, "Help" ran from 300 to 336, so nearly half of it was off the screen, as was the end of the strain gauge. It was 8 pixels over before "Crack" was added, and is now 16. The row read "hits in 38", and at 390 it read "will miss, via a tid". At 740 by 360, the console overlapped the family tree by 11 pixels, which is new. The ticket's case 7 does hold with a touch screen.

### For the owner to decide
README.md names each of these gaps, so they aren't counted as bugs.
1. **Should the all-clear wait after a crack?** In "Three sisters", press Up, and B at 12 seconds. For about 2.5 seconds the prompt says "Nothing is on course." and the row says "Chicxulub 180 will miss", though the crack has just put half the heap on course. The prompt then warns, and if nothing is done, 96 stones hit. "Spinning top" (Up, and B at 15) and "Short notice" (Down, and B at 15) do the same. It takes a crack of a heap that's already missing, or nearly so.
2. **Should "in orbit" count as safe?** It only means that the clump neither lands nor escapes in the next 90 seconds. In "Three sisters", press Left, Right, Right at the start, at 22 seconds and at 41. At 66 the prompt says "Nothing is on course." and Chicxulub's 112 stones are "in orbit". The pass is called off at 100 with 12 dinosaurs alive. By 213 all 112 have hit, and 3 dinosaurs are left.
3. **Should a path through a tide be green?** In "String of pearls", press Up, and X at 5.8 seconds, just after the path turns green. 18 stones hit, and other tows dropped up to 38. The prompt and the row do mention the tide.
