# Nudge the Rubble Pile

An asteroid is heading for a world of dinosaurs. It's only a heap of 180 stones, held together by their own weak gravity. Tow it aside with a small, heavy tug. Pull too hard, or pass too near a moon, and it stretches into a string of clumps, each with a name, a parent and a path of its own.

    stet run     # serves it at http://127.0.0.1:8080, for a browser that has WebGPU
    stet test    # takes about twenty minutes, since the page's tests draw in software
    stet prove

## Playing
- **Press or drag** to place the tug, or use the arrow keys. It keeps pace with the nearest clump, or the one that you've chosen, until you **let go** or its tank runs dry. Yellow brackets mark that clump. It doesn't follow loose stones. Stones turn red when they're being pulled off.
- Each **path** shows where a clump would go if you let go now. Red hits, orange grazes, green misses, and violet ends on a moon or stays in orbit. A clump's path grazes if it doesn't hit, but clears the planet by less than half a unit, which is a thirtieth of the planet's radius. Exactly half a unit is enough, and a loose stone needs no margin. A path treats a clump as one round body, and leaves out the pull of the other clumps, so a narrow miss can still drop stones, and dozens if a tide stretches it.
- The prompt gives no **all-clear** while a clump's path meets a moon's tide. Nor does it while any clump's center is inside a moon's dashed ring, or for three seconds after the last was, or after a crack, and it then says that the pieces are still settling. Those are the pass's seconds, so a pause stops them and fast forward hurries them.
- At the end, the page **tallies** what missed. You get one star if any dinosaur lives, two if no stone hits the planet, and three if the asteroid also ends in one piece. That last is waived in the encounter that begins inside a moon's tide. Stars last until the page is reloaded.
- The tally and the help each **open at their top**, and scroll if the window is short. Enter begins the next asteroid from the tally, and closes the help.
- From **320 pixels wide** up, with or without a touch screen, every button and gauge is whole, and the buttons' panel is clear of the family tree. A row of the tree takes more lines if its words need them. To leave them room, rows are indented by at most six generations, or four in a window up to 720 pixels wide.
- There are **six encounters**. If you only watch, the first asteroid hits, and then an **autopilot** flies them all in turn.
- `?` lists the **keys**. They all work at once after a click or a tap on the list of encounters or the family tree. Those two only keep the keys if you reach them by the keyboard, or while the list is open.

### Refuelling
- Each pass begins with a full tank, and two more in the dock's **store**. While the tug rests at its dock, fuel flows at half a tank in each of the pass's seconds, until the tank is full, the store is empty or the pass is over. It costs no star, and the tally says how much was burned, to the nearest tenth of a tank.
- A tug that still has fuel can be sent at any moment. One that **ran dry** goes home, and stays until its tank is full or the store is empty. While stones are in danger, the prompt says that it's refuelling, or that it's out of fuel once the tank and the store are both empty.
- A press or an arrow during that wait is kept as an **order**, and the tug then leaves for that place beside its clump, wherever the clump has got to. A later order replaces it, and "Let go" cancels it. It follows a merge, or lapses, as a tow does. Without an order, the tug stays home.
- The autopilot refuels by the same rules, and goes out again if it's needed.
- The opening prompt never returns in a pass once the tug has been sent.

### Choosing a clump
- **Choose** a clump's row in the family tree, and every press and arrow places the tug beside that clump, however near another is. If the tug isn't already on it, an arrow sends it to the usual safe distance on that side. Choosing alone never moves the tug or changes a kept order, and the autopilot ignores it.
- `N` chooses the next clump that will hit or graze, going down the whole tree from the chosen row, or from the top, and wrapping round. It opens the branch and scrolls to the row. With no such clump, it does nothing. `C` or **Tow nearest** clears the choice.
- The choice stays with the name in a split, and passes to the clump that swallows it in a merge. It's cleared when its clump is otherwise gone, by a new pass, and by choosing a gone clump's row.
- Within three seconds, the picture brings the chosen clump clear of the panels, and keeps it so. It follows as far as it does for any clump: 140 units from the planet along the window's length, and 75 across.
- A choice never zooms out past where the planet is **45 pixels** wide, nor at all if it would be smaller than that with no choice. Where that leaves too little room, the clump goes in the middle of the best gap between the panels, even if the planet is then hidden.

### Cracking a clump
- `B` or **Crack** cuts the tug's clump through its center, square to the line from there to the tug, with a flash along the cut. The two sides move apart along that line at 2 units a second, on top of the motion that they had. The lighter side takes more of that, so their common center stays on its course.
- The piece that comes away is named as in any split, once it has stayed apart for two seconds. It then has its own path and a row under its parent, and can be chosen and towed.
- Each crack starts the three seconds' wait for the **all-clear** afresh, and one that's refused starts none. Warnings don't wait.
- A crack burns **half a tank**, and the tug then lets go. It can be done again in the same pass, and the stars are given as ever.
- The tug must be **within 30 units** of its clump's center, with at least half a tank, and the pass mustn't be paused. A kept order isn't enough. Otherwise the button is disabled, and `B` changes nothing.
- The autopilot never cracks anything. If you crack while it has the tug, you take over.

## The rules
The owner has settled these, as well as the margin and the wait under "Playing":
- Stones in orbit cost no star until one comes down during that pass.
- Stones that land on a moon while still in the clump cost no star.
- Escape doesn't wait for the outermost moon, so stones can escape inside its orbit.
- "In orbit" looks only 90 seconds ahead, and a path that misses by way of a tide is green.
- A pass in which the autopilot had a turn keeps no stars.

### What's proved
A pass moves in *steps*, 60 to a second. At every sixth step, a *survey* finds which stones touch, directly or through others. The *census*, in site/src/rules, records each stone's clump and fate from those surveys.

Stones and clumps:
- Stones in flight, landed and escaped always add up to the original asteroid. A stone that has landed or escaped stays that way, and just those in flight are moved, each once.
- No stone is in two clumps.
- While any stone is in flight, no survey is skipped. So 21 of them span two seconds.
- A split is never early. Two stones in flight are only in different clumps, or one in a clump and the other loose, if they were apart in each of the last 21 surveys.
- A split is never late. If the stones fall into two sides that touched in none of those surveys, no clump has stones on both.
- A clump escapes whole, so escaping is no way round the wait for a split.
- A new clump has at least four stones. Its parent is an older clump that gave it the most of them, where a loose stone counts for the clump that it was last in. Its time of birth is that survey. Neither ever changes.
- A survey only leaves stones loose in groups of fewer than four, and never a clump's last stones. So a named clump can shrink below four.
- A clump that loses all its stones to others is recorded as joining the one that got the most. One that's gone never comes back.

Forecasts and the prompt:
- A path that doesn't hit grazes just when its forecast leaves a clump less than half a unit to spare, or a loose stone less than none.
- The prompt never gives the all-clear while a forecast hits or grazes, nor while a clump's center is in a moon's tide, nor for three seconds after.
- Nor does it within three seconds after a crack. A refused crack starts no wait, and a new pass has none left over.
- A pass ends just at the times given under "Where the brief and the tickets were silent". Before 200 seconds, it's never called off while a forecast hits or grazes.
- The prompt says "out of fuel" only when the tank and the store are both empty, and gives its opening line only if the tug hasn't been sent.

**It isn't proved that a forecast comes true,** so stones can still hit after an all-clear. A forecast looks only 90 seconds ahead, and takes a clump as one round body. That includes a cracked clump, until its split is declared.

The tug:
- Fuel in the tank, in the store and burned always adds up to three tanks, and the tank is never overfull.
- The tank fills only at the dock, and never after the pass is over. A tug that's waiting there gets half a tank a second, while it has room and the store has fuel.
- Running dry ends a tow. The tug is then bound for its dock, whatever its orders, until its tank is full or the store is empty. It never gives itself an order.
- Sending the tug leaves it with an order, unless the pass is over or all the fuel is gone. While a clump is chosen, that order is for the chosen clump and no other.
- Choosing changes nothing in the pass but the choice, and letting go nothing but the order.
- If the tug's clump has gone when the forecasts are renewed, the tug is sent to the clump that swallowed it if that's still in flight, and otherwise home. A kept order and the choice pass on, or lapse, in the same way.
- Apart from a pause, a crack is allowed just when the tug is towing a clump, is within 30 units of its center and has half a tank, and the pass isn't over. One that's refused changes no stone, fuel or order.
- A crack burns exactly half a tank, ends the tow, and starts the wait for the all-clear. It changes nothing else but the velocities of that clump's stones, so it's no way round the wait for a split.
- The autopilot's orders never push a stone or spend fuel themselves, so it never cracks anything.

The results:
- Each star is given exactly when "Playing" says, and needs the ones before it. This takes on trust how many dinosaurs lived, and whether the encounter waives staying whole.
- If a pass's stars change after it ends, the scoreboard keeps the last that it was given. No pass costs the stars of an earlier one.
- The final tally counts each stone once, under its clump and its fate, and adds up to the original asteroid. "Missed the planet" is all that are neither on it nor in flight. The fuel that was burned is given to the nearest tenth.
- The list that the family tree is drawn from has every clump, with its true parent, second of birth and number of stones in flight.
- In that list, a gone clump is said to have landed, wholly or partly, just when the tally counts a stone on the planet or a moon under its name. The rest of its words are only tested.

### What's only tested
The proofs don't cover the physics, or what the page does with their figures. They cover calls that return, and don't rule out a panic. These are only tested:
- That 60 steps take a second, and that a survey finds the stones that touch. When a stone lands or escapes, and on what.
- Which part keeps the name in a split or a merge.
- That each survey renews the forecast of every clump and loose stone, from its own stones, and how near the planet it passes. That a moon's tide reaches to its dashed ring. That a forecast comes true, in some passes.
- The physics: a gentle tow keeps the heap whole, a hard pull or a moon tears it, and the tug goes where it's sent. Each encounter is a disaster if it's left alone, the autopilot can win each, and a player who lets go when told can get three stars in each.
- How much fuel a pull burns, and that a tug which is passing through its dock takes none. That a press or an arrow replaces the earlier order, picks the nearest clump if none is chosen, and puts the tug at that place. That the autopilot refuels, and ignores the choice.
- Where a clump's center is, where a crack cuts, and that its sides part at 2 units a second about a center that keeps its course. That a pause refuses a crack, and that only one that's allowed takes over from the autopilot.
- Which clump `N` chooses, and that the picture keeps a chosen clump clear of the panels, within the limit on zooming out.
- Which dinosaurs die, which encounter has the waiver, and which passes and verdicts reach the scoreboard.
- The keys, the pointer and touch, and the rest of the prompt's advice, including that the all-clear waits while a path meets a tide, and that it does come. No test can click inside the open list of encounters, so they send the events of that click.
- That the tally and the help open at their tops, and that no button, gauge or row is cut off. Those are measured in Chromium, in windows from 320 pixels wide up, and with a tree of three generations.
- What the page shows. Its tests read the panels, including a tally with all four fates and a tree with grandchildren. They look in the picture for the stones, tug, dock, brackets, a crack's flash, paths, trails, planet, moon, trees, dinosaurs, fire and bones. They use a software GPU, and the page hasn't been tried on a real one.

## Where the brief and the tickets were silent
- The largest part of a split keeps the name, however small it is. Its size includes any other stones that it joins in that same survey. Each other part becomes a new clump if it has four stones or more, and otherwise loose stones, which are in no clump. Four loose stones that gather make a new clump too.
- Clumps that touch merge at once, under the name of the largest. A swallowed clump's row says "joined Flint", or "partly landed, joined Flint" if the tally counts a landed stone under its own name.
- The asteroid ends in one piece if every stone is in the same clump, or was when it landed or escaped. Pieces that fall back together count, under any name.
- The best stars for an encounter are kept only from passes in which you used the tug, and the autopilot had no turn.
- A stone on a moon counts as landed, and as having missed the planet.
- Stones have escaped once they're well clear and leaving at escape speed, or very far away. A clump with a gap in it first waits until the gap has closed or become a split. Those caught in orbit stay in flight.
- A pass ends when no stone is in flight, or after 200 seconds. If nothing is forecast to hit or graze, it's called off after 100, or after 60 with at most 30 stones left. A forecast looks 90 seconds ahead. Any stones that are left go on moving, and the tally and the pass's stars follow them until another pass begins.
- A tug rests at its dock when it's there and bound for nowhere else, so one that flies through takes no fuel.
- An arrow moves a kept order a little, as it moves a tow. A pointer that's still held when the tank runs dry gives an order too, and so does the autopilot. A kept order's brackets are dim.
- The picture moves to a chosen clump during a pause too, so that you can stop and aim. Up to the limit of 45 pixels, it zooms out if that's needed to keep the planet in sight as well. Where no gap has room for a name tag, it doesn't zoom out to fit one. The heading counts as a panel, and the tally doesn't.
- A crack's 2 units a second is the speed between its sides, and not of each. Until the split is declared they're still one clump, and the path and the prompt's warnings go by their common center. A side with fewer than four stones comes away as loose stones, and cracking a clump of one stone burns the fuel and pushes nothing.
- A crack ends the hold of a pointer that's still down, as "Let go" does. There's none while the help is open, or once the pass is over. One that takes the last of the tank leaves the tug dry.
- The physics is tuned for play. Moons are very dense, near stones pull on each other harder than points would, and the tug has no pull at its dock and collides with nothing.

## The code
It's all in site/src.

| | |
|-|-|
| rules/ | The census of stones and clumps, the final tally and the fuel, in whole numbers, with their proofs |
| space/ | Gravity, the heap, the tug, forecasts, encounters and the autopilot. Start with flight.stet |
| life/ | The dinosaurs, and the land that burns |
| scene/ | The shaders. Start with picture.stet |
| panels/ | The text and controls over the picture |
| verdict.stet, scoreboard.stet | The stars of one pass, and the best of each encounter |
| camera.stet, clearing.stet | What the picture shows, and the part of the window that no panel covers |
| world.stet, game.stet, app.stet | One pass, the page's state, and the page |

The page uses Stet's look, icons, dialog, tooltips, shortcuts, tree_view and data_table. It leaves out toasts, since a break-up would stack several over the sky, and the family tree already reports each split. It leaves out zoomable, since a drag steers the tug and the camera frames the scene by itself.
