# Nudge the Rubble Pile

This is a game for the browser. An asteroid is heading for a world of dinosaurs, and you tow it aside with a small, heavy tug. The asteroid is only a heap of 180 stones, held together by their own weak gravity. If you pull too hard, or it passes too near a moon, it stretches into a string of clumps that are harder to dodge.

## Your first pass
Start the page, and open http://127.0.0.1:8080 in a browser that has WebGPU. Make the window wider than it is tall.

    stet run

1. The first encounter, "A new star", begins at once. The asteroid, Chicxulub, has a red path that ends on the planet.
2. In the first few seconds, press the **Up** arrow once. The tug flies to a safe distance above the asteroid, and the prompt at the top says "180 stones are in danger of hitting."
3. Wait while the path turns orange, and then green. After about 16 seconds, the prompt says "Nothing is on course now. You can let go."
4. Press **X** to let go, and **F** to hurry the rest.
5. The tally says "Not a scratch", with three stars, and "180 of 180 stones missed the planet, and 12 of 12 dinosaurs lived." Press **Enter** for the next asteroid.

| Key | What it does |
|-|-|
| Arrows | They move the tug, as does a press or a drag on the sky. |
| `X` | It lets go, which sends the tug home. |
| `B` | It cracks the tug's clump. |
| `N` | It chooses the next clump in danger. |
| `C` | It clears the choice, as "Tow nearest" does. |
| `A` | It turns the autopilot on or off. |
| `P` | It pauses, or goes on. |
| `F` | It turns fast forward on or off, which is four times the speed. |
| `R` | It starts the encounter again. |
| `?` | It opens the help, which stops time as a pause does. |
| Enter | It begins the next asteroid from the tally, and closes the help. |
| Escape | It closes the tally or the help. |

## The rules
A *pass* is one try at one of the six encounters. Times are the pass's own unless they're by the clock, so a pause stops them and fast forward hurries them. The planet's radius is 15 *units*.

### Stones and clumps
- Each stone is in flight, has landed on the planet or a moon, or has escaped, and those always add up to the original asteroid. A stone in flight is in one clump, or else is loose.
- A clump splits when its parts have stayed apart for two seconds. The largest part keeps the name, however small it is, and its size includes any stones that it joins at that moment. Each other part becomes a new clump if it has at least four stones, and otherwise comes loose. Four loose stones that gather make a new clump too.
- A new clump's parent is the older clump that gave it the most stones, where a loose stone counts for the clump that it was last in.
- Clumps that touch merge at once, under the name of the largest. A clump that's gone never comes back.
- Stones escape once they're well clear and leaving at escape speed, or are very far away, even if that's inside a moon's orbit. A clump escapes whole, so one with a gap first waits until that has closed or become a split. Stones that are caught in orbit stay in flight.
- The family tree lists each clump under its parent, with its stones, its time of birth, and its forecast or what became of it. A swallowed clump's row says "joined Flint", or "partly landed, joined Flint" if the tally counts a landed stone under its own name.
- Stones turn red while they're being pulled off. A moon's *tide* reaches to its dashed ring.
- The physics is tuned for play. Moons are very dense, near stones pull on each other harder than points would, and the tug has no pull at its dock and collides with nothing.

### Paths and the all-clear
- Each path shows where a clump would go in the next 90 seconds if you let go now. Red hits, orange grazes, and green misses, even by way of a tide. Violet ends on a moon, or is still in orbit after that time.
- A clump grazes if it doesn't hit, but clears the planet by less than half a unit. Exactly half a unit is enough, and a loose stone needs no margin. Stones that will hit or graze are *in danger*.
- A path takes a clump as one round body, even a cracked one that hasn't yet split, and leaves out the pull of the others. So a narrow miss can still drop stones, and dozens if a tide stretches it.
- The *all-clear* is the prompt "Nothing is on course.", which adds "You can let go" if the tug has an order. It's never given while stones are in danger, or while a clump's path meets a tide. It also waits while any clump's center is in a tide, for three seconds after that, and for three seconds after each crack. The prompt then says that the pieces are still settling. Warnings never wait.

### Towing
- A press or an arrow gives the tug an *order*, which is a place beside the chosen clump, or else the nearest. The tug keeps pace with that clump until you let go or its tank runs dry, and yellow brackets mark it. It never follows loose stones.
- A first arrow sends the tug to a safe distance on that side, as does one for a chosen clump that it isn't on yet. Each further arrow moves the order a little.
- If the tug's clump is swallowed, the order passes to the one that swallowed it. If it's otherwise gone, the order lapses. With no order, the tug goes home to its dock and stays there. Letting go ends the order even if a pointer is still held.
- The opening prompt never returns in a pass once the tug has been sent.

### Fuel
- Each pass begins with a full tank, and two more in the dock's store. While the tug rests at its dock, it gets half a tank a second, until the tank is full, the store is empty or the pass is over. A tug that only flies through takes none.
- A tug that has fuel can be sent at any moment. One that runs dry goes home, and stays until its tank is full or the store is empty. While stones are in danger, the prompt says that it's refuelling, or that it's out of fuel once the tank and the store are both empty.
- An order that's given during that wait is kept, with dim brackets. That includes one from the autopilot, or from a pointer that's still held. It can be moved, replaced or let go as any order can, and the tug then leaves for that place beside its clump, wherever the clump has got to.

### Choosing a clump
- Click a clump's row in the family tree to choose it. Choosing never moves the tug or changes its order.
- `N` chooses the next clump in danger, going down the whole tree from the chosen row, or from the top, and wrapping round. It opens the branch and scrolls to the row. With no such clump, it does nothing.
- The choice stays with the name in a split, and passes on or lapses as an order does. Clicking a gone clump's row clears it.
- Within three seconds, the picture brings the chosen clump clear of the panels, and keeps it so. The heading counts as a panel, and the tally doesn't. This is the only time that the picture moves in a pause. It follows any clump as far as 140 units from the planet along the window's length, and 75 across.
- The picture zooms out if it has to, to keep the planet in sight as well. But a choice never makes the planet less than 45 pixels wide, or any smaller if it would be under that anyway, and never zooms out for a name tag that no gap has room for. Where room is short, the clump goes in the middle of the best gap between the panels, even if the planet is then hidden.

### Cracking a clump
- A crack cuts the tug's clump through its center, square to the line from there to the tug, with a flash along the cut. The sides part along that line at 2 units a second between them, on top of the motion that they had. The lighter side takes more of that, so their common center keeps its course. They then split as any parts do, and a clump of one stone isn't pushed at all.
- It always burns half a tank, which may leave the tug dry. The tug then lets go. You can crack again in the same pass.
- The tug has to be towing, within 30 units of its clump's center, with at least half a tank, so a kept order isn't enough. There's no crack in a pause, while the help is open, or once the pass is over. When a crack isn't allowed, the button is disabled and `B` changes nothing.

### The autopilot
- The autopilot tows and refuels by the same rules as you, and goes out again if it's needed. It ignores your choice, and never cracks anything. If you send the tug, let go or crack, you take over.
- If the autopilot is on, or you've never steered, it takes the next turn once the tally has been open for ten seconds by the clock, unless you close that first. So if you only watch, the first asteroid hits, and the autopilot then flies all six in turn.

### The end of a pass
- A pass ends when no stone is in flight, or after 200 seconds. If no stone is in danger, it's called off after 100, or after 60 with at most 30 stones left. Fast forward then stops, the tug takes no more orders, and the tally comes three seconds later by the clock.
- The tally gives what became of each clump's stones, and the fuel that was burned, to the nearest tenth of a tank. A stone has missed the planet if it escaped or is on a moon. Any stones that are left go on moving, and the tally and the stars follow them until another pass begins.
- You get one star if any dinosaur lives, two if also no stone hits the planet, and three if the asteroid also ends in one piece. That last is waived in "String of pearls", which begins inside a tide. Nothing else costs a star, such as refuelling, a crack, or stones that are still in orbit.
- The asteroid ends in one piece if every stone is in the same clump, or was when it landed or escaped. So stones that land on a moon from the clump count, and so do pieces that fall back together, under any name.
- The list of encounters shows your best stars for each, until the page is reloaded. A pass only counts if the tug burned some fuel, however little, and the autopilot had no turn.
- A new pass is neither paused nor fast, and has no order, choice or wait left over. The autopilot stays as it was. After the sixth encounter comes the first.

### The window
- In a tall window, the asteroid comes from the top.
- From 320 pixels wide up, with or without a touch screen, every button and gauge is whole, and the buttons' panel is clear of the family tree. A row of the tree takes more lines if its words need them. Rows are indented by at most six generations, or four in a window up to 720 pixels wide.
- The encounter's advice is hidden in a window up to 720 pixels wide. In one up to 620 high, it's hidden once the tug has burned some fuel.
- The tally and the help each open at their top, and scroll if the window is short.
- The keys work at once after a click or a tap on the list of encounters or the family tree. Those two only keep the keys if you reach them by the keyboard, or while the list is open.

## What's proved, and what's only tested
    stet prove
    stet test    # takes about twenty minutes, most of it in the tests that open the page

A pass moves in *steps*, 60 to a second. At every sixth step, a *survey* finds which stones touch, directly or through others, and the *census* records each stone's clump and fate. The proofs cover calls that return, and don't rule out a panic. They don't cover the physics, or what the page does with their figures.

**It isn't proved that a forecast comes true,** so stones can still hit after an all-clear.

### Proved
- **Stones.** They always add up, and none is in two clumps. One that has landed or escaped stays that way, and just those in flight are moved, each once.
- **Splits.** No survey is skipped while a stone is in flight, so 21 span two seconds. Two stones in flight only part company if they were apart in each of the last 21, and no clump has stones on two sides that touched in none of them. Neither escaping nor a crack is a way round that wait.
- **Ancestry.** A new clump has at least four stones, and a true parent and time of birth that never change. Stones only come loose in groups of fewer than four, and never as a clump's last. A swallowed clump has joined the one that got most of its stones, and never comes back.
- **The prompt.** A path grazes just when its forecast is short of the margin. There's no all-clear while stones are in danger, or during the wait for a tide or a crack. It only says "out of fuel" if all the fuel is gone, and only gives its opening line if the tug hasn't been sent.
- **Orders.** Sending the tug gives it an order unless the pass is over or all the fuel is gone, and that's for the chosen clump if there is one. It never gives itself one. Choosing changes only the choice, letting go changes only the order, and both pass on or lapse by their rule when the forecasts are renewed. The autopilot never cracks anything.
- **Fuel.** It always adds up to three tanks, and the tank is never overfull. That fills only at the dock before the pass is over, and at the full rate for a tug that's waiting there. Running dry ends a tow, and the tug is bound for its dock until its wait is over.
- **Cracks.** Apart from a pause or the help, one is allowed just when its rule says, and a refused one changes nothing. Each burns exactly half a tank, ends the tow and starts the wait for the all-clear, which no new pass inherits. It changes nothing else but the velocities of that clump's stones.
- **The end.** A pass ends just at the times given. Each star is given exactly by its rule, taking on trust the count of dinosaurs and the waiver. The scoreboard keeps the last stars that it's given for a pass, and no pass costs those of an earlier one.
- **The figures.** The tally counts each stone once, under its clump and its fate, and has the right misses and fuel. The list behind the family tree has every clump, with its true parent, second of birth and stones in flight. It says that a gone clump landed, wholly or partly, just when the tally does.

### Only tested
- **The physics.** Tests check that 60 steps take a second, which stones touch, and when and where one lands or escapes. A gentle tow keeps the heap whole, and a hard pull or a moon tears it. Each encounter is a disaster if it's left alone, and both the autopilot and a player who lets go when told can win it.
- **Clumps and forecasts.** Tests check which part keeps the name, how far a tide reaches, and that each survey renews every forecast from its own stones. They check how near a path passes, and that some forecasts come true.
- **The tug.** Tests check where an order puts it, which clump is nearest, how much a pull burns, flying through the dock, and the rest of the autopilot's rules.
- **Cracks.** Tests check a clump's center, the cut and how the sides part. They check that a pause or the help refuses one, and when one takes over from the autopilot.
- **The results.** Tests check which dinosaurs die, which encounter has the waiver, which passes and verdicts reach the scoreboard, and what a new pass keeps.
- **The controls.** Tests cover the first pass above, the keys, the pointer, touch and `N`. They cover the rest of the prompt, including that the all-clear waits while a path meets a tide, and that it does come. No test can click inside the open list of encounters, so they send the events of that click.
- **What the page shows.** Tests read the panels, look for each kind of thing in the picture, and check where a chosen clump is put. They measure the layout in Chromium, with a tree of three generations. They use a software GPU, and the page hasn't been tried on a real one.

## The code
It's in site/src, and its styles are in site/style.css. A .tests file tests the file of the same name.

| Where | What's there |
|-|-|
| rules/ | The census of stones and clumps, the final tally and the fuel, in whole numbers, with their proofs |
| space/ | Gravity, the heap, the tug, forecasts, encounters and the autopilot. Start with flight.stet |
| space/flight/ | The parts of a flight: its stones, orders, choice, cracking, strain and settling |
| life/ | The dinosaurs, and the land that burns |
| scene/ | The shaders. Start with picture.stet |
| panels/ | The text and controls over the picture. The rules for their words are in prompts.stet and lineage.stet |
| verdict.stet, scoreboard.stet | The stars of one pass, and the best of each encounter |
| camera.stet, viewport.stet, clearing.stet | What the picture shows, the window that it's in, and the part of that which no panel covers |
| world.stet, pass.stet | What's on the screen in one pass, and the rest of what a new pass resets |
| game.stet, commands.stet, app.stet | The page's state, its keys, and the page |
| page_tests/ | The tests that open the page, in a file for each subject. tabs.tests has the steps that they share |

The page uses Stet's look, icons, dialog, tooltips, shortcuts, tree_view and data_table. It leaves out toasts, since a break-up would stack several over the sky, and the family tree already reports each split. It leaves out zoomable, since a drag steers the tug and the camera frames the scene by itself.
