# Nudge the Rubble Pile

An asteroid is heading for a world of dinosaurs. It's only a heap of 180 stones, held together by their own weak gravity. Tow it aside with a small, heavy tug. Pull too hard, or pass too near a moon, and it stretches into a string of clumps, each with a name, a parent and a path of its own.

    stet run     # serves it at http://127.0.0.1:8080, for a browser that has WebGPU
    stet test    # takes a few minutes, since the page's tests draw in software
    stet prove

## Playing
- **Press or drag** to place the tug, or use the arrow keys. It keeps pace with the nearest clump until you **let go**, or its fuel runs out. Stones turn red when they're being pulled off.
- Each **path** shows where a clump would go if you let go now. Red hits, orange grazes, green misses, and violet ends on a moon or stays in orbit. It treats a clump as one round body, and leaves out the pull of the other clumps, so a narrow miss can still drop a few stones.
- At the end, the page **tallies** what missed. You get one star if any dinosaur lives, two if no stone hits the planet, and three if the asteroid also ends in one piece. That last is waived in the encounter that begins inside a moon's tide. Stars last until the page is reloaded.
- There are **six encounters**. If you only watch, the first asteroid hits, and then an **autopilot** flies them all in turn. `?` lists the keys.

## The rules
These are proved of the census in site/src/rules, which other code can only change through its methods:
- Stones in flight, landed and escaped always add up to the original asteroid. A stone that has landed or escaped stays that way.
- No stone is in two clumps.
- Two stones in flight are only in different clumps, or one in a clump and the other loose, if they were apart in each of the last 21 surveys.
- Every clump but the first has an older parent, and no clump's parent or time of birth ever changes.

It's also proved that a verdict of two or three stars is never given when the census has a stone on the planet.

These are only tested:
- Surveys come ten times a second, so that 21 span two seconds, and each finds which stones touch.
- A split is never late, clumps that touch become one, and the right clump is named as the parent.
- The stones that move are the ones that the census has in flight.
- The physics and the forecasts: a gentle tow keeps the heap whole, and a hard pull or a moon tears it. Each encounter is a disaster if it's left alone, and the autopilot can win each.
- What the page shows. Its tests read the panels, and look in the picture for the stones, tug, paths, trails, planet, moon, trees, dinosaurs, fire and bones. They use a software GPU, and the page hasn't been tried on a real one.

## Where the brief was silent
- The larger part of a split keeps the name. A part with fewer than four stones is just loose stones, which are in no clump. Clumps that touch merge at once.
- A stone on a moon counts as landed, and as having missed the planet.
- Stones have escaped once they're well clear and leaving at escape speed, or very far away. Those caught in orbit stay in flight, and the pass is called off after 60 to 200 seconds.
- The physics is tuned for play. Moons are very dense, near stones pull on each other harder than points would, and the tug has no pull at its dock and collides with nothing.

## The code
It's all in site/src.

| | |
|-|-|
| rules/ | The census of stones and clumps, in whole numbers, with its proofs |
| space/ | Gravity, the heap, the tug, forecasts, encounters and the autopilot. Start with flight.stet |
| life/ | The dinosaurs, and the land that burns |
| scene/ | The shaders. Start with picture.stet |
| panels/ | The text and controls over the picture |
| world.stet, game.stet, app.stet | One pass, the page's state, and the page |

The page uses Stet's look, icons, dialog, tooltips, shortcuts, tree_view and data_table. It leaves out toasts, since a break-up would stack several over the sky, and the family tree already reports each split. It leaves out zoomable, since a drag steers the tug and the camera frames the scene by itself.
