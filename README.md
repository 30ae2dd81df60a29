# Follow the Icebreaker

This is a quiet winter game, drawn in the browser by WebGPU. Fourteen freighters wait at the Outer Quay with supplies for a dozen frozen ports, which have timber to send back. You draw lanes for three icebreakers, and the freighters follow before the channels close again. You have eight days to move 288 crates and keep the towns' lamps burning, which takes up to ten minutes.

## Starting it

Run this in the project's folder, and open http://127.0.0.1:8080 in a browser that has WebGPU.

    stet run

## Your first convoy

The first winter opens with one breaker, Tarmo, already on its way to Birka. If you do nothing for 24 seconds, pilots take over, and you can reload the page to start again.

1. Press `P` to pause.
2. Drag from Sisu, the red breaker, to the pool of open water at Calf Isle, and hold it there. Rings show which ships would follow, and the line of advice says "Plover and Pipit would reach their ports."
3. Let go to give the order, and press `P` again. Sisu cuts the channel, and the convoy follows.
4. Watch for about 15 seconds. Plover and Pipit each land 3 crates, which gives Calf Isle 72 more hours of light.
5. Click the Outer Quay's name. Sisu heads back out to sea, and they follow it home with timber.

Next, help the town whose name shows the fewest hours. Press `?` for the help and the keys.

## The rules

The sea is a honeycomb of cells, and a *stretch* leads from one cell to the next. A *shelter* is a port or an anchorage. A cell is *in the ice* if it has any when it's left alone, so a channel counts however fresh it is.

A channel is black water at first, thickens by the minute, and ends as a pale seam that lasts the winter. Light hulls can take 12 cm of ice, medium ones 25 and strong ones 50, so a cold spell makes for short convoys. Each winter has its own ridges, weather, order of cargo and stores.

### Breakers

- **Drag from a breaker to draw its lane,** or from the ring at a lane's end to draw on. The clock waits while you draw. Letting go gives the order, and Escape drops it.
- **Click a port or the ice to send the chosen breaker there,** even if a ring lies over it. Click a breaker to choose it. Where vessels lie close, pointing, a click or a tap goes to the nearest, and a drag still draws the breaker's lane.
- **Recall a breaker** to leave it the shortest lane that keeps every needed cut and stops in nobody's way. If other vessels oblige it to keep some of its lane, a drag from its hull does just what a recall and a click would. It goes on by the quickest way to the pointer, whatever that has crossed.
- **A breaker that stops in the ice holds its cell** until it leaves, and reads "Blocking its channel" once it has no lane. Captains wait in shelter or go another way, and other lanes go around, a cell clear of it where there's room. One that's lying in open sea or a port's pool delays nobody, whether or not it has more lane to come.
- **A lane can end anywhere on the sea** but in ice where another breaker will be lying, so a click there does nothing. One that ends in the ice gets there after every vessel that's due has gone by.

### Freighters

- **Captains decide for themselves.** Each flies the first letter of her port, and sails only if her whole passage will stay open. She may go part way, to a port that's ten cells nearer her goal for a detour of up to three.
- **A waiting captain looks for a passage** when the winter starts, when she moors or changes her cargo, after each order or recall, and when another ship gives up a passage.
- **One who has a passage looks for a better only when a lane is given,** so she may keep a late one until the next order. A better one ends nearer her goal, or as near and sooner.
- **A ship unloads and loads when she moors,** and stays forty minutes if she has landed crates. No vessel goes faster than its hull can.

### Towns

- **Stores burn with the clock.** In winter 1, Alnes starts with 24 hours, Birka with 28, and so on by fours to Lysvik with 68. Each later winter deals those amounts in its own order, two hours lower than the one before, until they settle in winter 7. The Outer Quay needs none.
- **Each crate that's landed adds 12 hours,** and the town's windows light up as they come in. A town with no stores is dark, with no windows lit or smoke, until crates land. Dark time is counted to the minute, and isn't taken from later crates.
- **A port's name shows its hours,** rounded up, or "Dark", or "Stocked" if they'll last the winter. A town is *in danger*, and has a warning sign, when it has 12 hours or less, isn't stocked, and no planned passage lands its crates in time. The minute that its stores run out is in time.

### Hails and advice

- **Hail a freighter to hear her plan.** Point at her, click or tap her, or step through the fleet with `N` and `B`.
- **Hail a port to hear when its stores run out,** how many crates are still to come, and its next planned landing. Point at its name, reach it by Tab or tap its hours.
- **A hail ends** when you point elsewhere, press Escape or begin a winter. A port that Tab reached stays hailed until the focus moves or you press on the chart, though a freighter under the pointer answers first.
- **A tapped hail ends** when you give a lane, or at the next tap on the chart, which sends nobody. If a freighter was tapped, a tap on another hails that one.
- **The news says when a town goes dark,** even to someone who's only watching, and it follows the words of whoever is hailed.
- **A lane that's being drawn** gives the breaker's arrival, the ships that would reach their ports or go part way, and the towns that it would relight or take out of danger. It says if it would reach one that's in danger too late. A ship is ringed if she needs its cuts, or needs the breaker to move off.
- **A lane foretells only each ship's next passage,** so one that "no ship can use yet" may still serve a later one. If it reaches the port of a freighter who'll first moor at another on the way, before the winter ends, it says instead where she'll decide. It reaches a port by coming into its pool, and the Outer Quay by coming out to open sea.
- **Nothing is promised for after the winter's end.** A port shows no later landing. A lane names only the ships that would moor by the last minute, and says so if all are too late, though it can still be given. Where a lane, a captain or a breaker would give a later time, it says that the winter ends first.
- **A time that's 23 hours off or more names its day,** and a day runs from 09:00 to 09:00.

### Putting a port first

- **Put a hailed port first, or clear its mark,** by the button that shows at its name, or by `M`. Marking counts as an order, but relieves no pilot, and drops a lane that's being drawn.
- **Empty freighters at the Outer Quay load its crates before any others.** The mark ends when the Outer Quay has no more for that port, even if that's at once, and such a port can't be marked.
- **One freighter changes her cargo** if none of that port's crates are aboard any ship. She's the strongest hull that's free to, and among equals the first that `N` reaches. A ship is free if she's loaded, hasn't left the Outer Quay and has no landing planned, and her town isn't dark or in danger. If none is free, the port is just marked, and nobody changes later.
- **The change takes no time.** She puts all her crates back on the Outer Quay, where they regain their place in the order of loading, and loads as many of that port's as she can. She gives up any passage that went part way, and looks for another at once. Every other ship keeps her crates and her passage, and clearing the mark changes nothing back.
- **The advice tells of the change** for two hours, or until the mark is next moved or cleared, both in the news and when that port is hailed.

### Pilots

- **A breaker's wheel hands it to a pilot.** Pilots favor towns that are dark or in danger, and never touch the mark or change a cargo.
- **At 17:00 on a winter's first day, they take all three breakers** if you've given no order and touched no wheel since the page was loaded, and go on from winter to winter. That includes a winter that you started from the help.

### The reckoning

- **It lists** each town's dark time, the total, the crates delivered and that winter's best. Less dark time is better, then more crates, then an earlier finish.
- **It offers this winter again, or the next.** A winter always starts the same way, and one that you start has no pilot at any wheel.
- **The browser keeps each winter's best,** unless a pilot gave a lane in it. The page opens at the first winter that has no best, and the help lists those that have one, to start again.

### The view

- **Drag the ice to pan, and scroll or pinch to zoom,** even over the ports' names. A pinch gives no order and moves no mark, wherever its fingers land. When the view is zoomed in, a ship that a key hails, or a port that Tab reaches, comes into view.
- **An upright window starts close in on the ice edge.** When it's wide again, it goes back to the whole gulf, or to wherever you last moved the view. A small window has all that a large one has but the title and the cargo's meter.

## Limits

- A double click on the mark's button changes a cargo and then clears the mark.
- On a zoomed-out phone, a town's hours can cover its pool, so a tap there hails the port and sends nobody.
- A keyboard can't draw freehand, which is why `stet check` warns of the canvas's click.
- A captain needn't find every passage, or take the best. She tries up to eight routes to each shelter, and then the first with one more cell. She won't sail a loop to kill time, and may miss a long way around.
- The advice doesn't foresee that a winter ends early once every crate is delivered.
- If storage is refused or unreadable, the game plays from winter 1, and the next best that's saved starts a new list. One unreadable best hides them all.
- Ships are drawn on a smoothed track, and may overlap for a moment in a pool or a channel, or as one passes through the cell beside a stopped breaker.

## What is proved

`stet prove` proves these of each order and each minute of the game.

### Ice and ships

- **No ship is caught by the ice.** For as long as she's on a stretch, both of its ends are thin enough for her hull, whatever lanes are added or recalled.
- **Ice is cut just where and when a breaker comes.** Every cut that's planned is on some breaker's lane, and one that has been made is never changed.
- **Channels close.** Until it's cut again, a cell gets thicker every minute, up to the thickness of its untouched ice.
- **No vessel jumps.** It finishes every stretch that it has begun, and moors where its passage ends.
- **A freighter goes from shelter to shelter,** a cell at a time and without stopping. Her passage can't change once she has left.
- **Nobody sails over a stopped breaker.** While one lies in the ice, briefly or for good, no other vessel is on a stretch to or from its cell.
- **Nobody overtakes in a channel.** A stretch takes one vessel at a time in each direction, so vessels that go the same way keep their order, breakers included. One can still pass another that has stopped in open sea or a port's pool, or get ahead by another route.

### Lanes

- **A lane is ordered just as it's drawn,** cell for cell, so one that would be refused can't be drawn. An order only adds to the end of a lane, and a recall only takes from there.
- **No lane takes away a passage.** Adding to a lane or recalling it changes no other vessel's plan, though a captain may then choose another.
- **A recall takes back all that it safely can.** Any shorter lane would drop a stretch that the breaker has begun, lose a cut that some passage needs, or stop in the ice where another vessel is still due.
- **A safe timetable is never refused.** That's one that keeps the rules in these two lists and doesn't begin in the past, where each cell is thin already, or one cut keeps it thin for the whole stretch. Finding such a timetable is only tested.

### Cargo

- **Every crate is on a quay, aboard or delivered.** None is made or lost, changes where it's going, or is delivered to the wrong harbor.
- **A crate moves only between a freighter and the harbor where she lies.** She never has more than her hull holds, or crates for two harbors. Only putting a port first takes a crate back to a quay.
- **The right ship changes her cargo, just when "Putting a port first" says,** and no other does. So no crate for a town that's dark or in danger is put back. It takes no time, delivers nothing, and leaves her with only that port's crates, and full unless the Outer Quay has no more. Clearing the mark moves no crate.
- **The mark moves only when you move it,** or ends as its port's crates run out at the Outer Quay, and is never on a port with none there. That empty ships load its crates first is only tested.

### Towns and bests

- **A town's stores are what it began with, plus 12 hours for each crate that was delivered there, less the time that it's been lit.** They never go below nothing. Each minute counts once, as dark if they were empty when it began, and otherwise as lit.
- **A planned landing is never put off or lost.** After any lane, recall or mark, the same ship is due with the same crates, and no later. It stays planned until its minute comes. That she then lands them is only tested.
- **A port's next landing is the earliest that's planned there.**
- **No time that's given as still to come is after the winter's end,** whether a lane, a captain, a breaker or a port gives it. That it's the right time, and that a lane names only ships that would moor by then, are only tested.
- **A best is only ever replaced by a better one,** and a better score that's recorded always replaces it. Working out a winter's score, leaving out piloted winters and keeping the list in the browser are only tested.

## What is only tested

`stet test` tests the other rules, and the first convoy above. The page's tests need Chromium.

- **The proofs take some things as given.** Those are which cells are neighbors, which harbor a cell is in, that shelters are open water, how much ice the forecast makes, which landings are planned, and which towns are dark or in danger.
- **The proofs would also hold if no vessel ever sailed.** So it's only tested that a lane you draw is accepted, and that the pilots deliver everything within the winter, even if marks change cargoes.
- **A ringed ship comes behind the breaker,** or through the cell that it has left. A lane that rings nobody can be recalled at once.
- **A captain seldom waits while a passage is open to her.** She misses none in the games that the tests play, by a second opinion that tries three steady speeds and a departure every seven minutes. That leaves out loops, and passages that are over twice as long as the direct way. In other random games, it finds a miss in about one of 500.
- **The proofs don't reach the page.** Tests check that its text matches the game, and that letting go of a lane gives the order that was drawn and changes nothing else. A double click that closes a dialog gives no order, and a best outlasts a reload or another tab's save.
- **The picture matches the game.** Tests look for the sea, the ice, channels, lanes, ships, crates, houses, trees and lamplight. A seam from the first morning is as plain on the last as on the second. A breaker in a pool is drawn at a berth, clear of the ships that are then due, and one that's waiting at the ice edge pulls over, so that no vessel is drawn across it.

Some tests play whole winters, and others give random orders. Meanwhile a lookout keeps separate ice by what the breakers really do, and follows every vessel, crate and town's lamps each minute. It waits for each landing that was shown as planned, works out which crates each marking should move, and gets the second opinion on each waiting ship whenever any plan changes.

The game panics if a winter starts with cut ice, if a breaker starts in the ice or a freighter outside a shelter, or if she moors outside a harbor. It isn't proved never to panic, or that its searches end. A pen is meant to tap as a finger does, but the tests have none. No test looks in the picture for smoke, snow, searchlights or the northern lights, or at the zoom buttons' colors.

## The code

The code is in site/src, with its claims in it and its tests beside it.

- **rules/** has the ice, the traffic, the cargo, the stores and the bests, and most of the claims. Start with traffic.stet. Other modules can only propose a passage, and it decides.
- **play/** has the chart, the captains' search, the timetables, the pilots, each town's outlook and the lane that's being drawn. game.stet has the claims that hold all winter, and its parts in **play/game/** are the clock, the orders, the voyages, the loading and the marking.
- **scene/** draws the game. There are no images, since every shape comes from a shader.
- **The page** begins at app.stet. session.stet runs the game, helm.stet and keys.stet hear the player, and hail.stet decides who is hailed. words.stet puts the facts from play/ into words.
- **helpers/** has what the tests share: the names of the ports and vessels, games to start from, a small strait, and ways to drive the page.

The spec functions, play/lookout.tests and play/second_opinion.tests look like copies of the code in places. Keep them apart from it, or one slip would change both.

The page uses Stet's look, icons, dialogs, tooltips, shortcuts and gestures, extra/data_table, and extra/zoomable's rules and buttons. It leaves out the `Zoomable` view, which would take the drags that draw lanes, and enlarge the canvas without drawing it again. It also leaves out toasts, since a delivery comes every few seconds, and one line of news is quieter. A port answers in that line too, and not in a tooltip or a hover card, which would cover the chart and isn't made for a finger.
