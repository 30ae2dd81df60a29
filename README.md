# Follow the Icebreaker

A quiet winter game, drawn in the browser by WebGPU. Fourteen freighters wait at the ice edge with supplies for a dozen ports, which have timber to send back. You have three icebreakers, and eight days to move 288 crates and keep the towns' lamps burning. A channel is black water at first, thickens by the minute, and ends as a pale seam. Light hulls can take 12 cm of ice, medium ones 25 and strong ones 50, so a cold spell makes for short convoys. A town's windows light up as its crates come in, and go out when its stores do.

    stet run     # builds it, and serves it at http://127.0.0.1:8080
    stet prove   # proves the rules
    stet test    # runs the tests, which need Chromium for the page

## Playing

- **Drag from an icebreaker** to draw its lane, or from the ring at a lane's end to draw on. The clock waits while you draw, and a ship is ringed if she needs the lane's cuts, or needs the breaker to move off. If other vessels oblige a breaker to keep some of its lane, a drag from its hull goes on from there by the quickest way to the pointer, whatever that has crossed.
- **Click** on a port or on the ice to send the chosen breaker there, even if a ring lies over it. A click on a breaker chooses it, and one on a freighter hails her. Where vessels lie close, pointing, a click or a tap goes to the nearest, and a drag still draws the breaker's lane.
- **Captains decide for themselves.** Each flies the first letter of her port, and may stop in another that's on the way. One who has a passage looks for a better only when a lane is given, so she may keep a late one until the next order. Point at a ship to hear her plan, or step through them with `N` and `B`, until Escape. A time that's 23 hours off or more names its day, and a day runs from 09:00 to 09:00.
- **After a freighter is tapped,** the next tap on the chart ends her hail and sends nobody, though one on another freighter hails that one. Giving a lane also ends a tapped hail, a freighter's or a port's, and a new winter ends any hail.
- **A breaker that stops in the ice holds its cell** until it leaves, and reads "Blocking its channel" once it has no lane. Captains wait in shelter or go another way, and other breakers' lanes go around, a cell clear of it where there's room. One that's lying in open sea or a port's pool keeps nobody out, whether or not it has more lane to come.
- **A lane that ends in the ice** gets there after every vessel that's due has gone by. It can't end where another breaker will be lying, so a click there does nothing.
- **Recall** a breaker to leave it the shortest lane that keeps every needed cut and stops in nobody's way.
- **Or just watch.** A breaker's wheel hands it to a pilot. At 17:00 on a winter's first day, the pilots take all three if you've given no order and touched no wheel since the page was loaded, and go on from winter to winter. So once you've played they stay out of later winters, but on a fresh page they take over even one that you started from the help.
- Drag the ice to pan, scroll or pinch to zoom, even over the ports' names, and press `?` for the keys. A pinch gives no order and moves no mark, wherever its fingers land. When the view is zoomed in, a ship that a key hails, or a port that Tab reaches, comes into view. A keyboard can't draw freehand, which is why `stet check` warns of the canvas's click.
- An upright window starts close in on the ice edge. When it's wide again, it goes back to the whole gulf, or to wherever you last moved the view. A small window has all that a large one has but the title and the cargo's meter.

A winter takes up to ten minutes, and each has its own ridges, weather, order of cargo and stores.

### The towns

- **Stores burn with the clock.** In winter 1, Alnes starts with 24 hours, Birka with 28, and so on by fours to Lysvik with 68. Each later winter deals those amounts in its own order, two hours lower than the one before, until they settle in winter 7. The Outer Quay needs none.
- **Each crate that's landed adds 12 hours.** A town with none left is dark, with no windows lit or smoke, until crates land. Dark time is counted to the minute, and isn't taken from later crates. The news says when a town goes dark, even to someone who's only watching, and it follows the words of any captain or port that's hailed.
- **A port's name shows its hours,** rounded up, or "Dark", or "Stocked" if they'll last the winter. A town is *in danger*, and has a warning sign, when it has 12 hours or less, isn't stocked, and no planned passage lands its crates in time. The minute that its stores run out is in time.
- **Point at a name,** reach it by Tab or tap its hours, to hear when its stores run out, how many crates are still to come, and its next planned landing. One that's due after the winter's end isn't shown. After a tap, the next tap on the chart only ends that, and sends nobody.
- **A lane that's being drawn** gives the breaker's arrival, the ships that would reach their ports or go part way, and the towns that it would relight or take out of danger. It also says if it would reach a town that's in danger too late.
- **A lane foretells only each ship's next passage,** so one that "no ship can use yet" may still serve a later one. If it reaches the port of a freighter who'll first moor at another on the way, before the winter ends, it says instead where she'll decide. It reaches a port by coming into its pool, and the Outer Quay by coming out to open sea.
- **Nothing is promised for after the winter's end.** A lane names only the ships that would moor by the last minute, and says so if all are too late. Where a lane, a captain or a breaker would give a later time, it says that the winter ends first. Such a lane can still be given. None of them foresees that the winter ends early once every crate is delivered.
- **Put one port first,** or clear its mark, by the button that then shows at its name, or by `M`. Empty freighters at the Outer Quay load its crates before any others. The mark ends when the Outer Quay has no more for that port, even if that's at once, and such a port can't be marked. Marking counts as an order, but relieves no pilot, and drops a lane that's being drawn.
- **One freighter changes her cargo** if you put a port first while none of its crates are aboard any ship. She puts all of hers back on the Outer Quay, where they regain their place in the order of loading, and loads as many of that port's as she can. It takes no time, and her captain looks for a passage at once. Otherwise, crates that are aboard stay there, and clearing the mark changes nothing back.
- **She's the strongest hull** that's loaded and hasn't left the Outer Quay, and among equals the first that `N` reaches. A ship is left alone if her town is dark or in danger, or if her landing is already planned, since a planned landing is never lost. One that was only to go part way gives up that passage. If none can change, the port is just marked, and nobody changes later.
- **The advice tells of the change** for two hours, or until the mark is next moved or cleared, both in the news and when that port is hailed.
- **Pilots favor towns that are dark or in danger,** and never touch the mark or change a cargo.

### The reckoning

- It lists each town's dark time, the total, the crates delivered and that winter's best. Less dark time is better, then more crates, then an earlier finish.
- It offers this winter again, or the next. A winter always starts the same way: one that you start has no pilot at any wheel, and winter 1 has Tarmo on its way to Birka.
- The browser keeps each winter's best, unless a pilot gave a lane in it. The page opens at the first winter that has no best, and the help lists those that have one, to start again. If storage is refused or unreadable, the game plays from winter 1, and the next best that's saved starts a new list. One unreadable best hides them all.

## The rules

The sea is a honeycomb of cells, and a *stretch* leads from one cell to the next. A *shelter* is a port or an anchorage. A cell is *in the ice* if it has any when it's left alone, so a channel counts however fresh it is.

### Proved

These rules are proved of each order and each minute of the game. The claims are in site/src/rules, on `Game`, `Draft` and `next_landing` in site/src/play, and on `due` in site/src/words.stet. The proofs don't reach the page's views, so it's only tested that it shows the game truly, and that letting go of a lane gives the order that was drawn and changes nothing else.

**Ice and ships**

- **No ship is caught by the ice.** For as long as she's on a stretch, both of its ends are thin enough for her hull, whatever lanes are added or recalled.
- **Ice is cut just where and when a breaker comes.** Every cut that's planned is on some breaker's lane, and one that has been made is never changed.
- **Channels close.** Until it's cut again, a cell gets thicker every minute, up to the thickness of its untouched ice.
- **No vessel jumps.** It finishes every stretch that it has begun, and moors where its passage ends.
- **A freighter goes from shelter to shelter,** a cell at a time and without stopping. Her passage can't change once she has left.
- **Nobody sails over a stopped breaker.** While one lies in the ice, briefly or for good, no other vessel is on a stretch to or from its cell.
- **Nobody overtakes in a channel.** A stretch takes one vessel at a time in each direction, so vessels that go the same way keep their order, breakers included. One can still pass another that has stopped in open sea or a port's pool, or get ahead by another route.

**Lanes**

- **A lane is ordered just as it's drawn,** cell for cell, so one that would be refused can't be drawn. An order only adds to the end of a lane, and a recall only takes from there.
- **No lane takes away a passage.** Adding to a lane or recalling it changes no other vessel's plan, though a captain may then choose another.
- **A recall takes back all that it safely can.** Any shorter lane would drop a stretch that the breaker has begun, lose a cut that some passage needs, or stop in the ice where another vessel is still due.
- **A safe timetable is never refused.** That's one for a lane or a passage that keeps the rules above and doesn't begin in the past, where each cell is thin already, or one cut keeps it thin for the whole stretch. Finding such a timetable is only tested, so it isn't proved that a lane you draw is accepted, or that a ship sails when she could.

**Cargo**

- **Every crate is on a quay, aboard or delivered.** None is made or lost, changes where it's going, or is delivered to the wrong harbor.
- **A crate moves only between a freighter and the harbor where she lies.** She never has more than her hull holds, or crates for two harbors. Only putting a port first takes a crate back to a quay.
- **Putting a port first changes one freighter's cargo at most,** takes no time and delivers nothing. Clearing the mark moves no crate.
- **The right ship changes.** If none of that port's crates are aboard any ship, the strongest that's free to change does so, or the first among equals. Otherwise none does. She's free if she lies loaded at the Outer Quay with no landing planned. Afterward she has only that port's crates, and is full unless the Outer Quay has no more.
- **No crate for a town that's dark or in danger is put back,** so a ship that carries one isn't free to change.
- **Only marking moves the mark.** It also ends when the Outer Quay has no more for that port, and is never on such a port. That empty ships load its crates first is only tested.

**Towns and bests**

- **A town's stores are what it began with, plus 12 hours for each crate that was delivered there, less the time that it's been lit.** They never go below nothing. Each minute counts once, as dark if they were empty when it began, and otherwise as lit.
- **A planned landing is never put off or lost.** After any lane, recall or mark, the same ship is due with the same crates, and no later. It stays planned until its minute comes. That she then lands them is only tested.
- **A port's next landing is the earliest that's planned there.**
- **No time that's given as still to come is after the winter's end,** whether a lane, a captain, a breaker or a port gives it. That it's the right time, and that a lane names only ships that would moor by then, are only tested.
- **A best is only ever replaced by a better one,** and a better score that's recorded always replaces it. Working out a winter's score, leaving out piloted winters and keeping the list in the browser are only tested.

Several of these rules go by which landings are planned, and which towns are dark or in danger. Working those out is only tested.

### Only tested

The proofs take some things as given. These are tested: which cells are neighbors, which harbor a cell is in, that shelters are open water, and how much ice the forecast makes.

The proofs would also hold if no vessel ever sailed. So these are tested too, along with the page:

- **A captain seldom waits while a passage is open to her,** either to her goal or to a port that's ten cells nearer to it for a detour of up to three. She looks when the winter starts, when she moors or changes her cargo, after each order or recall, and when another ship gives up a passage.
- **She needn't find every passage.** She tries up to eight routes to each shelter, and then the first with one more cell. She won't sail a loop to kill time, may miss a long way around, and needn't take the best. She misses none in the games that the tests play, by a second opinion that tries three steady speeds and a departure every seven minutes. That leaves out loops, and passages that are over twice as long as the direct way. In other random games, it finds a miss in about one of 500.
- After a lane or a recall, a ship keeps her passage unless she takes one that ends nearer her goal, or as near and sooner. A marking takes away no passage but that of the ship that changes her cargo.
- Crates that are put back regain their place in the order of loading, and the advice tells of the change, by mouse, touch or keyboard.
- A breaker that's lying in a pool or in open sea delays nobody, whichever way it's to go on.
- A ship unloads and loads when she moors, and stays forty minutes if she has landed crates.
- No vessel goes faster than its hull can.
- A lane can be drawn to anywhere on the sea but ice where another breaker will lie, and letting go of it gives the order. A lane that's dropped gives none, and nor does a double click that closes a dialog.
- A drag from a breaker that has to keep some of its lane gives just what a recall and a click would.
- A ringed ship comes behind the breaker or through the cell that it has left, and a lane that rings nobody can be recalled at once.
- A breaker that stops in a port's pool is drawn at a berth, clear of the ships that are then due to come in.
- A breaker that's waiting at the ice edge pulls over, so that no vessel is drawn across it.
- The pilots deliver everything within the winter, whether or not a port is first or cargoes are changed, and favor a town that's dark or in danger.
- What each winter's towns start with, which are in danger or stocked, and which a lane would relieve.
- Which ships a lane says will decide on the way, and that it says when the winter ends first.
- The reckoning, and a best that outlasts a reload or that another tab has saved.
- Clicks, taps, pinches, keys and the view do as "Playing" says.
- **Old channels remain as pale seams.** One from the first morning is as plain on the last as on the second.
- The picture and the text match the game. Page tests look for the sea, the ice, channels, lanes, ships, crates, houses, trees and lamplight.

Some tests play whole winters, and others give random orders. Meanwhile a lookout keeps separate ice by what the breakers really do, follows every vessel, crate and town's lamps each minute, waits for each landing that was shown as planned, works out which crates each marking should move, and gets the second opinion on each waiting ship whenever any plan changes.

### Checked as it runs, or not at all

The game panics if a winter starts with cut ice, if a breaker starts in the ice or a freighter outside a shelter, or if she moors outside a harbor. It isn't proved never to panic, or that its searches end.

A pen is meant to tap as a finger does, but the tests have none. No test looks in the picture for smoke, snow, searchlights or the northern lights, or at the zoom buttons' colors. Ships are drawn on a smoothed track, and may overlap for a moment in a pool or a channel, or as one passes through the cell beside a stopped breaker.

## The code

- **site/src/rules** has the ice, the traffic, the cargo, the stores and the bests. Start with traffic.stet. Other modules can only propose a passage, and it decides.
- **site/src/play** has the chart, the captains' search, the timetables, the pilots, each town's outlook and the game.
- **site/src/scene** draws it. There are no images, since every shape comes from a shader.
- **site/src** has the page, beginning with app.stet.

The page uses Stet's look, icons, dialogs, tooltips, shortcuts and gestures, extra/data_table, and extra/zoomable's rules and buttons. It leaves out the `Zoomable` view, which would take the drags that draw lanes, and enlarge the canvas without drawing it again. It also leaves out toasts, since a delivery comes every few seconds, and one line of news is quieter. A port answers in that line too, and not in a tooltip or a hover card, which would cover the chart and isn't made for a finger.
