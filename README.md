# Follow the Icebreaker

A quiet winter game, drawn in the browser by WebGPU. Fourteen freighters wait at the ice edge with supplies for a dozen ports, which have timber to send back. You have three icebreakers, and eight days to move 288 crates. A channel is black water at first, thickens by the minute, and ends as a pale seam. Light hulls can take 12 cm of ice, medium ones 25 and strong ones 50, so a cold spell makes for short convoys. A town's windows light up as its crates come in.

    stet run     # builds it, and serves it at http://127.0.0.1:8080
    stet prove   # proves the rules
    stet test    # runs the tests, which need Chromium for the page

## Playing

- **Drag from an icebreaker** to draw its lane, or from the ring at a lane's end to draw on. The clock waits while you draw, and the ships that will follow are ringed. A click on a port or on the ice sends the chosen breaker there.
- **Captains decide for themselves.** Each flies the first letter of her port, and may stop in another that's on the way. Point at a ship to hear her plan.
- **Recall** a breaker to take back the part of its lane that no ship is counting on.
- **Or just watch.** A breaker's wheel hands it to a pilot. If you give no order in the first eight hours, the pilots take all three, and go on from winter to winter.
- Drag the ice to pan, scroll or pinch to zoom, and press `?` for the keys.

A winter takes up to ten minutes, and each has its own ridges, weather and order of cargo. Nothing is saved when the page is closed.

## The rules

The sea is a honeycomb of cells, and a *stretch* leads from one cell to the next. A *shelter* is a port or an anchorage. These rules are **proved**, in site/src/rules:

- **No ship is caught by the ice.** At every minute that a ship is due on a stretch, both of its ends are thin enough for her hull. That stays true when lanes are added or recalled, and each cut that's still to come is on some breaker's lane.
- **A freighter's passage goes from shelter to shelter,** a cell at a time and without stopping. She can't be given another once she has left.
- **Nobody overtakes.** No two vessels, including breakers, are due on one stretch in the same direction at once, so the first one in is the first one out. Vessels can meet, and can pass a breaker that has stopped.
- **Every crate is on a quay, aboard or delivered.** Loading and unloading never make or lose one, or change where it's going. No crate is delivered to the wrong harbor, and loading stops at the capacity that it's given.
- **Channels close.** Until it's cut again, a cell gets thicker every minute, up to the thickness of its untouched ice.

The proofs would also hold if no ship ever sailed. So these are **only tested**:

- that captains find the passages that are open, and that a safe passage is accepted. Their search tries one route to each shelter, so it can miss one;
- that the game loads and unloads a ship in the harbor where she lies, with her own capacity;
- that the pilots deliver everything within the winter;
- that the picture and the text match the game. Page tests look for the sea, the ice, channels, seams, lanes, ships, crates, houses, trees and lamplight.

Some tests play whole winters, and others give random orders, while a lookout keeps separate ice by what the breakers really do. No test looks in the picture for smoke, snow, searchlights or the northern lights. Ships are drawn on a smoothed track, and may overlap for a moment in a harbor or in open water.

## The code

- **site/src/rules** has the ice, the traffic and the cargo. Start with traffic.stet. Other modules can only propose a passage, and it decides.
- **site/src/play** has the chart, the captains' search, the timetables, the pilots and the game.
- **site/src/scene** draws it. There are no images, since every shape comes from a shader.
- **site/src** has the page, beginning with app.stet.

The page uses Stet's look, icons, dialogs, tooltips, shortcuts and gestures, and extra/zoomable's rules and buttons. It leaves out the `Zoomable` view, which would take the drags that draw lanes, and enlarge the canvas without drawing it again. It also leaves out toasts, since a delivery comes every few seconds, and one line of news is quieter.
