# Reviews

## 2027-01-08, at ab8c249

I found three bugs, all in the page. I saw no proved rule broken, no panic and no lost best.

### Bugs

Each starts from a fresh page with nothing saved, paused at 09:00 in winter 1. All were seen in the built page, in Chromium.

**1. On a phone, one tap on a freighter silences the news.**

- *Input.* In a touch window of 390 by 800, tap Tern, the northernmost ship at anchor. Send Sisu to Calf Isle, by dragging it or by tapping that name. Play on to 09:10 on day 2.
- *Right answer.* The advice says "Alnes went dark at 09:00." README.md says that the news tells when a town goes dark, even to someone who's only watching, and a phone has no Escape.
- *What it did.* It said "Tern, light hull, 3 crates for Holm. Waiting for a passage that stays within 12 cm." Played on, all twelve towns went dark and the advice spoke only of Tern. She was still hailed in winter 2. A tap on the ice does end her hail, but it also sends the chosen breaker there.

**2. On the last day, a lane promises arrivals that the winter's end rules out.**

- *Input.* Press `A` twice, so that the pilots don't step in. Play on to 08:00 on day 8, an hour before the end. Drag from Sisu to Holm in one move, and hold. Then let go, and press `N`.
- *Right answer.* Neither the lane nor the captain says that she'll reach her port, or else they say that it's too late. The winter ends first, and README.md has a lane give "the ships that would reach their ports".
- *What it did.* The lane said "Sisu would arrive at 14:18. Tern, Dunlin, Plover and Pipit would reach their ports." Tern said "Will reach Holm at 15:42", while Holm said "no landing is planned". Neither time names day 9, so each reads as a time in this winter. The reckoning came at 09:00, with none of those crates landed.

**3. With a pen, the tap that should only end a port's hail sends a breaker.**

- *Input.* Tap Dalvik's hours with a pen, and then the ice in the middle of the gulf.
- *Right answer.* The hail ends, and Sisu still reads "Waiting", as it does after the same two taps by a finger. README.md says "After a tap, the next tap on the chart only ends that, and sends nobody."
- *What it did.* Sisu was sent, and read "Lane's end at 12:54".

### For the owner to decide

README.md allows each of these, but a player could be hurt by it.

- **A ship whose landing is planned never changes her cargo,** however long she's to lie at the Outer Quay. Send Sisu to Lysvik, the Outer Quay and Alnes, and put Dalvik first. By the ticket, Walrus changes: she's the strongest there, doesn't sail until 22:09, and Alnes isn't in danger. Skua changes instead, loads 4 and not 6, and gives up her passage to Fugley. This keeps the earlier rule that a planned landing is never lost. Which should give way?
- **The pilots step in at 17:00 only if no order has been given since the page was loaded.** After a winter that was played, they stay out of the next, though README.md reads as if each winter were judged afresh. Yet on a fresh page they take over a winter that the player has just started from the help, 24 seconds in, and then it can't be a best.
- **One unreadable best hides them all.** With a good best for winter 1 and a damaged one for winter 2, the page opened at winter 1 and said nothing. A worse score then became winter 1's best. The old text stays in the browser, but the game offers no way back to it.
- **A captain can wait while a passage is open.** With pilots from the first minute, Plover misses one at minute 3,840 of winter 230, Bowhead at 2,460 of winter 232, and Dunlin at 3,160 of winter 306. The rules accept all three passages. There was no miss in winters 1 to 40.

### What I tried

- **The rules.** The lookout watched 100 whole winters of random drags, recalls and marks, some with pilots, and with over 590 changes of cargo. Of 7,500 lanes, many aimed into other vessels' channels, none of more than four cells was wrongly refused. After 4,000 queued orders, no ship kept a landing eight hours later than one that was open to her.
- **The pilots** delivered everything in winters 1 to 150 when they took over at 17:00, and in 120 winters that they took over after up to three days of random play.
- **Marking.** Every port can be put first by mouse in five sizes of window, and marked and cleared by touch in six, with no breaker sent. In winter 7, Walrus changes for Isvik and is then due there in time.
- **Bests.** A better score, a worse one, full storage, a damaged list, a double click on "Play this winter again", and keys while a dialog is open.
- **Size.** With 72 orders queued for days ahead, the slowest click took about 2 seconds and the slowest frame 0.8. One freehand lane three times around the gulf took up to a second a move. Those times are from a busy machine with drawing turned off, and I had no real GPU or phone.

## 2027-01-08, a second review, at 4ec69f7

I looked where the first review didn't, and found four more bugs. The first can darken a town. I saw no proved rule broken, no panic and no lost best. The code hasn't changed, so the three bugs above are still open.

### Bugs

Each starts from a fresh page with nothing saved, paused at 09:00 in winter 1. All were seen in the built page, in Chromium. Points are pixels in a window of 1360 by 890, unless another is given.

**1. A breaker that's waiting in a port for the rest of its lane shuts that port.**

- *Input.* Send Sisu to Dalvik. Send Tarmo to Lysvik, the Outer Quay, Lysvik and the Outer Quay. Choose Sisu, and click the ice at (400, 480), on Tarmo's last way home. Sisu is now to lie in Dalvik's pool from 15:15 until 12:57 on day 2. Put Dalvik first, and play on to 21:10 on day 2.
- *Right answer.* Walrus lands 6 crates at about 17:12 on day 1, and Dalvik stays lit, as happens without the click on the ice. `Traffic.sail` accepts that same passage after the click. README.md says "Open sea and the ports' pools aren't held."
- *What it did.* Walrus's landing was planned for 21:53 on day 2, over 28 hours later, and Dalvik went dark at 21:00. Nothing said that Sisu was in her way.
- *Breakers are kept out too.* Send Sisu to Lysvik and the Outer Quay, and Tarmo to the ice at (380, 430), so that it waits in Birka until 19:19. Send Ymer to Birka. It read "Birka at 19:55". Without Tarmo's order it's 12:59, though Tarmo lies in Birka then as well.

**2. A pinch with one finger on a port's name doesn't zoom, and can give an order.**

- *Input.* In a touch window of 390 by 800, put one finger on Calf Isle's name and another on Sisu, in either order. Draw them 60 pixels closer, and lift them.
- *Right answer.* The view zooms out and nobody is sent, as when the first finger is 40 pixels higher, on the chart. README.md says "scroll or pinch to zoom".
- *What it did.* The view didn't zoom. Sisu was sent, and read "Lane's end at 09:25". With the second finger on bare ice, nobody was sent, but it still didn't zoom. Nor does a mouse's wheel over a name.

**3. A click on a freighter that's berthed beside a breaker chooses the breaker.**

- *Input.* Play on to 12:10, and pause. Point at the middle of Narwhal, the blue ship next to Tarmo in Birka, at (479, 728), and click. Then click Holm's pool.
- *Right answer.* Narwhal is hailed, Sisu stays chosen, and Sisu goes to Holm. README.md says "A click on a breaker chooses it, and one on a freighter hails her."
- *What it did.* Neither pointing nor clicking hailed her. Tarmo was chosen, and the next click sent Tarmo to Holm. It's a common berth: in piloted winters 1 to 3, a freighter lay that close for 27% to 44% of the time that she shared a port with a breaker.

**4. A breaker that's recalled while it waits reads as due at a time that has passed.**

- *Input.* Give Sisu and Tarmo the orders under "Breakers are kept out too", and Ymer its own. Play on to 14:00, pause, and recall Tarmo.
- *Right answer.* Tarmo reads "Waiting", since it lies in Birka with no lane left.
- *What it did.* It read "Birka at 11:06", which looks like tomorrow morning. That lasts only until the clock next moves.

### For the owner to decide

- **A double click on "Put Dalvik first" changes a cargo and hides that it did.** The first click has Walrus give up Alnes's crates. The second lands on "Clear the mark", which ends the advice about the change, so only her flag shows it. Holding `M` until it repeats also marks and clears. Should the advice outlast the mark?
- **A captain can keep a late landing while an earlier one is open, until any order wakes her.** In a random game of winter 17, Dalvik was dark and Walrus was due there at 19:00. A lane to Holm that she had no use for brought that forward to 10:25, and read "No ship can use this lane yet. Dalvik would be relit." Such a pair of sentences came up in 6 of 40 random winters. README.md says that she needn't take the best passage.
- **On an upright phone that shows the whole gulf, a tap on some ports sends nobody.** At 390 by 800, a tap in the middle of Isvik's or Lysvik's pool counts as one on its hours, and hails it. At 360 by 640, the hours of Dalvik, Fugley and Grimsa cover their pools as well. Is the larger target worth that?

### What I tried

- **Lanes.** Lanes that wait partway, and recalls of them. What a lane's advice says against what it changes, in 40 random winters and 1,200 short openings of winter 1.
- **The pointer.** What lies over each pool, name and waiting breaker in ten sizes of window, vessels that lie side by side, pinches, the wheel, and a finger that's down as the winter ends.
- **Dialogs and bests.** Scrolling the help by keys, 150 bests on a small phone, and a better and then a worse winter with storage refused outright.
- **Watching.** Three piloted winters in a row, which rolled on, saved no best and kept the script's heap under 6 MB.

Touch was emulated, and the GPU was drawn in software, mostly with drawing turned off.
