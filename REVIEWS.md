# Reviews

## 2027-01-08, at ab8c249

I found three bugs, all in the page. I saw no proved rule broken, no panic and no lost best.

### Bugs

Each starts from a fresh page with nothing saved, paused at 09:00 in winter 1. All were seen in the built page, in Chromium.

**1. On a phone, one tap on a freighter silences the news.**

- *Input.* In a touch window of 390 by 800, tap Tern, the northernmost ship at anchor. Send Sisu to Calf Isle, by dragging it or by tapping that name. Play on to 09:10 on day 2.
- *Right answer.* The advice says "Alnes went dark at 09:00." README.md says that the news tells when a town goes dark, even to someone who's only watching, and a phone has no Escape.
- *What it did.* It said "Tern, light hull, 3 crates for Holm. Waiting for a passage that stays within 12 cm." Played on, all twelve towns went dark and the advice spoke only of Tern. She was still hailed in winter 2. A tap on the ice does end her hail, but it also sends the chosen breaker there.

**2. On the last day, a lane promises arrivals that the winter's end rules out.**

- *Input.* Press `A` twice, so that the pilots don't step in. Play on to 08:00 on day 8, an hour before the end. Drag from Sisu to Holm in one move, and hold. Then let go, and press `N`.
- *Right answer.* Neither the lane nor the captain says that she'll reach her port, or else they say that it's too late. The winter ends first, and README.md has a lane give "the ships that would reach their ports".
- *What it did.* The lane said "Sisu would arrive at 14:18. Tern, Dunlin, Plover and Pipit would reach their ports." Tern said "Will reach Holm at 15:42", while Holm said "no landing is planned". Neither time names day 9, so each reads as a time in this winter. The reckoning came at 09:00, with none of those crates landed.

**3. With a pen, the tap that should only end a port's hail sends a breaker.**

- *Input.* Tap Dalvik's hours with a pen, and then the ice in the middle of the gulf.
- *Right answer.* The hail ends, and Sisu still reads "Waiting", as it does after the same two taps by a finger. README.md says "After a tap, the next tap on the chart only ends that, and sends nobody."
- *What it did.* Sisu was sent, and read "Lane's end at 12:54".

### For the owner to decide

README.md allows each of these, but a player could be hurt by it.

- **A ship whose landing is planned never changes her cargo,** however long she's to lie at the Outer Quay. Send Sisu to Lysvik, the Outer Quay and Alnes, and put Dalvik first. By the ticket, Walrus changes: she's the strongest there, doesn't sail until 22:09, and Alnes isn't in danger. Skua changes instead, loads 4 and not 6, and gives up her passage to Fugley. This keeps the earlier rule that a planned landing is never lost. Which should give way?
- **The pilots step in at 17:00 only if no order has been given since the page was loaded.** After a winter that was played, they stay out of the next, though README.md reads as if each winter were judged afresh. Yet on a fresh page they take over a winter that the player has just started from the help, 24 seconds in, and then it can't be a best.
- **One unreadable best hides them all.** With a good best for winter 1 and a damaged one for winter 2, the page opened at winter 1 and said nothing. A worse score then became winter 1's best. The old text stays in the browser, but the game offers no way back to it.
- **A captain can wait while a passage is open.** With pilots from the first minute, Plover misses one at minute 3,840 of winter 230, Bowhead at 2,460 of winter 232, and Dunlin at 3,160 of winter 306. The rules accept all three passages. There was no miss in winters 1 to 40.

### What I tried

- **The rules.** The lookout watched 100 whole winters of random drags, recalls and marks, some with pilots, and with over 590 changes of cargo. Of 7,500 lanes, many aimed into other vessels' channels, none of more than four cells was wrongly refused. After 4,000 queued orders, no ship kept a landing eight hours later than one that was open to her.
- **The pilots** delivered everything in winters 1 to 150 when they took over at 17:00, and in 120 winters that they took over after up to three days of random play.
- **Marking.** Every port can be put first by mouse in five sizes of window, and marked and cleared by touch in six, with no breaker sent. In winter 7, Walrus changes for Isvik and is then due there in time.
- **Bests.** A better score, a worse one, full storage, a damaged list, a double click on "Play this winter again", and keys while a dialog is open.
- **Size.** With 72 orders queued for days ahead, the slowest click took about 2 seconds and the slowest frame 0.8. One freehand lane three times around the gulf took up to a second a move. Those times are from a busy machine with drawing turned off, and I had no real GPU or phone.
