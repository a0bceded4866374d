# Reviews

## 2027-01-09, at 61a5a88

I found four bugs, all small, and nothing that breaks SPEC.md's three rules. Each input below opens the page afresh at 1280x800, paused at its opening scene, unless it says otherwise. Times are at ten frames a second.

**What I tried.**

- The built page in headless Chromium, with the browser's own mouse and touch events: drags over the toolbar and the postcard and out of the window, a right click, a second finger, an interrupted touch, and a resize or a dialog in mid-drag.
- Keys inside each dialog, 150 random steps, and a full logbook of 1,503 marks.
- Eight runs of 600 random deeds in the world, with up to 39 deliveries to any clubs between two frames, among pins and route changes. Nothing panicked, no club played an illegal move, the logbook's fates made sense, and every card was opened in the end.
- The gaps that README.md names, and the cases that the claims leave out. I didn't try a real GPU, a real finger or the chimes.

### Bugs, worst first

**1. H and D say that a card isn't in a bag when it is, and can't act on that bag.**

- Input: this is the last thing that "How it works" suggests trying. Press N until the postcard says "Amber 6, to Delft", and press H. Draw a route from Beryl to Delft, play for ten seconds so that the spare lands, and pause. Press N until the postcard says "Amber 6, to Delft" again, and press H or D.
- Right answer: the pinned airship is framed. H lets it go, and D delivers it, so that Delft throws the copy away. README.md says that "there are keys to read any card or bag, pin it, deliver it", and the ticket has D refuse only "if that card isn't in a bag".
- What it did: nothing is framed, and both keys say "That card isn’t in a bag. Press N until a bag is framed." The airship with Amber 6 is in plain sight, and stays pinned. The only key that frees it is B, which takes out every other pin too.

**2. A route that's opened again sends no spare of a card that's pinned on it.**

- Input: press B, which pins Delft 7 between Coral and Beryl, and play for 70 seconds. Drag from Beryl to Coral to close their route, and again to open it. Play for 30 seconds.
- Right answer: Coral sends a spare of Delft 7, and Beryl's cards open. README.md says, "When a route opens, each of its clubs sends a spare copy of any card that it has opened and the other is waiting for", and makes no exception.
- What it did: no spare is sent. Coral's counts stay at 14 12 15 14 14 13 and Beryl's at 9 12 8 6 8 7. The postcard still says "Held, waiting for Delft 7", and nobody writes.

**3. A finished game can be wiped almost at once.**

- Input: play for 109.5 seconds without touching anything, and watch Frost's right-hand board, which is its own game, for the next half second.
- Right answer: README.md says, "A club leaves a finished game up for four seconds."
- What it did: Frost reads the game's last move in a cascade, and 0.4 seconds later reads the next game's first, which clears the board. In 1,000 seconds of the world left alone, at 20 steps a second, 48 of the 192 finished boards were cleared early, some after 0.2 seconds. Six of those were the club's own game.

**4. A passing message covers the postcard, and in a small window a club's counts.**

- Input: press D, as in the ticket's case 4, at 667x375, 320x568 or 1280x800.
- Right answer: README.md says that in such windows "the words and buttons cover neither each other nor a club's mailbox, boards, name or counts".
- What it did: "That card isn’t in a bag. Press N until a bag is framed." stays for about five seconds. At 667x375 it hides Erica's counts and nearly all of the postcard, and at 320x568 nearly all of the postcard. At 1280x800 it hides the reader's counts and the fate, and a second press hides the heading too, which says where D would deliver.

### For the owner to decide

README.md gives each of these as a choice, but each could catch a learner out.

- **A bag that's over an island can be delivered without leaving it,** since "picked up on a club" goes by the pointer. In the ticket's case 6, press on the tip of the pigeon's tail, at (760, 587), and drag it to Erica's mailbox. It's delivered, and the logbook gains "held Frost 7". One pixel to the right, it springs back as the ticket says. Holding it from (755, 595), just behind the tail, and slipping nine pixels to the right delivers it too.
- **With a spare in hand, D delivers the other bag.** Pin Amber 6, draw a route from Beryl to Delft, and play for a second. Pick up the spare of Amber 6, and press D. The pinned airship is delivered and its pin goes, while the spare stays in hand. No key can choose a spare while the older bag is out.
- **A drop on the wrong club takes out the pin, but doesn't end the journey.** Pin Amber 6, and drop it on Coral. Its pin goes, and the card is still on its way to Delft, so a pile that a teacher was saving will open by itself.

## 2027-01-09, at e6bfd87

A second review of the same code, which looks where the first didn't. I found three more small bugs, all of one thing hiding another, and nothing that breaks SPEC.md's three rules. They're numbered on from those above, and their inputs start in the same way.

**What I tried,** all on the built page in headless Chromium, apart from counting the rings.

- The list of routes: refusing to close a club's last route, and each open route's slider at 24 seconds in four windows.
- A cascade at each club in twelve windows, and a full mailbox at clubs other than Beryl.
- Two hours of the world's time. Memory stayed near 5 MB, frames didn't slow, and the logbook opened in a third of a second.
- A chain of 24-second routes with every club writing each second, and then all fifteen routes opened at once. The clubs caught up within 50 seconds, with a cascade of 139. At the peak a frame took some 44 ms of CPU, where it usually takes 2.
- The GPU lost in mid-drag and in the logbook, leaving the page and coming back, windows from 1x1 to 5120x300, Caps Lock, larger browser fonts and forced colors.
- The chimes, rendered to samples. A cascade of 30 peaks at a quarter of full scale, so it doesn't clip. I didn't hear them, or try a real GPU or a real finger.

### Bugs, worst first

**5. On a phone that's on its side, the buttons cover Coral's held cards and the frame.**

- Input: at 667x375 with a touch screen, press N until the postcard says "Erica 8, to Coral", and press H. Play for 70 seconds, and pause. Press Shift+N until it says "Delft 12, to Coral". Tap that card at (398, 47), and then the one at (438, 53).
- Right answer: README.md says, "A club's boards and the frame stay plainly visible, however many cards are held." A tap on a card shows it on the postcard.
- What it did: the top of Coral's orbit is under the buttons' dark panel, where the whole frame is a faint gray shadow. The first tap changes the speed to 2×. The second presses "Let the bags go", so the pin comes out, and on playing, the 30 cards that were being saved all open.

**6. On a phone, a cascade's count runs into the title, the buttons or the suggestion.**

- Input: at 667x375 with a touch screen, press B and play for 70 seconds. Press N until the postcard says "Delft 7, to Beryl", press D, and watch for two seconds.
- Right answer: "28 opened" can be read. README.md says that in such a window "the whole title can be read, and the words and buttons cover neither each other nor" a club.
- What it did: "28 opened" and the title's "First" are written on top of each other, and the number can't be made out. Any cascade of three or more shows such a count, so it also happens when the page is left alone. Coral's is wholly under the buttons at 667x375, 760x360 and 844x390, and Amber's runs into the suggestion at 320x568, 375x667 and 390x760.

**7. A slow route's bags, buoy and delay go behind the postcard and the words, even in a large window.**

- Input: press R, move the slider of Delft – Erica to 24 s, and close the list. Play for 20 seconds, pause, and press B. Press N until the postcard says "Erica 10, to Delft".
- Right answer: the pinned bag, its frame and the route's delay can be seen. README.md says that the frame stays plainly visible, and that the words don't cover each other. The page chose this curve, and the learner only chose the delay.
- What it did: the postcard hides the bag's sack and number, nearly all of the frame, and "24 s". Play on for 70 seconds, and all of Delft's threads run in behind the postcard. With Amber – Frost at 24 s, the buoy and the delay lie in the suggestions, and Amber – Beryl's delay lies in the subtitle. At 667x375, Coral – Delft's buoy and delay are under the buttons.

### For the owner to decide

- **A held move has no ring if it belongs to the next game.** "How it works" says of a held card that "its move hangs on the board as a ring", and README.md gives no exception. Play for 41.9 seconds: Coral holds Beryl 14, "Our disc goes in column 3.", but its board still has the last game, and no ring. In 1,000 seconds of the world left alone, 72 of the 744 held moves were without a ring for some or all of their wait.
- **With forced colors, as in Windows' high contrast, the logbook can't be read.** Every mark is white, so nothing shows whose card it is. The bars and the tiles for before and after are gone, and so are the postcard's rings on counts that are short.
