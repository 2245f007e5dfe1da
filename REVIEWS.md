# Reviews

## 2027-01-08, of 06ec7bb
I ran the built server, and used it by its calls and in Chromium. I found three bugs, all in the page, and none in the scores or in who may see or change a puzzle.

### Bugs, worst first
**1. What's drawn on a new puzzle while Save is waiting is lost, with no warning.**
- Input: open "New puzzle", make it 3 × 3, fill row 1, column 1, and give it a title. Go offline, or stop the server, and press Save. While it says "Waiting for the server. Please keep this page open.", draw on until the picture is `#.. ##. ###`. The canvas takes each square, and grades it at 11 points. Then go online, or start the server. A line with 2 seconds' delay does it too.
- Right answer: the five later squares are kept, or aren't taken in the first place. NOTES.md says "A drawing that isn't saved stays on its device, and 'My puzzles' links to it". The screen for editing a puzzle does keep squares that are drawn while it waits.
- What it did: it saved `#.. ... ...`, and went to that puzzle's screen with no message. "My puzzles" had no link to an unsaved drawing, and "New puzzle" was blank.

**2. A name can make the People screen show someone else's address for its owner.**
- Input: Ed joins as "Ed Tanaka", with ed.tanaka@example.com. A stranger joins with moc.elpmaxe@akanat.de, and saves the name "Ed Tanaka " followed by U+202E (right-to-left override). An admin opens People.
- Right answer: the stranger's row shows moc.elpmaxe@akanat.de. Names needn't be unique, so the address is all that tells an admin whom "Make editor", "Make admin" and "Disable" will act on. A puzzle's screen does show the true address beside such a name.
- What it did: it drew two rows that look exactly alike, both "Ed Tanaka (ed.tanaka@example.com)". Only a screenshot shows this, since the page's text is in the right order. An exact match takes an address that's the other's backwards, but any will do for a near one: mal@example.com, named "Bo (bo@example.com)" and U+202E, is drawn as "Bo (bo@example.com)(moc.elpmaxe@lam)".

**3. Squares that a resize cut off don't come back after a visit to another screen.**
- Input: on "New puzzle", draw `#..# ....` and set the width to 3. Look at "House rules", and return by "My puzzles" and "Go to your unsaved drawing". Set the width to 4.
- Right answer: `#..# ....`, as it is without the visit. NOTES.md says that they come back "if the picture is made larger again before it's otherwise changed or saved", and it was neither.
- What it did: `#... ....`.

### For the owner to decide
NOTES.md or README.md allows the first three, but each could hurt someone.
- **A contributor can get words into an issue that no editor has seen, for good.** While an editor was being asked "Send issue 12 to press?", Ann became "This magazine stinks". The question shows no names and gave no warning, and the issue went to press with that credit. It stayed when she became "Ann" again, and nobody can correct it. Should a new name stop the press, as a new order does? This also bears on the open question in NOTES.md: the ticket puts a new name "in an issue's credits", with no exception for a printed one.
- **A name that was saved offline replaces a later one.** One device saved "Off" while offline, and another then saved "Later". When the first was back online, the name became "Off". The ticket says that "the later one stands", and NOTES.md takes that as the later to reach the server.
- **Sorting the accepted tray by grade slows as it grows, and it never shrinks.** With the hardest known picture, it took 8.5 seconds for 5,000 puzzles and 19 for 12,000. The server gives up at 30.
- **A name can look blank.** U+3164, U+200E, a soft hyphen and a NUL are each saved as a whole name. With the first, the puzzle pages' credit was "By" and that invisible character. Joining has the same rule.

### What else I tried, and found right
- Scores: 120 pictures of up to 20 × 20 under 8 sets of house rules, with ties and deductions turned off, against a separate solver written from NOTES.md. All 960 grades agreed, and so did the 24 that I read from the page.
- Names: blank, too long, markup, rare kanji, the longest on a phone's width, two devices, and a second save while the first waits. Inviting or deleting someone who has joined or is disabled, and restarting with a member's address as ADMIN_EMAIL.
- Strangers: a visitor, another contributor and an admin asking for someone's draft, a visitor and a contributor making editors' calls, and a second person signing in on a device with an unsaved drawing.
- Accepting a puzzle that changed after its proof was opened, from another browser and after a restart. Rescuing a drawing from an accepted puzzle, two unsaved drawings at once, and an old one over another device's save.
- Sixteen calls at once at the limits of 20 and 500, and adding one puzzle to 16 issues. A call repeated after a kill, and a data file cut in half, which the store reports as it starts.
- Double clicks, and dragging, taking out and deleting while another editor changes the issue. Searching and sorting in Japanese, and odd page numbers. Proofs and an issue's pages, from 2 × 20 to 20 × 20.

This machine has no Japanese font, so I didn't see kanji on a page. I tried no browser but Chromium.

## 2027-01-08, a second review, of e72b72f
The code is the same as above, so those three bugs are still open. I looked where that review didn't, using the built server by its calls and in Chromium. I found three more bugs, all in the page, of which the last two are small. I found none in the scores or in who may see or change a puzzle.

### Bugs, worst first
**1. In high-contrast mode, a filled square looks just like an empty one.**
- Input: turn on forced colors, as Windows' contrast themes do. I used Chromium's emulation, `forced-colors: active`. Open "New puzzle", make it 3 × 3, and draw `#.. ##. ###`. Send it, and open it as an editor in the same mode.
- Right answer: the six filled squares can be seen. Ticking squares to make a picture is all that a contributor does, and the rest of the page follows this mode.
- What it did: all nine squares of the canvas stayed white, though the clues followed each tick. On the editor's screen, in the dark theme, "Solved in 5 steps" stood over three crosses and six squares that looked open.

**2. A rescued drawing loses its new title, with no warning, if that's too long.**
- Input: edit a waiting puzzle, fill a square, and type the title "A staircase that climbs up to the shrine behind my old school", which has 61 characters. Before it's saved, an editor accepts the puzzle. Press "Save it as a new puzzle".
- Right answer: the title isn't dropped without a word. It could be refused with "Enter a title of up to 60 characters.", or cut to fit. NOTES.md says that the new puzzle is called "Untitled", "unless a new title had been typed". Without the word "up", the title is kept.
- What it did: it showed the typed title under the button, saved the puzzle as "Untitled" with no message, and erased the unsaved copy that had the title.

**3. A tall puzzle's proof prints a second sheet that has only the word "Answer".**
- Input: save a picture that's 15 wide and 20 high, with every square filled. Open its proof, tick "With its answer", and print it on A4 with the default margins. I printed to a PDF.
- Right answer: the caption is on the same sheet as the answer that it labels.
- What it did: the grid and the answer were on the first sheet, and "Answer" was alone on the second. A random 15 × 20 did the same, and so did one of two random 20 × 20s. A 10 × 15 and a 10 × 20 also took two sheets. Without the answer, every proof that I printed took one.

### For the owner to decide
- **An admin who has been disabled can get back in by an invitation that they sent earlier.** Boss invited a second address as an admin, and was then disabled. The link still worked, and the new admin enabled Boss again. People does list the invitation, but not who sent it. Should disabling or demoting someone end their invitations?
- **A long note is cut short with no message.** An editor put 1,103 characters into "Note to its author" in one go, as a paste does, and pressed "Send back". The author got the first 1,000, and the editor never saw "Keep the note to 1,000 characters." A decision's note can't be corrected.
- **"Clear" can't be undone after a visit to another screen.** It doesn't ask first, as "Discard drawing" does. I drew a new puzzle, pressed "Clear", looked at "House rules" and went back. Undo then did nothing, so the drawing was gone.

### What else I tried, and found right
- Accounts: joining with an address that's invited, taken or in other capitals, a link whose invitation was deleted or disabled, a reset link after a new password, a password in Japanese, and an invited address as ADMIN_EMAIL. An editor inviting or deleting an invited admin. Two admins demoting each other at once, 15 times, of whom one always remained.
- Sessions: an editor demoted with a puzzle open, a session that ends in the middle of a drawing, signing out with an unsaved drawing or note, and a waiting Save when the browser has passed to another member.
- Upgrades: data from 1aeb689, through be6c53d, to this build, with 25 puzzles waiting and an issue printed, and with old tabs left open. Nothing was lost, and only the regrading that the owner asked for changed a score. A new name reached the older issue that hadn't gone to press.
- The walkthrough: all 373 steps of 12 random pictures, checking each grid, line, clue and running score against the picture and the step before.
- Drawing: undo and redo, also across two puzzles and another device's save, a drag that leaves the canvas, one-square fixes, rescuing a 20 × 20, and leaving the screen or closing the tab while Save waits.
- Forms: two editors in the house rules at once, and odd points and issue numbers, including full-width digits. A note through a reload, a visit to the proof and a withdrawal. Slow double clicks on buttons that give way to another, such as "Send to the editor" and "Take out".
- Issues: 200 padded pictures, half of them repeats, against a separate test of sameness. Sorting 100 puzzles of 20 × 20 and sending them to press at a phone's width, and listing 61 issues. Printing in dark mode, and with a notice on the screen.

I didn't try a real mail relay, the Docker image or a backup, nor any browser but Chromium.
