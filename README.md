# Masume

Masume is a web app where a puzzle magazine takes in nonograms and grades how hard they are. A nonogram is a grid whose row and column clues give the lengths of the runs of filled squares, and *masume* (升目) are the squares of a grid.

The app works out a picture's clues, and solves them as a reader would, with three deductions. An *overlap* fills the squares that a run covers wherever it lies. A *finished line* blanks the rest of a line that has all its runs. A *small gap* blanks a gap that's too short for any run. The app takes the easiest step each time, and adds up the steps' points. The *house rules* say which deductions are allowed, and what each scores.

- **Contributors** tick squares to draw a picture, and see its clues and its score as they go. If the solver gets stuck, the app shows where, and looks for one square to change. They send the puzzle in, and read the editor's answer.
- **Editors** set the house rules. They follow a solution step by step, accept the puzzle or send it back with a note, and print a proof.
- **Editors also make up the magazine's issues** from the accepted puzzles, with no picture twice. They put an issue in order, print its puzzle pages and its answer pages on A4, and send it to press. Its authors then see where they were printed.
- **Everyone** can change their own name in "Your account". The new one shows on their earlier work too, except in an issue that has gone to press.

SPEC.md is the owner's brief. NOTES.md has the rules that must always hold, and those that aren't given here or there.

## Trying it
The app is written in Stet. From the project's folder, start the server:

    ADMIN_EMAIL=you@example.com ADMIN_PASSWORD=a-password stet run

Those two settings add an admin, who is also the first editor. The server saves in the folder data/, and Ctrl-C stops it. An editor may accept their own puzzle, so this one account can play both parts.

1. Once the server has printed `ready 8080`, open http://127.0.0.1:8080. Sign in as you@example.com, with the password a-password.
2. Press "New puzzle", and choose 3 in both of the size menus above the grid.
3. Click the six squares that are marked # here:

       #..
       ##.
       ###

4. Read the score beside the grid, which is 11 points and one star, "Gentle". It comes from three overlaps at 3 points each, and two finished lines at 1.
5. Type "Stair" as the title, and press "Save". The next screen says "Solved in 5 steps", and "Play" goes through them.
6. Press "Send to the editor".
7. Now play the editor. Press "Desk (1)", open "Stair", and press "Accept". The screen says "Accepted by Admin".

## Accounts
The server starts without ADMIN_EMAIL and ADMIN_PASSWORD, but then nobody can accept a puzzle. Anyone can join as a contributor, with a code that's mailed to them, and `stet run` prints that mail. Admins make editors on the People screen, and can demote or disable each other.

Disabling or demoting someone ends the invitations that they sent and nobody has accepted. **After disabling another admin, look over People.** Anyone who has already joined by their invitation stays, and so does any role that they gave. So does an invitation from a release that didn't yet save who sent it.

## What's proved and what's tested, in short
Stet proves a claim for every input, where a test tries only some.

**The solver and the server's main rules are proved.** The solver never guesses, takes the easiest step each time, and always gives the same picture and house rules the same score. A puzzle is accepted only if the allowed deductions settle it, and only in the version that the server remembers the editor opening. Only its author can read a draft, and a contributor can't read anyone else's puzzle. An accepted puzzle never changes, and nor does an issue that has gone to press.

**All that happens in the browser is only tested.** That includes what the screens and the printed pages show, and that the page tells the server which version an editor opened. Accounts, races, restarts and keeping addresses and issues from contributors are only tested too. So is whether the rulebook that the solver is proved against says what the magazine meant.

The next three sections give the details. This command runs all the proofs and tests, in about ten minutes. It needs Node 22.15 or later, Python 3 and Chromium.

    stet prove --thorough && stet test --thorough --scripts

## What's proved
The proofs are about the solver and the server. What the screens then show is only tested. The proofs don't rule out a panic, and say nothing of changes that another release made. They trust Stet's store, and that signing in finds the right person and role.

A rule marked † is proved of the function that does the work. That the server then saves or sends its result is only tested.

**Solving and scoring.** These go by share/rulebook.stet, which states the rules of NOTES.md apart from the solver's code.
- The clues describe the picture, and the solver never guesses. So a puzzle that's graded as solved has just one answer, which is its picture.
- Each deduction settles all the squares that it should, and no others.
- The solver takes the easiest allowed deduction each time, on the line where that settles the most squares, and breaks ties as NOTES.md says. It always ends, and only when no step is left.
- A puzzle is solved if and only if allowed deductions, in some order, settle every square. So the solver's own order never turns away a fair puzzle.
- A score is the sum of its steps' points, and earns the right number of stars.
- The same picture and house rules always get the same grade. A change to the solver that keeps the proofs regrades nothing. A change to the rulebook, or to the definitions that it uses, can.

**Deciding on a puzzle.**
- An editor can accept a puzzle if and only if it's waiting, the allowed deductions settle it, and it's as they opened it. That means that it hasn't been edited since, and the house rules are the same. The server goes by the version that their page names, and also by the one that it remembers them opening, if any.
- Sending a puzzle back is the same, but needs a note that isn't blank in place of a solution.
- No other call gets around the remembered opening, or accepts a puzzle that gets stuck.
- Opening a puzzle again doesn't change what's remembered. Nobody else can change it, and it lasts as long as the puzzle.
- An accepted puzzle is never changed or deleted.
- It keeps the house rules that it was accepted under. Those grade it in "My puzzles" and in its row in a tray†, and are sent to its own screen. An issue grades it afresh.

**Changing a puzzle.**
- Only its author can change a puzzle, apart from an editor's decision on a waiting one. Only an editor can decide, or change the house rules.
- A puzzle that was sent back can't be changed and stay in that tray. Editing it makes it a draft and keeps its note, and saving it as it was changes nothing.†
- A waiting puzzle that's edited or sent again keeps the time at which it joined the queue.†
- Nobody gets past 20 waiting puzzles or 500 that aren't accepted, or further past if they're over already. The limits refuse nothing short of a 21st or a 501st†. That the right puzzles are counted is only tested.

**Making up an issue.**
- No two puzzles in the issues have the same saved *shape*, and a picture's shape stays the same when it's turned, mirrored or slid. That the saved shape is the picture's own is checked as it runs. That different pictures have different shapes is only tested.
- An editor can add a puzzle if and only if it's accepted, its shape is in no issue, and the issue has room and hasn't gone to press. It goes at the end. Every title and picture in an issue is an accepted puzzle's own.
- Only an editor can change an issue, and nobody can change or delete one that has gone to press.
- Taking out or moving a puzzle affects just the one that's named, and leaves the others in order.†
- "Easiest first" loses no puzzle.† That it puts lower scores first, equals in their old order and stuck ones last is only tested.
- Moving, sorting, deleting and going to press are refused unless the editor's page names the issue's current number, puzzles and order, and the current house rules. Going to press also has to name each puzzle's current credit.
- Given those, an issue goes to press if and only if it hasn't already, isn't empty and has no stuck puzzle. It keeps the grades that it had at that moment, and is printed with just the credits that the editor's page named, each on its own puzzle.
- Both sets of pages are sent the issue's own puzzles, numbered in order. Until it goes to press, their stars go by the current house rules and their credits by current names. From then on, both are as they were saved. The issue's screen is sent the same credits and grades.
- An author is only told that a puzzle was printed at a place that has that very puzzle, in an issue that has gone to press.†
- Converting an issue that an earlier release saved keeps its number and its puzzles. If it had gone to press, it stays printed, with the same credits and grades. That the store converts real data in this way was only tried by hand.

**Names and invitations.**
- Saving a name replaces the caller's own, whatever it was. It changes nobody else's, and no puzzle, opening or saved issue, nor the house rules.
- Only an editor can set someone else's name, and an invitation is saved as its sender's.

**Seeing a puzzle.**
- A puzzle can be read by its author, by an editor unless it's a draft, and by nobody else. This doesn't cover the copies that issues keep. That only editors can read those is only tested.
- "My puzzles" has only the user's own. Fetching a user's puzzles, or a tray's, leaves none out.†
- Asking for a hidden puzzle by its id, to read it or to do anything with it, gets the same refusal as if it didn't exist. That covers the thirteen calls that src/privacy.stet lists, and not how long they take.

## What's checked as it runs
- Once someone has joined, only they can change their name. The store refuses any other such change.
- The limits on a picture's size, a name, a title, a note, points and an issue's number are checked as each call is read.
- The store refuses two issues with the same number, and a puzzle in an issue that isn't saved with its picture's shape.
- Most of the proved rules on who may change what are checked again at each change.

## What's only tested
- The rulebook says what was meant. Grades are compared with examples that were worked by hand, and with a slow model on lines and pictures of up to 20 squares a side. Those of three large pictures are pinned, and so are the totals for 300 more on the built server.
- The page's JavaScript gives those three pictures the server's grades, and a picture reads back from its saved text.
- The page has an editor's opening saved before it shows them a puzzle or a proof, and warns them of a change. The server can't tell what they saw, so this is half of the rule that a changed puzzle can't be accepted. A model checks it for two editors on many devices.
- A drawing takes no change while it's being saved, and an unsaved one can be got back, even if an earlier release kept it.
- Every link leads to a screen, and the steps in "Trying it" work. All else that the page shows is only tested too.
- Editors are shown each author's own address, a proof has none, and no contributor is given anyone else's. test/disguises.py checks in Chromium that direction marks in a name don't turn its address around.
- A new name reaches the header, People, the trays, puzzles, proofs and decisions. The later of two saves stands, and its owner's address, password, role and sessions are as they were.
- The grids can be read in a high-contrast theme. test/contrast.py compares their pixels under Chromium's emulation of one, light and dark. No real Windows theme has been tried.
- Lists are searched, sorted, counted and paged correctly.
- No list, count or id gives away someone else's draft, acceptance, note or withdrawn puzzle.
- Calls that race end as if they had come in turn. An acceptance is raced with each other change to its puzzle and with new house rules, and with all of them at once, in a sample of orders. Every sequence of three such calls before an acceptance is tried too. A model checks each outcome. Sends and saves are raced at each limit.
- A model also checks editors at work on two issues, from screens of any age and in races, while the author changes their name. The same picture is raced into two issues, and two puzzles into the last place.
- The right puzzles are listed as unused, and an author is told once theirs is printed. Shapes are compared with a slow model for every 3 × 4 picture, and for a sample of larger ones.
- Only editors can read issues, and a contributor can't tell what's in one, apart from their own printed puzzles.
- Going to press sends the issue and its credits as the question showed them, and the printed pages show what they should. test/printing.py prints 100 puzzles in Chromium, under the longest name, and checks that the pages are A4, that each puzzle fits on one and that the heavy lines are heavier. No other browser has been tried.
- Disabling or demoting someone ends just their own open invitations. A model checks that for calls in any order, and it's raced with sending and accepting one.
- People can join, sign in and reset a password, and the app comes through lost replies and restarts.

## Known limits
- Turning or mirroring a picture can move its score, since a tie between lines goes by their position. The tests' carp scores 165 upright, 167 mirrored and 191 on its side.
- "Save it as a new puzzle" drops a typed title of over 60 characters with no warning, and saves "Untitled".
- Squares that a resize cut off don't come back after a visit to another screen. Nor can "Clear" be undone then, and it doesn't ask first.
- An editor's pasted note is cut to 1,000 characters with no message.
- A tall puzzle's proof, with its answer, can print a second sheet that has only the word "Answer".
- A name can be made of invisible characters, and so look blank.
- If two devices save a name, the one that reaches the server later stands. So a name that was saved offline can replace a newer one.
- Sorting the accepted tray by grade slows as it grows. With 12,000 of the hardest puzzles it took 19 seconds, and the server gives up at 30.

## Finding your way
- share/ is the solver, which both the page and the server run. Read grading.stet, solver.stet and then deductions.stet. shape.stet says when two pictures are the same. findings.stet is only for speed, and rulebook.stet and any_order.stet are only for proofs.
- src/ is the server. state.stet has the saved data, and state/ the rules on how it may change. puzzle.stet has a puzzle's life, access.stet who may see and do what, and quota.stet how many puzzles they may have. issue.stet has an issue's life, issues.stet the editors' calls, lineup.stet what an issue shows for each puzzle, and placings.stet where a picture is used.
- site/ is the page, which starts in site/src/app.stet. `stet run --watch` serves it at http://127.0.0.1:8081, and follows your edits.
- The .tests files in src/ open the page as several people. Their shared helpers are in src/helpers.tests, and the sample pictures in share/samples.tests.
- test/ and slow/ have scripts that run the built server. They start it and call it through test/server.py, and drive Chromium through test/browser.py.
- Run `stet accept` after changing a saved type, and commit saved/.

The page uses Stet's look, data table, sortable list, tabs, dialogs, toasts, tooltips, shortcuts and undo. It leaves two parts that might have fitted. An issue's puzzles aren't in extra/data_table, since extra/sortable can't drag a table's rows. The canvas isn't extra/data_table's grid, which edits records' text, though it has that part's keys. Nor is it in extra/zoomable, since a drag has to paint, and a whole grid fits the screen.

Lists solve their puzzles on each call, which takes about 2 ms for a hard 20 × 20. That's only for the page that's shown, unless an editor sorts a tray by grade, which solves the whole tray. That takes about 2 seconds with 1,000 such puzzles, and the server gives up at 30 seconds. Other calls are answered meanwhile. slow/sort_by_grade.py, which you run by hand, checks that 1,000 of the hardest picture that we could find take under ten seconds. They take about 3.

Listing the unused puzzles works out each accepted picture's shape, and solves only the page that's shown. slow/unused_puzzles.py, which you also run by hand, checks that listing them and adding one each take under two seconds with 5,000 of 20 × 20. They take about 0.2 and 0.01.

## Putting it online
Stet's pages are experimental, and `stet doc KNOWN.pages` lists their known bugs.

For a hosting service, run `stet release --verify --target x86_64-linux-gnu` and then `stet deploy docker`, which adds a Dockerfile and out/backup. Ship everything in out/, and give it these settings. `stet doc DEPLOY BACKUPS` has the rest.
- HOST=0.0.0.0 serves other machines, and PORT is 8080 by default. HOSTS lists the names that people call it by, separated by commas, such as notes.example.com or a router's nas.lan or nas.fritz.box. The server refuses any other, apart from an address or a local name such as localhost.
- STET_BEHIND_PROXY=https says that a proxy in front of it handles TLS. With no proxy, as on a local network, set it to `none`. Passwords and cookies then travel unencrypted.
- DATA is the folder that it saves in, which has to be on a disk that lasts. After the first start, set DATA_THERE=1, so that it won't start empty if that disk is missing. Back it up with `out/backup --from FOLDER --to NEW_FOLDER`, and never with cp.
- ADMIN_EMAIL and ADMIN_PASSWORD add an admin. Use an address that's yours, since its mail can reset the password. If no admin can sign in, a new address adds another.
- SMTP is the mail relay's HOST:PORT, and SMTP_LOGIN is user:password@HOST if it needs a login. MAIL_FROM is the sender's address, and SITE_URL is where a mail's links lead.

Take a backup before you deploy this release over an earlier one. It converts the saved issues, and an earlier release won't start on them afterward.
