# Notes

## Rules that always hold
A **visitor** can only join, sign in or reset a password. A **contributor** draws puzzles, sends them to the desk and reads the house rules, which say what deductions are allowed and what each scores. An **editor** can also see what's been sent, accept it or send it back, set the house rules, make up the magazine's issues, and invite or disable contributors. An **admin** is an editor who also gives out roles.

1. A contributor sees only their own puzzles. Nobody else sees a draft, not even an editor.
2. Only its author can draw, rename, send, withdraw or delete a puzzle.
3. Only an editor can accept a puzzle or send it back, and only while it's waiting. They can't if it has changed since they opened it, wherever they opened it.
4. A puzzle is accepted only if the deductions allowed at that moment settle every square. The solver never guesses, so an accepted puzzle's clues have just one answer, which is its picture.
5. The solver always takes the easiest allowed step, and is stuck only when there's none.
6. The same picture and house rules always give the same score.
7. An accepted puzzle never changes and is never deleted.
8. Only an editor can change the house rules.
9. Nobody, not even an editor, can send another puzzle while they have 20 waiting, or save a new one while they have 500 that aren't accepted. That holds for calls made at the same moment too.
10. Saving never silently loses a square or a title that the screen took, and one Save makes one puzzle. The one exception is a rescued drawing whose title has over 60 characters, which is saved as "Untitled".
11. A contributor is never given anyone else's email address.
12. Once someone has joined, only they can change their name. Doing so changes no puzzle's title, picture, status or grade, nor whose it is.
13. Nobody joins by an invitation whose sender has since been disabled or demoted, unless it's from a release that didn't save its sender.
14. Only editors see or change issues. A contributor learns only where their own puzzles were printed.
15. No picture is ever in the issues twice, even by calls made at the same moment. Two pictures are the same if one is the other turned or mirrored, leaving out the empty rows and columns around its edge.
16. When two editors work on an issue at once, a change may be refused, but is never silently lost or made to the wrong puzzle.
17. An issue goes to press only with the credits that the editor was shown when asked to confirm, and with the grades that it has at that moment. From then on it's never changed or deleted, and its screen and pages always read the same.

## Other rules

### Drawing
- A picture has 2 to 20 squares a side, and needs a filled square to be saved. A title has up to 60 characters.
- Resizing keeps the top left corner. Squares that are cut off come back if the picture is made larger again before it's otherwise changed or saved, and without leaving the screen.
- While Save waits, and until the next screen has loaded, the canvas is dimmed, and neither it nor the title takes a change. If the save fails, both are as they were, and can be changed again.
- A drawing that isn't saved stays on its device, and "My puzzles" links to it. If its puzzle is accepted or deleted meanwhile, it can be rescued by saving it as a new one. That's called "Untitled", unless a new title had been typed.
- A refusal for having too many puzzles gives the limit, and the drawing isn't lost. Sending a puzzle that's already waiting isn't one more. Someone who's over a limit keeps their puzzles, and can still edit, withdraw and delete them.
- In a high-contrast theme, light or dark, every grid shows all that it does otherwise, in the theme's own colors and red. A square that's stuck, or in a step's line, has a red frame.

### Scoring
- A step is one deduction on one row or column, however many squares it settles. It scores that deduction's points once.
- The easiest deduction is the one that the editor gives the fewest points. With equal points, a finished line comes first, then a small gap, then an overlap. It's applied to the line where it settles the most open squares. If that ties, rows come before columns, from the top and from the left.
- A run's extreme positions are its first and last that fit the whole clue and all that's settled in its line.
- A gap is too small only if it's shorter than every run in the clue, even the runs that are already placed.
- An empty line has the clue 0, and is a finished line from the start.
- A deduction scores 1 to 99 points. An editor may turn off any or all of them. A new desk allows all three, at 1 point for a finished line, 2 for a small gap and 3 for an overlap.
- A score earns one to five stars. The editor sets how many points each further star takes, which is 60 at first.
- A puzzle that gets stuck has no score. It can still be sent, since the editor may change the rules.
- New house rules regrade every puzzle but the accepted ones. An issue that hasn't gone to press grades its puzzles by the current rules, though outside it they keep their own grades.

### Deciding
- Saving a waiting puzzle as it was isn't a change, but changing it and changing it back is. House rules that were changed and then changed back don't differ.
- If a puzzle or the house rules change after an editor has opened it, they're warned, and can neither accept it nor send it back until they say that they've looked again. Opening its proof counts as opening it, but seeing it in a tray doesn't.
- What an editor has opened is remembered for them alone, in every tab and on every device, through signing out and restarts, and even if the puzzle is withdrawn or sent back. They aren't shown a puzzle until that's been saved, unless it's accepted.
- An editor may accept a puzzle that they drew. They're warned of their own changes as of anyone's.
- A decision's note has up to 1,000 characters. The puzzle's author sees it until the next decision.
- Editors still see a puzzle that was sent back, until its author saves a change to its title or picture. A withdrawn puzzle is a draft again.

### People
- A name has up to 100 characters and isn't just spaces. The first admin's starts as "Admin". It needn't be unique, so editors are shown the author's email address beside the name, in the trays, on the puzzle's screen and on People. The address has a box of its own, and reads as it's spelled whatever the name holds. A proof shows only the name.
- People can change their names as often as they like, with no password or approval. A new name takes the old one's place at once, on earlier puzzles and decisions too, and everywhere but inside an issue that has gone to press. It moves nothing in the trays, warns no editor, and stops no change to an issue but going to press.
- Someone who's invited hasn't joined until they choose a password, and until then inviting them again replaces their name.
- An invitation belongs to whoever sent it last. One that was ended by disabling or demoting them doesn't come back if they're enabled or promoted again. Any lowering of a role is a demotion, even from admin to editor, and a promotion ends no invitation.

### Issues
- An issue has a number from 1 to 9,999 that no other has. The list has the highest first. Until an issue goes to press, any editor can change its number or puzzles, or delete it, which frees its puzzles.
- An issue holds up to 100 puzzles, numbered from 1 with no gaps. Any can be taken out or moved to any place. One that gets stuck is flagged, and has no stars.
- A puzzle whose picture is already in an issue can be accepted. The refusal to add it says which issue and number has the picture.
- The accepted tray gives each puzzle's issue and number, or those of the same picture. It can be narrowed to the unused puzzles, whose picture is in no issue. An editor chooses an issue there, and adds puzzles to it without opening them.
- Moving, sorting, deleting and going to press are refused if the issue's number, its puzzles, their order or the house rules differ from what the editor was shown. Going to press goes by the question that they confirmed, which also gives each puzzle's credit. What was changed and then changed back doesn't differ.
- An issue prints on A4 in two parts, and every page is headed with its number, and marked "Not final" until it goes to press. The puzzle pages give each puzzle's number, author's name, size, stars, clues and empty grid, and no title, picture, score or address. The answer pages give its number, title, author's name and picture.
- A puzzle is printed as it was drawn, with any empty rows and columns. It takes a quarter of a page if it's up to 10 × 10, half if it has up to 15 rows, and otherwise a whole one. Answers are twelve to a page, where a name of over 50 characters is in smaller type.
- Once its issue has gone to press, a puzzle's screen and "My puzzles" say "Printed in issue 12, no. 3". Until then they only say that it's accepted, and so they do if it's another puzzle with the same picture that was printed.
