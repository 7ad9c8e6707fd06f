# Reviews
Of what's below, these have since been fixed: the first review's bugs 1 and 2, and the second's bugs 1 to 3, with its points on repeats and on apostrophes. The owner has decided that the rest stays as it is.

## 2027-01-08, after "Let a guest miss a course"
I ran the built server, and its page in Chromium. I tried being away against pins, keeping apart, the lock, dragging, Undo, Redo, "Start over" and bringing a dinner in, and the form while offline, or while its course, guest or absences changed. I tried a visitor, a stranger and a host on the organizers' calls, a repeated call, 2,400 random changes from six callers at once, a kill and restart, and the last release's data. I also tried odd names in pasted circles and the spreadsheet, printing, a phone, and 200 guests in eight courses, where "Seat them for me" took under two seconds.

Nothing lost saved data, let anyone see or change what isn't theirs, or broke a rule that's called proved. There are four bugs, of which the last three are small.

### Bugs
In 2 and 3, the dinner is the ticket's: Ada, Ben, Cy, Dot, Eli and Fay at two tables of three. Bo hosts Main, which has Ada, Ben and Dot at Table 1, and Cy, Eli and Fay at Table 2.

**1. "Seat them for me" opens every spare table for a guest whom it then leaves waiting.**
- Input: list Ada, Ben, Cy, Dot, Eli, Fay, Gus, Hal, Ivy, Jo, Kit and Lou, in that order, with three tables of six. Keep Lou apart from each of the first six. Press "Seat them for me" in the empty Starter.
- Right: Table 3 stays empty, unless using it gets Lou a seat. NOTES.md says that another table is opened only when those in use are too few, or to keep guests apart. Given just two tables, it seats the same eleven. With Lou listed first, it seats all twelve at two tables, for 30 meetings.
- Seen: tables of three, four and four, for 15 meetings. Lou is left waiting, with seven seats free. With 200 guests, 50 tables of 24 and the last guest kept from all the others, it opens all 50 where ten would do, and still leaves that guest waiting.

**2. Who is kept apart, and who knows whom, is printed if a confirmation is open.**
- Input: keep Ada and Fay apart. Under Relations, press "Stop keeping Ada and Fay apart", and print from the browser before answering. Or do the same with "Remove the circle of Ben and Cy".
- Right: the paper names neither pair, since NOTES.md says that they're never printed. The question that's asked on keeping two guests apart is left off.
- Seen: the paper reads "Let Ada and Fay share a table?", or "Remove the circle of Ben and Cy?".

**3. Undo can outlast an organizer's change to the course, and then takes back an older move.**
- Input: Bo unseats Dot in Main, swaps Ada and Cy, and puts Dot back in her seat. The organizer marks Dot as away for Main, which empties that seat.
- Right: Undo is off, since NOTES.md says that it lasts until anyone else changes the course's seating. It does go off if the guest isn't the one whom Bo has just seated.
- Seen: Undo stays on, and one press takes back the swap of Ada and Cy, which wasn't Bo's last move. Redo is then offered.

**4. A pasted circle with a comma between names is refused if one name has "&" in it.**
- Input: with guests "Mr & Mrs Roe" and "Bo", paste the circle `Mr & Mrs Roe, Bo`.
- Right: a circle of those two, since both are on the list, and NOTES.md and the form allow a comma between names.
- Seen: "“Mr” isn't on the guest list." A semicolon works.

### For the owner to decide
README.md or NOTES.md allows each of these, but they could hurt a user.
- **A pinned guest can't miss a course.** A pinned guest of honor who leaves before dessert either has a dessert seat on their card, or is unpinned, and then any host can move them. This is the open question in NOTES.md.
- **"Seat them for me" can leave a guest waiting when everyone would fit.** With eight guests at two tables of four, and the last kept from the first four, it splits those four between the tables, and the last has no seat. It moves only one guest to make a place.
- **Marking a seated guest as away ends that host's Undo.** After Bo swaps Ada and Cy, and Ben is marked as away for Main, Bo can't undo anything. The ticket's "Undo and Redo bring a seating back without them" holds only for a guest who had no seat just then.
- **A guest can lose a seat that the organizer wasn't shown.** The organizer ticked Main for Dot, who had no seat, and saved while offline. Bo then seated her. When the save arrived she lost that seat, with no question. A pin, or keeping two guests apart, would have asked again.
- **Undo can unseat two guests with no notice.** Ben is swapped away from Ada's table in Starter, and the two are then kept apart. Undo leaves both of them waiting, though Ada never moved.

## 2027-01-08, a second look at the same code
I ran the built server, and its page in Chromium, where the review above hadn't looked. Its four bugs haven't been fixed, and aren't repeated here. I tried:
- **Accounts:** an organizer inviting an admin or a member again, a host who's dismissed or disabled with the page open, a session that ends with a move unsaved, and Back after signing out.
- **The page:** dragging by mouse and by touch, double clicks, nine windows at once, a slow link, a restart with moves unsaved, lists that change under an open form, odd addresses, dates and time zones, and PDFs of the largest cards and table lists.
- **The arithmetic on the screen:** 560 random steps on 40 dinners, with pins, circles, absences and guests kept apart. After each, the totals, the stays, the suggestion and what each move was said to do matched a recount of my own.
- **Size:** 200 guests in eight courses, with 300 circles and 24 dinners brought in. "Seat them for me" took about two seconds, and a move about one and a half.
- **The saved data:** a second server on the same folder, a missing folder, and a damaged journal, each of which stops it with a reason. A journal that's cut short loses what was cut, and the log says so. I couldn't try out/backup or the Dockerfile, as this copy of Stet lacks the tool that writes them.

Nothing let anyone see or change what isn't theirs, or broke a rule that's called proved. There are five bugs, of which the last four are small. In 2, 4 and 5, the dinner is the ticket's.

### Bugs
**1. Letting go of a dragged guest over the top bar swaps them with someone who's hidden behind it.**
- Input: seat G1 to G60 in order at ten tables of six. In a window of 1280 by 900, scroll down until Table 8 is in view. Drag G44 up to "People" in the top bar, and let go.
- Right: nothing moves, since the guest wasn't dropped on a seat. A host is likely to let go there, whether they're scrolling up or giving up the move.
- Seen: G44 trades seats with a guest whom the bar covers, such as G14, and that's saved with no notice. It happened from each of the five scroll positions that I tried. Undo takes it back, if the host notices.

**2. Who is kept apart is printed if a pin has just been refused.**
- Input: keep Ada and Fay apart, and pin Ada to Table 1, seat 1. From the guest list, try to pin Fay to Table 1, seat 2, and print from the browser with the form still open.
- Right: the paper doesn't say that they're kept apart, since NOTES.md says that's never printed. The refusal of a move that would join them is left off.
- Seen: the PDF reads "Ada is pinned at that table, and is kept apart from Fay." This is like bug 2 above, but there's no confirmation open.

**3. A Turkish name in capitals counts as another guest.**
- Input: list "Can Yılmaz", and add "Can YILMAZ". Or bring in a dinner whose list has him in capitals.
- Right: the second is refused, and the two are matched, since NOTES.md says that a name is the same whatever its case.
- Seen: he's listed twice. On bringing in, he isn't matched, so none of his reunions count.

**4. Undo comes back on after someone else has changed the course.**
- Input: two organizers have Starter open. One swaps Ada and Dot. The other swaps Ben and Eli, and presses Undo.
- Right: the first one's Undo stays off, since NOTES.md says that it lasts until anyone else changes the course's seating.
- Seen: it goes off, and then on again. The course is as they left it, so this costs nobody any work. Bug 3 above is a harmful case of the same rule.

**5. Canceling a drag with Escape ends in a needless notice.**
- Input: Bo drags Ada over Cy in Main, presses Escape, and lets go of the mouse.
- Right: the drag just ends.
- Seen: nobody moves, but he's told "Choose a guest first, and then their seat."

### For the owner to decide
README.md and NOTES.md don't rule these out, but they could hurt a user.
- **"Seat them for me" leaves repeats in ordinary rooms, and avoids them once there's any circle.** With 36 guests at six tables of six, filling the three courses in turn leaves 4 repeats, and no swap is suggested. With one circle of the first two guests, it leaves none. The same goes for 30 guests at six tables of five (2 repeats), 49 at seven of seven (4), 100 at ten of ten (2), and 48 at eight of six in four courses (4).
- **It opens tables in the order that they were added, whatever their size.** Twelve guests, with a table of two and then two of six, are seated as two, five and five, for 21 meetings where the sixes give 30. With three guests, a table of two and one of four, one guest eats alone.
- **Bringing a dinner in again forgets whom a renamed guest has met.** Bring one in, rename Ada as "Ada Lee", and bring it in again, as the form advises after adding guests. All of her pairs go. The only sign is that five guests are matched, and not six.
- **"O'Brien" and "O’Brien" are different guests.** Phones and word processors type the second. Both can be on one list, and one isn't matched with the other when a dinner is brought in.
- **Typing a whole name and pressing Enter can pick someone else.** With guests Amelia and Eli, typing "Eli" under "Two guests to keep apart" picks Amelia. The field shows her name, but an organizer who doesn't look keeps the wrong pair apart.
- **Taking seats from a table can unseat guests who'd still fit.** With four guests in seats 5 to 8, cutting the table to four seats empties it, even in a host's course. The form has a general warning, but doesn't say who or how many, as a pin's question does.
- **On a slow link, a host's own suggested swap gets their next move refused.** A drag shows at once, but a suggested swap doesn't. With a delay of 1.5 seconds, a move or an Undo straight after it is refused with "This course has changed since you saw it", though nobody else touched it.
- **A host's move can close the organizer's form.** With 36 guests sorted by Meets, a move that sends a guest to the list's second page closes "Edit a guest" for them. A notice quotes what had been typed.
