# Reviews

## 2027-01-08, after "Let a guest miss a course"
I ran the built server, and its page in Chromium. I tried being away against pins, keeping apart, the lock, dragging, Undo, Redo, "Start over" and bringing a dinner in, and the form while offline, or while its course, guest or absences changed. I tried a visitor, a stranger and a host on the organizers' calls, a repeated call, 2,400 random changes from six callers at once, a kill and restart, and the last release's data. I also tried odd names in pasted circles and the spreadsheet, printing, a phone, and 200 guests in eight courses, where "Seat them for me" took under two seconds.

Nothing lost saved data, let anyone see or change what isn't theirs, or broke a rule that's called proved. There are four bugs, of which the last three are small.

### Bugs
In 2 and 3, the dinner is the ticket's: Ada, Ben, Cy, Dot, Eli and Fay at two tables of three. Bo hosts Main, which has Ada, Ben and Dot at Table 1, and Cy, Eli and Fay at Table 2.

**1. "Seat them for me" opens every spare table for a guest whom it then leaves waiting.**
- Input: list Ada, Ben, Cy, Dot, Eli, Fay, Gus, Hal, Ivy, Jo, Kit and Lou, in that order, with three tables of six. Keep Lou apart from each of the first six. Press "Seat them for me" in the empty Starter.
- Right: Table 3 stays empty, unless using it gets Lou a seat. NOTES.md says that another table is opened only when those in use are too few, or to keep guests apart. Given just two tables, it seats the same eleven. With Lou listed first, it seats all twelve at two tables, for 30 meetings.
- Seen: tables of three, four and four, for 15 meetings. Lou is left waiting, with seven seats free. With 200 guests, 50 tables of 24 and the last guest kept from all the others, it opens all 50 where ten would do, and still leaves that guest waiting.

**2. Who is kept apart, and who knows whom, is printed if a confirmation is open.**
- Input: keep Ada and Fay apart. Under Relations, press "Stop keeping Ada and Fay apart", and print from the browser before answering. Or do the same with "Remove the circle of Ben and Cy".
- Right: the paper names neither pair, since NOTES.md says that they're never printed. The question that's asked on keeping two guests apart is left off.
- Seen: the paper reads "Let Ada and Fay share a table?", or "Remove the circle of Ben and Cy?".

**3. Undo can outlast an organizer's change to the course, and then takes back an older move.**
- Input: Bo unseats Dot in Main, swaps Ada and Cy, and puts Dot back in her seat. The organizer marks Dot as away for Main, which empties that seat.
- Right: Undo is off, since NOTES.md says that it lasts until anyone else changes the course's seating. It does go off if the guest isn't the one whom Bo has just seated.
- Seen: Undo stays on, and one press takes back the swap of Ada and Cy, which wasn't Bo's last move. Redo is then offered.

**4. A pasted circle with a comma between names is refused if one name has "&" in it.**
- Input: with guests "Mr & Mrs Roe" and "Bo", paste the circle `Mr & Mrs Roe, Bo`.
- Right: a circle of those two, since both are on the list, and NOTES.md and the form allow a comma between names.
- Seen: "“Mr” isn't on the guest list." A semicolon works.

### For the owner to decide
README.md or NOTES.md allows each of these, but they could hurt a user.
- **A pinned guest can't miss a course.** A pinned guest of honor who leaves before dessert either has a dessert seat on their card, or is unpinned, and then any host can move them. This is the open question in NOTES.md.
- **"Seat them for me" can leave a guest waiting when everyone would fit.** With eight guests at two tables of four, and the last kept from the first four, it splits those four between the tables, and the last has no seat. It moves only one guest to make a place.
- **Marking a seated guest as away ends that host's Undo.** After Bo swaps Ada and Cy, and Ben is marked as away for Main, Bo can't undo anything. The ticket's "Undo and Redo bring a seating back without them" holds only for a guest who had no seat just then.
- **A guest can lose a seat that the organizer wasn't shown.** The organizer ticked Main for Dot, who had no seat, and saved while offline. Bo then seated her. When the save arrived she lost that seat, with no question. A pin, or keeping two guests apart, would have asked again.
- **Undo can unseat two guests with no notice.** Ben is swapped away from Ada's table in Starter, and the two are then kept apart. Undo leaves both of them waiting, though Ada never moved.
