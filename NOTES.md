# Notes

## Rules that always hold
**Who may do what**
- Only the organizers and a dinner's own hosts can see it, and they see every course. Of a dinner that's brought in, hosts learn which pairs have met before, and nothing else, not even how often.
- A host who isn't an organizer can change only the seating of their own course. Everything else about a dinner is for organizers.
- Nobody hosts two courses of a dinner. A course has at most one host, and removing the course dismisses them.
- Nobody arranges a course that someone else hosts. An organizer's changes to the guests, tables, pins, who is kept apart and who is away move only the guests in it whom they displace.
- A locked dinner can't be deleted, and nothing about it changes but its name, date, place and hosts.
- Who knows whom, and who is kept apart, is never printed or exported, from any tab, whatever question, form or notice is open.

**Seats, whoever acts and in whatever order**
- Only guests on the list are seated, and only in seats that exist. Nobody has two seats in one course, and no seat has two guests.
- A pinned guest is in their pinned seat in every course, so they're never away.
- Two guests who are kept apart never share a table.
- A guest who's away for a course has no seat in it.

**No move that wasn't meant**
- A pin never moves or unseats an unpinned guest unless the organizer was shown that very move and agreed to it.
- Keeping two guests apart unseats only the one who gives way, who is never pinned, and only in the courses that the organizer was shown and agreed to.
- Marking a guest as away takes only their own seats, in the courses that they miss. Taking it back seats nobody.
- A question that's declined changes nothing, not even Undo and Redo.
- A drag never changes a seat that the host couldn't see where they let go.

**Counting and advice**
- A pair who share a table several times are one meeting, and each further time is a repeat. If they know each other, they're also one reunion. A pinned guest never counts as a stay.
- A suggested swap stays within one course, moves no pinned guest, and joins no two who are kept apart. It lowers the dinner's repeats, or else lowers its reunions and adds no repeat.
- "Seat them for me" never moves a guest who already had a seat, and no allowed swap of two guests whom it seated would be better. While a seat is free, it leaves a guest waiting only if there's no place for them, even by moving one guest whom it seated. It opens a spare table only if it then seats more guests than it would at the tables before that one.

## Other rules
**People**
- The roles are member, organizer and admin. An admin is an organizer who also gives out roles. A member sees nothing until they're given a course. Guests are names on a list, and need no account.
- A server is one club, and each of its organizers can run any of its dinners, even while they host a course. To step in for a host, they first take the course back, and it keeps its seating.
- A host whose account is disabled or withdrawn stays listed until an organizer replaces them. Nobody is mailed about being made a host.

**Dinners**
- A dinner has up to 200 guests, 8 courses, 50 tables of 2 to 24 seats, 300 circles of any size, 24 dinners brought in, and 300 pairs kept apart. Every course uses the same tables.
- A dinner can't be given a date that's over in every time zone. Once its date has passed, it's listed under past dinners, and can still be changed. Its id, which is in its address, shows when it was created.
- Removing a table or some of its seats is refused if a guest is pinned to one of them.
- A guest who's struck off leaves their circles, the pairs who have met before, those who are kept apart and those who are away. A circle that's left with one guest goes too.

**Names**
- Wherever names are compared, their case, spacing and invisible marks don't count. The apostrophes ', ’, ‘ and ʼ are treated as one, and so are the letters I, i, İ and ı. Names are shown as they were typed.
- A guest, table or course can't be given a name that another of its kind has, or one with a line break. In a pasted list, a line that shows nothing is passed over, and if one name is refused, none is added.
- An older dinner may have a name with a line break, or two spellings of one name, and each can be edited without being renamed. There, a pasted or brought-in name means the guest who's spelled that way, or else the first of the two. Bringing such a dinner into one that lists the name once gives that guest the companions of both.

**Knowing each other**
- Knowing the same person isn't knowing each other. A dinner that's brought in comes without its own circles and brought-in dinners.
- Circles can be pasted, one on each line, with a tab, a semicolon, "&", "and" or a comma between names. If one line is refused, none is added. Two circles may have the same guests.
- Any other dinner can be brought in, even one that's locked or still to come. It's a copy, which is listed under the name and date that it had then. A guest is matched if their name is on its list, whether or not they had a seat. One who's added later isn't matched until it's brought in again.
- Reunions are shown only once some guests know each other, and hosts get the Relations tab only once there's something on it.

**Arranging a course**
- Meetings and stays go by the table, and not the seat. A guest with no seat meets nobody. Three courses in a row at one table make two stays, and coming back to a table later makes none, even after a course with no seat. A stay is marked in both its courses, and a host may make one by hand.
- Moving a guest to a taken seat swaps the two. If the guest had no seat, the other then waits for one. Letting go of a dragged guest over anything that covers the plan moves nobody, and shows no notice.
- A move is refused if that course has changed since the host saw it.
- A suggestion that's offered for its repeats may add reunions. A suggestion is refused if, when it arrives, it no longer saves what it was offered for, or would add a repeat.
- "Seat them for me" shares the guests out among the tables that it opens, if it finds a way to seat everyone like that. Otherwise a table that's opened to keep guests apart has just those who were left over, who may be one alone. If it leaves a guest waiting while a seat is free, it says whose tables the free seats are at.
- Undo goes back up to 100 steps, and lasts until the page is reloaded or the host arranges another course. It's offered only while the course is seated as one of the host's latest steps left it or found it, so it can come back after someone else's change. A change that isn't saved leaves Undo and Redo as they were.
- "Start over" asks first, naming the course and how many guests would lose their seats, which doesn't count pinned guests. If the course's seating or the pins are no longer as they were when it asked, nothing is cleared and the host is told. The exception is a pin that was lifted before the host's screen heard of it. That guest keeps their seat, and just those who were counted lose theirs.

**Pins**
- A pin wins in every course. Whoever had that seat gets the one that the pinned guest left, or waits if there was none, or if it's at the table of someone they're kept from. Anyone at the pin's table who's kept from the pinned guest waits too, and if they're pinned there, the pin is refused. An unpinned guest keeps the seat until they're moved.
- A pin, new or changed, asks first if any seated guest who isn't pinned yet would get another seat or lose theirs. That includes the guest being pinned, and a move within one table. The question has those courses in serving order, with their hosts, where each guest would go, and the dinner's repeats and any reunions, now and afterwards. It doesn't change while it's open, and declining goes back to the choice of seat. A pin that's refused asks nothing.
- If a pin's moves, when it arrives, aren't those that the organizer was shown, nothing is saved and they're asked again, even if there are now fewer or none. A move is a course, a guest and where they'd go, so a change to anything else in the question doesn't stop a pin.

**Keeping apart**
- Keeping apart two guests who share no table is saved at once. Otherwise the organizer is asked who gives way. If the courses that they share are different when the answer arrives, it's asked again, even if there are now none. If the one who gives way has been pinned meanwhile, it's refused.
- Lifting it, like removing a circle or dropping a dinner, is confirmed first, and gives nobody their seat back.

**Being away**
- An organizer marks a guest as away from the guest list or the seating plan, and is shown the seats that they'd give up, with the hosts. All of one guest's absences are saved together, or none is. They may be away for every course, and nobody starts out away in a new one. Pinning a guest who's away is refused.
- A guest who's away isn't waiting. They're listed apart, and left out of "Seat them for me", the course's count, how many seats the room is short, and the Print tab's warning. Their card says "Away". A move that would seat them is refused by their name, even if the course has changed in other ways too.

**Printing**
- Printing with a question or a form open prints the page behind it. A guest's evening, opened from the guest list, is printed in place of the page.
