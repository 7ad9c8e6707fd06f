# Notes

## Rules that always hold
- A host who isn't an organizer can change only their own course. Nobody hosts two courses of a dinner.
- A course has at most one host, and removing the course dismisses them.
- Nobody arranges a course that someone else hosts, except through an organizer's changes to the guests, tables, pins, who is kept apart and who is away. Each of those moves only the guests in it who have to move.
- A pinned guest is in their pinned seat in every course. A host can never move them.
- A pin never moves or unseats an unpinned guest unless the organizer was shown that very move and agreed to it.
- Two guests who are kept apart never share a table, whoever acts, and in whatever order.
- Keeping two guests apart unseats only the one who gives way, who is never pinned, and only in the courses that the organizer was shown and agreed to.
- A guest who's away for a course has no seat in it, whoever acts, and in whatever order.
- Marking a guest as away moves nobody else, and changes no other course. Taking it back seats nobody.
- A drag never changes a seat that the host couldn't see where they let go.
- A question that's declined changes nothing, not even Undo and Redo.
- Nobody has two seats in one course, and no seat has two guests.
- Only guests on the list are seated, and only in seats that exist.
- A pair who share a table several times count as one meeting. Each further time is a repeat.
- A pair who know each other and share a table are one reunion, however often they do. They're still a meeting, and any repeats.
- A pinned guest never counts as a stay.
- "Seat them for me" never moves a guest who already had a seat, and passes over those who are away. Afterwards, no allowed swap of two guests whom it seated would be better, going first by the repeats, then the reunions and then the stays. While a seat is free, it leaves a guest waiting only if there's no place for them, even by moving one guest whom it seated.
- "Seat them for me" opens a spare table only if it then seats more guests than it would at the tables before that one.
- A suggested swap stays within one course, moves no pinned guest, and brings together no two who are kept apart. It lowers the dinner's repeats, or else lowers its reunions and adds no repeat.
- Only an organizer can add or delete a dinner, or change its guests, tables, pins, courses, hosts, circles, the dinners that are brought in, who is kept apart, or who is away.
- While an organizer has a plan locked, nobody can change its guests, tables, pins, courses, seats, circles, the dinners that are brought in, who is kept apart or who is away, or delete it.
- Only the organizers and a dinner's own hosts can see it. They see every course of it.
- Of a dinner that's brought in, hosts learn which pairs have met before, and nothing else, not even how often.
- Who knows whom, and who is kept apart, is never printed or exported, from any tab, whatever question, form or notice is open.

## Other rules
- The roles are member, organizer and admin. An admin is an organizer who also gives out roles. Anyone can join as a member, and sees nothing until they're given a course.
- A server is one club. It may have several organizers, and each of them can run any of its dinners.
- An organizer may arrange a course while it has no host, or if they're its host. To step in for someone, they first take the course back.
- An organizer who hosts a course keeps an organizer's powers.
- One account's calls aren't limited.
- A dinner's id, which is in its address, shows when it was created.
- Guests are names on a list, and need no account.
- Two guests meet if they're at the same table, in any seats. A guest with no seat meets nobody, whether they're waiting or away.
- A stay is a guest who isn't pinned being at the same table, in any seat, for two courses that are served one straight after the other. Three such courses make two stays. Coming back to a table later isn't one, even if the guest had no seat in between.
- A dinner has up to 200 guests, 8 courses and 50 tables of 2 to 24 seats. Every course uses the same tables. A new dinner starts with Starter, Main and Dessert.
- A dinner has up to 300 circles of any size, 24 dinners brought in, and 300 pairs kept apart.
- No two guests, tables or courses of a dinner share a name, whatever its case, spacing, invisible marks, or kind of apostrophe or I. A pasted line that shows nothing is passed over. If one name in a pasted list is refused, none is added.
- A guest's, table's or course's name with a line break of any kind is refused. One that was saved like that stays until it's changed.
- A dinner that was saved with two spellings of one name keeps both, and each can be edited without being renamed. There, a pasted or brought-in name means the guest who's spelled that way, or else the first of the two. Bringing such a dinner into one that lists the name once gives that guest the companions of both.
- Two guests know each other if one circle has both, or if they shared a table at a dinner that was brought in. Knowing the same person isn't enough, and that dinner's own circles and brought-in dinners don't come with it.
- Circles can be pasted, one on each line, with a tab, a semicolon, "&", "and" or a comma between names. If one line is refused, none is added. Two circles may have the same guests.
- A guest who's struck off leaves their circles, the pairs who have met before, those who are kept apart and those who are away. A circle that's left with one guest goes too.
- Any other dinner can be brought in, even one that's locked or still to come. A guest is matched if their name is on its list, whether or not they had a seat. A guest who's added later isn't matched until that dinner is brought in again. It's listed under the name and date that it had then.
- Reunions are shown only once some guests know each other, and hosts get the Relations tab only once there's something on it.
- Moving a guest to a taken seat swaps the two. If the guest had no seat, the other then waits for one.
- Letting go of a dragged guest over a bar, a notice or anything else that covers the plan moves nobody, and shows no notice.
- The suggestion is the allowed swap of two seated guests that saves the most repeats, then the most reunions, and then the most stays. One that's offered for its repeats may add reunions, and is refused if it no longer lowers the repeats when it arrives. One that's offered for its reunions is refused if it would by then add a repeat or save no reunion.
- "Seat them for me" opens tables in the order that they were added, each only if it then seats more guests than it would at those before it, and never for a guest who's away or to save stays, reunions or repeats. It shares the guests out among them if it finds a way to seat everyone like that. Otherwise a table that's opened to keep guests apart has just those who were left over, who may be one alone. It looks first for few repeats, then for few reunions, and then for few stays against the courses before and after, but may not find the fewest. It searches just as hard whether or not any guests know each other. If it leaves a guest waiting while a seat is free, it says whose tables the free seats are at.
- A move is refused if that course has changed since the host saw it. Undo lasts until the page is reloaded, the host arranges another course, or anyone else changes this one's seating. A change that isn't saved leaves Undo and Redo as they were. Undo and Redo bring a seating back without any guests or seats that have been removed since, without anyone who's now away, and with the pins as they are now. Any two who are kept apart and would then share a table both wait, unless one is pinned.
- "Start over" asks first, naming the course and how many guests would lose their seats, which doesn't count pinned guests. If the course's seating or the pins are no longer as they were when the question was put, nothing is cleared and the host is told. The one exception is a pin that was lifted before the host's screen heard of it: that guest keeps their seat, and just those who were counted lose theirs.
- A pin that's made after the hosts have begun wins in every course. Whoever had that seat gets the one that the pinned guest left, or waits for a seat if there was none, or if it's at the table of someone they're kept from. Anyone who's kept from the pinned guest, and would be at their table, waits too. If that person is pinned there, the pin is refused.
- A pin, new or changed, disturbs a course if a guest who has a seat there, and isn't pinned yet, would get another seat or lose theirs. That includes the guest being pinned, and a move within one table. A pin that disturbs no course is saved at once, and one that's refused asks nothing.
- Any other pin asks first. The question has each disturbed course in serving order, with its host, where each of those guests would go, and the dinner's repeats and any reunions, now and afterwards. It stays as it was put while it's open. Declining goes back to the choice of seat.
- If a pin's moves, when it arrives, aren't those that the organizer was shown, nothing is saved and they're asked again, even if there are now fewer moves or none. A move is a course, a guest and where they'd go, so a change to the repeats, a name, a host or the courses' order doesn't stop a pin.
- An unpinned guest stays where they are until a host moves them.
- Keeping apart two guests who share no table is saved at once. Otherwise the organizer is asked who gives way. If the courses that they share are different when the answer arrives, it's asked again, even if there are now none. If the one who gives way has been pinned meanwhile, it's refused. Lifting it, like removing a circle or dropping a dinner, is confirmed first, and gives nobody their seat back.
- A pinned guest can't miss a course. Marking one as away is refused until they're unpinned, and pinning a guest who's away is refused until that's taken back.
- All of one guest's absences are saved together, or none is. They may be away for every course, and nobody starts out away in a new one. Before it's saved, the organizer is told that the guest gives up their seat in each, and is shown the seats that they have just then, with the hosts. One that a host gives them while the save is on its way goes too.
- A guest who's away isn't waiting, so they're left out of the course's count, of how many seats the room is short in it, and of the Print tab's warning. A move that would seat them is refused by their name, even if the course has changed in other ways too.
- Removing a table or some of its seats unseats whoever had them. It's refused if one of them is pinned.
- A course keeps its seating when its host changes. A host whose account is disabled or withdrawn stays listed until an organizer replaces them. Nobody is mailed about being made a host.
- Printing with a question or a form open over the page prints the page behind it. A guest's evening, opened from the guest list, is printed in place of the page.
- A locked dinner's name, date, place and hosts can still be changed.
- A dinner can't be given a date that's over in every time zone. Once its date has passed, it's listed under past dinners, and can still be changed.
