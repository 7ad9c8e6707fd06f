# Notes

## Open questions
There are none.

## Rules that always hold
- A host who isn't an organizer can change only their own course. Nobody hosts two courses of a dinner.
- A course has at most one host, and removing the course dismisses them.
- Nobody arranges a course that someone else hosts, except through an organizer's changes to the guests, tables and pins. Each of those moves only the guests in it who have to move.
- A pinned guest is in their pinned seat in every course. A host can never move them.
- A pin never moves or unseats an unpinned guest unless the organizer was shown that very move and agreed to it.
- A question that's declined changes nothing, not even Undo and Redo.
- Nobody has two seats in one course, and no seat has two guests.
- Only guests on the list are seated, and only in seats that exist.
- A pair who share a table several times count as one meeting. Each further time is a repeat.
- A pinned guest never counts as a stay.
- "Seat them for me" never moves a guest who already had a seat. Afterwards, no swap of two guests whom it seated would lower the repeats, or lower the stays without raising the repeats.
- A suggested swap stays within one course, moves no pinned guest, and lowers the dinner's repeats.
- Only an organizer can add or delete a dinner, or change its guests, tables, pins, courses or hosts.
- While an organizer has a plan locked, nobody can change its guests, tables, pins, courses or seats, or delete it.
- Only the organizers and a dinner's own hosts can see it. They see every course of it.

## Other rules
- The roles are member, organizer and admin. An admin is an organizer who also gives out roles. Anyone can join as a member, and sees nothing until they're given a course.
- A server is one club. It may have several organizers, and each of them can run any of its dinners.
- An organizer may arrange a course while it has no host, or if they're its host. To step in for someone, they first take the course back.
- An organizer who hosts a course keeps an organizer's powers.
- One account's calls aren't limited.
- A dinner's id, which is in its address, shows when it was created.
- Guests are names on a list, and need no account.
- Two guests meet if they're at the same table, in any seats. A guest with no seat meets nobody.
- A stay is a guest who isn't pinned being at the same table, in any seat, for two courses that are served one straight after the other. Three such courses make two stays. Coming back to a table later isn't one, even if the guest had no seat in between.
- A dinner has up to 200 guests, 8 courses and 50 tables of 2 to 24 seats. Every course uses the same tables. A new dinner starts with Starter, Main and Dessert.
- No two guests, tables or courses of a dinner share a name, whatever its case, spacing or invisible marks. A pasted line that shows nothing is passed over. If one name in a pasted list is refused, none is added.
- Moving a guest to a taken seat swaps the two. If the guest had no seat, the other then waits for one.
- The suggestion is the single swap of two seated guests that saves the most repeats, and among those, one that leaves the fewest stays. It's refused if it no longer lowers the repeats when it arrives.
- "Seat them for me" opens another table only when those in use are too few, and never to save stays or repeats. It looks first for few repeats, and then for few stays against the courses before and after, but may not find the fewest.
- A move is refused if that course has changed since the host saw it. Undo lasts until the page is reloaded, the host arranges another course, or anyone else changes this one. A change that isn't saved leaves Undo and Redo as they were. Undo and Redo bring a seating back without any guests or seats that have been removed since, and with the pins as they are now.
- "Start over" asks first, naming the course and how many guests would lose their seats, which doesn't count pinned guests. If the course's seating or the pins are no longer as they were when the question was put, nothing is cleared and the host is told. The one exception is a pin that was lifted before the host's screen heard of it: that guest keeps their seat, and just those who were counted lose theirs.
- A pin that's made after the hosts have begun wins in every course. Whoever had that seat gets the one that the pinned guest left, or waits for a seat if there was none.
- A pin, new or changed, disturbs a course if a guest who has a seat there, and isn't pinned yet, would get another seat or lose theirs. That includes the guest being pinned, and a move within one table. A pin that disturbs no course is saved at once, and one that's refused asks nothing.
- Any other pin asks first. The question has each disturbed course in serving order, with its host, where each of those guests would go, and the dinner's repeats now and afterwards. It stays as it was put while it's open. Declining goes back to the choice of seat.
- If a pin's moves, when it arrives, aren't those that the organizer was shown, nothing is saved and they're asked again, even if there are now fewer moves or none. A move is a course, a guest and where they'd go, so a change to the repeats, a name, a host or the courses' order doesn't stop a pin.
- An unpinned guest stays where they are until a host moves them.
- Removing a table or some of its seats unseats whoever had them. It's refused if one of them is pinned.
- A course keeps its seating when its host changes. A host whose account is disabled or withdrawn stays listed until an organizer replaces them. Nobody is mailed about being made a host.
- A locked dinner's name, date, place and hosts can still be changed.
- A dinner can't be given a date that's over in every time zone. Once its date has passed, it's listed under past dinners, and can still be changed.
