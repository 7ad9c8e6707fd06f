# Notes

## Open questions
- **Should "Seat them for me" open a spare table to save stays or repeats?** Here it doesn't, since that table may not be laid. So eight guests with three tables of eight sit at the first all evening, with 56 repeats over three courses, and no swap helps. The brief has guests move after every course, so it could instead use every table that the organizer entered.
- **Should an organizer who hosts a course be held to that course alone?** The brief says that hosts can change only their own, and never move a pinned guest. Here such an organizer keeps an organizer's powers: they can arrange a course that has no host, and move or lift a pin.
- **Should a pin ask first if it would move guests in courses that hosts have arranged?** Here it moves them at once, and unpinning doesn't move them back. So a mistaken pin changes every host's work for good, and by pinning and unpinning, an organizer can rearrange a course that someone else hosts.
- **Should "Start over" ask first?** Here it relies on Undo, which is gone after a reload, or once a new pin has changed the course.
- **Should one account's calls be limited?** Anyone can join, and here they aren't. One member who floods the server slows the others' calls, and what a day's saves leave behind takes memory. The alternatives are `calls_per_tenant_per_second` in src/routes.stet, or joining by invitation only.

## Rules that always hold
- A host who isn't an organizer can change only their own course. Nobody hosts two courses of a dinner.
- A course has at most one host, and removing the course dismisses them.
- Nobody arranges a course that someone else hosts, except through an organizer's changes to the guests, tables and pins. Each of those moves only the guests in it who have to move.
- A pinned guest is in their pinned seat in every course. A host can never move them.
- Nobody has two seats in one course, and no seat has two guests.
- Only guests on the list are seated, and only in seats that exist.
- A pair who share a table several times count as one meeting. Each further time is a repeat.
- A pinned guest never counts as a stay.
- "Seat them for me" never moves a guest who already had a seat. Afterwards, no swap of two guests whom it seated would lower the repeats, or lower the stays without raising the repeats.
- A suggested swap stays within one course, moves no pinned guest, and lowers the dinner's repeats.
- Only an organizer can add or delete a dinner, or change its guests, tables, pins, courses or hosts.
- While an organizer has a plan locked, nobody can change its guests, tables, pins, courses or seats, or delete it.
- Only the organizers and a dinner's own hosts can see it. They see every course of it.

## Other rules
- The roles are member, organizer and admin. An admin is an organizer who also gives out roles. Anyone can join as a member, and sees nothing until they're given a course.
- A server is one club. It may have several organizers, and each of them can run any of its dinners.
- An organizer may arrange a course while it has no host, or if they're its host. To step in for someone, they first take the course back.
- A dinner's id, which is in its address, shows when it was created.
- Guests are names on a list, and need no account.
- Two guests meet if they're at the same table, in any seats. A guest with no seat meets nobody.
- A stay is a guest who isn't pinned being at the same table, in any seat, for two courses that are served one straight after the other. Three such courses make two stays. Coming back to a table later isn't one, even if the guest had no seat in between.
- A dinner has up to 200 guests, 8 courses and 50 tables of 2 to 24 seats. Every course uses the same tables. A new dinner starts with Starter, Main and Dessert.
- No two guests, tables or courses of a dinner share a name, whatever its case, spacing or invisible marks. A pasted line that shows nothing is passed over. If one name in a pasted list is refused, none is added.
- Moving a guest to a taken seat swaps the two. If the guest had no seat, the other then waits for one.
- The suggestion is the single swap of two seated guests that saves the most repeats, and among those, one that leaves the fewest stays. It's refused if it no longer lowers the repeats when it arrives.
- "Seat them for me" opens another table only when those in use are too few. It looks first for few repeats, and then for few stays against the courses before and after, but may not find the fewest.
- A move is refused if that course has changed since the host saw it. Undo lasts until the page is reloaded, the host arranges another course, or anyone else changes this one. A change that isn't saved leaves Undo and Redo as they were. Undo and Redo bring a seating back without any guests or seats that have been removed since, and with the pins as they are now.
- A pin that's made after the hosts have begun wins in every course. Whoever had that seat gets the one that the pinned guest left, or waits for a seat if there was none.
- An unpinned guest stays where they are until a host moves them.
- Removing a table or some of its seats unseats whoever had them. It's refused if one of them is pinned.
- A course keeps its seating when its host changes. A host whose account is disabled or withdrawn stays listed until an organizer replaces them. Nobody is mailed about being made a host.
- A locked dinner's name, date, place and hosts can still be changed.
- A dinner can't be given a date that's over in every time zone. Once its date has passed, it's listed under past dinners, and can still be changed.
