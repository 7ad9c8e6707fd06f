# Notes

## Open questions
- **May an organizer arrange a course?** The brief only says that hosts do. Here an organizer may while it has no host, or if they're its host. To step in for someone, they first take the course back.
- **Is there more than one organizer?** Here a server is one club, which may have several, and each of them can run any of its dinners.
- **What if a guest is pinned after the hosts have begun?** The pin wins in every course. Whoever had that seat gets the one that the pinned guest left, or waits for a seat if there was none.

## Rules that always hold
- A host can change only their own course, and hosts at most one course of a dinner.
- A pinned guest is in their pinned seat in every course. A host can never move them.
- Nobody has two seats in one course, and no seat has two guests.
- Only guests on the list are seated, and only in seats that exist.
- A pair who share a table several times count as one meeting. Each further time is a repeat.
- A suggested swap stays within one course, moves no pinned guest, and lowers the dinner's repeats.
- Only an organizer can add or delete a dinner, or change its guests, tables, pins, courses or hosts.
- While an organizer has a plan locked, nobody can change its guests, tables, pins, courses or seats, or delete it.
- Only the organizers and a dinner's own hosts can see it. They see every course of it.

## Other rules
- The roles are member, organizer and admin. An admin is an organizer who also gives out roles. Anyone can join as a member, and sees nothing until they're given a course.
- Guests are names on a list, and need no account.
