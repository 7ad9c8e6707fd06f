# New Neighbors Every Course

A seating plan for a club dinner at which the guests change tables between courses. The organizer enters the guests and tables, pins anyone who has to stay put, and gives each course a host. Each host arranges their own course while seeing, as it happens, whom the others have brought together. The app counts whom every guest meets, draws a red thread between pairs who share a table again, and suggests the swap that saves the most repeats. When the plan is done, lock it and print a card for each guest.

"Seat them for me" fills a course, and tries not to let a guest who isn't pinned *stay* at one table for two courses in a row. Of the swaps that save the most repeats, the suggestion is one that leaves the fewest stays. New neighbors come first, so some rooms leave a few stays. At four tables of four, for instance, having no repeats means that one guest stays at each table at each change. The seating plan gives each guest who stays a blue bar and an armchair, in both courses. A host may still make a stay by hand.

"Seat them for me" opens no spare table, whether to save stays or repeats, since guests at fuller tables meet more people. An organizer who wants more tables in use gives them fewer seats.

Two things ask first, since they can cost a host their work. A pin that would move or unseat anyone shows the organizer those moves, course by course, and the repeats before and after. "Start over" tells the host how many guests would lose their seats.

    ADMIN_EMAIL=you@example.com ADMIN_PASSWORD=… stet run --watch    # needs Node 22.15 or later

Open http://127.0.0.1:8081, sign in as that admin, and plan a dinner. Invite the hosts under People, or let them join, and `stet run` prints the mail. The server also starts with no settings, but then has no organizer. Admins give out roles, and can demote or disable each other.

## What's proved, and what's tested
### Proved, by `stet prove --thorough`
A proof is about calls that return, so it doesn't rule out a panic, or a search that never ends.

**Saved changes,** for every mutation (src/state.stet):
- Someone who isn't an organizer can change nothing about a dinner but the seating of the course that they host.
- No one change moves a guest in a course that someone else hosts, not even an organizer's, unless that guest is pinned or struck off, or their seat is removed or has someone pinned to it. An organizer can still remove the course, take it back, or rearrange it by pinning, agreeing to the moves and then unpinning.
- Each pinned guest has their pinned seat in every course, and only listed guests are seated, in seats that exist.
- Each course has an id of its own and at most one host, and each host's course exists.
- A locked plan doesn't change, and its dinner isn't deleted.

These trust Stet's store, and its sign-in to say who is calling. Which roles count as organizers is only tested. Nobody can have two seats in a course, or host two courses, because the saved types can't express it.

**Arranging a course** (src/access.stet, src/seats.stet):
- A caller may arrange it exactly when the plan is unlocked, and they host the course, or they're an organizer and nobody does.
- Their seating goes into the plan, as it was sent, exactly when the course is as they saw it, and the seating keeps the pins, has only real guests and seats, and puts no two guests in one seat.
- The further check on a suggestion passes exactly when the dinner's repeats have fallen.

That the two mutations make all of those checks and save the result is only tested. So is that an organizer's valid changes are accepted, and do what was asked.

**Pinning** (src/pins.stet, share/pinning.stet):
- A pin leaves every seated guest who wasn't pinned where they were, unless the call agreed to that very move: the course, the guest, and their new seat or its loss.
- A pin that isn't refused is saved exactly when the call agreed to all of its moves and no others. Otherwise no dinner changes, and the reply is a question with just the moves that it would make.
- A question's two counts of repeats are what a recount of the plan would find, without the pin and with it.

The server can't know what a person saw. That the page shows the question, and sends its moves only once the organizer agrees, is only tested. So are the question's names and order, which pins are refused, and all of the question that "Start over" asks.

**Privacy** (src/privacy.stet): whatever a member calls, and however often, no reply or refusal depends on a dinner that they don't host, or on whether it exists. That covers the exports that are listed there, and the compiler refuses any other that opens a dinner without an organizer, though not one that only counts the dinners or looks for an id. It says nothing of timing, and trusts Stet's live updates to send only those replies. That members are refused the organizers' exports, and visitors all but joining, signing in and resetting a password, is only tested.

**Counting** (share/tally.stet):
- A guest's meetings are the different guests that they share a table with, and every further sharing is one of their repeats.
- The dinner's meetings and repeats are half of all the guests' together.
- The list of repeated pairs has each pair who share a table more than once, just once, and no others.

**Help for a host,** for any plan that the server can have saved (share/outlook.stet, filling.stet, plan.stet and stays.stet):
- What a move is said to do to the repeats is what a recount of the whole dinner would find.
- A suggested swap never names a pinned guest, and lowers the dinner's repeats by just as many as it says. No other swap of two seated, unpinned guests saves more, or saves as many and leaves fewer stays. So there's a suggestion whenever such a swap would save a repeat.
- "Seat them for me" never moves a guest who already had a seat. It seats everyone or else fills the room, in seats that exist, with no two guests in one. It leaves no swap among the guests it seated that would save a repeat, or save a stay without adding one. Which tables it opens, and which whole tables it trades, is only tested.
- A seating that Undo or Redo brings back keeps the pins, has only real guests and seats, and differs from the earlier one only for guests who have to move. Which earlier one it is, and where a displaced guest ends up, is only tested.
- The tables at which a guest would stay are exactly those that they have in the course before or after, and a pinned guest has none.

The last two groups stop at share/. That the page passes in the right plan, and shows or sends what comes back, is only tested.

### Checked as it runs
- Only an organizer sets someone else's name.
- No seating has two guests in one seat, wherever it came from.
- A new course's or table's id isn't in use. The proofs of saved changes rest on that check. That a new guest's isn't is only tested.
- Every saved dinner follows the rules above on pins, seats, ids and hosts. The proofs only show that a change keeps them true, so a new release checks all the dinners that it finds, and won't start if one is wrong.

### Only tested
The rest is tested by `stet test --thorough --scripts`, which also needs Chromium and Python 3. That includes all that the page shows, and the limits on names, dates and sizes. src/state.tests breaks each rule on saved changes on purpose, since a rule that allowed too much would still be proved. The totals, the suggestion and "Seat them for me" are also compared with a recount on generated dinners. Scenes cover people acting at once, screens that are behind, lost replies, crashes, what outsiders are sent, and where things are drawn on a phone, a laptop and paper.

## Finding your way
- NOTES.md has the rules, and any open questions.
- share/ is the plan and its arithmetic, which the server and the page both use. Start at plan.stet. reseating.stet and share/proofs/ are only for the proofs, and never run.
- src/ is the server. state.stet has the rules for every change, and access.stet says who may do what.
- site/src/ is the page. Start at dinner_screen.stet, and see room.stet for how a host's moves are made.

The page uses Stet's own parts, with two exceptions. Seats use only the `dragging` helper of extra/sortable, since its board pushes rows along, where guests have to trade numbered seats. The organizer's tables are a plain list and not a data table, as each is just a name and a size. The two questions are drawn in Stet's `AlertDialog` and not by `dialog.confirm`, since one has a list of moves, and the other has to see the course as it is when the host agrees.

## Putting it online
Stet's pages are experimental, and `stet doc KNOWN.pages` lists their known bugs.

For a hosting service, run `stet release --verify --target x86_64-linux-gnu` and then `stet deploy docker`, which adds a Dockerfile and out/backup. Ship everything in out/, and give it these settings. `stet doc DEPLOY BACKUPS` has the rest.
- HOST=0.0.0.0 serves other machines, and PORT is 8080 by default. HOSTS lists the names that people call it by, separated by commas, such as notes.example.com or a router's nas.lan or nas.fritz.box. The server refuses any other, apart from an address or a local name such as localhost.
- STET_BEHIND_PROXY=https says that a proxy in front of it handles TLS. With no proxy, as on a local network, set it to `none`. Passwords and cookies then travel unencrypted.
- DATA is the folder that it saves in, which has to be on a disk that lasts. After the first start, set DATA_THERE=1, so that it won't start empty if that disk is missing. Back it up with `out/backup --from FOLDER --to NEW_FOLDER`, and never with cp.
- ADMIN_EMAIL and ADMIN_PASSWORD add an admin. Use an address that's yours, since its mail can reset the password. If no admin can sign in, a new address adds another.
- SMTP is the mail relay's HOST:PORT, and SMTP_LOGIN is user:password@HOST if it needs a login. MAIL_FROM is the sender's address, and SITE_URL is where a mail's links lead.

Anyone can join, and one account's calls aren't limited, so a member who floods the server can slow it for the others.
