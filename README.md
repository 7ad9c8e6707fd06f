# New Neighbors Every Course

A seating plan for a club dinner at which the guests change tables between courses. The organizer enters the guests and tables, pins anyone who has to stay put, and gives each course a host. Each host arranges their own course while seeing, as it happens, whom the others have brought together. The app counts whom every guest meets, draws a red thread between pairs who share a table again, and suggests the swap that saves the most repeats. When the plan is done, lock it and print a card for each guest.

Under Relations, the organizer says who already knows whom. A *circle* is guests who all know each other, picked by name or pasted a line at a time. *Bringing in* another dinner copies who shared a table there, and hosts see those pairs but nothing else of it. A pair who know each other and share a table are a *reunion*, which the seating plan counts, and marks with a dotted green thread and a handshake. If no swap saves a repeat, the suggestion is one that saves reunions. The organizer can also *keep two guests apart*, and then no move, pin, suggestion or Undo puts them at one table. None of this is printed or exported.

A guest who comes late or leaves early can be marked as *away* for some of the courses, from the guest list or the seating plan. They give up those seats, which the organizer is shown before saving. Each course lists them apart from those who are waiting, no move, "Seat them for me" or Undo seats them there, and their card says "Away". A pinned guest has to be unpinned first.

"Seat them for me" fills a course, and tries not to let a guest who isn't pinned *stay* at one table for two courses in a row. For it and for the suggestion, repeats come first, then reunions, and then stays. New neighbors matter most, so some rooms leave a few stays. At four tables of four, for instance, having no repeats means that one guest stays at each table at each change. The seating plan gives each guest who stays a blue bar and an armchair, in both courses. A host may still make a stay by hand.

"Seat them for me" opens no spare table to save stays, reunions or repeats, since guests at fuller tables meet more people. It may open one to keep guests apart, and says why if it has to leave one waiting. An organizer who wants more tables in use gives them fewer seats.

Three things ask first, since they can cost a host their work. A pin that would move or unseat anyone shows the organizer those moves, course by course, and the repeats before and after. Keeping apart two guests who share a table asks who gives way, and shows the courses that it costs them. "Start over" tells the host how many guests would lose their seats.

    ADMIN_EMAIL=you@example.com ADMIN_PASSWORD=… stet run --watch    # needs Node 22.15 or later

Open http://127.0.0.1:8081, sign in as that admin, and plan a dinner. Invite the hosts under People, or let them join, and `stet run` prints the mail. The server also starts with no settings, but then has no organizer. Admins give out roles, and can demote or disable each other.

## What's proved, and what's tested
### Proved, by `stet prove --thorough`
A proof is about calls that return, so it doesn't rule out a panic, or a search that never ends.

**Saved changes,** for every mutation (src/state.stet):
- Someone who isn't an organizer can change nothing about a dinner but the seating of the course that they host.
- No one change moves a guest in a course that someone else hosts, not even an organizer's, unless that guest is pinned or struck off, or their seat is removed or has someone pinned to it, or they're left waiting with someone they're kept from at the table that they had, or they lose their seat by being away for it. An organizer can still remove the course, take it back, or rearrange it by pinning guests, keeping them apart or marking them as away, and then lifting that.
- Each pinned guest has their pinned seat in every course, and only listed guests are seated, in seats that exist.
- Two guests who are kept apart share no table in any course, and aren't pinned at one.
- A guest who's away for a course has no seat in it, and isn't pinned.
- Each course has an id of its own and at most one host, and each host's course exists.
- A locked plan doesn't change, nor what's brought into it, and its dinner isn't deleted.

These trust Stet's store, and its sign-in to say who is calling. Which roles count as organizers is only tested. Nobody can have two seats in a course, or host two courses, because the saved types can't express it.

**Arranging a course** (src/access.stet, src/seats.stet):
- A caller may arrange it exactly when the plan is unlocked, and they host the course, or they're an organizer and nobody does.
- Their seating goes into the plan, as it was sent, exactly when the course is as they saw it, and the seating keeps the pins, has only real guests and seats, has nobody who's away, and puts no two guests in one seat, and no two who are kept apart at one table.
- The further check on a suggestion passes exactly when the dinner's repeats have fallen, or if it was offered for its reunions, when those have fallen and the repeats haven't risen.

That the two mutations make all of those checks and save the result is only tested. So is that an organizer's valid changes are accepted, and do what was asked.

**Pinning** (src/pins.stet, share/pinning.stet):
- A pin leaves every seated guest who wasn't pinned where they were, unless the call agreed to that very move: the course, the guest, and their new seat or its loss.
- A pin that isn't refused is saved exactly when the call agreed to all of its moves and no others. Otherwise no dinner changes, and the reply is a question with just the moves that it would make.
- A question's counts of repeats and reunions are what a recount of the plan would find, without the pin and with it.

The server can't know what a person saw. That the page shows the question, and sends its moves only once the organizer agrees, is only tested. So are the question's names and order, which pins are refused, and all of the question that "Start over" asks.

**Keeping apart** (src/apart.stet):
- A call that isn't refused is saved exactly when it agreed to all the courses in which the two share a table, and no others. Otherwise no dinner changes, and the reply is a question with just those courses.
- When it's saved, the two are kept apart, and nobody has moved but the one who gives way. They aren't pinned if they lose a seat, and lose only seats in the courses that were agreed to.

That the page shows that question, which calls are refused, and that a pair stay apart until that's lifted or one is struck off, is only tested.

**Being away** (src/away.stet):
- Once a call is saved, the guest is away for just the courses that its reply lists, and nobody else's absences have changed.
- That guest has no seat in those courses, and is where they were in the others. Nobody else has moved.

That those are the courses that the organizer ticked, that they're shown the seats first, which calls are refused, and that an absence lasts until it's taken back or the guest is struck off, is only tested.

**Privacy** (src/privacy.stet): whatever a member calls, and however often, no reply or refusal depends on a dinner that they don't host, or on whether it exists. That covers the exports that are listed there, and the compiler refuses any other that opens a dinner without an organizer, though not one that only counts the dinners or looks for an id. It says nothing of timing, and trusts Stet's live updates to send only those replies. The pairs who met at a dinner that's brought in become part of this one's plan, and a dinner's screen is sent nothing else that's kept of it (src/dinners.stet). That those are the right pairs, in an order that tells nothing, is only tested. That members are refused the organizers' exports, and visitors all but joining, signing in and resetting a password, is only tested.

**Counting** (share/tally.stet):
- A guest's meetings are the different guests that they share a table with, and every further sharing is one of their repeats.
- A guest's reunions are the guests they meet who are in a circle with them, or whom the plan lists as having met them before. Looking a pair up in that list is only tested.
- The dinner's meetings, repeats and reunions are half of all the guests' together.
- The list of repeated pairs has each pair who share a table more than once, just once, and no others.

**Help for a host,** for any plan that the server can have saved (share/outlook.stet, filling.stet, making_room.stet, plan.stet and stays.stet):
- What a move is said to do to the repeats and the reunions is what a recount of the whole dinner would find. It's said to be allowed exactly when it leaves no two who are kept apart at one table.
- A suggested swap never names a pinned guest, joins two who are kept apart, or adds a repeat. It lowers the repeats or the reunions, and changes each by just as many as it says. No other allowed swap of two seated, unpinned guests is better, going by repeats, then reunions and then stays. There's a suggestion whenever such a swap would save a repeat, or a reunion without adding a repeat.
- "Seat them for me" never moves a guest who already had a seat. It uses seats that exist, with no two guests in one, keeps guests apart, and seats nobody who's away. It leaves a guest waiting only if there's no place for them, even by moving one guest whom it seated, so with nobody kept apart it seats everyone who isn't away or fills the room. It leaves no allowed swap among the guests it seated that would be better. Which tables it opens, which whole tables it trades, how few reunions it reaches, and the reason it gives for a guest's waiting, are only tested.
- A seating that Undo or Redo brings back keeps the pins, keeps guests apart, has nobody who's away, and has only real guests and seats. It differs from the earlier one only for guests who are away or have to move, and for the unpinned guests of each pair who are kept apart and would share a table, who wait. Which earlier one it is, and where a displaced guest ends up, is only tested.
- The tables at which a guest would stay are exactly those that they have in the course before or after, and a pinned guest has none.

The last two groups stop at share/. That the page passes in the right plan, and shows or sends what comes back, is only tested.

### Checked as it runs
- Only an organizer sets someone else's name.
- No seating has two guests in one seat, wherever it came from.
- A new course's or table's id isn't in use. The proofs of saved changes rest on that check. That a new guest's or circle's isn't is only tested.
- Every saved dinner follows the rules above on pins, seats, keeping apart, being away, ids and hosts. The proofs only show that a change keeps them true, so a new release checks all the dinners that it finds, and won't start if one is wrong.

### Only tested
The rest is tested by `stet test --thorough --scripts`, which also needs Chromium and Python 3. That includes all that the page shows or prints, reading pasted circles, matching another dinner's names, forgetting a guest who's struck off, and the limits on names, dates and sizes. src/state.tests breaks each rule on saved changes on purpose, since a rule that allowed too much would still be proved. The totals, the suggestion and "Seat them for me" are also compared with a recount on generated dinners. Scenes cover people acting at once, screens that are behind, lost replies, crashes, what outsiders are sent, and where things are drawn on a phone, a laptop and paper.

## Finding your way
- NOTES.md has the rules, and any open questions.
- share/ is the plan and its arithmetic, which the server and the page both use. Start at plan.stet. reseating.stet and share/proofs/ are only for the proofs, and never run.
- src/ is the server. state.stet has the rules for every change, and access.stet says who may do what.
- site/src/ is the page. Start at dinner_screen.stet, and see room.stet for how a host's moves are made.

The page uses Stet's own parts, with these exceptions. Seats use only the `dragging` helper of extra/sortable, since its board pushes rows along, where guests have to trade numbered seats. The organizer's tables, the circles, the pairs who are kept apart and the dinners that are brought in are plain lists and not data tables, as each row is just a line or two of text. The three questions are drawn in Stet's `AlertDialog` and not by `dialog.confirm`, since two have lists of moves or courses, and "Start over" has to see the course as it is when the host agrees. The courses that a guest misses are plain checkboxes, as there are at most eight.

## Putting it online
Stet's pages are experimental, and `stet doc KNOWN.pages` lists their known bugs.

For a hosting service, run `stet release --verify --target x86_64-linux-gnu` and then `stet deploy docker`, which adds a Dockerfile and out/backup. Ship everything in out/, and give it these settings. `stet doc DEPLOY BACKUPS` has the rest.
- HOST=0.0.0.0 serves other machines, and PORT is 8080 by default. HOSTS lists the names that people call it by, separated by commas, such as notes.example.com or a router's nas.lan or nas.fritz.box. The server refuses any other, apart from an address or a local name such as localhost.
- STET_BEHIND_PROXY=https says that a proxy in front of it handles TLS. With no proxy, as on a local network, set it to `none`. Passwords and cookies then travel unencrypted.
- DATA is the folder that it saves in, which has to be on a disk that lasts. After the first start, set DATA_THERE=1, so that it won't start empty if that disk is missing. Back it up with `out/backup --from FOLDER --to NEW_FOLDER`, and never with cp.
- ADMIN_EMAIL and ADMIN_PASSWORD add an admin. Use an address that's yours, since its mail can reset the password. If no admin can sign in, a new address adds another.
- SMTP is the mail relay's HOST:PORT, and SMTP_LOGIN is user:password@HOST if it needs a login. MAIL_FROM is the sender's address, and SITE_URL is where a mail's links lead.

Once this release has saved a dinner, one from before guests could be away won't open the data, so back it up before upgrading.

Anyone can join, and one account's calls aren't limited, so a member who floods the server can slow it for the others.
