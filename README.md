# New Neighbors Every Course

This web app makes the seating plan for a club dinner at which the guests change tables between courses. An organizer enters the guests and tables, and gives each course a host. Each host arranges their own course, and sees whom the others have already brought together. The app counts whom every guest meets, suggests swaps, and prints a card that tells each guest where to sit.

## Try it
You need Stet, and Node 22.15 or later. Start the server from this folder:

    ADMIN_EMAIL=you@example.com ADMIN_PASSWORD=try-a-small-dinner stet run --watch

1. Open http://127.0.0.1:8081, and sign in with that email address and password.
2. Press "Plan a dinner". Name it Spring Supper, choose any date from today on, and press "Create the dinner". It starts with three courses: Starter, Main and Dessert.
3. On the Guests tab, enter Ada, Ben, Cy, Dot, Eli, Fay, Gus, Hal and Ivy, in that order and one on each line. Press "Add guests".
4. On the Tables tab, enter 3 tables to add and 3 seats at each, and press "Add tables".
5. On the Seating tab, press "Seat them for me". Then choose Main and press it again, and do the same for Dessert. The figures now read **Meetings 27, Repeats 0, Each meets 6**.
6. Press "Lock the plan", so that nobody changes it once it's printed. On the Print tab, press "Print these".

You get nine cards. Gus's sends him to Table 1, seat 3 for Starter, to Table 3, seat 3 for Main, and to Table 2, seat 2 for Dessert. Ctrl-C stops the server.

You arranged every course yourself there, which an organizer can do while a course has no host. To share the work, invite people under People, or let them join, and give each a course on the Courses tab. `stet run` prints their mail in place of sending it.

## What else it does
**It counts meetings and repeats.** The first time that two guests share a table is a *meeting*, and each further time is a *repeat*, which the plan draws as a red thread. A host moves a guest by dragging them, or by choosing the guest and then a seat, and can undo that.

**It tries to part guests who already know each other.** Under Relations, the organizer enters *circles*, which are guests who all know each other. They can also *bring in* another dinner, whose guests have *met before* if they shared a table there, and so know each other too. A pair who know each other and share a table are a *reunion*, which is drawn as a dotted green thread.

**It tries to keep guests moving.** A guest who isn't pinned, and has one table for two courses in a row, *stays*, and is marked with a blue bar and an armchair. New neighbors matter more, so some rooms leave a few stays. Ada, Ben and Cy stay in the example above.

**It helps a host.** "Seat them for me" seats the guests who are still waiting, and the suggested swap improves a course that's already seated. Both put repeats first, then reunions, and then stays. Guests at fuller tables meet more people, so "Seat them for me" opens a spare table only to give more guests a seat. An organizer who wants more tables in use gives them fewer seats.

**It holds the hosts to the organizer's decisions.** The organizer can *pin* a guest to one seat for the whole evening, *keep two guests apart* so that they never share a table, or mark a guest as *away* for some of the courses. If that would cost anyone their seat, the organizer is shown so before it's saved.

## What's proved, and what's tested
### Proved, by `stet prove --thorough`
A proved rule holds for every input, where a test tries only some. Four limits apply to all of these, and each group adds its own.
- A proof is about calls that return, so it doesn't rule out a panic, or a search that never ends.
- The proofs trust Stet's store, its live updates, and its sign-in to say who is calling. Which roles count as organizers is only tested.
- None covers the page. That it shows the right plan, figures and questions, and sends what a person chose, is only tested.
- They say what an organizer's change can't do, and seldom what it must. Which changes are refused, and that the others do what was asked, is only tested, unless it's listed below. So is that a pin, a pair kept apart, an absence or a lock lasts until an organizer removes it.

**Every saved change** (src/state.stet):
- Someone who isn't an organizer can change nothing about a dinner but the seating of the course that they host.
- In a course that someone else hosts, even an organizer's change moves a guest only if:
  - they're pinned, struck off, or away for that course;
  - their seat is removed, or has someone pinned to it; or
  - they're left waiting, and someone they're kept from is at the table that they had.

  This is about one change at a time. An organizer can still remove the course or take it back, or rearrange it by pinning guests and then unpinning them, for instance.
- Each pinned guest has their pinned seat in every course.
- Only listed guests are seated, and only in seats that exist.
- Two guests who are kept apart share no table in any course, and aren't pinned at one.
- A guest who's away for a course has no seat in it, and isn't pinned.
- Each course has an id of its own and at most one host, and each host's course exists.
- A locked dinner isn't deleted, and its plan doesn't change, nor what's brought into it. Its name, date, place and hosts still can.
- Nobody has two seats in a course, or hosts two courses. The saved types can't express either.

**Arranging a course** (src/access.stet, src/seats.stet). Three checks are proved to pass exactly when they should. That a move goes through them, and is then saved, is only tested.
- Who may arrange it: its host, or an organizer if it has no host, and nobody while the plan is locked.
- Which seating goes in, just as it was sent: one that keeps the pins, keeps guests apart, has only real guests and seats, has nobody who's away, and puts no two in one seat. The course must also still be as the host saw it.
- Whether a suggested swap still helps: one that was offered for its repeats has to lower them. One that was offered for its reunions has to lower those, and add no repeat.

**Pinning** (src/pins.stet, share/pinning.stet). Here and in the next group, to have *agreed* is to have sent that answer. The server can't know what a person saw.
- A pin takes an unpinned guest from their seat only if the organizer agreed to that very move: the course, the guest, and where they'd go.
- A pin that isn't refused is saved exactly when the organizer agreed to all of its moves and no others. Otherwise nothing changes, and they're asked about just the moves that it would make.
- The question's repeats and reunions are what a recount would find, without the pin and with it. Its names and their order are only tested.

**Keeping apart** (src/apart.stet):
- If it isn't refused, it's saved exactly when the organizer agreed to all the courses in which the two share a table, and no others. Otherwise nothing changes, and they're asked about just those courses.
- Once it's saved, the two are kept apart. Only the one who gives way loses a seat, only in those courses, and never if they're pinned. Nobody else moves.

**Being away** (src/away.stet):
- Marking a guest as away takes their seat in the courses that they miss, and leaves them where they were in the others. Taking it back seats nobody.
- Nobody else moves, and nobody else's absences change.
- That the courses they miss are the ones that the organizer ticked is only tested.

**Privacy** (src/privacy.stet, src/dinners.stet):
- Someone who isn't an organizer learns nothing about a dinner that they don't host, not even that it exists, from the replies or refusals to any series of calls. That says nothing of how long a reply takes.
- The exception is a dinner that an organizer brings in. Hosts are then sent the pairs who met there, and nothing else of it. That those are the right pairs, in an order that tells nothing, is only tested.

The proof covers the calls that privacy.stet lists. The compiler refuses any other that opens a dinner without an organizer, but would allow one that only counts the dinners or looks for an id. It's only tested that members are refused the organizers' calls, and that visitors can only join, sign in and reset a password.

**Counting** (share/tally.stet):
- A guest's meetings are the different guests that they share a table with, and every further sharing is one of their repeats.
- A guest's reunions are the guests they meet who are in a circle with them, or whom the plan lists as having met them before. Looking a pair up in that list is only tested.
- The dinner's meetings, repeats and reunions are half of all the guests' together.
- The list of repeated pairs has each pair who share a table more than once, just once, and no others.

The rest holds for any plan that the server can have saved. *Better* means fewer repeats, then fewer reunions, and then fewer stays. An *allowed swap* is of two seated, unpinned guests, and joins no two who are kept apart.

**Moves and suggestions** (share/outlook.stet, stays.stet):
- What a move is said to do to the repeats and the reunions is what a recount of the whole dinner would find.
- A move is said to join two guests who are kept apart exactly when it would.
- A guest counts as staying exactly when they have the same table in the course before or after, and aren't pinned.
- The suggestion is an allowed swap, and no other is better. It lowers the repeats, or else lowers the reunions and adds no repeat, and changes each by just what it says.
- There's a suggestion whenever an allowed swap would do that. Moving a guest to an empty seat isn't considered.

**"Seat them for me"** (share/filling.stet, which names the files for its steps):
- It never moves a guest who already had a seat.
- It uses seats that exist, with no two guests in one, keeps guests apart, and seats nobody who's away.
- If nobody is kept apart, it seats everyone who isn't away, or fills the room.
- Otherwise, it leaves a guest waiting only if they can't take a free seat, even after moving one guest whom it seated. It doesn't try moving more, so a guest may wait when everyone could have had a seat.
- No allowed swap of two guests whom it seated would be better. That needn't be the best seating: how few repeats, reunions and stays it reaches is only tested. So are which tables it opens, that each gets more guests a seat, and the reason that it gives for a guest's waiting.

**Undo and Redo** (share/plan.stet):
- A seating that's brought back keeps the pins, keeps guests apart, has nobody who's away, and has only real guests and seats.
- Everyone is back in their earlier seat, unless they're now pinned, away or struck off, or that seat is gone or has someone pinned to it. And if two who are kept apart would share a table, each waits unless they're pinned.
- Which earlier seating comes back, and where a guest whom a pin displaces ends up, is only tested.

### Checked as it runs
- Only an organizer sets someone else's name.
- No seating has two guests in one seat, wherever it came from.
- A new course's or table's id isn't in use. The proofs of saved changes rest on that check. That a new guest's or circle's isn't is only tested.
- Every saved dinner follows the rules above on pins, seats, keeping apart, being away, ids and hosts. The proofs only show that a change keeps them true, so a new release checks all the dinners that it finds, and won't start if one is wrong.

### Only tested
The rest is tested by `stet test --thorough --scripts`, which also needs Chromium and Python 3. That includes all that the page shows or prints, which seat a drag ends on, "Start over", reading pasted circles, comparing and matching names, forgetting a guest who's struck off, and the limits on names, dates and sizes. src/state.tests breaks each rule on saved changes on purpose, since a rule that allowed too much would still be proved. The totals, the suggestion and "Seat them for me" are also compared with a recount on generated dinners, and each table that's opened with the same room without it. Scenes cover people acting at once, screens that are behind, lost replies, crashes, what outsiders are sent, and where things are drawn on a phone, a laptop and paper.

## Known limits
"Seat them for me" doesn't always find the best seating.
- It can leave a guest waiting when everyone would fit, since it moves only one guest to make a place. That happens with eight guests at two tables of four, if the last is kept from the first four.
- It opens tables in the order that they were added, whatever their size. Twelve guests, with a table of two and then two of six, are seated as two, five and five. So add the larger tables first.

Undo goes by how the course is seated, and not by who changed it.
- It goes off when someone else changes the course, as the organizer does by marking a seated guest as away. It comes back on if they put the course back as it was.
- It stays on if their change happens to reverse the host's last move, and then takes back the move before that one.
- If it brings back two guests who have since been kept apart, it can leave both waiting, with no notice.

An organizer's change can cost more than they expect.
- A pinned guest can't miss a course. They have to be unpinned, and then any host can move them.
- Marking a guest as away also takes a seat that a host gives them while the save is on its way, and doesn't ask again.
- Taking seats from a table unseats whoever had them, even if they'd fit in its other seats. The form doesn't say who.
- Bringing a dinner in again forgets whom a guest met there, if that guest has been renamed since.

The page has a few rough edges.
- A pasted circle such as `Mr & Mrs Roe, Bo` is refused, since one name has "&" in it. A semicolon in place of the comma works.
- Typing a whole name and pressing Enter picks the first guest whose name contains it, so "Eli" can pick Amelia.
- Canceling a drag with Escape can end in a needless "Choose a guest first, and then their seat."
- On a slow link, a move or an Undo straight after a suggested swap is refused, as if someone else had changed the course.
- A host's move can send a guest to another page of the sorted guest list, which closes the organizer's form for that guest.

## Finding your way
- NOTES.md has the rules that must always hold, and the details that this page leaves out.
- share/ is the plan and its arithmetic, which the server and the page both use. Start at plan.stet, or at filling.stet for "Seat them for me". reseating.stet and share/proofs/ are only for the proofs, and never run.
- src/ is the server. state.stet has the rules for every change, access.stet says who may do what, and names.stet says which names are allowed.
- site/src/ is the page. Start at dinner_screen.stet, and see room.stet for how a host's moves are made.
- A .tests file is beside the code that it tests. The scenes, which run the page against the server, are in src/, and share the helpers in src/party.tests.

The page uses Stet's own parts, with these exceptions. Seats use only the `dragging` helper of extra/sortable, since its board pushes rows along, where guests have to trade numbered seats. The organizer's tables, the circles, the pairs who are kept apart and the dinners that are brought in are plain lists and not data tables, as each row is just a line or two of text. The questions on a pin, on keeping guests apart and on "Start over" are drawn in Stet's `AlertDialog` and not by `dialog.confirm`, since two have lists of moves or courses, and "Start over" has to see the course as it is when the host agrees. The courses that a guest misses are plain checkboxes, as there are at most eight.

## Putting it online
Stet's pages are experimental, and `stet doc KNOWN.pages` lists their known bugs. Some copies of Stet leave out that guide, and the two that are named below.

For a hosting service, run `stet release --verify --target x86_64-linux-gnu` and then `stet deploy docker`, which adds a Dockerfile and out/backup. `stet doc DEPLOY BACKUPS` has the details.

Those commands need three tools that your copy of Stet may lack, and each says so if one is missing.
- `--verify` needs stet-theorem, which is in the separate download of Stet's extra tools. Without it, the release is still built, but isn't verified.
- The Dockerfile needs stet-service-files. Without it, you can still run out/main yourself.
- out/backup needs stet-backup. Without it there's no backup tool, so get it before you keep real dinners.

Ship everything in out/, and give it these settings.
- HOST=0.0.0.0 serves other machines, and PORT is 8080 by default. HOSTS lists the names that people call it by, separated by commas, such as notes.example.com or a router's nas.lan or nas.fritz.box. The server refuses any other, apart from an address or a local name such as localhost.
- STET_BEHIND_PROXY=https says that a proxy in front of it handles TLS. With no proxy, as on a local network, set it to `none`. Passwords and cookies then travel unencrypted.
- DATA is the folder that it saves in, which has to be on a disk that lasts. After the first start, set DATA_THERE=1, so that it won't start empty if that disk is missing. Back it up with `out/backup --from FOLDER --to NEW_FOLDER`, and never with cp.
- ADMIN_EMAIL and ADMIN_PASSWORD add an admin. Use an address that's yours, since its mail can reset the password. If no admin can sign in, a new address adds another. Without these, a new server starts but has no organizer.
- SMTP is the mail relay's HOST:PORT, and SMTP_LOGIN is user:password@HOST if it needs a login. MAIL_FROM is the sender's address, and SITE_URL is where a mail's links lead.

Back up the data before upgrading. Once this release has saved a dinner, a release from before guests could be away won't open it.

Admins give out roles, and can demote or disable each other. Anyone can join, and one account's calls aren't limited, so a member who floods the server can slow it for the others.
