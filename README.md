# Who the Yearbook Is Missing

Families offer photos through a public form, and hand in each picture with the code that it gives them. The yearbook staff work through those offers beside the roster. They confirm who "Liz" or "Kaitlyn O'Neill" is, and place photos on spreads, while the queue keeps putting first the photos that would bring in a student who isn't in the book yet.

## Starting it

    ADMIN_EMAIL=you@example.com ADMIN_PASSWORD=a-long-password stet run --watch

The public form is at http://127.0.0.1:8081. Follow "Yearbook staff", sign in, and press "Load the sample school". Invite editors under Staff, whose mail `stet run` prints. Any adviser can demote or disable another, which also withdraws the invitations that they sent.

At the desk, J and K move among photos, Y confirms a name, P places the photo and D drops it. Z undoes your last move, and asks first only if someone would lose their only appearance. When the book is full, S lists the photos that it could be swapped with, best first, and for a placed photo, those that it could trade spreads with. Each photo under Spreads has that list too. To clear junk, search with /, press Enter, pick all that's found with Shift+X, and drop them with Shift+D. X picks one photo. Press ? for the rest.

`stet prove` proves the claims, and `stet test --scripts` runs the tests, which need Node 22.15, Chromium and Python 3.9. After changing a saved type, run `stet accept`.

## Limits to know

- **Swaps are weighed one at a time.** So the best swap at each step may not make the best book. A balance also counts clear guesses, which bring nobody in until they're confirmed.
- **A class list knows a student by name and grade.** So a corrected spelling or grade looks like a new student: edit the student on the roster before you paste it. A late namesake needs both lines in one list, since one line alone is taken for the student who is already there. Give namesakes each a "Goes by", which is all that tells them apart.
- **A full name among other words is suggested, whatever those words say.** So "friend of Ben Wright" suggests Ben, and moves the photo up the queue. It counts for nothing until someone confirms it.
- **A family's codes are kept by their browser tab.** On a shared computer, the next person at that tab sees them until they're cleared. A family that has lost one has to ask the staff, who can search by sender.

## What's proved, and what's tested

NOTES.md has the rules. The proofs take the word of Stet's store for what it saves and finds, and of its sign-in for who is calling. They stop at what a query or a mutation returns, and say nothing of a call that panics.

These are proved of every change, including any that's added later:

- No student who stays on the roster loses their only appearance, unless the same change records a warning that names them. Only `removing.remove` can record one, and it records the one that the page sent back.
- No spread is left with more photos than slots, and no photo on a spread that's gone.
- Each time that a photo changes place, its number of moves goes up. That number never falls while its offer is saved.
- Only staff change matches or places, and a match is never replaced. Only an adviser changes the roster, the spreads or the public form, or deletes an offer. Nobody rewrites one.

These are proved of today's queries and mutations, from the saved rows:

- **Counts.** The roster lists every student once, with the number of placed photos in which they're confirmed.
- **The queue.** The desk lists every offer once, in the pile that it's saved in. Given the guesses at names, a waiting photo brings in just the missing students who are confirmed in it or whom a name clearly means, once each. Those that bring in more come first, and ties are settled as NOTES.md says.
- **Warnings.** A warning has just the students who would lose their only appearance, once each. A removal works if its warning is still the same, is refused if that list of students has changed, and takes away no other appearances. That's proved of the students' ids, and that the names beside them come from the saved roster is only tested.
- **Placing.** It works exactly when the photo is where the editor saw it and the spread has a free slot, and it changes nothing else. Of two editors who reach for a last slot, the first gets it and the other's photo stays in the queue. That the store takes them one at a time, and that the page asks for the spread that the editor chose, are only tested.
- **Swapping.** The question has just the students who would come into the book and those who would leave it, once each. A swap works exactly when both photos are where the editor saw them and those are still the same students. It then exchanges the two photos' places, and moves no other. It changes no match, no tick and no spread's number of photos, and just those students come and go. That's proved of the students' ids. That the store undoes a refused swap, and that the page sends back the question that it showed, are only tested.
- **Trading.** It works exactly when the two photos are on different spreads, where the editor saw them. It then exchanges their places, and otherwise does nothing. It changes no other photo, no tick, no spread's number of photos and nobody's count.
- **Undoing.** Placing, dropping or sending back one photo answers with where it really was and is, and with its number of moves. Undoing that move works only if the same offer is still there with that number, and any spread that it came from has a free slot. Then it does work, if its warning is still the same. It puts that photo back, and changes no other, no match and no tick. That the page keeps the answer to this tab's last move, sends it back unchanged and forgets it when it should, is only tested.
- **Finding a swap.** The function behind the list has every photo that could be swapped, once each. Given each one's balance and losses, they're in the order that NOTES.md says. Working out those balances and losses, the list of trades and who is named as unconfirmed are only tested, against a slow model.
- **Dropping several.** It works exactly when every photo that's sent is still waiting. It then drops just those, and otherwise none, and never changes anyone's count. Given what each photo brings in, the function behind the question finds just the students whom the picked photos bring in and no other would. That the page sends the photos that were picked, and shows those students, is only tested.
- **Class lists.** A paste never changes or removes a student. Pairing marks each line as added or skipped, and adds just enough for each line to have a like student of its own, so the same list would add nobody again. Reading the lines, what counts as alike, which of several like lines is skipped, and saving those that are added, are only tested.
- **Matching.** Confirming a name or adding a student saves that one match, and changes nothing else. That a fair one is accepted is only tested.
- **The public form.** Its notice comes from the adviser's settings alone. Apart from the limit for each address, whether an offer is refused, and in what words, depends only on those settings and on how many offers there are. No two offers get the same code. Each comes from `random_code`, which isn't itself proved to be random. Starting over never opens or closes the form, or changes the adviser's own words on it.

Code can only look inside an offer or a student on behalf of a signed-in member of staff. That doesn't cover the matches, the places or the number of students, which any route could read. On the page, the one function that skips a warning's dialog is proved to do so only if the warning names nobody.

Three rules are checked on every change, and aren't proved: a match is to a student on the roster, a place or a match belongs to an offer, and an open invitation's sender, if one is on record, is still an adviser who isn't disabled. These are only tested:

- All that the page shows, including the names in a warning or a swap's question, the highlight in a list of swaps, the cursor after an undo, a namesake's "Goes by" and a family's receipts.
- That an invitation records who sent it, and that one with no sender on record ends when any adviser is removed.
- The rest of each reply, such as the names and counts on a photo's chips, and the pages beside a student.
- What happens when editors act at once, a reply is lost or the server restarts.
- That each route refuses those who may not use it, and that only an adviser changes the staff. The access test can't make every kind of removal work, and prints a note to say so. A scene in src/access.tests tries all six in its place.
- That no other reply to a visitor depends on the roster, another offer, a match or a photo's place, apart from the limits in NOTES.md. How long a reply takes isn't compared.
- That the desk still opens when a stranger has filled the form with junk.
- The guesses at names, which stop at the limits in NOTES.md. The nicknames are mostly English and Spanish, so give any other in a student's "Goes by".

With 2,500 students and 1,500 offers in which every name is misspelled, each of the desk's two large queries took about a third of a second (test/large_school.py), and the desk, the spreads and the roster each opened in under a second in Chromium. With the form full of junk, a query took up to three seconds. A photo's list of swaps opened in Chromium in 0.2 seconds with 900 students and 600 offers, and in 0.8 with 2,500 and 3,000.

## Finding your way

- src/state.stet has the tables and their rules, and src/access.stet says who may read them. src/families.stet is all that a visitor can do, apart from signing in or resetting a password.
- src/counting.stet, src/queue.stet, src/guessing.stet, src/weighing.stet and src/namesakes.stet are plain functions of the book. src/removing.stet has the warnings, and src/heeded.stet the record of the last one. A swap is one of its removals, and src/swapping.stet has the list and the question that lead to it. An undo is another, and src/placing.stet has the move that it takes back.
- site/src/ is the page, with the review desk in site/src/review/. site/src/last_move.stet keeps the move that Z would undo.

The page uses Stet's data table, dialogs, comboboxes, tabs, menus, toasts and shortcuts. It leaves out four parts that might have fit. The data table's own checkboxes forget a row that leaves the table, but a picked photo that leaves the queue has to stop the drop, so the desk keeps an extra/data_table/selection of its own. The list of swaps is a combobox and not a table, since it's for typing and picking one, in a fixed order. The data table's grid edits cells, but the desk's cursor is on a photo and its names. extra/sortable puts rows in order by hand, but the queue orders itself, and a spread's slots have no order. extra/panes would let the roster be resized, but it has no more to show when it's wider.

## Putting it online
Stet's pages are experimental.

For a hosting service, run `stet release --verify --target x86_64-linux-gnu` and then `stet deploy docker`, which adds a Dockerfile and out/backup. Ship everything in out/, and give it these settings. `stet doc DEPLOY BACKUPS` has the rest.
- HOST=0.0.0.0 serves other machines, and PORT is 8080 by default. HOSTS lists the names that people call it by, separated by commas, such as notes.example.com or a router's nas.lan or nas.fritz.box. The server refuses any other, apart from an address or a local name such as localhost.
- STET_BEHIND_PROXY=https says that a proxy in front of it handles TLS. With no proxy, as on a local network, set it to `none`. Passwords and cookies then travel unencrypted.
- DATA is the folder that it saves in, which has to be on a disk that lasts. After the first start, set DATA_THERE=1, so that it won't start empty if that disk is missing. Back it up with `out/backup --from FOLDER --to NEW_FOLDER`, and never with cp. A release from before Z can't open what a later one has saved, so back up before upgrading.
- ADMIN_EMAIL and ADMIN_PASSWORD add the first adviser. Use an address that's yours, since its mail can reset the password. If no adviser can sign in, a new address adds another.
- SMTP is the mail relay's HOST:PORT, and SMTP_LOGIN is user:password@HOST if it needs a login. MAIL_FROM is the sender's address, and SITE_URL is where a mail's links lead. Invitations and forgotten passwords need these.
