# Who the Yearbook Is Missing

Families offer photos through a public form, and hand in each picture with the code that it gives them. The yearbook staff work through those offers beside the roster. They confirm who "Liz" or "Kaitlyn O'Neill" is, and place photos on spreads, while the queue keeps putting first the photos that would bring in a student who isn't in the book yet.

## Starting it

    ADMIN_EMAIL=you@example.com ADMIN_PASSWORD=a-long-password stet run --watch

The public form is at http://127.0.0.1:8081. Follow "Yearbook staff", sign in, and press "Load the sample school". Invite editors under Staff, whose mail `stet run` prints. Any adviser can demote or disable another, which also withdraws the invitations that they sent.

At the desk, J and K move among photos, Y confirms a name, P places the photo and D drops it. Z undoes your last move, and asks first only if someone would lose their only appearance. When the book is full, S lists the photos that it could be swapped with, best first, and for a placed photo, those that it could trade spreads with. Each photo under Spreads has that list too. To clear junk, search with /, press Enter, pick all that's found with Shift+X, and drop them with Shift+D. X picks one photo. Press ? for the rest.

`stet prove` proves the claims, and `stet test --scripts` runs the tests, which need Node 22.15, Chromium and Python 3.9. After changing a saved type, run `stet accept`.

## Limits to know

- **An offer has from 1 to 40 names, of up to 60 characters each.** An accent that's typed as a separate mark counts as a character. With the spaces between them, the names can take 10,000 bytes.
- **Swaps are weighed one at a time.** So the best swap at each step may not make the best book. A balance also counts clear guesses, which bring nobody in until they're confirmed.
- **A class list knows a student by name and grade.** So a corrected spelling or grade looks like a new student: edit the student on the roster before you paste it. A late namesake needs both lines in one list, since one line alone is taken for the student who is already there. Give namesakes each a "Goes by", which is all that tells them apart.
- **A full name among other words is suggested, whatever those words say.** So "friend of Ben Wright" suggests Ben, and moves the photo up the queue. It counts for nothing until someone confirms it.
- **A family's codes are kept by their browser tab.** On a shared computer, the next person at that tab sees them until they're cleared. A family that has lost one has to ask the staff, who can search by sender.

## What's proved, and what's tested

NOTES.md has the rules, and REVIEWS.md the bugs that a review found. The proofs trust Stet's store for what it saves and finds, and its sign-in for who is calling. They say nothing of a call that panics.

Unless a rule says otherwise, it's proved of the server's answers and what it saves. The page is only tested: what it shows, what each key does, and that it sends the server what the person saw and chose. Where a rule lists students, it's proved which students they are, and the names beside them are only tested.

These are proved of every change, including any that's added later:

- No student who stays on the roster loses their only appearance, unless the page sent back a warning that names them.
- No spread is left with more photos than slots, and no photo on a spread that's gone.
- Every move of a photo is counted, so Z can tell whether anyone has moved it since, even away and back.
- Only staff change matches or move photos, and a match has to be undone before it's changed. Only an adviser changes the roster, the spreads or the public form, or deletes an offer. Nobody rewrites an offer.

These are proved of what the server does today:

- **Counts.** The roster lists every student once, with the number of placed photos in which they're confirmed.
- **The queue.** The desk lists every offer once, in the right pile. A waiting photo brings in just the missing students who are confirmed in it or are the one best guess for a name in it, once each. Making those guesses is only tested. Photos that bring in more come first. A tie goes to the photo that's the only chance for more students, then to the one whose doubtful names fit more missing students, and then to the older offer.
- **Warnings.** The warning for dropping a photo, sending it back, undoing a match or a move, or cutting a spread has just the students who would lose their only appearance, once each. Going ahead works if the warning is still the same, and is refused if those students have changed. It takes away only the appearances that it's meant to.
- **Placing.** It works exactly when the photo is where the editor saw it and the spread has a free slot, and it changes nothing else. Of two editors who reach for a last slot, the first gets it and the other's photo stays in the queue.
- **Swapping.** The question before a swap has just the students who would come into the book and those who would leave it, once each. The swap works exactly when both photos are where the editor saw them and those are still the same students. It exchanges the two photos' places, and just those students come and go. It changes no other photo, no match, no "Picture handed in" tick and no spread's number of photos.
- **Trading.** It works exactly when the two photos are on different spreads, where the editor saw them. It then exchanges their places, and otherwise does nothing. It changes no other photo, no tick, no spread's number of photos and nobody's count.
- **Undoing.** When a photo is placed, dropped or sent back, the server tells the page where it really was. Undoing that move puts it back there, and changes no other photo, no match and no tick. It works only if the offer hasn't been deleted, nobody has moved the photo since, and any spread that it came from has a free slot. Then it does work, if its warning is still the same. That Z picks your last move, and forgets it when it should, is only tested.
- **Finding a swap.** The search finds every photo that could be swapped, once each, and orders them by their balances and losses as NOTES.md says. The rest is only tested: working out those balances and losses, making the list's rows from what was found, the list of trades, and who is named as unconfirmed.
- **Dropping several.** It works exactly when every picked photo is waiting. It then drops just those, and otherwise none, and never changes anyone's count.
- **Class lists.** A paste never changes or removes a student. It picks just enough lines to add for each line to have a student of its own, so the same list would add nobody again. The rest is only tested: reading the lines, telling whether a line and a student are alike, which of several like lines is skipped, and saving those that are added.
- **Matching.** Confirming a name or adding a student to a photo saves that one match, and changes nothing else. That a valid match is never refused is only tested.
- **The public form.** What it says comes from the adviser's settings alone. Whether a properly filled-in offer is refused, and in what words, depends only on those settings, the number of offers and the limit for each network address. No two saved offers have the same code, but a deleted offer's code can be given out again. That codes are random isn't proved. Starting over never opens or closes the form, and clears only wording that's the same as the sample's.
- **Privacy.** An offer or a student's details can only be read for a signed-in member of staff. That doesn't cover the matches, where each photo is or the number of students.

Two things are proved of the page. The step that skips a warning's dialog goes ahead only if the warning names nobody. And from what each photo brings in, the page finds just the students whose last waiting photos have all been picked to drop.

Three rules are checked on every change, and aren't proved: a match is to a student on the roster, a place or a match belongs to an offer, and an open invitation's sender, if one is on record, is still an adviser who isn't disabled. These are only tested:

- That an invitation records who sent it, and that one with no sender on record ends when any adviser is removed.
- That a key acts only on the name that you chose, and that a change which you ask for during another is made, or the page says that it wasn't.
- That the public form's reason for refusing what was typed is true.
- The rest of each reply, such as the counts beside a photo's names, and the pages beside a student.
- That the store makes changes one at a time, and saves nothing of one that's refused. The rules for a last slot, a swap and a changed warning rely on that.
- What happens when editors act at once, a reply is lost or the server restarts.
- That each route refuses those who may not use it, and that only an adviser changes the staff. The access test prints a note that it can't try every change that has a warning, so a scene in src/access.tests tries all six.
- That no other reply to a visitor depends on the roster, another offer, a match or a photo's place, apart from the limits in NOTES.md. How long a reply takes isn't compared.
- That the desk still opens when a stranger has filled the form with junk.
- The guesses at names, which stop at the limits in NOTES.md. The nicknames are mostly English and Spanish, so give any other in a student's "Goes by".

With 2,500 students and 1,500 offers in which every name is misspelled, each of the desk's two large queries took about a third of a second (test/large_school.py), and the desk, the spreads and the roster each opened in under a second in Chromium. With the form full of junk, a query took up to three seconds. A photo's list of swaps opened in Chromium in 0.2 seconds with 900 students and 600 offers, and in 0.8 with 2,500 and 3,000.

## Finding your way

- src/state.stet has the tables and their rules, and src/access.stet says who may read them. src/families.stet is all that a visitor can do, apart from signing in or resetting a password.
- src/counting.stet, src/queue.stet, src/guessing.stet, src/weighing.stet and src/namesakes.stet are plain functions of the book. src/removing.stet has the warnings, and src/heeded.stet the record of the last one. A swap is one of its removals, and src/swapping.stet has the list and the question that lead to it. An undo is another, and src/placing.stet has the move that it takes back.
- site/src/ is the page, with the review desk in site/src/review/. site/src/last_move.stet keeps the move that Z would undo. The desk also listens to the whole document, for keys in the top bar or in a dialog that has been answered.

The page uses Stet's data table, dialogs, comboboxes, tabs, menus, toasts and shortcuts. It leaves out four parts that might have fit. The data table's own checkboxes forget a row that leaves the table, but a picked photo that leaves the queue has to stop the drop, so the desk keeps an extra/data_table/selection of its own. The list of swaps is a combobox and not a table, since it's for typing and picking one, in a fixed order. The data table's grid edits cells, but the desk's cursor is on a photo and its names. extra/sortable puts rows in order by hand, but the queue orders itself, and a spread's slots have no order. extra/panes would let the roster be resized, but it has no more to show when it's wider.

## Putting it online
Stet's pages are experimental.

For a hosting service, run `stet release --verify --target x86_64-linux-gnu` and then `stet deploy docker`, which adds a Dockerfile and out/backup. Ship everything in out/, and give it these settings. `stet doc DEPLOY BACKUPS` has the rest.
- HOST=0.0.0.0 serves other machines, and PORT is 8080 by default. HOSTS lists the names that people call it by, separated by commas, such as notes.example.com or a router's nas.lan or nas.fritz.box. The server refuses any other, apart from an address or a local name such as localhost.
- STET_BEHIND_PROXY=https says that a proxy in front of it handles TLS. With no proxy, as on a local network, set it to `none`. Passwords and cookies then travel unencrypted.
- DATA is the folder that it saves in, which has to be on a disk that lasts. After the first start, set DATA_THERE=1, so that it won't start empty if that disk is missing. Back it up with `out/backup --from FOLDER --to NEW_FOLDER`, and never with cp. A release from before Z can't open what a later one has saved, so back up before upgrading.
- ADMIN_EMAIL and ADMIN_PASSWORD add the first adviser. Use an address that's yours, since its mail can reset the password. If no adviser can sign in, a new address adds another.
- SMTP is the mail relay's HOST:PORT, and SMTP_LOGIN is user:password@HOST if it needs a login. MAIL_FROM is the sender's address, and SITE_URL is where a mail's links lead. Invitations and forgotten passwords need these. If the relay refuses an invitation, only the server's log says so.
