# Who the Yearbook Is Missing

Every spring a yearbook adviser finds out, too late, that some students appear only in their portrait. This web app shows her who they are while there's still time, and which photos would bring them in.

Families offer photos through a public form. They type who is in each one, and hand in the picture itself with the code that the form gives them. The adviser and her editors work through those offers at a review desk, beside the roster. They confirm who "Liz" or "Kaitlyn O'Neill" is, and place photos on the book's spreads. The queue keeps putting first the photos that would bring in a missing student.

## Trying it

1. Start the app from this folder. It saves its work in data/, and this example needs that to be new.

       ADMIN_EMAIL=you@example.com ADMIN_PASSWORD=a-long-password stet run --watch

2. Open the public form at http://127.0.0.1:8081. Follow "Yearbook staff", and sign in with that address and password.
3. Press "Load the sample school". The roster says "30 of 60 still missing", and the first photo in the queue is "Planting the garden beds".
4. Press Y three times to confirm its names. "Espie" is Esperanza Molina, Rosa Delgado is spelled right, and "Kaitlyn O'Neill" is Caitlin O'Neil.
5. Press P to list the spreads, and then Enter to place the photo on "First days". The roster now says "27 of 60 still missing".

For your own school, clear the sample under Settings, paste your class lists under Roster, and plan the pages under Spreads. Invite editors under Staff, whose mail `stet run` prints. Any adviser can demote or disable another, which also withdraws the invitations that they sent.

## Working at the desk

- J and K move among the photos. Y confirms a name, P places the photo and D drops it.
- Z undoes your last move. It asks first only if someone would lose their only appearance.
- When the book is full, S lists the photos that this one could be swapped with, best first. For a placed photo, it also lists those that it could trade spreads with. Each photo under Spreads has that list too.
- To clear junk, search with /, press Enter, pick all that's found with Shift+X, and drop them with Shift+D. X picks one photo.
- Press ? for the rest of the keys.

## Limits to know

- **An offer has from 1 to 40 names, of up to 60 characters each.** An accent that's typed as a separate mark counts as a character. With the spaces between them, the names can take 10,000 bytes.
- **Swaps are weighed one at a time.** So the best swap at each step may not make the best book. A balance also counts clear guesses, which bring nobody in until they're confirmed.
- **A class list knows a student by name and grade.** So a corrected spelling or grade looks like a new student: edit the student on the roster before you paste it. A late namesake needs both lines in one list, since one line alone is taken for the student who is already there. Give namesakes each a "Goes by", which is all that tells them apart.
- **The nicknames that it knows are mostly English and Spanish.** Give any other in a student's "Goes by".
- **A full name among other words is suggested, whatever those words say.** So "friend of Ben Wright" suggests Ben, and moves the photo up the queue. It counts for nothing until someone confirms it.
- **A family's codes are kept by their browser tab.** On a shared computer, the next person at that tab sees them until they're cleared. A family that has lost one has to ask the staff, who can search by sender.

Four bugs are known, and haven't been fixed:

- "OMAR'S FRIEND" in capitals, or "James' friend", is a clear guess for that student. Any clear guess, even a wrong one, takes the "only chance" warning off his real photo.
- An exact name can tie with a similar one, as Mohamed Mohamed does with Mohamed Ali. His photo then has no "only chance" warning.
- If you open a photo from Spreads and go to the queue, a reload puts the cursor back on that placed photo.
- The desk's roster and the Roster screen's tiles put Álvarez and de la Cruz after Zhang.

## What's proved, and what's only tested

A rule that's proved holds for every input, and one that's only tested has held for the cases that were tried. In short, the server's counts, queue, warnings and moves are proved, while the guesses at names and nearly all of the page are only tested.

The proofs are about what the server answers and saves, unless they name the page. They trust Stet's store for what it saves and finds, and its sign-in for who is calling. They say nothing of a call that panics. Where a rule lists students, it's proved which students they are, but not the names beside them.

### Proved of every change, even one that's added later

- No student who stays on the roster loses their only appearance, unless the page sent back a warning that names them.
- No spread is left with more photos than slots, and no photo is left on a spread that's gone.
- Every move of a photo is counted, so Z can tell whether anyone has moved it since, even away and back.
- Only staff change matches or move photos, and a match has to be undone before it's changed.
- Only an adviser changes the roster, the spreads or the public form, or deletes an offer. Nobody rewrites an offer.

### Proved of what the app does today

**Who is missing**

- The roster lists every student once, with the number of placed photos in which they're confirmed.
- The desk lists every offer once, in the right pile.
- A waiting photo brings in just the missing students who are confirmed in it or are a clear guess, once each. A clear guess is the one best guess for a name.
- Photos that bring in more come first. A tie goes to the photo that's the only chance for more students, then to the one whose doubtful names fit more missing students, and then to the older offer.

**Warnings**

- A warning has just the students who would lose their only appearance, once each. That covers dropping a photo, sending it back, swapping it, undoing a match or a move, and cutting a spread. A swap's also has just those who would come into the book.
- Going ahead works if the warning is still the same, and is refused if those students have changed. It changes only the appearances that it's meant to, and just the students in the warning come and go.
- On the page, the step that skips a warning's dialog goes ahead only if the warning names nobody.
- From what each photo brings in, the page finds just the students whose last waiting photos have all been picked to drop.

**Moving photos**

- Placing works exactly when the photo is where the editor saw it and the spread has a free slot. It changes nothing else. Of two editors who reach for a last slot, the first gets it and the other's photo stays in the queue.
- A swap works exactly when both photos are where the editor saw them, and its warning still has the same students. A trade works exactly when the two photos are on different spreads, where the editor saw them, and otherwise does nothing.
- Both exchange the two photos' places. Neither changes another photo, a match, a "Picture handed in" tick or any spread's number of photos, and a trade changes nobody's count.
- The search for swaps finds every photo that could be swapped, once each, and orders them by their balances and losses as NOTES.md says.
- Dropping several photos works exactly when all of them are waiting. It then drops just those, and otherwise none. It never changes anyone's count.
- When a photo is placed, dropped or sent back, the server tells the page where it really was. Undoing that move puts it back there, and changes no other photo, no match and no tick.
- An undo works only if the offer hasn't been deleted, nobody has moved the photo since, and any spread that it came from is still there with a free slot. Then it does work, if its warning is still the same.

**Students and matches**

- A pasted class list never changes or removes a student. It picks just enough lines to add for each line to have a student of its own, so the same list would add nobody again.
- Confirming a name or adding a student to a photo saves that one match, and changes nothing else.

**The public form and privacy**

- What the form says comes from the adviser's settings alone. Starting over never opens or closes it, and clears only wording that's the same as the sample's.
- Whether a properly filled-in offer is refused, and in what words, depends only on those settings, the number of offers and the limit for each network address.
- No two saved offers have the same code, but a deleted offer's code can be given out again.
- An offer or a student's details can only be read for a signed-in member of staff. That doesn't cover the matches, where each photo is or the number of students.

### Checked on every change, but not proved

- A match is to a student on the roster, and a place or a match belongs to an offer.
- An open invitation's sender, if one is on record, is still an adviser who isn't disabled.

### Only tested

- **The page.** Tests cover what it shows, what each key does, and that it sends the server what the person saw and chose. They check that a key acts only on the name that you chose, and that Z picks your last move and forgets it when it should. They also check that a change which you ask for during another is made, or the page says that it wasn't.
- **Guesses and matches.** Tests cover the guesses at names, which stop at the limits in NOTES.md, and that a valid match is never refused.
- **The list of swaps.** Tests cover working out the balances and losses, making the rows from what was found, the list of trades, and who is named as unconfirmed.
- **Class lists.** Tests cover reading the lines, telling whether a line and a student are alike, which of several like lines is skipped, and saving those that are added.
- **The rest of each reply.** That includes the counts beside a photo's names, and the pages beside a student.
- **The public form.** Tests check that its reason for refusing what was typed is true, and that the desk still opens when a stranger has filled the form with junk. That its codes are random isn't proved.
- **Access.** Tests check that each route refuses those who may not use it, and that only an adviser changes the staff. They check that an invitation records who sent it, and that one with no sender on record ends when any adviser is removed.
- **Other replies to a visitor.** Tests check that none depends on the roster, another offer, a match or a photo's place, apart from the limits in NOTES.md. They don't compare how long a reply takes.
- **Races and failures.** Tests cover editors who act at once, a lost reply and a restart. They check that the store makes changes one at a time, and saves nothing of one that's refused. The rules for a last slot, a swap and a changed warning rely on that.

## How fast it is

With 2,500 students and 1,500 offers in which every name is misspelled, each of the desk's two large queries took about a third of a second (test/large_school.py), and the desk, the spreads and the roster each opened in under a second in Chromium. With the form full of junk, a query took up to three seconds. A photo's list of swaps opened in Chromium in 0.2 seconds with 900 students and 600 offers, and in 0.8 with 2,500 and 3,000.

## Changing it

NOTES.md has the rules that a change has to keep. `stet prove` proves the claims, and `stet test --scripts` runs the tests, which need Node 22.15, Chromium and Python 3.9. The access test prints a note that it can't try every change that has a warning, so a scene in src/access.tests tries all six. After changing a saved type, run `stet accept`.

The server is in src/.

- state.stet has the tables and their rules, and access.stet says who may read them. families.stet is all that a visitor can do, apart from signing in or resetting a password.
- counting.stet, queue.stet, guessing.stet, weighing.stet and namesakes.stet are plain functions of the book. name_words.stet reads a typed name for the guesses.
- placing.stet has the changes that need no warning. removing.stet has those that do, including a swap and an undo, and heeded.stet records the last warning. Both take their steps from moves.stet. swapping.stet has the list and the question that lead to a swap.
- The tests start from the books in example_books.tests, and work the desk with at_desk.tests.

The page is in site/src/, and its review desk is in site/src/review/.

- The desk's screen.stet joins three helpers. cursor.stet keeps the photo and the name that you're on, asking.stet keeps the open question, and changes.stet makes the changes and says what is still being saved.
- keys.stet lists the desk's commands. keyboard.stet turns a key into one, and `run` in screen.stet carries it out.
- last_move.stet keeps the move that Z would undo, and warning_parts.stet has what the warning dialogs share.

## Putting it online
Stet's pages are experimental.

For a hosting service, run `stet release --verify --target x86_64-linux-gnu` and then `stet deploy docker`, which adds a Dockerfile and out/backup. Ship everything in out/, and give it these settings. `stet doc DEPLOY BACKUPS` has the rest.
- HOST=0.0.0.0 serves other machines, and PORT is 8080 by default. HOSTS lists the names that people call it by, separated by commas, such as notes.example.com or a router's nas.lan or nas.fritz.box. The server refuses any other, apart from an address or a local name such as localhost.
- STET_BEHIND_PROXY=https says that a proxy in front of it handles TLS. With no proxy, as on a local network, set it to `none`. Passwords and cookies then travel unencrypted.
- DATA is the folder that it saves in, which has to be on a disk that lasts. After the first start, set DATA_THERE=1, so that it won't start empty if that disk is missing. Back it up with `out/backup --from FOLDER --to NEW_FOLDER`, and never with cp. A release from before Z can't open what a later one has saved, so back up before upgrading.
- ADMIN_EMAIL and ADMIN_PASSWORD add the first adviser. Use an address that's yours, since its mail can reset the password. If no adviser can sign in, a new address adds another.
- SMTP is the mail relay's HOST:PORT, and SMTP_LOGIN is user:password@HOST if it needs a login. MAIL_FROM is the sender's address, and SITE_URL is where a mail's links lead. Invitations and forgotten passwords need these. If the relay refuses an invitation, only the server's log says so.
