# Who the Yearbook Is Missing

Families offer photos through a public form, and hand in each picture with the code that it gives them. The yearbook staff work through those offers beside the roster. They confirm who "Liz" or "Kaitlyn O'Neill" is, and place photos on spreads, while the queue keeps putting first the photos that would bring in a student who isn't in the book yet.

## Starting it

    ADMIN_EMAIL=you@example.com ADMIN_PASSWORD=a-long-password stet run --watch

The public form is at http://127.0.0.1:8081. Follow "Yearbook staff", sign in, and press "Load the sample school". Invite editors under Staff, whose mail `stet run` prints. Any adviser can demote or disable another.

At the desk, J and K move among photos, Y confirms a name, P places the photo and D drops it. Press ? for the rest.

`stet prove` proves the claims, and `stet test --scripts` runs the tests, which need Node 22.15, Chromium and Python 3.9. After changing a saved type, run `stet accept`.

## What's proved, and what's tested

NOTES.md has the rules. These are proved of the server:

- No change leaves a spread with more photos than slots, or a photo on a spread that's gone. Taking a slot works exactly when the spread has one free, and otherwise the photo stays where it was. The index that counts a spread's photos is only tested.
- Only staff change matches or places. Only an adviser changes the roster, the spreads or the public form, or deletes an offer. Nobody rewrites one.
- Code can only look inside an offer or a student on behalf of a signed-in member of staff.
- Given the book's photos, a student's count is the number of placed ones in which they're confirmed.
- Given the photos before and after a change, the students found for its warning are exactly those who were in the book and no longer are.
- Given the counts, the queue has as many entries as there are waiting photos, in order of how many students each would bring in. Those are all missing, and include every missing student who is confirmed in the photo.

That a match is to a student on the roster is checked on every change. These are only tested:

- Reading the book from the store, and all that the page shows.
- That a removal is refused if its warning has changed, and what happens when editors act at once, a reply is lost or the server restarts.
- That no reply to a visitor depends on the roster or on other offers, apart from the limits in NOTES.md. How long a reply takes isn't compared.
- The guesses at names, and how the queue settles ties. The nicknames are mostly English and Spanish, so give any other in a student's "Goes by".

With 2,500 students and 1,500 offers in which every name is misspelled, each of the desk's two large queries took about a third of a second (test/large_school.py). The page hasn't been timed at that size.

## Finding your way

- src/state.stet has the tables and their rules, and src/access.stet says who may read them. src/families.stet is all that a visitor can do, apart from signing in or resetting a password.
- src/counting.stet, src/queue.stet and src/guessing.stet are plain functions of the book. src/removing.stet has the warnings.
- site/src/ is the page, with the review desk in site/src/review/.

The page uses Stet's data table, dialogs, comboboxes, tabs, menus, toasts and shortcuts. It leaves out three parts that might have fit. The data table's grid edits cells, but the desk's cursor is on a photo and its names. extra/sortable puts rows in order by hand, but the queue orders itself, and a spread's slots have no order. extra/panes would let the roster be resized, but it has no more to show when it's wider.

## Putting it online
Stet's pages are experimental.

For a hosting service, run `stet release --verify --target x86_64-linux-gnu` and then `stet deploy docker`, which adds a Dockerfile and out/backup. Ship everything in out/, and give it these settings. `stet doc DEPLOY BACKUPS` has the rest.
- HOST=0.0.0.0 serves other machines, and PORT is 8080 by default. HOSTS lists the names that people call it by, separated by commas, such as notes.example.com or a router's nas.lan or nas.fritz.box. The server refuses any other, apart from an address or a local name such as localhost.
- STET_BEHIND_PROXY=https says that a proxy in front of it handles TLS. With no proxy, as on a local network, set it to `none`. Passwords and cookies then travel unencrypted.
- DATA is the folder that it saves in, which has to be on a disk that lasts. After the first start, set DATA_THERE=1, so that it won't start empty if that disk is missing. Back it up with `out/backup --from FOLDER --to NEW_FOLDER`, and never with cp.
- ADMIN_EMAIL and ADMIN_PASSWORD add the first adviser. Use an address that's yours, since its mail can reset the password. If no adviser can sign in, a new address adds another.
- SMTP is the mail relay's HOST:PORT, and SMTP_LOGIN is user:password@HOST if it needs a login. MAIL_FROM is the sender's address, and SITE_URL is where a mail's links lead. Invitations and forgotten passwords need these.
