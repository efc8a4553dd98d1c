# Notes

SPEC.md and README.md give the rules that aren't here.

## Rules that must always hold

### Who may see and do what

- A family needs no account. They can read the school's name and how to hand in a picture, and can
  offer a photo. They can't read or change any offer afterward, even their own.
- The public form never suggests a name, and nothing that it answers depends on who attends.
- When the public form refuses an offer, its reason is true.
- Only yearbook staff can read offers or the roster.
- Nobody joins the staff without an invitation, or by one whose sender has since been disabled or
  demoted.
- An editor can match names, and can place, move, swap, trade, take back and drop photos.
- Only an adviser can change the roster, the spreads, the public form or the staff, or delete offers.
- Nobody can rewrite what a family typed.

### The roster and its counts

- After a class list is accepted, each of its lines has a student of its own, and pasting it again
  adds nobody. A paste never changes or removes a student.
- A student's count includes only confirmed matches in placed photos, once per photo. They're missing
  if it's 0.
- A suggestion is never a match until someone on the staff confirms it.
- A match is to a student on the roster, and every match and place belongs to a saved offer.
- In the queue, a photo that would bring in more missing students is ahead of one that would bring
  in fewer.

### Moving photos

- A spread never holds more photos than it has slots, and a photo is on one spread at most.
- If two editors reach for a spread's last slot, one gets it, and the other's photo stays in the
  queue.
- Before a photo is dropped, taken back or swapped out, a match or a move is undone or a spread is
  cut, the person sees who would lose their only appearance. If that list has changed since they saw
  it, nothing is done. No other change takes a student out of the book while they stay on the roster.
- A swap or a trade moves both photos or neither, moves no other, and never changes how many photos
  any spread holds. A swap brings into the book exactly the gains that the person saw, and takes out
  exactly the losses that they saw. A trade changes nobody's count.
- Dropping several photos drops exactly those picked, or none, and never changes anyone's count.

### At the desk

- Another editor's change never makes a key act on a name that the person didn't choose.
- A change that's asked for while a different one is being saved is made, or the page says that it
  wasn't. Z has its own exceptions, below.
- Z moves only the photo that the person last moved, and only from where they put it to where it was
  just before. It never undoes what someone else has done, and changes no match and no "Picture
  handed in" tick.

## Other rules that a user would notice

### The staff

- Disabling or demoting an adviser withdraws, for good, the unaccepted invitations that they were
  the last to send, and any whose sender is unknown. Someone who is only invited to be an adviser
  isn't one yet, so disabling or demoting them withdraws none. Otherwise an invitation stays open
  until someone withdraws it or its week runs out, even if its sender was removed before senders
  were recorded.

### The public form

- It's open to anyone, and asks for nothing that only families know. One network address can send
  100 offers an hour, which everyone at that address shares. It refuses offers once 3,000 are saved,
  until the adviser deletes some.
- A family's names are separated by new lines, commas, semicolons, "and" or "&". So two that are
  joined by anything else, such as "/", are one name, and only one student can be confirmed for it.
- It marks each name that's too long as it's typed. If the names break several limits, it gives one
  reason: too much text, or else a name that's too long, or else their number.
- A tab keeps its receipts, each a code and an occasion, through a reload and after the form has
  closed, until the tab is closed or they're cleared. The server never repeats a code to a visitor.

### The roster

- A class list with one bad line is refused whole. A heading is a bad line unless it says first
  name, last name and grade, in that order. A fourth column is "Goes by", whatever its heading says.
- A line and a student are alike if first name, last name and grade agree, ignoring capitals but not
  accents, the kind of apostrophe or a doubled space. Each student on the roster accounts for one
  such line at most, which is skipped. Lines whose "Goes by" agrees in the same way are paired first,
  and then the earliest. The rest are added.
- Who was added and who was skipped stays on that tab's roster screen until the adviser dismisses
  it, signs out or closes the tab.
- Where students are alike, each one's "Goes by" follows their name wherever staff choose one or are
  warned about one, though not in the roster's download.
- Taking a student off the roster unmatches their names, and has no other effect on a photo.
- The sample loads only while there are no students or spreads. It words the public form only if
  the adviser hasn't. Starting over clears that wording, and keeps all that the adviser has set.

### Suggestions

- A confirmed match teaches that name for other photos, unless it's only a description, such as
  "my son" or "?". Descriptions are known by a short list of English words.
- Where no student fits a whole typed name, it suggests each whose exact first and last name are side
  by side in it, in that order, with no "'s" straight after. Several tie. Capitals, accents and any
  punctuation between words don't matter.
- Only the oldest 10,000 different unmatched names get suggestions. Names with several suggestions
  share 100,000 of them, oldest first, and after that get none. For both limits, dropped photos come
  last.

### Spreads

- A spread can't be given fewer slots than it has photos, and no two spreads share their pages. A cut
  spread's photos go back to the queue.
- A photo keeps its matches and its "Picture handed in" tick wherever it goes. Once placed, it counts
  before its picture is handed in, and is flagged for staff to chase.
- While a spread is full, the list of spreads to place a photo on says that it can be swapped in.

### Dropping

- The question before a drop also warns if a waiting photo is a missing student's "only chance". It
  isn't if another waiting photo has that student, even as only a clear guess. The server doesn't
  check this warning, since a drop can be undone. So two editors who drop a student's last waiting
  photos within about two seconds aren't warned.
- Staff can pick waiting photos, or all that the table lists, and drop them in one step. That always
  asks first, with their number and each missing student whom they bring in and no other waiting
  photo would. If one is no longer in the queue, none are dropped, and those still waiting stay
  picked. One that has left and come back is dropped with the rest. Picks last through other
  searches, and never include a later offer.

### Swaps and trades

- In a swap, a waiting photo takes a placed photo's slot, and that one goes back to the queue. In a
  trade, two photos on different spreads change places, even if both are full, with no question.
  Dropped photos take no part.
- A swap's gains are the missing students who are confirmed in the incoming photo. Its losses are
  those whose only appearance is the outgoing photo, unless they're confirmed in the incoming one.
  Its balance is the incoming photo's worth less the outgoing one's, and any is allowed. A photo's
  worth is the number of different students who are confirmed in it or whom one of its names clearly
  means, leaving out anyone confirmed in a placed photo other than the outgoing one.
- A photo's list has every photo that it could be swapped with: the highest balance first, then the
  fewest losses, then a placed picture that isn't handed in or a waiting one that is, and then the
  older offer. A placed photo's list ends with those on other spreads, by page and then older offer,
  which say "Trade" in place of a balance. Typing narrows the list by occasion, code, spread title or
  page. One or two digits alone aren't looked for in codes, so that a page can be found. Its rows
  follow other editors' changes, and say if a photo has moved, but only typing or opening it again
  adds, removes or reorders any.
- A swap always asks first, with both photos, the spread, the gains and the losses, and says if the
  incoming picture isn't handed in. It also names as unconfirmed each student whom an unconfirmed
  name in either photo clearly means and who would be missing afterward, even one who is a loss.
  Enter accepts it straight away only if there are no losses. A correction to a student's name
  doesn't stop it. Canceling leads back to the list, and so does a refused swap or trade, with the
  reason.

### The desk's keys

- They work wherever the focus is on the desk's screen, except in a text box, a dialog or an open
  menu. In the top bar the arrows are the desk's, and Tab and Enter are the bar's.
- The cursor starts on a photo's first unconfirmed name, or else its first. Another editor's change
  never moves it, or a picker's highlight. So a slot that's freed while the picker is open can only
  be chosen after typing in it or opening it again. If the cursor's name is removed, by anyone, it
  stays on that photo and on no name, whoever is added later. It's also on no name in a photo that it
  gets because its own was deleted, or that someone moves into an empty table. Keys for a name then
  change nothing until one is chosen, H or L goes to the first, and the photo's keys still work.
- While a change is being saved, this is what a press does:
  - Each I flips the box that's shown, and the last is what's saved. If saving fails, the page says
    so and shows what is saved.
  - The page says that it did nothing if it's a key for a change that doesn't apply to what's still
    shown, a second choice in a list, or any letter but Z in a dialog that has been answered.
  - An Enter that comes before a question is ready leaves it open.
  - A dialog that it opens is never closed or replaced by the slow answer. If B, U or Z then turns
    out to need a question of its own, it isn't done, and the page says so.
- Z undoes the last move made at the desk in that tab: placing one photo, moving it to another
  spread, dropping it or sending it back to the queue.
  - The desk then shows its pile with the cursor on it, clears a search or a student only if that
    would hide it, and says where the photo is. It leaves the cursor alone if the person has opened
    a photo's dialog meanwhile.
  - It gives no "only chance" warning. If it's refused, it gives the reason.
  - There's nothing to undo after an undo, a swap, a trade, dropping picked photos, a reload or
    leaving the desk. Nor is there after a move that someone else had already made, or one that may
    not have been saved. All else leaves the move available, including a Z that's canceled or refused.
  - If a move is still being saved, Z waits and undoes that one, even if its question or list is
    still showing. Before a spread is chosen, "z" in the list's search is only a letter. Z does
    nothing if that move isn't made, or if the person has begun something else by then.
