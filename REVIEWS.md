# Reviews

Of the bugs below, 1, 7, 10 and 11 are still open, and the rest are fixed. The owner has settled
every question: the answer is what the program does, and NOTES.md or README.md has the rule.

## 2027-01-09, of f4420b0

I drove the built server from Chromium and over HTTP, and tried invitations in scenes that aren't
committed. That covered:

- Z after placing, dropping and sending back: by key and by mouse, on a slow line, across a restart,
  and after leaving the desk.
- A second editor's change under an open question, a lost last slot, and two advisers who remove each
  other at once. A stranger at eight of the staff's routes, and an expired or repeated invitation.
- About 70 odd names, 15 odd class lists, and a family's double click and reload.
- 2,500 students with 1,500 offers, and four floods of 3,000. The desk opened within 1.3 seconds.

I saw no lost data, wrong count, leak, panic or unwarned loss of an appearance. I found five smaller
bugs.

The cases below start from the book in `roomy_book`, in src/full_book.tests. A and B are on Sports, C
is on Clubs, and V and W wait. W is the only photo of Omar Haddad, who is missing. A slow line is
Chromium's added latency.

### Bugs, worst first

1. **"OMAR'S FRIEND" in capitals is taken for Omar, which silences his "only chance" warning.**
   - Input: offer a photo of `OMAR HADDAD'S FRIEND` or `OMAR’S FRIEND`. Then press D on W.
   - Right: what `Omar Haddad's friend` gets. The new photo brings in nobody, and D warns that W is
     the only waiting photo that would bring in Omar. NOTES.md says that a name with "'s" after it
     isn't that student, and that capitals don't matter.
   - Seen: the new photo is "+1" for Omar, and W loses its "only chance" star. D says only "Nobody
     would lose their only appearance", with the focus on "Drop it". `Omar‘s friend`, with an opening
     quote, does the same.
2. **Z is ignored while a placing or a drop is being saved.**
   - Input: on a 500 ms line, press D and Enter on V, and Z 0.3 seconds later. Or place V with P and
     Enter, and then Z. With 2,500 students and 1,500 offers, a Z 0.25 seconds after placing needs no
     slow line.
   - Right: V goes back to the queue. NOTES.md says "If a move is still being saved, Z waits and
     undoes that one", as it does after B.
   - Seen: V stays dropped or placed, and the page says nothing about the Z.
3. **Pressing I twice quickly saves the wrong "Picture handed in".**
   - Input: on a 300 ms line, press I on W, whose box clears at once, and press I again 0.2 seconds
     later. In that large school, two presses 0.15 seconds apart need no slow line.
   - Right: the tick is as it was, since I ticks or unticks the box that's shown.
   - Seen: W is saved as not handed in. In the large school, a picture that hadn't come was saved as
     handed in, so staff wouldn't be told to chase it. There's no message.
4. **Clicking "Review" while at the desk turns off its keys.**
   - Input: drop V, click "Review" in the header, and press Z. Clicking "Who's Missing", or closing
     the account menu with Escape, does the same.
   - Right: the keys work, as they do after the same click on the roster screen. The desk is meant to
     be driven by the keyboard, and still shows its cursor and its key hints.
   - Seen: Z does nothing and says nothing, and nor do J, P or ?. The focus stays in the header.
5. **B on a second photo is ignored while the first is being saved.**
   - Input: place V on Clubs. On a 300 ms line, with the cursor on photo B among the placed ones,
     press B, J and B, 0.2 seconds apart.
   - Right: photos B and C both go back to the queue, or the page says that C didn't.
   - Seen: C stays on Clubs. The only message is "“B” is back in the queue."

### For the owner to decide

I saw each of these. They look deliberate, or could fairly be wanted, but could hurt someone.

- **Should an unconfirmed guess cancel an "only chance" warning?** README.md says that
  `friend of Omar Haddad` moves a photo up the queue. It also takes the warning off W, as in bug 1.
  Anyone can send such an offer.
- **Should dropping a placed photo name its unconfirmed students, as a swap does?** Drop W, and place
  a new photo of `Omar Haddad` without confirming him. D on it says "Nobody would lose their only
  appearance", though no other placed or waiting photo has him.
- **Should the server check "only chance"?** The "same moment" in NOTES.md lasts up to two seconds. I
  dropped Omar's last waiting photo unwarned 1.5 seconds after another editor dropped his other one.
  Z also drops his last photo again with no warning.
- **Should a deleted offer's code be used again?** After 3,000 offers were deleted, 8 of the next 600
  got one of their codes. A picture that's handed in with the old code would pass for the new offer's.
- **Should a class list's fourth column be taken for "Goes by" whatever its heading says?** Under
  `First,Last,Grade,Homeroom`, each student goes by "B12". A paste can't change or remove them again.
- **Is `O’Neil` like `O'Neil`?** A paste adds her a second time, as it does for a doubled space inside
  a name. The other way round, a late namesake with her own "Goes by" is skipped, as README.md says.
- **Should the roster's download tell namesakes apart?** Two Jose Garcias in grade 7 get rows with the
  same name and grade, and no "Goes by".
- **Are these two rules in NOTES.md, or the program, what's wanted?** Ties in the queue go by how many
  students there are, so a newer `Sam` that fits three missing students passes an older `Ida` that
  fits two, where NOTES.md has the older first. And a picked photo that leaves the queue and comes
  back is dropped, where NOTES.md says that none are.

## 2027-01-09, a second review, of 3bfa912

The code is the same as above, so I looked elsewhere, from Chromium and over HTTP:

- The Roster, Spreads, Settings and Staff screens, with two tabs editing at once, and the download.
- The desk with the mouse, double clicks, held keys, Caps Lock, keys inside dialogs and a phone's
  screen. The desk and the public form while offline, and about 40 names against a roster of similar
  ones.
- Signing out in another tab, being disabled with a dialog open, and restarting with an old or a new
  ADMIN_EMAIL. Mail through a local relay that refused an address, and was down across a restart.
- A release opening data from before Z, a journal that was cut short or damaged, and eight kills under
  load, which lost none of 1,870 accepted offers. Four editors at once in a school of 2,500.

I couldn't try a backup or `--verify`, since this toolchain lacks their tools. I saw no leak, panic or
unwarned loss of an only appearance. I found six more bugs, which are numbered on from those above.
The cases start from `roomy_book` again.

### Bugs, worst first

6. **Another editor's change moves the cursor to a different name, so U undoes the wrong match.**
   - Input: add Cy to A with the A key. Two editors each put their cursor on that "Added by staff"
     row. One presses U, and three seconds later the other does.
   - Right: Ana stays matched. NOTES.md says "Another editor's change never moves the desk's cursor".
   - Seen: the second editor's cursor jumps to "Ana Tanaka", and U unmatches her with no question or
     message. Her count falls from 2 to 1.
7. **An exact full name ties with a student who has a different name, which loses "only chance".**
   - Input: paste `Mohamed,Mohamed,7` and `Mohamed,Ali,6`, offer a photo of `Mohamed Mohamed`, and
     press D on it. Or paste `Maria Jose,Garcia,7` and `Jose Maria,Garcia,6`, and offer
     `Maria Jose Garcia`.
   - Right: what Mohamed Mohamed gets while Mohamed Ali isn't on the roster. The photo is "+1" and his
     only chance, and D says so. The name is letter for letter one student's, and isn't the other's.
   - Seen: the photo is only "maybe", and Y does nothing. D says just "Nobody would lose their only
     appearance", with the focus on "Drop it".
8. **The public form refuses a long name with a reason that isn't true.**
   - Input: under "Who is in it?", type
     `Omar Haddad in the blue shirt standing next to the tall teacher on the left`.
   - Right: it's taken, or the family is told that a name can have 60 characters at most. Neither the
     form, README.md nor NOTES.md gives that limit.
   - Seen: "Type from 1 to 40 names, with a comma or a new line after each", above a list that shows
     one name.
9. **On a slow line, D and then Enter cancels the drop.**
   - Input: on a 300 ms line, press D on V, and Enter 0.15 seconds later.
   - Right: V is dropped, as it is on a fast line, or the question stays open.
   - Seen: Enter presses "Close" under "Checking who would be left out…". V stays in the queue, and
     nothing says that it wasn't dropped.
10. **A reload puts the cursor on a placed photo while the table shows the queue.**
    - Input: under Spreads, click A. Press G and Q, then J, and reload.
    - Right: the cursor is on a photo in the table, as after any other reload.
    - Seen: no row is marked, and the panel has A. D and Enter drop A from Sports.
11. **The desk's roster puts Álvarez and de la Cruz after Zhang.**
    - Input: paste `Luis,Álvarez,7`, `Ana,de la Cruz,7` and `Wei,Zhang,7`.
    - Right: Álvarez, de la Cruz, Haddad, Zhang, as the Roster screen's table has them.
    - Seen: Haddad, Zhang, de la Cruz, Álvarez. The tiles above that table have this order too.

One more input for bug 1: `James' friend` is "+1" for James Carter, and his real photo has no star.

### For the owner to decide

I saw each of these too.

- **Should two full names with no comma between them both count?** Drop W, and offer
  `Omar Haddad / Ben Wright`. They tie, as NOTES.md says, so D doesn't warn of Omar. Confirming Ben
  leaves Omar with "no offers", and a later offer with the same words is "nobody new". The two also
  tie if they're joined by `+`, `with`, `y`, a full stop or a space.
- **Should the question before a drop say that the photo is on a spread?** Press D on V, and have
  another editor place it on Clubs. The first Enter is stopped because "this has changed", but the
  question reads just as before. The second drops V from Clubs.
- **Should a held B repeat?** I unmatched the sample's placed photos, so that none would ask first,
  and held B for under a second. Eleven went back to the queue, and Z undoes only the last move.
- **Should the adviser hear that an invitation couldn't be sent?** When the relay refuses the address,
  only the server's log says so, and Staff shows "invited" as for any other.
