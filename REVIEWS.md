# Reviews

## 8 January 2027, at 77ac9c3
I found five small bugs. None loses data or miscounts points.

### What I tried
- **The built server.** 18,000 random requests, 12 at a time, logged, withdrew, inspected, regraded, returned, undid and moved repairs, some from out-of-date screens. Each was accepted or refused as a separate model said, and the points matched, also after a kill and a restart. I also raced two moves against a pass and a withdrawal, repeated a move across a restart, and called as a visitor and as a volunteer. README.md's size limits are right.
- **Scenes.** A move with a lost reply, a late request, no network and a restart. The form left open while the repair was moved, sent back or logged afresh, people were renamed, or the checker was demoted. Returns on days -1, 0, 30 and 31. Odd names and tags, and phones 360 to 390 pixels wide.

### Bugs, worst first
1. **A volunteer can take a name that looks exactly like another's, or garble the logbook.**
   - Input: with "ann" in the league, Bo saves the name U+202E, "nna", U+202C, under Your account. Those two characters are invisible. Separately, Ann's repair is moved to Bo, and she saves the name "ann" followed by U+202E.
   - Right: people can be told apart, which is why names are unique, and a move reads as "from ann to bo". README.md excepts only lookalikes from other alphabets.
   - Seen: the standings and Change repairer's list each show "ann" twice, with no numbers. In the second case the logbook reads "cy moved the repair from annob ot", and the card reads "Moved from ann.7202 ,1 raM no yc yb ob ot".
2. **Change repairer says that nobody has a name that someone has.**
   - Input: type "bo ", with the space that a phone's keyboard adds after a word. Or invite "Mary&nbsp;&nbsp;Lee", with two spaces, and type "Mary Lee", as the page shows her.
   - Right: that person is offered. NOTES.md says that names match despite extra spaces and invisible characters, and the ticket asks for this to work on a phone.
   - Seen: "Nobody has that name." With both "ann" and "Ann B" in the league, "Ann " offers only Ann B, who is the wrong person. Typing less of the name works.
3. **A narrow phone cuts off the day in the Ripening list.**
   - Input: open Standings with a provisional repair, 360 or 375 pixels wide.
   - Right: the whole of "Day 25", as at 390 pixels. The seasons' ticket says that these screens work on a phone.
   - Seen: at 375 the last digit is cut in half, and at 360 only "Day" shows. The safe date is whole.
4. **Some tags with different accented letters count as one.**
   - Input: book in "I-1" and then "İ-1", or "की-1" and then "कु-1".
   - Right: both are accepted, since NOTES.md says "An accented letter is a different letter."
   - Seen: "Another item already has that tag."
5. **A change of time zone can end the thirty days two days early.**
   - Input: in Pacific/Pago_Pago, at 23:30 on a repair's day 29, change to Pacific/Kiritimati.
   - Right: NOTES.md says "up to a day early".
   - Seen: it's day 31, and the points are secure. Only zones that are over 24 hours apart do this.

### For the owner to decide
I saw each of these. They may be deliberate, but could hurt someone.
1. **Should a second invitation to one address hand over the first person's points?** Ed is invited, a Rebuild is moved to him, and he's declared Round 1's winner before he has accepted. The coordinator then invites Fay at the address that they share. The page says only "Their invitation is on its way." Ed is gone from People, Round 1's winner is Fay, and the logbook says that the repair was moved to Fay. Inviting again is meant to allow a new name, but an invited person can now hold points. Neither NOTES.md nor the form warns of this.
2. **Should an invitation's address be correctable?** Ed is invited at a mistyped address, and a repair is moved to him. Withdrawing is refused, and so is inviting "Ed" at the right address. Once the repair is secure, its points stay with an account that he can't open. Disabling it, as the refusal advises, doesn't free his name, and it can't be renamed while it's disabled. This bears on NOTES.md's second question.
3. **May a checker get round "not on your own repair" by moving it away first?** The logbook shows each step, but not an old tag.
   - Cy moves his repair to Bo, passes it as Rebuild, and records its return. Di passes his next repair of it as Quick fix. Cy has 45 points, of which he graded 40, and Bo has 0 of 1 lasted.
   - Cy moves his passed repair to Bo, undoes Di's inspection that day, and moves it back.
   - Cy moves his provisional repair of WC-1 to Bo, changes the tag, and moves it back. He logs WC-1 as new and Di passes it, so he has 80 provisional points from one chair.
4. **What of a repair that its inspector really did?** On the day after the pass, both the move and undoing the inspection are refused, so the wrong person keeps the points. This is NOTES.md's first question.
5. **Do the limits that were accepted earlier still suit, now that repairs can be moved?** With the machine's clock set back a day, Ann's 20 secure points were moved to Bo. "аnn" with a Cyrillic а is accepted beside "ann", and a checker picks by name alone. WC-1, WC-01 and WС-1 with a Cyrillic С are three items.

## 8 January 2027, at af0404e
I looked where the review above didn't, and found four more small bugs. The first two can give the wrong points, if the checker doesn't look over the form again.

### What I tried
- **The built server, in Chromium.** Half-filled forms after Back, a link, a reload and a lost network. One tablet with two people, two tabs and a session that ends. Dates typed by key, tags such as "A&B=1" in links, markup in a name, and the screens from 320 to 1,920 pixels wide.
- **Seasons, in scenes.** Declaring with a lost reply, a repeat, a power cut and a full disk, and while the season was changed, removed or declared elsewhere. Late returns on days 30 and 31.
- **Accounts and data.** README.md's way of starting, odd addresses, every time zone, and two coordinators demoting each other at once. An invitation outlasted a dead mail relay and a kill. A saved log that was cut short, damaged or removed was refused or warned of. So were a folder that was replaced in use, and a second server on one folder.
- **Size.** With 10,000 repairs and 500 of them waiting, the standings, the queue, the equipment list and the forms each opened within three seconds. README.md gives no limit for the workbench. With every text at its longest, it works with 24,000 items and fails at 26,000.

### Bugs, worst first
1. **Back puts the grade that was chosen for one repair on someone else's.**
   - Input: on Inspections, Cy chooses Rebuild for Ann's repair of WC-1, and goes to Workbench. Di sends that repair back, or Ann withdraws it. Bo logs "Tightened a bolt" for WC-1. Cy presses Back, and then Pass WC-1.
   - Right: no grade is chosen, or he's told that the repair has changed. He never graded Bo's. The choice is cleared if he stays on the screen, reloads it or comes back by the menu.
   - Seen: Bo's repair is shown with Rebuild chosen and no notice, and passes with 40 points. After a withdrawal, the item's own screen does the same.
2. **Back can move a return from day 30 to day 31.**
   - Input: Ann's Tricky repair passes on 1 March. At 23:50 on 31 March, Cy opens its return and describes the fault. He follows the form's link to the item, presses Back at 00:05, and records the return.
   - Right: it's dated 31 March, and cancels the points. NOTES.md says that the date "stays put once the checker has begun to describe the fault, unless they reload the page".
   - Seen: his description is put back, but the date is 1 April, and the line beneath it now says that the points stay secure. Ann keeps her 20, and nothing goes on offer.
3. **Started as README.md says, an invitation's link opens a blank page.**
   - Input: start it with README.md's `stet run --watch` line, invite someone, and open the link that's printed.
   - Right: "Choose a password". Nobody can join in any other way.
   - Seen: the link is to port 8080, where the page stays empty and gives no error. It works if 8080 is changed to 8081 by hand, or under plain `stet run`.
4. **A person can have a name that shows as nothing.**
   - Input: under Your account, save a name that's only U+200E, which is invisible. U+00AD, U+3164 and U+2800 are accepted too.
   - Right: "Enter a name of up to 100 characters.", as a season with the name U+200E gets. NOTES.md trusts checkers because the logbook shows their steps, and a move has to be there "with both names".
   - Seen: a nameless row in the standings, and an empty choice in Change repairer. If it's a checker, the logbook reads "moved the repair from Ann to", and the card "Passed by on Jan 8, 2027". U+200E also does as the reason for sending a repair back.

### For the owner to decide
1. **Should a mistaken return stay for good once the next repair has been sent back?** Cy records a return of the wrong chair, which cancels Ann's 40 points, and Bo logs a repair of it. Undoing the return is refused, and still is once Cy has sent Bo's repair back. That day they can undo the sending back, withdraw the repair and then undo the return, though the refusal doesn't say so. By NOTES.md's rules, there's no way from the next day.
2. **May a checker reword someone else's repair by moving it to themselves and back?** Cy does so, and Ann's "Rebuilt the frame" becomes "Tightened a bolt" under her name. He can then grade it. The logbook has the moves and "Cy reworded their repair", but her words are gone.
3. **Should Log a repair say whose name it's in?** On a tablet that's 768 pixels wide, the screen has only the person's initials, in its corner. The ticket's wrong names come from a shared tablet.
