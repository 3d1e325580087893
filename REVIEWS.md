# Reviews

## 8 January 2027, at 77ac9c3
I found five small bugs. None loses data or miscounts points.

### What I tried
- **The built server.** 18,000 random requests, 12 at a time, logged, withdrew, inspected, regraded, returned, undid and moved repairs, some from out-of-date screens. Each was accepted or refused as a separate model said, and the points matched, also after a kill and a restart. I also raced two moves against a pass and a withdrawal, repeated a move across a restart, and called as a visitor and as a volunteer. README.md's size limits are right.
- **Scenes.** A move with a lost reply, a late request, no network and a restart. The form left open while the repair was moved, sent back or logged afresh, people were renamed, or the checker was demoted. Returns on days -1, 0, 30 and 31. Odd names and tags, and phones 360 to 390 pixels wide.

### Bugs, worst first
1. **A volunteer can take a name that looks exactly like another's, or garble the logbook.**
   - Input: with "ann" in the league, Bo saves the name U+202E, "nna", U+202C, under Your account. Those two characters are invisible. Separately, Ann's repair is moved to Bo, and she saves the name "ann" followed by U+202E.
   - Right: people can be told apart, which is why names are unique, and a move reads as "from ann to bo". README.md excepts only lookalikes from other alphabets.
   - Seen: the standings and Change repairer's list each show "ann" twice, with no numbers. In the second case the logbook reads "cy moved the repair from annob ot", and the card reads "Moved from ann.7202 ,1 raM no yc yb ob ot".
2. **Change repairer says that nobody has a name that someone has.**
   - Input: type "bo ", with the space that a phone's keyboard adds after a word. Or invite "Mary&nbsp;&nbsp;Lee", with two spaces, and type "Mary Lee", as the page shows her.
   - Right: that person is offered. NOTES.md says that names match despite extra spaces and invisible characters, and the ticket asks for this to work on a phone.
   - Seen: "Nobody has that name." With both "ann" and "Ann B" in the league, "Ann " offers only Ann B, who is the wrong person. Typing less of the name works.
3. **A narrow phone cuts off the day in the Ripening list.**
   - Input: open Standings with a provisional repair, 360 or 375 pixels wide.
   - Right: the whole of "Day 25", as at 390 pixels. The seasons' ticket says that these screens work on a phone.
   - Seen: at 375 the last digit is cut in half, and at 360 only "Day" shows. The safe date is whole.
4. **Some tags with different accented letters count as one.**
   - Input: book in "I-1" and then "İ-1", or "की-1" and then "कु-1".
   - Right: both are accepted, since NOTES.md says "An accented letter is a different letter."
   - Seen: "Another item already has that tag."
5. **A change of time zone can end the thirty days two days early.**
   - Input: in Pacific/Pago_Pago, at 23:30 on a repair's day 29, change to Pacific/Kiritimati.
   - Right: NOTES.md says "up to a day early".
   - Seen: it's day 31, and the points are secure. Only zones that are over 24 hours apart do this.

### For the owner to decide
I saw each of these. They may be deliberate, but could hurt someone.
1. **Should a second invitation to one address hand over the first person's points?** Ed is invited, a Rebuild is moved to him, and he's declared Round 1's winner before he has accepted. The coordinator then invites Fay at the address that they share. The page says only "Their invitation is on its way." Ed is gone from People, Round 1's winner is Fay, and the logbook says that the repair was moved to Fay. Inviting again is meant to allow a new name, but an invited person can now hold points. Neither NOTES.md nor the form warns of this.
2. **Should an invitation's address be correctable?** Ed is invited at a mistyped address, and a repair is moved to him. Withdrawing is refused, and so is inviting "Ed" at the right address. Once the repair is secure, its points stay with an account that he can't open. Disabling it, as the refusal advises, doesn't free his name, and it can't be renamed while it's disabled. This bears on NOTES.md's second question.
3. **May a checker get round "not on your own repair" by moving it away first?** The logbook shows each step, but not an old tag.
   - Cy moves his repair to Bo, passes it as Rebuild, and records its return. Di passes his next repair of it as Quick fix. Cy has 45 points, of which he graded 40, and Bo has 0 of 1 lasted.
   - Cy moves his passed repair to Bo, undoes Di's inspection that day, and moves it back.
   - Cy moves his provisional repair of WC-1 to Bo, changes the tag, and moves it back. He logs WC-1 as new and Di passes it, so he has 80 provisional points from one chair.
4. **What of a repair that its inspector really did?** On the day after the pass, both the move and undoing the inspection are refused, so the wrong person keeps the points. This is NOTES.md's first question.
5. **Do the limits that were accepted earlier still suit, now that repairs can be moved?** With the machine's clock set back a day, Ann's 20 secure points were moved to Bo. "аnn" with a Cyrillic а is accepted beside "ann", and a checker picks by name alone. WC-1, WC-01 and WС-1 with a Cyrillic С are three items.
