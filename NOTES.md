# Notes

## Open questions about the spec
- **Does a pass that was undone count as the item having passed?** A checker who changes an item's tag after a pass can't be given its latest repair. If the only pass had been undone by then, they still can, since they could have changed that tag on a repair of their own.

## Rules that must always hold
From the spec:
- Nobody inspects their own repair.
- An item holds provisional points for only one repair at a time.
- Points are provisional through the thirtieth day, and secure from the day after.
- A return dated on or before the thirtieth day cancels the repair's points. A later one leaves them alone.
- Cancelled points go to the item's next repair that passes inspection.

So that nobody is cheated:
- In a run, nobody's repairs add more than their highest grade, and the whole offer goes to the next repair that passes.
- Every point that a grade added is held by one repair or is on offer, exactly once.
- Only a checker passes, regrades or sends back a repair, or records its return, and never for their own repair.
- Nobody logs a repair in someone else's name, and a repair can't be reworded or removed while its inspection stands.
- An inspection is dated the day it's recorded. A return isn't dated in the future, or before the inspection.
- An inspection is only undone on the day it was made. While it stands, only its grade can change, and only while the points are provisional.
- A repair whose points are secure is never regraded or removed, and what it took from an offer never changes.
- A repair doesn't change while another follows it.
- What a checker entered for one repair is never filled in for another.
- Once an item has been booked in, a change of time zone never turns the date back.
- Once one of an item's repairs has passed, only a checker changes its tag, and not if the latest repair is their own.
- A new or changed tag has a letter or digit, and matches no other item's.
- Each change to an item adds a logbook entry, in the name of whoever made it and dated that day.
- Nobody makes more than 500 counted changes in a day.
- Nothing in the logbook is ever changed or removed.
- A new or changed name matches no other account's, including an invited or disabled one.
- An invitation never gives one person's repairs, points or wins to another.
- Only people who were invited see anything, and only coordinators see email addresses.

Moves:
- A move changes who did one repair and what follows from that, and nothing else.
- A move never changes secure points or declared results.
- Every move is in the logbook, with both names.
- Only a checker moves a repair, and only while it's awaiting inspection or its points are provisional.
- A repair is never moved to a checker who passed or regraded it, unless that inspection was undone. That holds even if they really did it.
- Nobody gets a repair whose return they undid. Nor is one moved to someone who undid another checker's inspection of it, or who changed its item's tag while it was the latest repair and one of the item's repairs had passed.

Seasons:
- Declared results never change, and a final season keeps its name and dates.
- Nothing is declared before all of its repairs have had their thirty days.
- No two seasons share a day, so a repair counts in one at most.
- An undeclared season's standings hold exactly its repairs' points.
- Seasons never change a repair's points, an offer or the all-time league.
- Only a coordinator adds, changes, removes or declares a season.
- A season's name matches no other season's.
- Each change to a season adds an entry to the seasons' logbook, in the name of whoever made it and dated that day. No entry is changed or removed.

## Other rules
Who may do what:
- A **volunteer** sees the standings, all equipment and every repair. They book items in and log repairs, and can reword or withdraw their own until it's inspected.
- A **checker** is a volunteer who also inspects and moves repairs, records returns and retires equipment.
- A **coordinator** is a checker who also invites people, gives roles, disables accounts, runs the seasons and sets the workshop's time zone.
- Everyone can change their own name. Two names match if they differ only in capitals, invisible characters and extra spaces. Saved duplicates stay until they're changed, and such a person can be invited again under the name that they have.
- A coordinator who is added at start-up is called "Coordinator", or if that's taken, "Coordinator 2" and so on.
- Checkers are trusted, since the logbook shows their steps. So one may win an offer that they had a hand in, such as by regrading a repair, recording its return or sending back a rival's. Another checker still has to pass their repair.
- An item's details can be corrected by a checker, or by whoever booked it in. Its tag has the stricter rule above.

Points:
- The grades are Quick fix (5 points), Routine (10), Tricky (20) and Rebuild (40).
- A run is an item's passed repairs since the last one that kept its points. In a run, each repairer counts once, at their highest grade. A repair is worth the sum of those, for the run up to and including itself.
- So a grade adds only its excess over its repairer's own best in the run. If that's less than its worth, the repair's card says how much and why.
- Repairs that were saved before runs were counted are scored this way too, secure ones included.
- Points taken from an offer are provisional again. If that repair fails too, they go back on offer with any that it added.
- A repair that's sent back earns nothing, and leaves any offer standing. The checker has to say why.
- In the all-time league, points add up for good.
- Places go by secure points alone, and ties share a place. Someone with no secure points has no place yet.
- "Lasted" counts secure repairs out of those that are secure or cancelled.
- Someone whose account is disabled keeps their points and their place.

Setting seasons:
- A season has a name, a first day and a last day, both included. The days lie in 2000 to 2099, past or future, and the last isn't before the first. Seasons may leave gaps.
- Its name has 1 to 40 characters, and is saved less any invisible characters and extra spaces. Two match as people's names do.
- It can be changed or removed until it's declared. A removed season's name and days are free again.
- Members see who added, changed, removed or declared a season, on what day, and its name and dates then. Those entries are on the season's screen, or once it's removed, under the list of seasons. A save that changes nothing adds none.

Scoring a season:
- A repair belongs to the season in which it passed, whenever it was logged or comes back. Its whole worth counts there, including what it took from an offer. One that passed in no season counts only toward all time.
- Offers and runs carry on across seasons. Points on offer are always the whole workshop's as of today, even on a final season's screen.
- A season's rows, places, totals and ripening list follow the league's rules, on its own repairs alone.
- Standings opens on the latest season that has begun, or on all time if none has.

Declaring a season:
- It's Upcoming before its first day, Running through its last, and Ripening for thirty days after that. From the next day it's Ready, until a coordinator declares it. It's then Final, for good.
- Any coordinator can declare it, even one who wins it, and seasons can be declared in any order.
- Declaring is refused if its name, dates, rows or totals differ from those that were shown. A person's new name, the points on offer and other seasons make no difference.
- Everyone in first place wins. If nobody has secure points, there's no winner. Nobody is marked as a winner before it's Final.
- A final season shows people under their current names, and its rows stay in the order in which they were declared.
- A return can still be recorded or undone, and acts on the repair, the offer and all time. So points in final results may go on offer, and be won again in a later season.
- A return's form warns that the results will stand if it would cancel a repair that was secure in them. There's no such warning for one that was cancelled in them.
- Beneath the results are the season's repairs that were secure when it was declared and are now cancelled, or the reverse.

Equipment:
- Two tags match if they have the same letters and digits in the same order, ignoring capitals, full-width forms and every other character. An accented letter is a different letter.
- A tag is shown as it was entered, less any invisible characters and extra spaces. Any matching spelling finds its item, in a Tag field or a table's search.
- Saved items whose tags match, or have no letter or digit, stay usable, and each is found by its exact tag. If another spelling fits several, the page lists them and chooses none.
- A repair can only be logged for an item that needs one. If it's out in use, a checker records its return first.
- Only an item that needs repair can be retired. Its offer is held until it's brought back.

The daily limit, which is the same for every role:
- Booking in, logging, rewording, withdrawing and correcting details count one each, and a repair of a new item counts two. Nothing else is counted or limited.
- A request that would go over is refused whole, with a message that gives the limit and says to try tomorrow.
- Refused requests and those that change nothing don't count. Withdrawing gives nothing back, and nor does a restart.

Mistakes:
- A grade can be changed while the points are provisional. The safe date stays. The repair's card then has the pass with the grade that its checker gave, and the latest regrade with its grade, checker and date.
- An inspection can be undone on the day it was made, and a return at any time, as long as it's still the latest step in the item's repairs.

Moving a repair:
- It can go to anyone who has an account, including an invited or disabled one. A move to whoever has it is refused, and so is one from a screen that's out of date.
- The list is searched by any part of a name. That ignores capitals, accents, invisible characters and extra spaces, in the name and in what's typed. So do a Tag field's suggestions.
- If the page learns that the person who was picked now has a different name, the checker has to pick again.
- Saved accounts that share a name are numbered in the list, as in "Ann (2 of 3)". To tell which is which, one of them has to change their name.
- A moved repair is the new person's in every way, and worth what it would have been had they logged it. Its description, grade, dates and season stay, and it needs no new inspection. It can be moved again.
- A checker may move their own repair away, and may then inspect it. They may also move one to themselves, and then reword it if it's awaiting inspection. That's so even if they undid their own inspection of it, or recorded a return that someone else undid.
- Undoing a sending back counts as undoing an inspection. Undoings that an earlier release saved count too, but its changes of tag don't, and its moves stand.
- The logbook still says who logged it. The card shows its latest move, which stays if its inspection is undone. Both show people under their current names.
- Once a repair has been moved to someone, their invitation can't be withdrawn and its address can't be corrected, even if the repair has moved on. A coordinator can disable the account.
- From then on, an invitation to their address under a name that doesn't match theirs is refused. The refusal names them, changes nothing and sends no mail. Until then, a second invitation renames someone who hasn't accepted.

Dates:
- A day ends at midnight in the workshop's time zone, which is UTC until a coordinator sets it.
- The machine's clock is trusted.
- The thirty days start on the day that a repair passes inspection, which is day 0. One that passes on 1 March has its thirtieth day on 31 March, and is safe on 1 April.
- A return may be recorded any time after its date. So one that's dated day 28 and recorded on day 40 cancels points that were shown as secure. The checker is warned first, and the logbook keeps both dates.
- A change of time zone may move the date on, which ends everyone's thirty days up to a day early and starts a new day for the daily limit. It isn't in any logbook.
- A return's form offers today's date. That stays put once the checker has begun to fill it in, and comes back with what they typed after Back or a reload. A form that they open afresh offers today's date again.
- Once an item has been booked in, a change of time zone is refused while the date there is earlier. It can be made once that date has caught up. A zone that's a whole day behind takes two changes.
