# Notes

There are no open questions about the spec. README.md lists the known faults.

## Rules that must always hold
Points:
- An item holds provisional points for only one repair at a time. They're provisional through the thirtieth day, and secure from the day after.
- A return dated on or before the thirtieth day cancels them, and the whole offer goes to the item's next repair that passes. A later return leaves them alone.
- A run is an item's passed repairs since the last one that kept its points. A repair is worth the sum of each repairer's highest grade in its run, up to and including itself. So in a run, nobody's repairs add more than their highest grade.
- Every point that a grade added is held by one repair or is on offer, exactly once.
- A repair whose points are secure is never regraded, moved or removed, and what it took from an offer never changes.

Repairs:
- Only its repairer logs, rewords or withdraws a repair, and not while it has an inspection.
- Only a checker passes, regrades or sends back a repair, or records its return, or undoes any of those, and never for their own repair.
- An inspection is dated the day it's recorded, and is only undone that day. While it stands, only its grade can change, and only while the points are provisional.
- A return isn't dated in the future, or before the inspection.
- A repair doesn't change while another follows it.
- What a checker entered for one repair is never filled in for another.

Moves:
- Only a checker moves a repair, and only while it's awaiting inspection or its points are provisional.
- A move changes who did one repair and what follows from that, and nothing else. It never changes secure points or declared results.
- A repair is never moved to someone who has judged it, even if they really did it. They've judged it if they:
  - passed or regraded it, unless that inspection was undone;
  - undid its return, or another checker's inspection of it, which includes a sending back;
  - or changed its item's tag while it was the latest repair and one of the item's repairs had passed.

Equipment:
- Once one of an item's repairs has passed, only a checker changes its tag, and not if the latest repair is their own. Here and for moves, a pass that was undone doesn't count.
- A new or changed tag has a letter or digit, and matches no other item's.

People and the date:
- Only people who were invited see anything, and only coordinators see email addresses.
- A new or changed name matches no other account's, including an invited or disabled one.
- An invitation never gives one person's repairs, points or wins to another.
- Nobody makes more than 500 counted changes in a day.
- Once an item has been booked in, a change of time zone never turns the date back.

Seasons:
- Only a coordinator adds, changes, removes or declares a season. That never changes a repair's points, an offer or the all-time league.
- No two seasons share a day, so a repair counts in one at most. Nor do their names match.
- An undeclared season's standings hold exactly its repairs' points.
- Nothing is declared before all of its repairs have had their thirty days.
- Declared results never change, and a final season keeps its name and dates.

The logbooks:
- Each change to an item or a season adds an entry, in the name of whoever made it and dated that day. A move's has both people's names.
- No entry is ever changed or removed.

## Other rules
Who may do what:
- Every member sees the standings, all equipment and every repair, and can book items in and change their own name. A checker can do all that a volunteer can, and a coordinator all that a checker can.
- An item's details can be corrected by a checker, or by whoever booked it in.
- A checker can retire an item that needs repair. Its offer is held until a checker brings it back.
- Checkers are trusted, since the logbook shows their steps. So one may win an offer that they had a hand in, such as by regrading a repair, recording its return or sending back a rival's.
- Someone whose account is disabled keeps their points and their place.

Names and tags:
- Two names match if they differ only in capitals, invisible characters and extra spaces. That goes for people and for seasons.
- Saved accounts that share a name keep it until it's changed, and can be invited again under it.
- A coordinator who is added at start-up is called "Coordinator", or if that's taken, "Coordinator 2" and so on.
- Two tags match if they have the same letters and digits in the same order, ignoring capitals, full-width forms and every other character. An accented letter is a different letter, apart from the known fault with those such as İ and की.
- A tag or a season's name is saved less any invisible characters and extra spaces.
- Any matching spelling of a tag finds its item, in a Tag field or a table's search.
- Saved items whose tags match, or have no letter or digit, stay usable, and each is found by its exact tag. If another spelling fits several, the page lists them and chooses none.
- Change repairer's list and a Tag field's suggestions are searched by any part of the text. That ignores capitals, accents, invisible characters and extra spaces, there and in what's typed.

Repairs and points:
- A repair can only be logged for an item that needs one. If it's out in use, a checker records its return first.
- A repair that's sent back earns nothing, and leaves any offer standing. The checker has to give a reason, though by a known fault it can be invisible.
- Runs are counted for every saved repair, however old or secure. If a grade adds less than its worth, the repair's card says how much and why.
- Points taken from an offer are provisional again. If that repair fails too, they go back on offer with any that it added.
- A regrade leaves the safe date alone. The card then has the pass with the grade that its checker gave, and the latest regrade with its grade, checker and date.
- A return can be undone at any time, as long as it's the latest step in the item's repairs.
- In the all-time league, points add up for good.
- "Lasted" counts secure repairs out of those that are secure or cancelled.

Moving a repair:
- It can go to anyone who has an account, including an invited or disabled one. A move to whoever has it is refused, and so is one from a screen that's out of date.
- If the page learns that the person who was picked now has a different name, the checker has to pick again.
- Saved accounts that share a name are numbered in the list, as in "Ann (2 of 3)". To tell which is which, one of them has to change their name.
- A moved repair is the new person's in every way, and worth what it would have been had they logged it. It needs no new inspection, and can be moved again.
- A checker may move their own repair away, and may then inspect it. They may also move one to themselves, and then reword it if it's awaiting inspection. Undoing their own inspection of it doesn't stop that, and nor does recording a return that someone else undid.
- Undoings that an earlier release saved count as judging, but its changes of tag don't, and its moves stand.
- The logbook still says who logged it. The card shows its latest move, which stays if its inspection is undone.
- Once a repair has been moved to someone, their invitation can't be withdrawn and its address can't be corrected, even if the repair has moved on. A coordinator can disable the account.
- From then on, an invitation to their address under a name that doesn't match theirs is refused. The refusal names them, changes nothing and sends no mail. Until then, a second invitation renames someone who hasn't accepted.

Seasons:
- A season has a name of 1 to 40 characters, a first day and a last day, both included. The days lie in 2000 to 2099, past or future, and the last isn't before the first. Seasons may leave gaps.
- It can be changed or removed until it's declared. A removed season's name and days are free again.
- Its logbook gives its name and dates at each change. That's on the season's screen, or once it's removed, under the list of seasons. A save that changes nothing adds no entry.
- A repair belongs to the season in which it passed, whenever it was logged or comes back. Its whole worth counts there, including what it took from an offer. One that passed in no season counts only toward all time.
- A season's rows, places, totals and ripening list follow the league's rules, on its own repairs alone.
- Offers and runs carry on across seasons. Points on offer are always the whole workshop's as of today, even on a final season's screen.
- Standings opens on the latest season that has begun, or on all time if none has.

Declaring a season:
- It's Upcoming before its first day, Running through its last, and Ripening for thirty days after that. From the next day it's Ready, until a coordinator declares it. It's then Final, for good.
- Any coordinator can declare it, even one who wins it, and seasons can be declared in any order.
- Declaring is refused if its name, dates, rows or totals differ from those that were shown. A person's new name, the points on offer and other seasons make no difference.
- Everyone in first place wins. If nobody has secure points, there's no winner. Nobody is marked as a winner before it's Final.
- A final season's rows stay in the order in which they were declared.
- A return can still be recorded or undone, and acts on the repair, the offer and all time. So points in final results may go on offer, and be won again in a later season.
- A return's form warns that the results will stand if it would cancel a repair that was secure in them, and not for one that was cancelled in them.
- Beneath the results are the season's repairs that were secure when it was declared and are now cancelled, or the reverse.

The daily limit, which is the same for every role:
- Booking in, logging, rewording, withdrawing and correcting details count one each, and a repair of a new item counts two. Nothing else is counted or limited.
- A request that would go over is refused whole, with a message that gives the limit and says to try tomorrow.
- Refused requests and those that change nothing don't count. Withdrawing gives nothing back, and nor does a restart.

Dates:
- A day ends at midnight in the workshop's time zone, by the machine's clock.
- The day that a repair passes is day 0. One that passes on 1 March has its thirtieth day on 31 March, and is safe on 1 April.
- A return may be recorded any time after its date. So one that's dated day 28 and recorded on day 40 cancels points that were shown as secure. The checker is warned first, and the logbook keeps both dates.
- A return's form offers today's date. That stays put once the checker has begun to fill it in, and comes back with what they typed after Back or a reload. A form that they open afresh offers today's date again.
- A change of time zone may move the date on, which starts a new day for the daily limit. It also ends everyone's thirty days a day early, or by a known fault two days. It isn't in any logbook.
- A change of zone that's refused because the date is earlier there can be made once that date has caught up. A zone that's a whole day behind takes two changes.
