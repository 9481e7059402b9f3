# Notes

## Open questions
Two bugs in REVIEWS.md weren't in a ticket, and each still breaks a rule below.
- **May a phone cut a long title or name short?** With both very long, the first row of bowls doesn't fit on a 390 × 800 screen. Take back can add a line there, and a referee has it on every board whose last bowl is unmeasured. For now, both are shown in full.
- **Should I, ı, İ and i count as one letter in a name?** For now only I and i do, so "Yılmaz" and "YILMAZ" can both be members, though in Turkish they differ only in case.

## Rules that always hold
1. Nobody enters, changes or clears a measurement of their own bowl. That goes for managers too.
2. A potter's set is always the four of their measured bowls with the smallest height range plus width range.
3. Measuring one more bowl never worsens a score.
4. A potter with fewer than four measured bowls is unranked, and every other potter is ranked.
5. A smaller score always places ahead of a larger one, and if anyone is ranked, someone is in first place.
6. A potter has at most ten bowls in a contest, numbered from 1 with no gap.
7. Bowls are only counted or taken back during the hour, and only for someone who has entered. Who counted a bowl never changes.
8. The clock starts once, and nobody can reset or extend it. An hour that has ended stays ended, even if the machine's clock is set back.
9. Every measurement keeps the account of whoever took it and the time when it was entered, and a correction never erases it.
10. Only a manager plans, edits, starts, closes or deletes a contest.
11. Nothing in a closed contest changes, and it's never reopened.
12. Members enter and withdraw only themselves, and only before the hour is over. A potter who has bowls can't withdraw.
13. Someone who hasn't been let in to the studio sees and changes nothing of its contests.
14. No change leaves someone newly both a manager or an admin and a potter in a contest that isn't closed.
15. Once someone has been invited or let in, only a manager or an admin changes their name.
16. No change gives one member a name that another member has, or one that differs from it only in characters that don't show. Here a member is anyone who has been invited or let in, even if they're disabled.
17. The manager who closes a contest has been shown every bowl whose size was corrected or cleared.
18. No account, not even a manager's, adds a line to a bowl's log once it has ten there. Sizes, clearings, swaps and rulings all count.
19. Only a referee rules on a bowl or decides a challenge, so its potter never does. A contest's referees are the managers and admins who aren't entered in it.
20. Only another ruling changes a ruled size, whatever becomes of the first referee's role.
21. While a challenge is open, its bowl keeps its size.
22. A challenge is never taken back, and its outcome never changes.
23. No contest is closed with a challenge open.
24. No potter has more than two challenges in a contest that are open, lost or dismissed.
25. A swap changes both of its bowls or neither, and never a third.
26. A swap never makes up or loses a size: afterwards the two bowls have just the sizes that they had between them.
27. Nobody but its potter or a referee ever removes a bowl.
28. Take back never removes a bowl other than the one that the person meant, without first telling them that the board has changed.

## Other rules
Who may do what:
- A **visitor** can sign in or create an account. The "everyone" who sees the sets is every member of the studio, and not the public.
- Someone **waiting** has an account, and waits for a manager to let them in. That keeps a potter from making a second account to measure their own bowls.
- A **member** sees every contest, bowl and measurement. They enter contests, count bowls for any potter (whose hands may be full of clay), and measure other people's bowls, whether or not they compete.
- A **manager** counts and measures bowls, but can't enter. They also run contests, let people in, invite and disable members, and see email addresses. An entry of theirs that's already saved works like anyone's, so in that contest they can challenge, and aren't a referee.
- An **admin** also gives out roles. They can't make someone a manager or an admin while that person is entered in a contest that isn't closed, and the refusal names the contest. That goes for a manager or an admin whose entry was already saved too, who can still be made a member.
- Nobody is sent back to wait, since they could then rename themselves. So the role of waiting can't be given.
- Someone who is waiting can change their own name, and so can a manager or an admin. Under People, those two can rename anyone whom they may disable. The new name shows everywhere, even in closed contests.
- Two names are the same if they differ only in case, spaces or characters that don't show. Inviting, letting in or renaming is refused, with the reason, if it would give a name to a second member. A name that's already shared stays until it's changed to a different one.
- Someone who is waiting may have any legible name. It reserves nothing, and they aren't told whether it's taken. Withdrawing an invitation frees its name.
- An admin who is added by ADMIN_EMAIL is called Admin, or if that's taken, Admin 2, Admin 3 and so on.
- A new name, for a person or a contest, is refused if none of it shows, or if it has a character that sets the direction of the text after it. One that's already saved stays, and a contest can be edited without changing it.

Contests and bowls:
- A contest's day is only a notice. The hour begins when a manager starts the clock, and goes by the server's time. If the machine's clock is set during the hour, the hour gets that much longer or shorter, and if that ends it, it's over for good.
- The hour doesn't cover measuring, which goes on until the contest is closed. A bowl that nobody counted in time can't be added later, even by a manager.
- A contest that has started can be closed early, or with bowls unmeasured, after a warning.
- A potter who has been disabled stays in a contest. They can still win, and the sizes that they entered still count.
- Running contests are listed first, then planned ones, then closed ones, each with the latest day first.
- A contest that isn't closed can be deleted while it has no bowls.
- A potter's bowls are numbered in the order that they're counted. Only the last can be taken back, if it has never been measured, and only by its potter or a referee, whoever counted it. Nobody else is offered Take back, and their try is refused with "Only its potter or a referee can take a bowl back." The next bowl then gets its number, but a size or a take-back that was meant for the old one is refused.
- Its potter or a referee can take back a real bowl just as they can a slip, and no record of it is kept.
- If someone else has changed which bowl is last while a page is open, its next press on that board's Take back is stopped, and says so. That's so even if the change brought the button, or came while the page was on another screen, or was shown and then undone. The press after that works, unless it comes within half a second, as in a double click. A bowl that the same account added, or that was taken back on that page, stops nothing.
- A height or a width is a whole number of millimeters, from 1 to 999.
- Any member but the potter can correct or clear a measurement, unless the bowl has an open challenge or a ruling. The latest one counts, so unlike a new bowl, a correction can worsen a score.
- An account's eleventh line in a bowl's log is refused, and the refusal says to ask another member, or for a ruling, another referee. Sending the size that a bowl already has in the ordinary way still succeeds, and adds no line, even if the bowl is challenged or ruled. A longer log that's already saved stays whole.
- The closing dialog lists every bowl whose size was ever corrected or cleared, even if it's back as it was, by potter's name and then number. Each line has the first size and the present one, or "cleared", and who entered each. A ruling that changes a size is a correction, and one that agrees isn't. If a listed bowl has a ruling, its line gives the latest, as "ruled by Meg". With no such bowl, there's no list. If the list or the standings change while the dialog is open, the next press on Close it is stopped.
- A tie isn't broken. Equal scores share a place, and the next place is skipped: 1, 1, 3.
- Of several equally tight sets, the one with the lowest-numbered bowls is chosen. They're compared from the lowest up, so 1, 6, 7, 8 is chosen over 2, 3, 4, 5.
- On a 390 × 800 phone during the hour, a contest with no brief shows its first row of bowls without scrolling, to a manager and to a potter.
- From 320 px wide up, each bowl's number, size, marks and links stand clear of its neighbors', with no sideways scrolling. Under 384 px, a board has four bowls to a row.

Swaps:
- Until closing, a member who is correcting a bowl can instead swap its size with that of another bowl in the contest, on any board. They see both sizes, and confirm. Each bowl keeps its potter and its number.
- If one of the two has no size, it gets the other's, and the other is cleared.
- A swap corrects both bowls, so the rules for a correction hold for each. It's refused if either is the member's own. Unless the sizes are equal, it's also refused if either has an open challenge, a ruling or ten of the member's lines, and the refusal names that bowl. A referee's swap isn't a ruling.
- The bowls to pick from are those that the boards let the member measure or correct, with the same board's first.
- Each bowl's log gains one line, with its new size or "cleared", the time and who swapped them. On the scorecard it names the other bowl, as "swapped with Bo's bowl 4". The closing dialog treats it as any other line, so a bowl whose first size came by a swap isn't listed for that.
- Swapping two equal sizes succeeds, and adds no line.
- A swap is refused, with the reason, if it names one bowl twice, bowls in different contests, or two bowls that both have no size.
- It's stopped if either bowl is gone, even if a new one has its number, or no longer has the size that the member was shown.

Challenges and rulings:
- Until closing, a potter may challenge any bowl in their contest, their own too, that has a size, no ruling and no open challenge. A challenge gives no figures, and the bowl counts at its size meanwhile.
- Each potter has two challenges in a contest, and sees how many are left until it's closed. One that's upheld is given back. Withdrawing ends none, and entering again gives none back.
- Until closing, a referee may rule on any bowl that has a size, challenged or not, in a form that starts empty. Their ordinary measuring isn't a ruling.
- A ruling is a marked line in the log, even when it agrees. Repeating a bowl's present ruling adds no line, whichever referee does it.
- A ruling ends the bowl's open challenge, which is upheld if the height or the width moves by 2 mm or more, and is otherwise lost.
- A referee may instead dismiss a challenge. That spends it, adds no line, and leaves the bowl as it was before, so it can be corrected or challenged again.
- A referee may decide a challenge that they made earlier, as a potter. The scorecard then names them twice.
- A challenge, ruling or dismissal from a screen that's behind on that bowl is stopped, and costs nothing. That's so even if the bowl has changed and changed back.
- Boards mark challenged bowls and ruled ones, and offer only what's allowed. So a referee who has ten lines in a bowl's log isn't offered a ruling, and To check says why.
- A scorecard lists the challenges to that potter's bowls, oldest first: who, when, the size challenged, the outcome and who decided it.
- The standings mark a set Verified when all four of its bowls have rulings. A ruling gives a bowl no preference in choosing the set.
- Until closing, referees have a list, To check, from which they rule or dismiss. It has the open challenges, oldest first, and then the other bowls in first-place sets that have no ruling, by potter's name and then number.
- The closing dialog names the bowls that have an open challenge. It also warns how many bowls in first-place sets have no ruling, challenged or not. That doesn't prevent closing, but if the number changes while the dialog is open, the next press is stopped.
