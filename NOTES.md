# Notes

## Open questions
There are none. README.md gives the limits that the owner has accepted, and no rule here promises more than those allow.

## Rules that always hold
An admin can do all that a manager can. A contest's **referees** are the managers and admins who aren't entered in it. A bowl's **log** has a line for each size, clearing, swap and ruling.

### People
1. Someone who hasn't been let in to the studio sees and changes nothing of its contests.
2. No change leaves someone newly both a manager or an admin and a potter in a contest that isn't closed. So they can't enter, and such a potter can't be given either role, even if they already have the other. That refusal names the contest.
3. Once someone has been invited or let in, only a manager changes their name. Nobody is sent back to wait, since they could then rename themselves.
4. No change gives one member a name that another has, even one who is disabled or only invited. Two names are the same if they differ only in spaces, in characters that don't show, or in case by Unicode's default rules. Inviting, letting in or renaming is then refused, with the reason.

### Contests
5. Only a manager plans, edits, starts, closes or deletes a contest. It can be deleted until it has a bowl or is closed.
6. The clock starts once, and nobody can reset or extend it. An hour that has ended stays ended, even if the machine's clock is set back.
7. Members enter and withdraw only themselves, and only before the hour is over. A potter who has bowls can't withdraw.
8. The manager who closes a contest has been shown every bowl whose size was corrected or cleared, even if it's back as it was. That's every bowl with a line that differs from its first. So a ruling that agrees isn't a correction, and nor is a swap that gives a bowl its first size.
9. Nothing in a closed contest changes, and it's never reopened.

### Bowls
10. A potter has at most ten bowls in a contest, numbered from 1 with no gap, in the order that they're counted.
11. Bowls are only counted or taken back during the hour, even by a manager, and only for someone who has entered. Who counted a bowl never changes.
12. Nobody but its potter or a referee ever removes a bowl, whoever counted it. They can take back only the potter's last, and only if it has never been measured. Nobody else is offered Take back, and their try is refused with "Only its potter or a referee can take a bowl back."
13. Take back never removes a bowl other than the one that the person meant, without first telling them that the board has changed. So if someone else has changed which bowl is last while a page is open, its next press on that board's Take back is stopped, and says so. That's so even if the change brought the button, came while the page was on another screen, or was shown and then undone. The press after that works, unless it comes within half a second. A bowl that the same account added, or that was taken back on that page, stops nothing.

### Sizes
14. Nobody enters, changes, clears or swaps a measurement of their own bowl, not even a manager.
15. Every line in a log keeps the account that saved it and the time, and a correction never erases it.
16. No account, not even a manager's, adds a line to a bowl's log once it has ten there. The refusal says to ask another member, or for a ruling, another referee.
17. A swap changes both of its bowls or neither, and never a third. It never makes up or loses a size: each bowl gets the other's, or is cleared if the other had none.

### Challenges and rulings
18. Only a referee rules on a bowl or decides a challenge, so its potter never does.
19. Only another ruling changes a ruled size, whatever becomes of the first referee's role.
20. While a challenge is open, its bowl keeps its size and counts at it, and its contest can't be closed.
21. A challenge is never taken back, and its outcome never changes.
22. No potter has more than two challenges in a contest that are open, lost or dismissed, even if they withdraw and enter again. One that's upheld is given back.

### Scores
23. A potter's set is always the four of their measured bowls with the smallest height range plus width range. Of equally tight sets, it's the one with the lowest numbers, compared from the lowest up, so 1, 6, 7, 8 is chosen over 2, 3, 4, 5.
24. Measuring one more bowl never worsens a score, though a correction can.
25. A potter with fewer than four measured bowls is unranked, and every other potter is ranked.
26. A smaller score always places ahead of a larger one, and if anyone is ranked, someone is in first place. Equal scores share a place, and the next is skipped: 1, 1, 3.

## Other rules
### People
- A visitor can only sign in or create an account. SPEC.md's "everyone" is every member, and not the public.
- A member sees every contest, bowl and measurement. They count bowls for any potter, and measure other people's, whether or not they compete. So does a manager.
- A manager also disables members and sees email addresses. Only an admin gives out roles.
- Someone who is waiting can change their own name, and so can a manager. Under People, a manager can rename anyone whom they may disable. The new name shows everywhere, even in closed contests.
- The name of someone who is waiting reserves nothing, and they aren't told whether it's taken. Withdrawing an invitation frees its name.
- An admin who is added by ADMIN_EMAIL is called Admin, or if that's taken, Admin 2, Admin 3 and so on.
- A new name, for a person or a contest, is refused if none of it shows, or if it has a character that sets the direction of the text after it. A contest can be edited without changing such a name.
- A potter who has been disabled stays in a contest. They can still win, and the sizes that they entered still count.

### Contests
- A contest's day is only a notice, since the hour begins when a manager starts the clock.
- Running contests are listed first, then planned ones, then closed ones, each with the latest day first.
- A contest that has started can be closed early, or with bowls unmeasured, after a warning.
- The closing dialog lists rule 8's bowls, if there are any, by potter's name and then number. Each line has the first size and the present one, or "cleared", and who entered each. If the bowl has a ruling, its line gives the latest, as "ruled by Meg".
- The dialog also names the bowls that have an open challenge, and warns how many bowls in first-place sets have no ruling, challenged or not.
- If the standings, the list or that number change while the dialog is open, the next press on Close it is stopped.

### Bowls and sizes
- A height or a width is a whole number of millimeters, from 1 to 999.
- Until closing, even after the hour, any member but the potter can measure a bowl, or correct or clear its size, within rules 16, 19 and 20. The latest size counts.
- Sending the size that a bowl already has, in the ordinary way, succeeds and adds no line, even where those rules would refuse a change.
- After a take-back, the next bowl gets the same number, but a size, a swap or a take-back that was meant for the old one is refused.
- On a 390 × 800 phone during the hour, a contest with no brief shows a manager or a potter its first row of bowls without scrolling, unless its title and the potter's name are very long.
- From 320 px wide up, each bowl's number, size, marks and links stand clear of its neighbors', with no sideways scrolling. Under 384 px, a board has four bowls to a row.

### Swaps
- A member who is correcting a bowl can instead swap its size with that of another bowl in the contest. They pick from those that they may measure or correct, with the same board's first, see both sizes, and confirm.
- Each bowl's log gains one line, which is never a ruling. On the scorecard it names the other bowl, as "swapped with Bo's bowl 4".
- Swapping two equal sizes succeeds, and adds no line. Otherwise rules 16, 19 and 20 hold for each bowl, and a refusal names the bowl.
- A swap is refused, with the reason, if it names one bowl twice, bowls in different contests, or two bowls that both have no size.
- It's stopped if either bowl no longer has the size that the member was shown.

### Challenges and rulings
- A potter may challenge any bowl in their contest, their own too, that has a size, no ruling and no open challenge. A challenge gives no figures. They see how many they have left until the contest is closed.
- A referee may rule on any bowl that has a size, challenged or not, in a form that starts empty. Their ordinary measuring isn't a ruling.
- A ruling is a marked line in the log, even when it agrees. Repeating a bowl's present ruling adds no line, whichever referee does it.
- A ruling ends the bowl's open challenge, which is upheld if the height or the width moves by 2 mm or more, and is otherwise lost.
- A referee may instead dismiss a challenge. That adds no line, and the bowl can then be corrected or challenged again.
- A referee may decide a challenge that they made earlier, as a potter. The scorecard then names them twice.
- A challenge, ruling or dismissal from a screen that's behind on that bowl is stopped, and costs nothing. That's so even if the bowl has changed and changed back.
- Boards mark challenged bowls and ruled ones, and offer only what's allowed. So a referee who has ten lines in a bowl's log isn't offered a ruling, and To check says why.
- A scorecard lists the challenges to that potter's bowls, oldest first: who, when, the size challenged, the outcome and who decided it.
- Until closing, referees have a list, To check, from which they rule or dismiss. It has the open challenges, oldest first, and then the other bowls in first-place sets that have no ruling, by potter's name and then number.
