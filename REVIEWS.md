# Reviews

## 2027-01-08, at cf8bea4
Three bugs, and none is in swapping or scoring. Ann, Bo, Cy and Meg are as in TICKET.md's cases.

### What I tried
- **The built server,** with 36 potters and 360 bowls: a stranger, a repeated swap before and after a restart, numbers out of range, and 12 members making some 5,400 tries at swapping while it was twice killed. No size was made up or lost, and the standings matched a separate count of every set. It refused to start on a data file that was cut short.
- **Swapping on the page:** lost, late and repeated calls, a double press, a restart, and a challenge, clearing, swap or closing while the dialog was open. Also a 390 × 800 phone with Arabic and Hebrew names.
- **The closing dialog,** with changes made while it was offline, hidden, already stopped once, or waiting for a restart. Each press was stopped.
- **Odd input:** sizes such as `70,5`, `1e2` and `٧٠`, days in the years 1 and 9999, names in several scripts, and invitations to addresses that are in use.

### Bugs, worst first
**1. Take back removes a different bowl, with no warning.**
- Input: during the hour, Ann has four measured bowls. Cy adds her bowl 5 by mistake, and Ann's open page offers "Take back bowl 5". Cy takes it back, and two seconds later adds her real bowl 5. A second after that, Ann presses Take back, meaning the slip.
- Right answer: her press is stopped, and she keeps five bowls. NOTES.md says: "If someone else has changed which bowl is last while a page is open, its next press on Take back is stopped, and says so."
- What it did: the real bowl was removed, and nothing was said. No record is kept, and after the hour it can't be added again. I saw this in a scene and in Chromium. In scenes, it happened with each gap that I tried between Cy's two steps, from half a second to five. With no gap, the press was stopped.
- It also happens if Cy measures bowl 5 and then adds bowl 6. Ann's next press removes bowl 6.

**2. A character that doesn't show lets a member have another's name, or a blank one.**
- Input: "ann" is a member. A newcomer renames themselves to "ann" followed by U+FFFC, the object replacement character, and Meg lets them in. Another newcomer's whole name is U+FFFC. Meg can also give either name by Rename.
- Right answer: both are refused. NOTES.md's rule 16 forbids a shared name, names are the same if they differ only in "characters that don't show", and a name is refused "if none of it shows". With U+200B in its place, the first is refused.
- What it did: both were accepted. With Bo and Cy given these names, Chromium's standings had two potters called "ann", drawn exactly as wide. The closing dialog had "ann, bowl 4" twice, and "first 81 × 151 by , now 70 × 142 by". U+1D159, U+13441 and U+16FE4, which are meant to be blank, are accepted after a name too, though I didn't look at how they're drawn.

**3. A Turkish name can be given twice, in different case.** This one is minor, since the two can be told apart.
- Input: invite "Ayşe Yılmaz", and then "AYŞE YILMAZ".
- Right answer: the second is refused, since NOTES.md says that names which differ only in case are the same. "Strauß" and "STRAUSS" are treated so.
- What it did: both were invited.

### For the owner to decide
I saw each of these. The written rules allow them, but they could hurt someone.
- **Should the closing dialog list a bowl whose first size came by a swap?** Ann typed 71 × 140 for Bo's bowl 5, and Cy swapped it onto her unmeasured bowl 5. She won with it, on figures that she had typed, and the dialog listed only Bo's bowl. The ticket's case 4 asks for that list.
- **Should a second person's swap of the same two bowls get a warning?** While Di was picking the second bowl, Cy swapped the pair. Di was shown the new sizes, confirmed, and so mixed them up again. She's only stopped if his swap comes after she has picked.
- **Should a referee be able to strike out a bowl that doesn't exist?** Bo counted four more, and Cy gave them all one size. A referee can dismiss a challenge and clear such a bowl, but Cy can enter its size again. Only a ruling, of some made-up size, holds it.
- **Should a bowl that was counted by mistake be removable once it has a line?** Bo filled Ann's board to ten and measured the last, and she couldn't take it back. A mistaken swap pins a bowl in the same way, even once it's swapped back.
- **Should a potter be able to challenge a clearing?** Bo cleared one of Ann's four bowls, and her challenge was refused, since it had no size. Someone else has to measure it again. The closing dialog does list clearings.
- **Should Let in be stopped if the name has just changed?** A newcomer changed "zed" to "arm" just before Meg's press, and was let in as "arm". Spotting names that look alike is her job, and she hadn't seen that one.
- **The limits that README.md already gives are real.** "аnn" with a Cyrillic а was let in beside "ann". A second account, once let in, changed Ann's score from 4 to 3. Setting the machine's clock two hours ahead ended the hour for good.

## 2027-01-08, a second review, at c632c14
Three more bugs: one panic on the page, and two of layout. All are minor, and none loses data or changes a result. No code has changed since the review above, so I didn't try its three again.

### What I tried
This was on the built server and in Chromium, apart from a few scenes.
- **Upgrades:** contests that bd6f44e, aaedfe6 and b3e0c67 had saved opened as they were, and their bowls could be swapped. A tab that was left open still saved its size, and couldn't close on an old list. Going back to one of those releases was refused.
- **Accounts:** eleven calls that were held half sent while their senders were demoted or disabled were all refused. Of two admins who removed each other at once, one was always left. Old links and sessions ended when they should, and a member whose session ended as they typed kept their figures. Pages that the server drew for a visitor or a newcomer gave no contest away.
- **Five years of weekly contests:** 261 contests and 52,400 bowls, with many ties. Every set and place matched a separate count, and the list of contests took under 0.1 s.
- **The page:** seven browser languages and time zones, typing along a board on a slow line, a change while correcting or clearing, Back during a question, and about 2,000 random steps by three people. Also names and titles with markup, NUL, line breaks and 100 emoji.
- **Running it:** plain HTTP under a local name, a second server on the same data, data behind a link, a mail relay that was down, and sixteen 29 MB calls from a newcomer.
- **Not tried:** other browsers, the Dockerfile and out/backup. `stet release` passed, but this toolchain lacks the extra tools that `--verify` and `stet deploy docker` need.

### Bugs, worst first
**1. Rule, in To check, panics just after a break in the connection.**
- Input: during the hour, Meg has the Bowls tab open, and her connection drops for eight seconds. Meanwhile Cy adds Ann's bowl 5 and measures it as 70 × 142, which puts it in the first-place set. Once Meg's connection is back, she opens To check, which lists that bowl, and presses its Rule.
- Right answer: the ruling's form opens, as it does for bowl 1 at the same moment, or she's told to wait. NOTES.md says that referees rule from that list.
- What it did: the page panicked with "index out of range", opened no form, and said "Something went wrong." The form came up by itself later, and then worked. It happens while the page still says that it couldn't be brought up to date, which lasted three to eight seconds after the connection was back.
- In a scene: from `mixed_up_by_cy`, give Meg's tab `set_network(:lost_request(test_server.every_time), only: "/_calls/")`, wait 3 s, add and measure the bowl, and wait 20 s. Then set `:ok`, and click "To check" and "Rule on bowl 5 for ann".

**2. A long title and a long name push the first row of bowls under a phone's bottom bar.**
- Input: a running contest with no brief is called "THE RIVERSIDE COMMUNITY STUDIO'S ANNUAL SPRING MATCHING BOWLS THROWDOWN FOR 2027". Ann is called "Ana María del Carmen Fernández de la Torre", and Meg has added her bowl 5. Meg opens the contest on a 390 × 800 phone.
- Right answer: the whole row shows. NOTES.md says that such a contest "shows its first row of bowls without scrolling".
- What it did: only the outlines showed. Their numbers, their sizes, Measure and Rule were hidden, since the row ended 76 px below the top of the bar. With the title in ordinary case and bowl 1 challenged, it was 41 px, which hid Rule.

**3. On a narrow phone, a board's sizes are printed over each other.**
- Input: Ann's bowls are 110 × 140, 111 × 141, 112 × 140, 108 × 151 and 111 × 141. She opens the contest on a screen that's 320 px wide.
- Right answer: each size can be read, since that's how a potter checks them.
- What it did: each one's last digit lay under the next one's first, and the Challenge links overlapped too. At 344 px the sizes touch, and at 360 px they're 3 px apart.

### For the owner to decide
I saw each of these. The written rules allow them, but they could hurt someone.
- **Should a rival be able to take back real bowls, with no record?** Bo added Ann's six bowls for her, as the page suggests, and then took three back before they were measured. She was unranked, he led, and the closing dialog had no line about it. After the hour she couldn't add them again. NOTES.md allows this because a potter could leave a bowl uncounted, but here it isn't the potter's choice.
- **Should a challenge's outcome follow a corrected ruling?** Bo challenged 81 × 151. Meg ruled the same, and then put her ruling right, to 70 × 142. His challenge stayed Lost and spent, though the size had moved by 11 mm.
- **Should a manager be able to add bowls after an outage?** The server was down for the hour's last ten minutes, and a bowl that Ann tried to add then could never be counted.
- **Should Keep mine keep both figures?** Di was correcting 81 × 151, and had typed 81 and 150, when Cy swapped that size for 70 × 142. Her press was stopped, with both fields marked and the height now 70. After Keep mine and Save, the log had 70 × 150 by Di, which is one bowl's height and the other's width.
- **Should Clear size be stopped if the bowl was cleared and measured again?** Di opened a wrong size to clear it. Cy cleared it and entered the right one, and two seconds later her press cleared that, with no warning. The new figures were in her form. If he corrects it in one step, she's stopped. It's like the first review's bug 1, but here the log keeps the size.
- **Should the countdown be hidden when it may be wrong?** Ann opened her scorecard with five minutes left, and pressed Back four minutes later with no connection. The clock ticked on from 05:00, and showed 04:55 when 55 seconds were left. The page did say that it couldn't be brought up to date.
