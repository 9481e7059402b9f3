# Reviews

## 2027-01-08, at cf8bea4
Three bugs, and none is in swapping or scoring. Ann, Bo, Cy and Meg are as in TICKET.md's cases.

### What I tried
- **The built server,** with 36 potters and 360 bowls: a stranger, a repeated swap before and after a restart, numbers out of range, and 12 members making some 5,400 tries at swapping while it was twice killed. No size was made up or lost, and the standings matched a separate count of every set. It refused to start on a data file that was cut short.
- **Swapping on the page:** lost, late and repeated calls, a double press, a restart, and a challenge, clearing, swap or closing while the dialog was open. Also a 390 × 800 phone with Arabic and Hebrew names.
- **The closing dialog,** with changes made while it was offline, hidden, already stopped once, or waiting for a restart. Each press was stopped.
- **Odd input:** sizes such as `70,5`, `1e2` and `٧٠`, days in the years 1 and 9999, names in several scripts, and invitations to addresses that are in use.

### Bugs, worst first
**1. Take back removes a different bowl, with no warning.**
- Input: during the hour, Ann has four measured bowls. Cy adds her bowl 5 by mistake, and Ann's open page offers "Take back bowl 5". Cy takes it back, and two seconds later adds her real bowl 5. A second after that, Ann presses Take back, meaning the slip.
- Right answer: her press is stopped, and she keeps five bowls. NOTES.md says: "If someone else has changed which bowl is last while a page is open, its next press on Take back is stopped, and says so."
- What it did: the real bowl was removed, and nothing was said. No record is kept, and after the hour it can't be added again. I saw this in a scene and in Chromium. In scenes, it happened with each gap that I tried between Cy's two steps, from half a second to five. With no gap, the press was stopped.
- It also happens if Cy measures bowl 5 and then adds bowl 6. Ann's next press removes bowl 6.

**2. A character that doesn't show lets a member have another's name, or a blank one.**
- Input: "ann" is a member. A newcomer renames themselves to "ann" followed by U+FFFC, the object replacement character, and Meg lets them in. Another newcomer's whole name is U+FFFC. Meg can also give either name by Rename.
- Right answer: both are refused. NOTES.md's rule 16 forbids a shared name, names are the same if they differ only in "characters that don't show", and a name is refused "if none of it shows". With U+200B in its place, the first is refused.
- What it did: both were accepted. With Bo and Cy given these names, Chromium's standings had two potters called "ann", drawn exactly as wide. The closing dialog had "ann, bowl 4" twice, and "first 81 × 151 by , now 70 × 142 by". U+1D159, U+13441 and U+16FE4, which are meant to be blank, are accepted after a name too, though I didn't look at how they're drawn.

**3. A Turkish name can be given twice, in different case.** This one is minor, since the two can be told apart.
- Input: invite "Ayşe Yılmaz", and then "AYŞE YILMAZ".
- Right answer: the second is refused, since NOTES.md says that names which differ only in case are the same. "Strauß" and "STRAUSS" are treated so.
- What it did: both were invited.

### For the owner to decide
I saw each of these. The written rules allow them, but they could hurt someone.
- **Should the closing dialog list a bowl whose first size came by a swap?** Ann typed 71 × 140 for Bo's bowl 5, and Cy swapped it onto her unmeasured bowl 5. She won with it, on figures that she had typed, and the dialog listed only Bo's bowl. The ticket's case 4 asks for that list.
- **Should a second person's swap of the same two bowls get a warning?** While Di was picking the second bowl, Cy swapped the pair. Di was shown the new sizes, confirmed, and so mixed them up again. She's only stopped if his swap comes after she has picked.
- **Should a referee be able to strike out a bowl that doesn't exist?** Bo counted four more, and Cy gave them all one size. A referee can dismiss a challenge and clear such a bowl, but Cy can enter its size again. Only a ruling, of some made-up size, holds it.
- **Should a bowl that was counted by mistake be removable once it has a line?** Bo filled Ann's board to ten and measured the last, and she couldn't take it back. A mistaken swap pins a bowl in the same way, even once it's swapped back.
- **Should a potter be able to challenge a clearing?** Bo cleared one of Ann's four bowls, and her challenge was refused, since it had no size. Someone else has to measure it again. The closing dialog does list clearings.
- **Should Let in be stopped if the name has just changed?** A newcomer changed "zed" to "arm" just before Meg's press, and was let in as "arm". Spotting names that look alike is her job, and she hadn't seen that one.
- **The limits that README.md already gives are real.** "аnn" with a Cyrillic а was let in beside "ann". A second account, once let in, changed Ann's score from 4 to 3. Setting the machine's clock two hours ahead ended the hour for good.
