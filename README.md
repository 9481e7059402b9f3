# Matching Bowls Throwdown

A web app for a community studio's pottery contests. Members have an hour to throw up to ten bowls, and measure each other's. The app finds each potter's tightest four, by height range plus width range, ranks the potters, and draws every chosen set to scale. Each screen follows along as bowls are measured, until the manager closes the contest. Two bowls whose sizes were mixed up can be swapped in one step. Managers and admins are referees, and don't compete. A potter who doubts a size can challenge it, and a referee's ruling settles it. NOTES.md has the rules.

## Limits
- **The app knows only of counted bowls.** A potter can leave one uncounted, or take it back before it's measured, and throw another.
- **Take back only warns of changes since the page was loaded.** After a reload, it goes by the board that's then shown.
- **It can't tell that two accounts are one person's.** Keeping each person to one is up to the managers.
- **Spotting names that merely look alike is the manager's job.** The app only refuses those that differ in case, spaces or characters that don't show, so it accepts "Arnie" beside "Amie".
- **No list of characters that don't show can cover every font.** The app's has spaces, those that Unicode classes as unprintable or ignorable, and U+2800, U+FFFC, U+13441, U+13442, U+16FE4 and U+1D159. A font may draw some other character blank, and a name that differs only in that is accepted.
- **"Yılmaz" and "YILMAZ" are different names,** since case follows Unicode's default rules, and not Turkish ones.
- **A very long title and name can push the first row of bowls under a phone's bar.** The row is then reached by scrolling.
- **A size that a potter typed for a rival can be swapped onto their own unmeasured bowl** by another member. The closing dialog then lists only the rival's bowl.
- **Keep mine can save one person's height with another's width,** when two people change a size at once.
- **Clear size isn't stopped if the bowl was cleared and measured again meanwhile.** The log still has the size that it cleared.
- **With no connection, the countdown can be behind after Back.** The server still ends the hour on time.

## Starting it
It's written in Stet, and its tests and `stet run --watch` need Node 22.15 or later. The tests in src/fitting.tests need Chromium too, or else `--skip-without-chromium`.

    ADMIN_EMAIL=you@example.com ADMIN_PASSWORD=a-long-password stet run --watch

Open http://127.0.0.1:8081, sign in as that admin, and plan a contest. Other people create an account with a mailed code, which `stet run` prints, and you let them in under People. You can invite them there too, and make someone a manager. An admin can do all that a manager can, and can demote or disable any other admin. The server also starts with no settings, but then nobody is in charge.

    stet prove --thorough              # proves the claims
    stet test --thorough --scripts     # runs the tests, and opens the built app in Chromium
    stet accept                        # records the saved types, after they change

Start reading at src/state.stet and src/rules.stet, for the data and its rules. src/access.stet says who may do what, src/scoring.stet, src/ranking.stet and src/standings.stet decide the result, and the page starts in site/src/app.stet.

## What's proved
The proofs trust Stet's store and its accounts, and cover calls that return without a panic. Apart from the last paragraph here, they're about the server alone, so they don't show that the page sends the bowl or the size that a person meant.

**Every change that the server can make** keeps these rules (src/state.stet), which are also checked before it's saved:
- No account enters, changes, clears or removes a measurement of its own bowls. But a size that a potter typed for another's bowl can be swapped onto their own by someone else.
- Each measurement is saved with the account that entered it and the server's time, and is never altered or erased. An account that has ten lines in a bowl's log adds no more.
- A swap that's in one bowl's log is in the other's too. Each then has the size that the other had, and no third bowl changes.
- Only a manager or an admin who isn't entered in the contest rules on a bowl or decides a challenge. Only another ruling changes a ruled size, and nothing clears it.
- A challenge is made by a potter in that contest, of a size that has no ruling, and is saved with their account, the time and that size. It's never erased, and it's decided once, in the referee's own name.
- While a challenge is open, its bowl's size can only be changed by a ruling, which ends the challenge.
- No potter has more than two challenges in a contest that are open, lost or dismissed, and no contest is closed with one open.
- A potter's bowls in a contest are numbered from 1 with no gap, to ten at most. They're only added or taken back after the clock starts and before its hour ends, and only for someone who has entered.
- A bowl is saved with the account that counted it, which never changes.
- Only a bowl's potter, or a manager or an admin who isn't entered in the contest, removes it or puts another in its place.
- A contest's clock starts once. The server never records the end of the hour early, and once it has, the hour stays over, even if the machine's clock is set back. Recording it on time is only tested.
- Only a manager or an admin makes any other change to a contest. A closed contest's details, entries, bowls and challenges never change.
- Members enter and withdraw only themselves, and only until the hour ends. No manager or admin gets a new entry. A potter who has bowls can't withdraw. Deleting a contest removes its entries, and can't be done once it has a bowl.
- Someone who hasn't been let in changes no contest, entry, bowl or challenge.
- Only a manager or an admin sets another person's name. Once someone has been invited or let in, only a manager or an admin changes theirs.
- Nobody is invited with a name that a member has, and no member is renamed to one.
- Every new name of a person or a contest has passed the check for hidden characters.

These have three gaps:
- **Names.** Which names count as the same, and which characters as hidden, is only tested. Case follows Unicode's default rules, so the Turkish "Yılmaz" and "YILMAZ" count as different. For the name that an account is created with, the last two rules are checked on every call.
- **Older data.** What an earlier release saved may break a rule. As the server starts, it checks only the bowls' numbering, the limit of two challenges, that no closed contest has one open, and that every bowl has its entry and every entry its contest.
- **The clock.** The hour goes by the machine's clock, so setting that during the hour makes it longer or shorter.

**Every role is given by one function** (src/people.stet), apart from that of an admin who is added by ADMIN_EMAIL:
- It refuses to make someone a manager or an admin while they're entered in a contest that isn't closed. That's also checked on every change.
- It refuses to let someone in under a name that a member has, or to send anyone back to wait.

It's only tested that it saves the role that was asked for.

**Whatever is saved, the standings that are sent** are right (src/standings.stet and src/promises.stet):
- Everyone who has entered is listed once, under their own name, and nobody else is.
- Each is judged on their own measured bowls in that contest: each bowl once, at its latest size, and none that's cleared.
- A potter is unranked if they have fewer than four, and is otherwise ranked.
- The chosen set is four of those bowls, and no other four have a smaller height range plus width range. Of equally tight sets, it has the lowest numbers.
- A set is Verified if all four of its sizes are rulings, and not otherwise.
- Measuring more bowls never worsens a score, if none is corrected or cleared.
- A potter's place is one more than the number who have a lower score, so places run 1, 1, 3. The list is in order of place, with the unranked last, and if anyone is ranked, it begins with someone in first place.

**The other replies agree with the saved bowls:**
- The list of contests has each one once, and its leaders are just those in first place.
- A scorecard has the asked-for potter's row of the standings.
- The closing dialog is sent the standings, and a list of just the bowls whose size was ever corrected or cleared. Each has its first size, its present one, who entered each, and whether as a ruling. A ruling that agrees isn't a correction, and nor is a swap that gives a bowl its first size.
- Closing only goes through if the standings and the list that the dialog sends back are still right. If the dialog counted no leading bowl without a ruling, every first-place set is Verified. Closing changes no bowl or entry.
- To check has every bowl that has an open challenge.
- There's a board for everyone who has entered, with all their bowls in order, each at its latest size.

**Counting and measuring do what was asked** (src/bowls.stet):
- During the hour of a contest that isn't closed, any member can count an entrant's next bowl, up to the tenth.
- Until it's closed, any member but the potter can measure a bowl from a screen that's up to date, and it then has the size that they sent. But a change of size is refused if the bowl has a ruling or an open challenge, or if they already have ten lines in its log. Stopping a screen that's behind is only tested.
- During that hour, a potter or a referee can take back that potter's last bowl, if it has never been measured. Every other take-back is refused.
- A cleared bowl has no size, and one that's taken back is gone. None of these four calls changes another bowl.
- Measuring, clearing or taking back only reaches the bowl that the call names, and not a later one with the same number. Here and below, bowls are told apart by a hidden serial. That each gets a new one and keeps it is only tested.

**A swap does what was asked** (src/bowls.stet):
- Until closing, a member can swap two different bowls in one contest, if neither is theirs and at least one has a size. Both must still be there, with the sizes that the page sent back. If those sizes differ, neither bowl may have a ruling, an open challenge or ten of that member's lines. Every other swap is refused.
- Afterwards each bowl has the size that the other had, or none if that had none. If the sizes differed, each log gains one line, which isn't a ruling. It gives the new size, the member, the time and the other bowl.
- A swap that's refused, or of equal sizes, changes no bowl, and no swap changes a third.

**Challenges, rulings and dismissals do what was asked** (src/challenges.stet and src/rulings.stet):
- Each is refused if the call is behind on that bowl, by even one line, challenge or decision. The rest of this list is about calls that are up to date, in a contest that isn't closed.
- A potter who has a challenge left can challenge any bowl that has a size, no ruling and no open challenge. It's then challenged, and no size changes.
- A referee can rule on anyone else's bowl that has a size, if they have under ten lines in its log. It then has a ruling of the size that they sent, and no other bowl changes.
- The challenge that a ruling ends is that bowl's. It's upheld if the height or the width differs by 2 mm or more from what was challenged, and is otherwise lost.
- A referee can dismiss any open challenge to someone else's bowl. That changes no bowl, and no other bowl's challenge.

**Someone who hasn't been let in learns nothing from a call about contests** (src/newcomers.stet). Each is refused in just the same way, whatever is saved. Seeing or changing their own name tells them nothing about anyone else's. This covers every call about contests that there is today, apart from planning one, which Stet refuses before our code runs. A new call has to be added to that file. The proof says nothing about timing, or about the signal that tells an open page that something has changed.

**No index in the page's own code is out of range,** whatever the server sends it (site/src/app.stet). That leaves the few places where the page calls `panic` itself, and Stet's own parts.

## What's only tested
src/model.tests plays generated steps against the real server and a plain model, in two contests at once. src/roster.tests makes generated changes to the accounts, and looks for a shared name or a competing referee after each. The other tests are mostly fixed scenes.
- That each route reaches its function with the right user, that members get an answer to their queries, and that the other allowed changes go through.
- That changes survive lost replies, races, restarts and a failing disk.
- That a ruling which agrees adds a line, that one that's repeated adds none, and that a referee's ordinary measuring isn't a ruling.
- Which bowls are offered for a swap, that the dialog shows the sizes that it sends back, the reason that a refusal gives, and that a scorecard names the other bowl.
- That Rule, in To check, opens the chosen bowl's form, even just after a break in the connection.
- The rest of To check and its order, and the closing dialog's names of challenged bowls and its count of unruled ones.
- A scorecard's log and its challenges, the boards' names and marks, the counts of potters, of unmeasured bowls and of challenges left, the time left, which buttons are offered, and the order of contests, of names and of corrected bowls.
- That Take back is stopped once someone else has changed which bowl is last. src/taking_back.tests makes generated changes behind an open page.
- That a size which has changed can't be replaced or cleared from a screen that's behind.
- That a contest can't be closed before it starts or by any other call, and who may let people in, give out roles or rename whom.
- That creating an account doesn't tell anyone whether a name is taken.
- That a manager's entry, a shared name or a longer log that an earlier release saved goes on working, and that its contests open with no marks (src/earlier_data.tests).
- That visitors see no contest, that newcomers are refused planning and any route that's added later, and that only managers and admins see email addresses. No table is private to an owner, since every member may see every bowl.
- Everything else on the page, including its figures and drawings. Its layout is tested in Chromium alone, from 320 px up. An outline has the bowl's true height and width, but its curve is the same for every bowl.

## Stet's parts
The page uses the starter's look, data_table, dialog, combobox, menus, tabs, toasts, avatar and icons. The standings are a list of drawings in one fixed order, so they aren't a data_table. Nor are To check and the closing dialog's corrections, which are short sentences in one fixed order. It leaves out zoomable, since a scorecard already shows a set large; tooltips, since most people will be on a phone and each figure is printed; and shortcuts, since measuring is one tap, two numbers and Enter.

## Putting it online
Stet's pages are experimental, and `stet doc KNOWN.pages` lists their known bugs.

For a hosting service, run `stet release --verify --target x86_64-linux-gnu` and then `stet deploy docker`, which adds a Dockerfile and out/backup. Ship everything in out/, and give it these settings. `stet doc DEPLOY BACKUPS` has the rest.
- HOST=0.0.0.0 serves other machines, and PORT is 8080 by default. HOSTS lists the names that people call it by, separated by commas, such as notes.example.com or a router's nas.lan or nas.fritz.box. The server refuses any other, apart from an address or a local name such as localhost.
- STET_BEHIND_PROXY=https says that a proxy in front of it handles TLS. With no proxy, as on a local network, set it to `none`. Passwords and cookies then travel unencrypted.
- DATA is the folder that it saves in, which has to be on a disk that lasts. After the first start, set DATA_THERE=1, so that it won't start empty if that disk is missing. Back it up with `out/backup --from FOLDER --to NEW_FOLDER`, and never with cp.
- ADMIN_EMAIL and ADMIN_PASSWORD add an admin. Use an address that's yours, since its mail can reset the password. If no admin can sign in, a new address adds another.
- SMTP is the mail relay's HOST:PORT, and SMTP_LOGIN is user:password@HOST if it needs a login. MAIL_FROM is the sender's address, and SITE_URL is where a mail's links lead.
