# Matching Bowls Throwdown

This is a web app for a community studio's pottery contests, in which the aim is to throw a matching set. Members have an hour to throw up to ten bowls, and someone else measures each one. The app finds each potter's four most alike bowls. Their score is the height range plus the width range of those four, in millimeters, and the lowest score wins. Everyone's screen shows the standings, with each set drawn to scale, until a manager closes the contest.

Managers and admins don't compete, and act as referees. A wrong size can be corrected, and two that were mixed up can be swapped. A potter who doubts a size can challenge it, and a referee settles that by measuring the bowl again, which is called a ruling. A set whose four sizes are all rulings is marked Verified. NOTES.md has the full rules.

## Running a contest
The app is written in Stet, so you need the `stet` command. Start the server from this folder:

    ADMIN_EMAIL=meg@example.com ADMIN_PASSWORD=a-long-password stet run

It saves everything in the folder data/, and prints its mail instead of sending it. Once it says that it's listening, you can play all three people of this example in one browser.

1. **Meg invites two potters.** Open http://127.0.0.1:8080, and sign in with the address and password above. The app calls her Admin, until she changes that under Account. Under People, invite Ann at ann@example.com and Bo at bo@example.com. The server prints a link for each, which begins `http://127.0.0.1:8080/reset#`.
2. **Meg starts a contest.** Under Contests, press Plan a contest, call it Spring Throwdown, pick any day, and press Announce it. Press Start the clock, and then Start.
3. **Ann throws five bowls.** Open her link, set the password `a-long-password`, press Sign in with it, and sign in as ann@example.com. Open Spring Throwdown, press Enter the contest, and press Add bowl five times.
4. **Bo throws four.** Do the same with his link and his address, but add four bowls.
5. **Meg measures them.** Sign out, sign in as Meg again, and open the contest. On each board, press Measure under bowl 1, and enter these heights and widths, saving after each bowl. Any member could do this, except for their own bowls.

   | Potter | Bowl 1 | Bowl 2 | Bowl 3 | Bowl 4 | Bowl 5 |
   |-|-|-|-|-|-|
   | Ann | 70 × 140 | 71 × 141 | 90 × 120 | 72 × 140 | 70 × 142 |
   | Bo | 80 × 150 | 83 × 150 | 80 × 153 | 81 × 151 | |

6. **Everyone sees the standings.** Press Standings. Ann is first with bowls 1, 2, 4 and 5, whose heights differ by 2 mm and whose widths differ by 2 mm, for a score of 4. Her odd third bowl doesn't hurt her. Bo is second, with 3 + 3, which is 6.
7. **Meg closes the contest.** Press Close the contest. It warns that the hour isn't over, and that the four leading bowls have no ruling. Press Close it, and the page says "Ann wins, with a score of 4 mm".

People can also create their own account, with a mailed code. They then wait until a manager lets them in under People, which keeps a potter from measuring their own bowls with a second account. An admin can make someone a manager there, and can demote or disable any other admin.

## Limits
- **The app knows only of counted bowls.** A potter can leave one uncounted, or take it back before it's measured, and throw another. No record of a take-back is kept.
- **Take back only warns of changes since the page was loaded.** After a reload, it goes by the board that's then shown.
- **It can't tell that two accounts are one person's.** Keeping each person to one is up to the managers.
- **Spotting names that merely look alike is the manager's job.** The app only refuses those that differ in case, spaces or characters that don't show, so it accepts "Arnie" beside "Amie".
- **No list of characters that don't show can cover every font.** The app's has spaces, those that Unicode classes as unprintable or ignorable, and U+2800, U+FFFC, U+13441, U+13442, U+16FE4 and U+1D159. A font may draw some other character blank, and a name that differs only in that is accepted.
- **"Yılmaz" and "YILMAZ" are different names,** since case follows Unicode's default rules, and not Turkish ones.
- **A very long title and name can push the first row of bowls under a phone's bar.** The row is then reached by scrolling.
- **A size that a potter typed for a rival can be swapped onto their own unmeasured bowl** by another member. The closing dialog then lists only the rival's bowl.
- **Keep mine can save one person's height with another's width,** when two people change a size at once.
- **Clear size isn't stopped if the bowl was cleared and measured again meanwhile.** The log still has the size that it cleared.
- **With no connection, the countdown can be behind after Back.** The server still ends the hour on time.
- **The hour goes by the server's clock.** Setting that during the hour makes it that much longer or shorter.

## What's proved
A proof covers every input, where a test tries only some. These trust Stet's store and its accounts, and cover calls that return without a panic. All but the last are about the server, so they don't show that the page sends the bowl or the size that a person meant.

**The standings are right, whatever is saved.** Everyone who has entered is listed once, and is judged on their own bowls at their latest sizes. No other four of those are tighter than the chosen set, and a tie goes to the lowest numbers. A potter is unranked just if they have fewer than four. Measuring more bowls never worsens a score, if none is corrected or cleared. Places follow the scores, and Verified means four rulings. The list of contests, the scorecards and the closing dialog are sent those same results, and the boards are sent every bowl at its latest size. The claims are in src/standings.stet and src/promises.stet, and on each query.

**No change that the server can make breaks the rules in src/rules.stet,** which are also checked before each change is saved:
- Nobody enters, changes or removes a size of their own bowl. Every size is saved with who entered it and when, and is never erased. An account adds at most ten lines to a bowl's log, and a swap trades two sizes and changes no third bowl.
- A potter who has entered has up to ten bowls, numbered with no gap. Bowls are only added or taken back during the hour, and only its potter or a referee removes one.
- Only a referee rules or decides a challenge, and only another ruling changes a ruled size. A challenged size stays until the challenge is decided, which happens once. A potter makes at most two challenges, apart from those that are upheld, and no contest is closed with one open.
- Only a manager or an admin runs a contest. Its clock starts once, and once the end of its hour is recorded, it stays ended. Nothing in a closed contest changes.
- Members enter and withdraw only themselves, until the hour ends, and can't withdraw once they have bowls. No manager or admin gets a new entry. Someone who hasn't been let in changes nothing in a contest.
- Only a manager or an admin changes a member's name. Nobody is invited or renamed under a name that a member has, and every new name has passed the check for hidden characters. For the name that an account is created with, those two rules are checked on every call.

**Nobody is given a role that they mustn't have.** A potter in a contest that isn't closed is never made a manager or an admin, nobody is let in under a member's name, and nobody is sent back to wait. That's proved in src/people.stet, of the one function that gives roles to everyone but an admin who is added by ADMIN_EMAIL.

**Calls about a bowl do what was asked.** Counting, measuring, taking back, swapping, challenging, ruling and dismissing each go through when the rules allow it and the screen is up to date. They and clearing have the effect that was asked for, and change no bowl that the call doesn't name. A challenge, a ruling or a dismissal from a screen that's behind is refused. A ruling gives its challenge the verdict that NOTES.md says. The claims are in src/bowls.stet, src/challenges.stet and src/rulings.stet.

**What becomes final is what the manager saw.** Closing only goes through if the dialog's standings and its list of corrected or cleared bowls are still right. If it warned of no leading bowl without a ruling, every winning set is Verified. The referees' list, To check, has every bowl with an open challenge.

**Someone who hasn't been let in learns nothing from a call about contests,** since each is refused in the same way, whatever is saved. That covers the calls that src/newcomers.stet lists, which today are all but planning a contest. It says nothing about timing, or about the signal that tells an open page that something has changed.

**No index in the page's own code is out of range,** whatever the server sends. That leaves the few places where the page calls `panic` itself, and Stet's own parts.

The rules are about changes, so what an earlier release saved may break one. It stays as it is: a manager's entry works like anyone's, a long log stays whole, and a shared name lasts until it's changed to a different one. As the server starts, it checks only the bowls' numbering, the limit of two challenges, that no closed contest has one open, and that every bowl has its entry and every entry its contest.

## What's only tested
Most tests are scenes, which run the real page against the real server, and src/readme.tests is the example above. src/model.tests plays generated steps against the server and a plain model. Other generated tests change the accounts, set the clock, and change a board behind an open page. Only tests check these things:
- **The page shows the right things.** That includes its figures, drawings and buttons, and that Take back is stopped once a board has changed. Its layout is tested in Chromium alone, from 320 px up. An outline has the bowl's true height and width, but every bowl has the same curve.
- **The rest of each reply is right.** That includes a scorecard's log and challenges, the rest of To check, the counts, the time left, the order of lists and the reason for a refusal.
- **Each call reaches its function with the right user,** and the other allowed changes go through, such as entering, clearing and closing. The end of the hour is recorded on time, and a contest can't be closed before it starts.
- **Changes survive** lost replies, races, restarts and a failing disk, and an earlier release's data goes on working.
- **A stale screen can't replace or clear a size that has changed.** Each bowl also gets a new hidden serial, by which the proofs tell it from an earlier one with the same number.
- **A bowl's log gets the right lines** from a ruling that agrees or is repeated, and from a referee's ordinary measuring.
- **The right names count as the same,** and the right characters as hidden. Creating an account doesn't tell anyone whether a name is taken.
- **The right people manage accounts,** and a role is saved as it was asked for. Visitors see no contest, newcomers can't plan one, and only managers and admins see email addresses.

## Working on it
The tests and `stet run --watch` need Node 22.15 or later. The tests of layout need Chromium too, or else `--skip-without-chromium`.

    stet run --watch                   # serves it at http://127.0.0.1:8081, and follows your edits
    stet prove --thorough              # proves the claims
    stet test --thorough --scripts     # runs the tests, and opens the built app in Chromium
    stet accept                        # records the saved types, after they change

Start reading at src/state.stet and src/rules.stet, for the data and its rules. src/access.stet says who may do what, and src/scoring.stet, src/ranking.stet and src/standings.stet decide the result. The page starts in site/src/app.stet. AGENTS.md says what to keep in mind when you change something.

## Stet's parts
The page uses the starter's look, data_table, dialog, combobox, menus, tabs, toasts, avatar and icons. The standings are a list of drawings in one fixed order, so they aren't a data_table. Nor are To check and the closing dialog's corrections, which are short sentences in one fixed order. It leaves out zoomable, since a scorecard already shows a set large; tooltips, since most people will be on a phone and each figure is printed; and shortcuts, since measuring is one tap, two numbers and Enter.

## Putting it online
Stet's pages are experimental. For a hosting service, run `stet release --verify --target x86_64-linux-gnu` and then `stet deploy docker`, which adds a Dockerfile and out/backup. Ship everything in out/, and give it these settings.
- HOST=0.0.0.0 serves other machines, and PORT is 8080 by default. HOSTS lists the names that people call it by, separated by commas, such as notes.example.com or a router's nas.lan or nas.fritz.box. The server refuses any other, apart from an address or a local name such as localhost.
- STET_BEHIND_PROXY=https says that a proxy in front of it handles TLS. With no proxy, as on a local network, set it to `none`. Passwords and cookies then travel unencrypted.
- DATA is the folder that it saves in, which has to be on a disk that lasts. After the first start, set DATA_THERE=1, so that it won't start empty if that disk is missing. Back it up with `out/backup --from FOLDER --to NEW_FOLDER`, and never with cp.
- ADMIN_EMAIL and ADMIN_PASSWORD add an admin. Use an address that's yours, since its mail can reset the password. If no admin can sign in, a new address adds another. The server also starts without them, but then nobody is in charge.
- SMTP is the mail relay's HOST:PORT, and SMTP_LOGIN is user:password@HOST if it needs a login. MAIL_FROM is the sender's address, and SITE_URL is where a mail's links lead.
