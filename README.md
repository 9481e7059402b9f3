# Matching Bowls Throwdown

A web app for a community studio's pottery contests. Members have an hour to throw up to ten bowls, and measure each other's. The app finds each potter's tightest four, by height range plus width range, ranks the potters, and draws every chosen set to scale. Each screen follows along as bowls are measured, until the manager closes the contest. NOTES.md has the rules.

## Starting it
It's written in Stet, and its tests and `stet run --watch` need Node 22.15 or later.

    ADMIN_EMAIL=you@example.com ADMIN_PASSWORD=a-long-password stet run --watch

Open http://127.0.0.1:8081, sign in as that admin, and plan a contest. Other people create an account with a mailed code, which `stet run` prints, and you let them in under People. You can invite them there too, and make someone a manager. An admin can do all that a manager can, and can demote or disable any other admin. The server also starts with no settings, but then nobody is in charge.

    stet prove --thorough              # proves the claims
    stet test --thorough --scripts     # runs the tests, and opens the built app in Chromium
    stet accept                        # records the saved types, after they change

Start reading at src/state.stet and src/rules.stet, for the data and its rules. src/access.stet says who may do what, src/scoring.stet and src/ranking.stet decide the result, and the page starts in site/src/app.stet.

## What's proved
For every change that the server can make, trusting Stet's store and its accounts:
- No account enters, changes, clears or removes a measurement of its own bowls. Keeping each person to one account is up to the managers.
- Each measurement is saved under the account that entered it, and is never erased.
- A potter has at most ten bowls in a contest. They're only added or taken back after the clock starts and before its hour ends, and only for someone who has entered.
- A contest's clock starts once, only a manager or an admin changes a contest, and a closed contest's details, entries and bowls never change.
- Members enter and withdraw only themselves, and someone who hasn't been let in changes no entry or bowl.

For any lists of measured bowls:
- The chosen set is four of the potter's bowls, and no other four have a smaller height range plus width range.
- One more bowl never worsens a score.
- A potter is unranked if they have fewer than four, and is otherwise ranked.
- A lower score places ahead of a higher one, and equal scores share a place.

## What's only tested
- Gathering each potter's latest measurements into those lists, and giving each result to the right potter.
- That places run 1, 1, 3, and which of two equally tight sets is chosen.
- That allowed changes do go through, including with lost replies, races, restarts and a failing disk.
- That entries end with the hour, and who may take back a bowl or change a name.
- That visitors and newcomers see no contest, and that only managers and admins see email addresses. No table is private to an owner, since every member may see every bowl.
- Everything on the page, including its figures and drawings. An outline has the bowl's true height and width, but its curve is the same for every bowl.

## Stet's parts
The page uses the starter's look, data_table, dialog, menus, tabs, toasts, avatar and icons. The standings are a list of drawings in one fixed order, so they aren't a data_table. It leaves out zoomable, since a scorecard already shows a set large; tooltips, since most people will be on a phone and each figure is printed; and combobox and shortcuts, since measuring is one tap, two numbers and Enter.

## Putting it online
Stet's pages are experimental, and `stet doc KNOWN.pages` lists their known bugs.

For a hosting service, run `stet release --verify --target x86_64-linux-gnu` and then `stet deploy docker`, which adds a Dockerfile and out/backup. Ship everything in out/, and give it these settings. `stet doc DEPLOY BACKUPS` has the rest.
- HOST=0.0.0.0 serves other machines, and PORT is 8080 by default. HOSTS lists the names that people call it by, separated by commas, such as notes.example.com or a router's nas.lan or nas.fritz.box. The server refuses any other, apart from an address or a local name such as localhost.
- STET_BEHIND_PROXY=https says that a proxy in front of it handles TLS. With no proxy, as on a local network, set it to `none`. Passwords and cookies then travel unencrypted.
- DATA is the folder that it saves in, which has to be on a disk that lasts. After the first start, set DATA_THERE=1, so that it won't start empty if that disk is missing. Back it up with `out/backup --from FOLDER --to NEW_FOLDER`, and never with cp.
- ADMIN_EMAIL and ADMIN_PASSWORD add an admin. Use an address that's yours, since its mail can reset the password. If no admin can sign in, a new address adds another.
- SMTP is the mail relay's HOST:PORT, and SMTP_LOGIN is user:password@HOST if it needs a login. MAIL_FROM is the sender's address, and SITE_URL is where a mail's links lead.
