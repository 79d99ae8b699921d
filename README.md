# Choose Your Grade

A course tracker where each letter grade is a published bundle of accepted work, such as four labs and two essays. Students pick a target, hand in their writing, and see exactly what's still needed. The instructor accepts each piece or returns it for revision, starting with those that would complete a bundle. There are no points. NOTES.md has the rules.

## Starting it

    ADMIN_EMAIL=you@example.com ADMIN_PASSWORD='a long password' stet run --watch

That needs Node 22.15 or later, and prints any mail instead of sending it.

1. Sign in at http://127.0.0.1:8081. An admin can teach, and can make others instructors under People. Admins can also demote or disable each other.
2. Make a course, publish its grades and post some assignments.
3. Give students the code in its Settings. They create their own accounts, and join by that.

## What's proved, and what's only tested

`stet prove` proves these of the functions that work out grades (share/ and src/marking_order.stet):
- A grade is the highest bundle whose every count is met by accepted pieces. Extra work of another kind never makes up for a shortfall.
- What's missing from a bundle is exactly each kind's shortfall.
- A change to the grades that passes the check for easing lowers nobody's grade, and asks for no more of any kind of work, going by its name.
- A piece is flagged as completing a bundle exactly when it would. Sorting the marking list puts the flagged pieces first, and loses none.

It proves these of the server:
- Marking leaves the verdicts on every other version alone, and a piece is accepted only if its newest version has been.
- Only a course's instructor changes it or marks its work. They can only mark a version that's already there, and never their own.
- Students hand in only their own work, to an open course that they're in, and never over an accepted piece.
- No version or verdict is changed or erased.
- Once there's work, every change to the grades passes the check for easing, and an assignment that has work stays and keeps its kind.

The last four are rules in src/rules.stet, which are also checked on every save. They say what can't happen, and not that a fair request succeeds.

`stet test --scripts` covers the rest, which is only tested:
- Gathering a student's pieces for those functions, and that a corrected verdict gives way to the later one. Random courses are compared with a plain model.
- The order of the letters, and the small helpers that say who teaches or attends a course and whether it has closed.
- That only a student and their instructor can see that student's work, verdicts and target. The function that opens the private rows is proved to refuse anyone else, but that no reply leaks is tested.
- Everything on the page, including that it sends the number of the version that it shows.
- Stale screens, lost replies, races and crashes.

## The code

- share/ has the arithmetic of grades, which both sides use. Start at grades.stet.
- src/ is the server. state.stet is what's saved, rules.stet is how that may change, and access.stet is who may see it.
- site/ is the page, with a file for each screen.

The page uses Stet's look, data table, diff view, tabs, menus, dialogs and toasts. It leaves out these parts:
- `uploads`' queue, which sends each file as it's chosen. A version's text and file have to be saved together, so the form has a file field.
- The data table's `grid`, for the grades. Its edits apply cell by cell, where a scheme is one form that's checked and published whole.
- `sortable`, since every list's order follows from letters, dates or the marking rule.
- `panes`, since an essay should scroll with the page, with its verdict below it on a phone.

## Putting it online

For a hosting service, run `stet release --verify --target x86_64-linux-gnu` and then `stet deploy docker`, which adds a Dockerfile and out/backup. Ship everything in out/, and give it these settings. `stet doc DEPLOY BACKUPS` has the rest.
- HOST=0.0.0.0 serves other machines, and PORT is 8080 by default. HOSTS lists the names that people call it by, separated by commas, such as notes.example.com or a router's nas.lan or nas.fritz.box. The server refuses any other, apart from an address or a local name such as localhost.
- STET_BEHIND_PROXY=https says that a proxy in front of it handles TLS. With no proxy, as on a local network, set it to `none`. Passwords and cookies then travel unencrypted.
- DATA is the folder that it saves in, which has to be on a disk that lasts. After the first start, set DATA_THERE=1, so that it won't start empty if that disk is missing. Back it up with `out/backup --from FOLDER --to NEW_FOLDER`, and never with cp.
- ADMIN_EMAIL and ADMIN_PASSWORD add an admin. Use an address that's yours, since its mail can reset the password. If no admin can sign in, a new address adds another.
- SMTP is the mail relay's HOST:PORT, and SMTP_LOGIN is user:password@HOST if it needs a login. MAIL_FROM is the sender's address, and SITE_URL is where a mail's links lead.
