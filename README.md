# Choose Your Grade

This is a web app for a course that's graded without points. The instructor publishes each letter grade as a *bundle* of accepted work, such as four labs and two essays. Each student picks a target grade, and always sees what it still needs.

A student's work on one assignment is a *piece*, and each hand-in adds a *version* to it. The instructor gives a version a *verdict*, which accepts it or returns it for revision. A course can also ration late work and revisions with *tokens*, and any student can be given an extension. NOTES.md has the rules in full.

## From starting the server to a first grade

You need Stet, and Node 22.15 or later. Run this in the project's folder, and keep the terminal in view, since it prints any mail instead of sending it.

    ADMIN_EMAIL=you@example.com ADMIN_PASSWORD='a long password' stet run --watch

First, set up a course as its instructor.

1. Open http://127.0.0.1:8081, and sign in with that address and password.
2. Press **New course**, enter "Ecology" as its title, and press **Create course**.
3. The app suggests some grades. Change the D to 1 lab and 0 essays, and press **Publish grades**.
4. Under **Assignments**, press **New lab**, enter "Pond survey" as its title, and press **Post**.
5. Under **Settings**, copy the join code.

Then open the same address in a private window, to be a student.

6. Press **Create an account**, enter ann@example.com, the name Ann and the password "nine green frogs", and press **Join**. The terminal prints a code under "Your code to join". Enter that, and press **Join** again.
7. Enter the course's join code, and press **Join course**. Press **Aim for D**, and Ann is told that she still needs 1 lab.
8. Under **Assignments**, open **Pond survey**, write a sentence, and press **Hand in version 1**.

Now mark her work.

9. In the first window, open **Marking**. This is the *marking list*, where Ann's piece is labeled "Completes D". Press **Start marking** to read it on its *marking screen*, and press **Accept**.
10. In Ann's window, open **Your grade**. She has earned a D.

In a real course, choose the tokens in Settings before any work comes in. To accept a whole class's work at once, follow a link such as "3 to mark" under Assignments to that assignment's *waiting page*. The Students screen has everyone's grade, and lets you download them. You're an admin, so you can also make others instructors, under People.

## What's proved, and what's only tested

`stet prove` proves the following of the server, for every request that doesn't panic. It takes Stet's store and sign-in on trust.

- **Grades.** A student's grade is the highest bundle whose every count is met by their accepted pieces, and extra work of one kind never makes up for another. What's missing from a bundle is exactly what they're short of, and the instructor's list of students agrees. Once there's work, no change to the grades lowers anybody's.
- **Verdicts.** A verdict is saved on the version that it names. A piece is accepted exactly when the last verdict on its newest version accepts it, so a newer revision stays unmarked. No version or verdict is ever changed or erased.
- **Marking.** The marking list has each current student's waiting pieces once, and those that would complete a bundle come first. "Accept all" accepts exactly the versions that its page names and that a current student still has waiting. That the page has shown those versions is only tested.
- **Tokens.** A hand-in takes just its price, which is never more than the cost that its form sent, and never leaves a student below zero. Adding up a balance, giving a token back and deciding whether a grade is affordable are only tested.
- **Dates.** A closing, due date or extension that binds students, as NOTES.md defines that, is only brought forward with 7 days' notice. No change of date makes a piece late that was on time.
- **Who may do what.** Only a course's instructor changes it or marks its work. Students hand in only their own work, to an open course that they're in. A join code enrolls someone only in the course that has it. The limit of 10 wrong codes an hour is only tested.
- **Privacy.** A student's target, work, verdicts, tokens and extensions make no difference to any answer about a course that's sent to anyone but them and their instructor. Keeping addresses and join codes from others is only tested, as is everything about accounts.

Of the browser's side, it's proved that the waiting page's list takes new work only at its end, and that pieces dropping off never put an unread one behind the instructor's place. The rest is only tested. That includes that a form sends the version and the cost that it shows, when a press is stopped, drafts, scrolling, Back and the download of grades.

The proofs also share a few helpers with the code, which are only tested. They give the order of the letters, the counts in the grades that were entered, how many assignments are posted, how join codes are compared, and who teaches or attends a course. The other checks on grades before they're published are only tested too. So are passing a hand-in on to the step that saves it, storing its file, and upgrading older data.

`stet test --scripts` runs the tests, which need Chromium. They follow the example above, and try stale screens, lost replies, races and crashes. They also run random terms, visits to the waiting page and uses of a student's form beside plain models. Three tests of the layout on a phone only run with `stet test --browser`.

## Known limits

**Marking**
- A second press on "Next piece", about half a second after the first, can accept the next piece.
- The question before removing a student doesn't show their address, though names may repeat.

**Handing in**
- If a piece is returned while its student is mending a typo, that version uses their free revision.
- Work is timed from the end of its upload, so a large file that's sent just before a due date or the closing can miss it.
- An empty file with no text counts as a version, and can cost a token.
- A draft is kept only on the device that it was typed on, and without its file.
- If a piece's 100th version is returned, its student can't revise it, and only a corrected verdict can accept it.

**Running a course**
- An instructor can still make a grade harder to reach. They can post too few assignments for it, or close the course early with 7 days' notice. They can rewrite an assignment's title and instructions after it has work, and the old ones aren't kept. A new assignment takes no notice, so they can also replace one that has no work with one that's overdue, which drops its extensions.
- Once there's work, a typo in the name of a kind of work can't be mended.
- A course can't be deleted or handed to someone else. If its instructor is disabled, it still takes work and tokens.

**Sizes**
- A course has up to 8 kinds of work, and a bundle takes 0 to 99 of each. An allowance is 0 to 20 tokens, and a student can be given up to 20 more in all.
- A version has up to 60,000 characters, and one file of up to 10 MB. An account can attach 2 GB or 5,000 files in all.
- A piece has up to 100 versions, with 1 MB of text between them. After that much text, it still takes a version that's only a file.

**Abuse and privacy**
- Anyone may make an account for each address that they have, and enough accounts with a join code can fill the server. Each can store 1 MB of text in memory for each assignment, as well as its files, and removing a student frees none of it. "Putting it online" says how to allow only invited people.
- Each account gets its own 10 wrong join codes an hour, and a restart clears the count. A wrong code counts twice if its reply is lost and the page sends it again.
- Nothing checks what timing gives away, such as when a page is told to refresh. The size of an instructor's compressed reply can confirm a guess about a classmate's work, for a student who can watch the network. A student can also draw conclusions from what their instructor does, such as that nobody had started an assignment that's deleted.

**Browsers**
- No browser but Chromium has been tested.

## The code

- share/ has the arithmetic of grades and tokens, which both sides use. Start at grades.stet.
- src/ is the server. state.stet is what's saved, rules.stet is how that may change, access.stet is who may see it, and token_ledger.stet works out a student's tokens. The files whose names have "specs" or "privacy" are only for proofs.
- site/ is the page, with a file for each screen and a folder for the waiting page. press_guard.stet decides when a student's press is stopped.

The page uses Stet's look, data table, diff view, tabs, menus, dialogs and toasts. It leaves out these parts:
- `uploads`' queue, which sends each file as it's chosen. A version's text and file have to be saved together, so the form has a file field.
- The data table's `grid`, for the grades. Its edits apply cell by cell, where a scheme is one form that's checked and published whole.
- The data table, for an assignment's waiting pieces. They're writing to read through in a fixed order, with no columns to sort or filter.
- `sortable`, since every list's order follows from letters, dates or the marking rule.
- `panes`, since an essay should scroll with the page, with its verdict below it on a phone.

## Putting it online

For a hosting service, run `stet release --verify --target x86_64-linux-gnu` and then `stet deploy docker`, which adds a Dockerfile and out/backup. Ship everything in out/, and give it these settings. `stet doc DEPLOY BACKUPS` has the rest.
- HOST=0.0.0.0 serves other machines, and PORT is 8080 by default. HOSTS lists the names that people call it by, separated by commas, such as notes.example.com or a router's nas.lan or nas.fritz.box. The server refuses any other, apart from an address or a local name such as localhost.
- STET_BEHIND_PROXY=https says that a proxy in front of it handles TLS. With no proxy, as on a local network, set it to `none`. Passwords and cookies then travel unencrypted.
- DATA is the folder that it saves in, which has to be on a disk that lasts. After the first start, set DATA_THERE=1, so that it won't start empty if that disk is missing. Back it up with `out/backup --from FOLDER --to NEW_FOLDER`, and never with cp.
- ADMIN_EMAIL and ADMIN_PASSWORD add an admin. Use an address that's yours, since its mail can reset the password. If no admin can sign in, a new address adds another.
- SMTP is the mail relay's HOST:PORT, and SMTP_LOGIN is user:password@HOST if it needs a login. MAIL_FROM is the sender's address, and SITE_URL is where a mail's links lead.

Back up before you upgrade to the release that has tokens. It opens older data, but an earlier release refuses what it saves.

Anyone may make an account. To allow accounts by invitation only, set `anyone_may_join` to false in share/joining.stet, and build and deploy again. An admin then invites each person under People. Existing accounts stay, and an admin can disable them there.
