# Choose Your Grade

A course tracker where each letter grade is a published bundle of accepted work, such as four labs and two essays. Students pick a target, hand in their writing, and see exactly what's still needed. The instructor accepts each piece or returns it for revision, starting with those that would complete a bundle, or accepts an assignment's waiting pieces in one go. There are no points. A course can ration late work and revisions with tokens, and any student can be given an extension. NOTES.md has the rules.

## Starting it

    ADMIN_EMAIL=you@example.com ADMIN_PASSWORD='a long password' stet run --watch

That needs Node 22.15 or later, and prints any mail instead of sending it.

1. Sign in at http://127.0.0.1:8081. An admin can teach, and can make others instructors under People. Admins can also demote or disable each other.
2. Make a course, publish its grades and post some assignments. If you want tokens, turn them on in Settings before any work comes in.
3. Give students the code in its Settings. They create their own accounts, and join by that.

## What's proved, and what's only tested

`stet prove` proves what's listed here, for calls that don't panic. It takes Stet's store and sign-in on trust. The proofs end at what the server sends and saves, and "Where the proofs stop" has the gaps that several rules share.

A *piece* is one student's work on one assignment, and each hand-in adds a *version* to it. A *verdict* accepts or returns one version. A student's *standing* is their target and the status of each of their pieces.

**Grades** (share/, src/progress.stet and src/roster.stet)
- A grade is the highest bundle whose every count is met by accepted pieces. Extra work of another kind never makes up for a shortfall.
- What's missing from a bundle is exactly each kind's shortfall.
- Publishing saves the grades and counts that were entered. It never gives two kinds of work the same name, unless the course had such a pair already.
- A standing has the published grades, the student's target, and each assignment once, with its kind, its status and the student's own due date. A student in the course and their instructor can get it, and nobody else can.
- The roster has each student once, with the grade, target, counts and missing work of that standing.
- The address in a standing or a roster's row is that student's own.

**Verdicts** (src/piece_specs.stet, src/verdicts.stet and src/handing_in.stet)
- A piece is accepted exactly when the last verdict on its newest version accepts it. So accepting the newest version counts until it's corrected, and never after.
- A new version is saved with the text and file that were sent and the time that it came, and starts unmarked. A verdict is saved on the version that's named, and one on an older version leaves the piece as it was.
- A piece is sent with all of its versions in order, each under its own number with its saved text, time and verdicts. A version's link never leads to another's file.
- An instructor's verdict isn't refused if they've seen the earlier ones and explain a return.
- A version is refused from the closing time on, from a removed student, and from a page that hasn't seen the newest version. Otherwise a student's new text is taken, unless the piece is accepted or full, or it costs more than they have or were shown.

**Tokens and extensions** (share/tokens.stet, share/token_budget.stet, src/token_specs.stet, src/budgets.stet and src/extensions.stet)
- A version is saved at the price that NOTES.md gives, and that's the price that its form is sent. Without tokens it's free.
- A hand-in takes just that price from its student's tokens. That's never more than the cost that their form sent with it, and never takes them below zero.
- A token for lateness is spent exactly while its version is late, and one for a revision always is. That's proved of one version and one date. Adding up a student's balance is only tested, and so is that an extension gives a token back.
- A gift adds just the number that was entered, and an extension is saved as it was entered. A student's due date is the later of the class's and their extension.
- What a grade would cost in one kind of work is the fewest tokens that meet its count. Whether a student can afford the whole grade is only tested, as is finding which pieces can still take a version. Of the grades that are found to be in reach, the highest is the one that's named.
- A student in the course and their instructor can get that student's tokens, and nobody else can. That they're sent the right balance and list of what was spent is only tested, as are the roster's tokens and flags.

**The marking list** (src/marking.stet and src/marking_order.stet)
- It has each waiting piece of each student who is still in the course, once, as its newest version and with its author's address, and nothing else. Only the instructor can get it.
- First come the pieces that would complete a bundle, then those that would along with their student's other waiting work, and then the rest. Each group has its oldest piece first.
- A piece in the first two groups shows the highest letter that puts it there.
- A piece is labeled late exactly when its first version came after its student's due date.

**Accepting in one go** (src/batches.stet)
- An assignment's page is sent just that assignment's part of the marking list, in the same order, and each piece has the saved text and file name of the version that it names.
- "Accept all" accepts exactly the versions that its page names and that are still waiting, from students who are still in the course. Every other piece stands as it did. Which versions the page names is only tested, and nothing proves that the instructor has seen them.
- Each gets one verdict with the feedback, saved just as a single acceptance is. Nothing else is saved, and the number that's sent back is how many verdicts that was. That this leaves everyone's tokens as they were is only tested.
- The course's instructor can get the page and accept from it, even after the closing, and nobody else can. It would panic, and save nothing, if a waiting piece couldn't be accepted alone. That this doesn't happen is only tested.

**An assignment's waiting page** (site/src/waiting_page/visit.stet)
- When pieces drop off the page's list, nothing is added to it, and each piece that was still to be read stays ahead of the instructor's place. That place never moves to partway through another piece.
- When new work is asked for, all of it goes below the rest, labeled, and the place is the start of the first.
- That's proved of the list and the place that the page keeps. That the list keeps its order as pieces drop off is only tested. So are drawing it, scrolling the window to that place, and keeping both for Back.

**Joining and leaving** (src/enrollment.stet and src/access.stet)
- A code never enrolls someone in any course but the one that has it, and enrolls nobody new from the closing time on.
- A code enrolls nobody unless the limit on wrong codes lets their account through. That each wrong code is counted, and that the limit is 10 in any hour, are only tested.
- Removing a student or letting them back in does that, and to nobody else. A course opens for just its instructor and the students who haven't been removed.

**Every change** (src/rules.stet, which also checks these on every save)
- Only a course's instructor changes it or marks its work. They can only mark a version that's already there, and never their own.
- Students choose their own targets. They hand in only their own work, to an open course that they're in, and never over an accepted piece.
- No version or verdict is changed or erased, and they're numbered in order. Each of them, and each target, extension and gift of tokens, is saved in a row that's private to its student.
- No version takes a piece past 100 versions, or past 1 MB of text. Adding up its earlier text is only tested.
- Once there's work, no change to the grades lowers anybody's, renames a kind of work or has a grade take more of one. An assignment that has work stays, and keeps its kind.
- Once there's work, no assignment is deleted or changed so as to leave too few for a grade that had enough. Counting the posted ones is only tested.
- Once a course or an assignment has work, its closing time or due date is only brought forward, or set where there was none, to a time at least 168 hours off. Once a course with tokens has work, that goes for all of its due dates. That other changes of date are taken is only tested.
- No change to an assignment or an extension makes a piece late that was on time, or spends again a token that came back, for any student on the roster, removed or not.
- Only the instructor gives an extension or extra tokens, and neither is taken away. An extension is only brought forward to a time at least 168 hours off.
- Once there's work, tokens aren't lowered or turned on. Each version is saved at its price, and only if its student has that many. It's only tested that nothing but a student's own hand-in lowers their tokens.

**Privacy** (src/privacy.stet and src/privacy_of_changes.stet)
- A student's target, versions, verdicts, tokens and extensions make no difference to any answer or refusal that's for anyone but them and their instructor. That covers every request that reads or changes a course, and finding an attached file.
- Choosing a target, handing in, marking a piece, and giving tokens or an extension each change one private row, and no other. "Accept all" adds one for each piece.

### Where the proofs stop

- **At the page.** Everything else on it is only tested, including that it sends the number of the version and the cost that it shows, that a rise in cost or a lost file stops a press, that a plan has cheaper assignments first, and the download of grades. So are each assignment's tallies, the names and titles in the lists, and putting what's missing into words.
- **At the step before a hand-in is saved.** Passing on its text, file and cost just as they came is only tested.
- **At a few helpers** that the claims share with the code, which are only tested: the order of the letters, reading a count from the grades that were entered, how join codes are compared, a student's balance, and what a piece would cost at best. In the lists and the rules on every change, so is who teaches or attends a course. So are the other checks on grades before they're published, such as that no letter comes twice.
- **At the requests that the privacy proofs name.** A script fails if they leave out a request about a course. Those about accounts are only tested, in src/access.tests, and so is keeping a course's code, its list of students and their addresses from others. So is whatever Stet's library does around a request, such as making ids, and storing and sending files.
- **At rows that the first release saved.** It kept targets in the enrollments. The move to private rows is proved to run before any request is served, but that it moves them all is only tested. The numbering of older versions and verdicts is checked as a new release starts.

### What's tested

`stet test --scripts` covers those, and that other fair requests succeed. It also tries stale screens, lost replies, races, crashes, and the ways to lose a draft. The tests of an assignment's waiting page need Chromium. Three tests of the layout on a phone only run with `stet test --browser`.

src/term.tests runs random terms beside a plain model. Three students hand in work and choose targets, while their instructor marks, corrects, accepts all from pages that have gone stale, changes the grades, removes students, and moves the closing time and the due dates as days pass. Other terms add tokens, gifts and extensions, where the model keeps a running balance and tries every choice of assignments for each grade. Two of its three schemes have bundles that don't include the ones below. After each step it compares what was refused, each grade, what's missing, the tallies, the tokens, what's in reach and the whole marking list. src/wrong_codes.tests checks random runs of join codes against a plain count, and sends 50 at once.

src/waiting_page_model.tests has an instructor read an assignment's page a screen at a time, leave it and come Back at random, while work comes and goes. The page has to match a plain list, and by its foot every line of every piece has to have been in view. src/hand_in_form_model.tests has a student write, attach files, leave and press at random, while their cost falls and rises, and checks which presses are stopped and what the rest cost.

## Known limits

**Marking**
- A second press on "Next piece", about half a second after the first, can accept the next piece.
- The question before removing a student doesn't show their address, though names may repeat.

**Handing in**
- If a piece is returned while its student is mending a typo, that version uses their free revision.
- Work is timed from the end of its upload, so a large file that's sent just before a due date or the closing can miss it.
- An empty file with no text counts as a version, and can cost a token.
- A draft is kept only on the device that it was typed on, and without its file.
- If a piece's 100th version is returned, its student can't revise it, and only a corrected verdict can accept it.

**Running a course**
- An instructor can still make a grade harder to reach. They can post too few assignments for it, or close the course early with 7 days' notice. They can rewrite an assignment's title and instructions after it has work, and the old ones aren't kept. A new assignment takes no notice, so they can also replace one that has no work with one that's overdue, which drops its extensions.
- Once there's work, a typo in the name of a kind of work can't be mended.
- A course can't be deleted or handed to someone else. If its instructor is disabled, it still takes work and tokens.

**Sizes**
- A course has up to 8 kinds of work, and a bundle takes 0 to 99 of each. An allowance is 0 to 20 tokens, and a student can be given up to 20 more in all.
- A version has up to 60,000 characters, and one file of up to 10 MB. An account can attach 2 GB or 5,000 files in all.
- A piece has up to 100 versions, with 1 MB of text between them. After that much text, it still takes a version that's only a file.

**Abuse and privacy**
- Anyone may make an account for each address that they have, and enough accounts with a join code can fill the server. Each can store 1 MB of text in memory for each assignment, as well as its files, and removing a student frees none of it. "Putting it online" says how to allow only invited people.
- Each account gets its own 10 wrong join codes an hour, and a restart clears the count. A wrong code counts twice if its reply is lost and the page sends it again.
- Nothing checks what timing gives away, such as when a page is told to refresh. The size of an instructor's compressed reply can confirm a guess about a classmate's work, for a student who can watch the network. A student can also draw conclusions from what their instructor does, such as that nobody had started an assignment that's deleted.

**Browsers**
- No browser but Chromium has been tested.

## The code

- share/ has the arithmetic of grades, which both sides use. Start at grades.stet.
- src/ is the server. state.stet is what's saved, rules.stet is how that may change, access.stet is who may see it, and token_ledger.stet works out a student's tokens. piece_specs.stet, token_specs.stet and the privacy files are only for proofs.
- site/ is the page, with a file for each screen. For the waiting page, visit.stet is what it has shown, saved_visits.stet keeps that for Back, and place_keeper.stet does the scrolling.

The page uses Stet's look, data table, diff view, tabs, menus, dialogs and toasts. It leaves out these parts:
- `uploads`' queue, which sends each file as it's chosen. A version's text and file have to be saved together, so the form has a file field.
- The data table's `grid`, for the grades. Its edits apply cell by cell, where a scheme is one form that's checked and published whole.
- The data table, for an assignment's waiting pieces. They're writing to read through in a fixed order, with no columns to sort or filter.
- `sortable`, since every list's order follows from letters, dates or the marking rule.
- `panes`, since an essay should scroll with the page, with its verdict below it on a phone.

## Putting it online

For a hosting service, run `stet release --verify --target x86_64-linux-gnu` and then `stet deploy docker`, which adds a Dockerfile and out/backup. Ship everything in out/, and give it these settings. `stet doc DEPLOY BACKUPS` has the rest.
- HOST=0.0.0.0 serves other machines, and PORT is 8080 by default. HOSTS lists the names that people call it by, separated by commas, such as notes.example.com or a router's nas.lan or nas.fritz.box. The server refuses any other, apart from an address or a local name such as localhost.
- STET_BEHIND_PROXY=https says that a proxy in front of it handles TLS. With no proxy, as on a local network, set it to `none`. Passwords and cookies then travel unencrypted.
- DATA is the folder that it saves in, which has to be on a disk that lasts. After the first start, set DATA_THERE=1, so that it won't start empty if that disk is missing. Back it up with `out/backup --from FOLDER --to NEW_FOLDER`, and never with cp.
- ADMIN_EMAIL and ADMIN_PASSWORD add an admin. Use an address that's yours, since its mail can reset the password. If no admin can sign in, a new address adds another.
- SMTP is the mail relay's HOST:PORT, and SMTP_LOGIN is user:password@HOST if it needs a login. MAIL_FROM is the sender's address, and SITE_URL is where a mail's links lead.

Back up before you upgrade to the release that has tokens. It opens older data, but an earlier release refuses what it saves.

Anyone may make an account. To allow accounts by invitation only, set `anyone_may_join` to false in share/joining.stet, and build and deploy again. An admin then invites each person under People. Existing accounts stay, and an admin can disable them there.
