# Notes

## Open questions

None.

## Rules that always hold

Grades:

1. A grade is earned only when every count in its bundle is met.
2. Extra work of one kind never replaces another.
3. A student's grade is the highest bundle that they've completed, whatever their target is.
4. An assignment counts once for a student, and exactly while the last verdict on its newest version accepts it.
5. Once work has been handed in, no published grade takes more work, is taken away or is put out of reach of the posted assignments, and no kind of work is renamed.

Marking:

6. A verdict applies only to the version that the instructor read, so a newer revision stays unmarked.
7. Only a course's instructor marks its work or sees an assignment's waiting pieces, and nobody marks their own.
8. Nobody hands in work in someone else's name, in a course that they aren't in, or after it has closed.
9. Accepted work can't be replaced.
10. No version or verdict is ever changed or erased.
11. An assignment that has work keeps its kind, and can't be deleted.
12. The marking list puts first the pieces that would complete a bundle.
13. Whatever anyone does meanwhile, and however the instructor leaves and comes Back, reading an assignment's page from top to bottom takes them past every version that "Accept all" accepts.

Dates:

14. Once work is in, a closing time is never brought forward with less than 7 days' notice.
15. A piece that was on time never becomes late.

Tokens and extensions:

16. Once work is in, a student's tokens drop only by their own hand-in, never by more than they were shown, and never below zero.
17. Accepted work counts the same, whatever it cost, and whether it was accepted alone or with others.
18. Only a student and their instructor can learn of that student's tokens or extensions.
19. A student's press never spends a token on a cost that rose on their open form, or on a draft that lost its file, without being stopped once first.

Who may see and do what:

20. No student is shown another student's address. Only the roles below show one: an admin or an instructor who also takes a course still sees what that role does.

| Person | May see | May do |
|-|-|-|
| A visitor | The sign-in form | Create an account |
| Anyone with an account | Their own list of courses | Join a course by its code |
| A student in a course | Its grades and assignments, and their own target, work, verdicts, tokens and extensions | Choose their target, and hand in work |
| An instructor | Everything in the courses that they made, including their students' email addresses, and nothing in others | Make courses. In their own: set the grades, assignments and allowance, mark work, give tokens and extensions, and remove students |
| An admin | Every account's name, address and role, but no more of a course than anyone else | What an instructor may, and invite people, give roles and disable accounts |

## Other rules

- Anyone may make an account, and as many as they have addresses. README.md says what that risks, and how to turn it off.
- The letters are A+ down to D, and a course offers any of them. A student who has completed no bundle has no grade, which is a dash on screen and a blank in the download.
- A course has up to 8 kinds of work, and a count is from 0 to 99. A bundle takes at least one piece, and more of something than each bundle below it.
- A higher bundle needn't include the lower ones, so an A can be earned without a B. A piece that would complete any bundle goes to the top of the marking list, even a bundle below the student's grade.
- Grades can change freely until the first piece is handed in. After that they can only be eased, and no kind is renamed, even to mend a typo.
- Once there's work, an assignment isn't deleted or given another kind if the posted ones are enough for a grade and wouldn't be afterward. The instructor posts another first, or eases the grade.
- No two kinds share a name, whether singular or plural, and whatever its capitals. Two that were published like that by an earlier release can stay.
- A kind can't be removed while it has assignments. A bundle may take more pieces than have been posted, and both the instructor and the students are shown that.
- Work that's eased out of a bundle is kept, and easing a grade applies to everyone at once.
- A student can change their target at any time, and can hand in work without one.
- A student can revise even while a version awaits marking. A version with no file is refused if its text is blank or the same as the last's, even if the last had a file.
- A version has up to 60,000 characters, and one file of up to 10 MB, which isn't carried over to the next. An account can attach 2 GB or 5,000 files in all.
- A piece has up to 100 versions, with 1 MB of text between them, which is 16 of the longest in English. After that much text, it still takes a version that's only a file. If its 100th version is returned, it can only be accepted by correcting that verdict.
- Work, feedback and assignments that haven't been sent are kept on the device that they were typed on, for that account. The first screen links to each, even once its assignment is deleted or its student removed. Cancel throws an assignment's changes away, and Escape doesn't.
- A draft's file isn't kept. A draft that comes back without it, after "Finish later" too, names the file and asks for it again, whether or not there are tokens. The first press without it is stopped, keeps the draft and costs nothing, and the next goes ahead. Attaching any file, discarding the draft or handing it in ends the reminder. Choosing a file is enough to begin a draft.
- A due date refuses nothing by itself, though a version after it may cost a token. A piece whose first version came after the student's due date is shown as late, in the marking list too, and counts as any other does.
- Closing a course only stops work from being handed in, and new students from joining. Its code still takes those who are in it to the course. Its instructor can reopen it, and the code then works again.
- Once a course has work, even a removed student's, its closing can only be brought forward to a time at least 168 hours after that's saved. Setting one where there was none counts as bringing it forward. Putting it off, clearing it or leaving it is always allowed, so a closed course can be reopened for a day. A refusal saves no part of the change.
- Once an assignment has work, even a removed student's, its due date follows that same rule. In a course with tokens, every assignment's does once the course has any work. If the server's clock has been set back by over a week, a due date or an extension that gives notice can still be too early for a piece that was on time, or for a version whose token came back, and is then refused too.
- A newly posted assignment takes no notice, even in a course with tokens, so it can be overdue from the start.
- An assignment's title and instructions can still be changed after it has work, and the old ones aren't kept.
- Returning work takes feedback, and accepting it doesn't.
- A piece counts only when its newest version is accepted. If an older one is accepted after a newer has come, that verdict is kept, and the piece waits.
- An instructor can correct a verdict, which may lower a grade. The student sees both, and the later one stands.
- After the pieces that would complete a bundle, the marking list has those that would do so along with the same student's other waiting work, and then the rest. Each group goes by when the newest version came, oldest first.
- An account gets 10 wrong codes in any hour, where a wrong code is one that no course has. While it has 10 in the past hour, every code that it tries gets the same refusal, and isn't counted. A right code doesn't clear the count, and a restart does. If the reply to a wrong code is lost, and the page sends it again, it counts again.
- Names may repeat. So the roster, the marking list, an assignment's waiting work, and the instructor's screens for one student's piece or standing show the student's address with their name.
- A removed student can't open the course or rejoin it by its code, and is left out of the marking list, the tallies and the download. Their work, tokens and extensions are kept, and their instructor can let them back in.
- An instructor who loses that role keeps the courses that they have. A course can't be deleted or handed to someone else.

Accepting in one go:

- On Assignments, "3 to mark" leads to a page with that assignment's waiting pieces, in the marking list's order. Each is its newest version, with its text, any file and late label, and a link to its marking screen.
- "Accept all" gives each piece on that page an ordinary verdict with the same feedback, which may be blank, and says how many were accepted. It works after the closing, and changes nobody's tokens. With nothing waiting, there's no button.
- It leaves alone a piece that has been marked or revised, or whose student has been removed, since the page showed it. That piece gets no verdict and isn't counted, and the rest are still accepted.
- While the page is open, it keeps its order, such pieces drop off it, and nothing is added, not even a piece whose student is let back in. It says how many have come in. When the instructor asks, those go below the rest, in the marking list's order and labeled "New", with the start of the first in view. "Accept all" never covers work that its page hasn't shown.
- Coming Back, even from another site or a reloaded screen, gives the page as it was left, with its order and labels, less the pieces that have dropped off. Following its link again, or reloading, shows all that's waiting then, in the marking list's order, and starts at the top. So does coming Back if the page can't tell what it had shown, as after signing out, or if the tab's storage is full.
- Back comes to the piece that was left, which is the one whose "Mark alone" was followed, or else the one at the top of the window. If that has gone, it comes to the start of the next that's still there, or with none to the foot. An open page does the same when the piece at the top of the window drops off.

Extensions:

- In any course, the instructor can give a student an extension on an assignment that has a due date. The student's due date is the later of the two, and their lists go by it.
- A first extension can be to any time, even a past one. After that it can be put off, is brought forward only to a time at least 168 hours off, and can't be removed.
- An extension can be to a time after the closing, but no work is taken then.
- If an assignment's due date is cleared, it's due for nobody. Its extensions are kept, and apply again if it gets another.

Tokens:

- A course's tokens are off, as they are at first, or each student has an allowance of 0 to 20. Once there's work, even a removed student's, the allowance can only be raised or turned off. While it's off, everything is free, and students see nothing about tokens.
- While tokens are on, the instructor can give a student extra ones, up to 20 between all the gifts and on top of the allowance, and can't take them back.
- A version that's handed in while its piece stands returned is a revision. A piece's first revision is free, and each later one costs a token, whatever the date. Any other version is free up to and including the student's due date, or if there's none, and costs a token after it.
- A version is refused if the student can't pay for it, or if it costs more than their form showed. The draft is kept. Each time that the cost rises on a form that's open, the next press is stopped once, since they may not have noticed. That includes a first version's form that they've come Back to within the app. A cost that has fallen stops nothing. If the draft has lost its file too, one stop tells of both.
- A token that was paid for lateness comes back once an extension or a changed due date makes that version on time. Nothing else refunds one, not even a corrected verdict.
- What a target takes is the fewest tokens, if the rest were handed in now. Waiting work and each next version are taken to be accepted, and assignments that haven't been posted to be free. A returned piece that has 100 versions is left out, since it has no next one. Once the course has closed, only accepted and waiting work is in reach.
- A student who can't afford their target is told the highest grade that they can, or that there's none, and the roster flags them. Their plan suggests cheaper assignments first. A course without tokens shows none of this, even once it has closed.
