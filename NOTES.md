# Notes

## Rules that always hold

Grades:

1. A grade is earned only when every count in its bundle is met.
2. Extra work of one kind never replaces another.
3. A student's grade is the highest bundle that they've completed, whatever their target is.
4. An assignment counts once for a student, and exactly while the last verdict on its newest version accepts it.
5. Once work has been handed in, no published grade takes more work, is taken away or is put out of reach of the posted assignments, and no kind of work is renamed.

Marking:

6. A verdict applies only to the version that the instructor read, so a newer revision stays unmarked.
7. Only a course's instructor marks its work, and nobody marks their own.
8. Nobody hands in work in someone else's name, in a course that they aren't in, or after it has closed.
9. Accepted work can't be replaced.
10. No version or verdict is ever changed or erased.
11. An assignment that has work keeps its kind, and can't be deleted.
12. The marking list puts first the pieces that would complete a bundle.

Dates:

13. Once work is in, a closing time is never brought forward with less than 7 days' notice.
14. A piece that was on time never becomes late.

Who may see and do what:

15. No student is shown another student's address. Only the roles below show one: an admin or an instructor who also takes a course still sees what that role does.

| Person | May see | May do |
|-|-|-|
| A visitor | The sign-in form | Create an account |
| Anyone with an account | Their own list of courses | Join a course by its code |
| A student in a course | Its grades and assignments, and their own target, work and verdicts | Choose their target, and hand in work |
| An instructor | Everything in the courses that they made, including their students' email addresses, and nothing in others | Make courses. In their own: set the grades and assignments, mark work, and remove students |
| An admin | Every account's name, address and role, but no more of a course than anyone else | What an instructor may, and invite people, give roles and disable accounts |

## Other rules

- Anyone may make an account, and as many as they have addresses. README.md says what that risks, and how to turn it off.
- The letters are A+ down to D, and a course offers any of them. A student who has completed no bundle has no grade, which is a dash on screen and a blank in the download.
- A course has up to 8 kinds of work, and a count is from 0 to 99. A bundle takes at least one piece, and more of something than each bundle below it.
- A higher bundle needn't include the lower ones, so an A can be earned without a B. A piece that would complete any bundle goes to the top of the marking list, even a bundle below the student's grade.
- Grades can change freely until the first piece is handed in. After that they can only be eased, and no kind is renamed, even to mend a typo.
- Once there's work, an assignment isn't deleted or given another kind if the posted ones are enough for a grade and wouldn't be afterward. The instructor posts another first, or eases the grade.
- No two kinds share a name, whether singular or plural, and whatever its capitals. Two that were published like that by an earlier release can stay.
- A kind can't be removed while it has assignments. A bundle may take more pieces than have been posted, and both the instructor and the students are shown that.
- Work that's eased out of a bundle is kept, and easing a grade applies to everyone at once.
- A student can change their target at any time, and can hand in work without one.
- A student can revise even while a version awaits marking. A version with no file is refused if its text is blank or the same as the last's, even if the last had a file.
- A version has up to 60,000 characters, and one file of up to 10 MB, which isn't carried over to the next. An account can attach 2 GB or 5,000 files in all.
- A piece has up to 100 versions, with 1 MB of text between them, which is 16 of the longest in English. After that much text, it still takes a version that's only a file. If its 100th version is returned, it can only be accepted by correcting that verdict.
- Work, feedback and assignments that haven't been sent are kept on the device that they were typed on, for that account. The first screen links to each, even once its assignment is deleted or its student removed. Cancel throws an assignment's changes away, and Escape doesn't.
- A due date refuses nothing. A piece whose first version came after it is shown as late, and counts as any other does.
- Closing a course only stops work from being handed in, and new students from joining. Its code still takes those who are in it to the course. Its instructor can reopen it, and the code then works again.
- Once a course has work, even a removed student's, its closing can only be brought forward to a time at least 168 hours after that's saved. Setting one where there was none counts as bringing it forward. Putting it off, clearing it or leaving it is always allowed, so a closed course can be reopened for a day. A refusal saves no part of the change.
- Once an assignment has work, even a removed student's, its due date follows that same rule. If the server's clock has been set back by over a week, a date that gives notice can still be too early for a piece that was on time, and is then refused too.
- An assignment's title and instructions can still be changed after it has work, and the old ones aren't kept.
- Returning work takes feedback, and accepting it doesn't.
- A piece counts only when its newest version is accepted. If an older one is accepted after a newer has come, that verdict is kept, and the piece waits.
- An instructor can correct a verdict, which may lower a grade. The student sees both, and the later one stands.
- After the pieces that would complete a bundle, the marking list has those that would do so along with the same student's other waiting work, and then the rest. Each group goes by when the newest version came, oldest first.
- An account gets 10 wrong codes in any hour, where a wrong code is one that no course has. While it has 10 in the past hour, every code that it tries gets the same refusal, and isn't counted. A right code doesn't clear the count, and a restart does. If the reply to a wrong code is lost, and the page sends it again, it counts again.
- Names may repeat. So the roster, the marking list, and the instructor's screens for one student's piece or standing show the student's address with their name.
- A removed student can't open the course or rejoin it by its code, and is left out of the marking list, the tallies and the download. Their work is kept, and their instructor can let them back in.
- An instructor who loses that role keeps the courses that they have. A course can't be deleted or handed to someone else.
