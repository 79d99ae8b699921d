# Notes

README.md explains the words used here, and has the size limits and the other known limits.

## Open questions

None.

## Rules that always hold

"Once there's work" means once a piece has been handed in to the course, even by a student who has since been removed.

1. **Earning a grade.** A grade is earned only when every count in its bundle is met, and extra work of one kind never replaces another. A student's grade is the highest bundle that they've completed, whatever their target is.
2. **When a piece counts.** A verdict applies only to the version that the instructor read, and a piece counts, once, exactly while the last verdict on its newest version accepts it. So accepting an older version leaves a newer one waiting, and correcting a verdict can lower a grade. Being late, costing a token or being accepted with others makes no difference.
3. **Grades only get easier.** Once there's work, no published grade takes more work or is taken away, and no kind of work is renamed. No assignment is deleted or given another kind if it has work, or if that would leave too few for a grade that had enough.
4. **Handing in.** Nobody hands in work in someone else's name, in a course that they aren't in, after it has closed, or over accepted work.
5. **The record.** No version or verdict is ever changed or erased.
6. **Marking.** Only a course's instructor marks its work or sees what's waiting, and nobody marks their own. The marking list puts first the pieces that would complete a bundle.
7. **Accepting in one go.** Whatever anyone does meanwhile, and however the instructor leaves and comes Back, reading a waiting page from top to bottom takes them past every version that "Accept all" accepts.
8. **Notice.** A date that binds is only brought forward, or set where there was none, to a time at least 168 hours after that's saved. A closing binds once there's work. A due date binds once its assignment has work, or in a course with tokens once there's any work. An extension binds once it's given, and can't be removed.
9. **On time stays on time.** A piece that was on time never becomes late, and a token that came back stays. A date that would break this is refused even with notice, which can only happen if the server's clock has been set back by over a week.
10. **Tokens.** Once there's work, the allowance can only be raised or turned off. A student's tokens then drop only by their own hand-in, never by more than they were shown, and never below zero.
11. **Stopping a press.** The next press on a student's form is stopped once, keeps the draft and costs nothing, if the draft has come back without its file, and each time that the cost rises while the form is open. That includes a first version's form that they've come Back to within the app. One stop tells of both, and a cost that has fallen stops nothing.
12. **Privacy.** Only a student and their instructor can learn of that student's target, work, verdicts, tokens or extensions. No student is shown another's address, unless they also have a role below that shows it.

| Person | May see | May do |
|-|-|-|
| A visitor | The sign-in form | Create an account |
| Anyone with an account | Their own list of courses | Join a course by its code |
| A student in a course | Its grades and assignments, and their own target, work, verdicts, tokens and extensions | Choose their target, and hand in work |
| An instructor | Everything in the courses that they made, including their students' email addresses, and nothing in others | Make courses. In their own: set the grades, assignments and allowance, mark work, give tokens and extensions, and remove students |
| An admin | Every account's name, address and role, but no more of a course than anyone else | What an instructor may, and invite people, give roles and disable accounts, other admins' included |

## Other rules

Grades:

- A course offers any of the letters from A+ down to D. A student who has completed no bundle has no grade, which is a dash on screen and a blank in the download.
- A bundle takes at least one piece, and more of something than each bundle below it. It needn't include the lower ones, so an A can be earned without a B.
- A bundle may take more pieces than have been posted, and both the instructor and the students are shown that.
- Grades can change freely until there's work. Easing one applies to everyone at once, and work that's eased out of a bundle is kept.
- No two kinds share a name, whether singular or plural, and whatever its capitals, unless an earlier release published them like that. A kind can't be removed while it has assignments.
- A student can change their target at any time, and can hand in work without one.

Handing in:

- A student can revise even while a version awaits marking. A file isn't carried over to the next version.
- A version with no file is refused if its text is blank or the same as the last's, even if the last had a file.
- Work, feedback and assignments that haven't been sent are kept as drafts, on that device and for that account. The first screen links to each, even once its assignment is deleted or its student removed. Cancel throws an assignment's changes away, and Escape doesn't.
- Choosing a file is enough to begin a draft. A draft that comes back without its file, after "Finish later" too, names it and asks for it again, until any file is attached or the draft is discarded or handed in.

Marking:

- Returning work takes feedback, and accepting it doesn't. If the instructor corrects a verdict, the student sees both.
- The marking list begins with the pieces that would complete any bundle, even one below the student's grade. Then come those that would do so along with the same student's other waiting work, and then the rest. Each group goes by when the newest version came, oldest first.
- Names may repeat, so the roster, the marking list, the waiting page and the screens for one student's piece or standing show the instructor each student's address with their name.

The waiting page:

- It has one assignment's waiting pieces, in the marking list's order. Each is its newest version, with its text, any file and late label, and a link to its marking screen.
- "Accept all" gives each piece on the page an ordinary verdict with the same feedback, and says how many were accepted. With nothing waiting, there's no button.
- A piece drops off the page once it's marked or revised, or its student is removed. "Accept all" neither marks nor counts such a piece, and still accepts the rest.
- An open page keeps its order, and nothing is added, not even a piece whose student is let back in. It says how many have come in. When the instructor asks, those go below the rest, in the marking list's order and labeled "New", with the start of the first in view.
- Coming Back, even from another site or a reloaded screen, gives the page as it was left, less the pieces that have dropped off. Following its link again, or reloading, shows all that's waiting then, from the top. So does coming Back if the page can't tell what it had shown, as after signing out, or if the tab's storage is full.
- Back comes to the piece whose "Mark alone" was followed, or else the one that was at the top of the window. If that has gone, it comes to the start of the next that's still there, or with none to the foot. An open page does the same when the piece at the top of the window drops off.

Dates:

- A student's due date is the later of the assignment's and their extension, and their lists go by it. A piece whose first version came after that is taken, and is shown as late, in the marking list too.
- In any course, the instructor can give an extension on an assignment that has a due date. A first extension can be to any time, even one that's past or after the closing.
- If an assignment's due date is cleared, it's due for nobody. Its extensions are kept, and apply again if it gets another.
- Closing a course only stops hand-ins, whatever anyone's due date is, and new students from joining. Its code still takes those who are in it to the course.
- Putting a closing or a due date off, clearing it or leaving it is always allowed, so a closed course can be reopened for a day. A change that's refused for want of notice saves nothing.

Tokens:

- A course's tokens are off, as they are at first, or each student has an allowance. While they're off, everything is free, students see nothing about tokens, and nobody is shown what's in reach.
- While they're on, the instructor can give a student extra ones, and can't take them back.
- A version that's handed in while its piece stands returned is a revision. A piece's first revision is free, and each later one costs a token, whatever the date. Any other version is free up to and including the student's due date, or if there's none, and costs a token after it.
- A version that its student can't pay for is refused, and the draft is kept.
- A token that was paid for lateness comes back once an extension or a changed due date makes that version on time. Nothing else refunds one, not even a corrected verdict.
- What a target takes is the fewest tokens, if the rest were handed in now. Waiting work and each next version are taken to be accepted, and assignments that haven't been posted to be free. A returned piece that can take no more versions is left out. Once the course has closed, only accepted and waiting work is in reach.
- A student who can't afford their target is told the highest grade that they can, or that there's none, and the roster flags them. Their plan suggests cheaper assignments first.

Joining and leaving:

- An account gets 10 wrong codes in any hour, where a wrong code is one that no course has. While it has 10 in the past hour, every code that it tries gets the same refusal, and isn't counted. A right code doesn't clear the count.
- A removed student can't open the course or rejoin it by its code, and is left out of the marking list, the tallies and the download. Their work, tokens and extensions are kept, and their instructor can let them back in.
- An instructor who loses that role keeps the courses that they have.
