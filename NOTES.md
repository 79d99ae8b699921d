# Notes

## Open questions

- **An older version is accepted after a newer one has arrived. Does the piece count?** Not yet. The verdict is kept on the version that was read, and the piece waits until its newest version is marked.
- **May published grades change?** Freely, until the first piece is handed in. After that they can only be made easier, since students have planned around them.
- **Must a higher bundle include the lower ones?** No. Each is judged by itself, so an A can be earned without a B. A piece that would complete any bundle goes to the top of the marking list, even a bundle below the student's grade.

## Rules that always hold

Grades:

1. A grade is earned only when every count in its bundle is met.
2. Extra work of one kind never replaces another.
3. A student's grade is the highest bundle that they've completed, whatever their target is.
4. An assignment counts once for a student, and only while its newest version is accepted.
5. Once work has been handed in, no published grade is made harder or taken away.

Marking:

6. A verdict applies only to the version that the instructor read, so a newer revision stays unmarked.
7. Only a course's instructor marks its work, and nobody marks their own.
8. Nobody hands in work in someone else's name, in a course that they aren't in, or after it has closed.
9. Accepted work can't be replaced.
10. No version or verdict is ever changed or erased.
11. An assignment that has work keeps its kind, and can't be deleted.
12. The marking list puts first the pieces that would complete a bundle.

Who may see and do what:

| Person | May see | May do |
|-|-|-|
| A visitor | The sign-in form | Create an account |
| Anyone with an account | Their own list of courses | Join a course by its code |
| A student in a course | Its grades and assignments, and their own target, work and verdicts | Choose their target, and hand in work |
| An instructor | Everything in the courses that they made, including their students' email addresses, and nothing in others | Make courses. In their own: set the grades and assignments, mark work, and remove students |
| An admin | Every account's name, address and role, but no more of a course than anyone else | What an instructor may, and invite people, give roles and disable accounts |

## Other rules
