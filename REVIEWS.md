# Reviews

## 2027-01-08, at 5e2d91c

Three bugs, all on the page. Each was seen in Chromium against the built server. The first two give a verdict to work that the instructor hasn't read.

The courses below have 2 tokens. A takes 3 labs and 1 essay, B takes 2 labs and 1 essay, and C takes 1 lab. Each piece is 300 words, so an assignment's waiting work is several screens long.

### Bugs

**1. Coming Back can slip an unread revision into "Accept all".**
- Input: Ann, Bo, Cy, Di and Ed each have Lab 3 waiting. Ann and Ed also have two labs and the essay accepted. Ida follows "5 to mark", and reads down to Di's piece, the last. She goes to another site in that tab, and Ann hands in version 2. Ida comes Back, and presses "Accept all".
- Right answer: version 2 is announced and not shown, and stays waiting. SPEC.md says that a newer revision stays unmarked, and NOTES.md that no revision is added to the page: "That goes for coming Back to it too."
- What it did: Ida was put back at the foot of the page. Version 2 was among the pieces above her, with no notice and no "New" label. It was accepted, and gave Ann an A.
- It also happens without leaving the app: follow "Mark alone", reload that marking screen after the revision has come, and go Back.

**2. An unread piece can jump above the place where the instructor is reading.**
- Input: the same five each have Lab 1 accepted and Lab 2 waiting, handed in in that order. Ida opens Lab 2's page, and reads down to Cy's. Ed hands in his essay. Ida reads on to the foot, and presses "Accept all".
- Right answer: reading from top to bottom takes her past every piece that she accepts, or the page tells her that one has moved. SPEC.md keeps a verdict to what the instructor read. The ticket asks for the marking list's order, but not for pieces to move unseen during the reading.
- What it did: the order went from Ann, Bo, Cy, Di, Ed to Ed, Ann, Bo, Cy, Di. Bo's and Cy's stayed on her screen, and there was no notice or label. Ed's lab never came into view, and "5 pieces were accepted."

**3. A cost that falls and then rises again takes a token at the first press.**
- Input: Bo opens an overdue lab, whose form says that it costs 1 token, and starts writing. Ida gives him a short extension, and the form changes to "This version is free." The extension runs out, and the form goes back to 1 token. Bo presses "Hand in version 1" once.
- Right answer: that press is stopped, and he keeps 2 tokens. NOTES.md says, "If the cost rises on a form that's open, the next press is stopped once, since they may not have noticed."
- What it did: it took the version and a token, leaving him 1.

### For the owner to decide

README.md or NOTES.md names all but the first of these. Each was tried, and could hurt someone.

- **A draft comes back without its file, and doesn't say so.** That's after a reload or "Finish later". Ann's late "See attached." was then handed in with no file, for a token, and sending the file would cost another.
- **Replacing an assignment gets around the 7 days' notice.** With work in and an allowance of 0, Ida posted an overdue lab and deleted one that nobody had started, which was due in 20 days. Ann's A went out of reach at once. Deleting an assignment like that also takes away any extension on it.
- **A grade can be made harder in other ways.** Instructions were rewritten after work was in, and the old ones weren't kept. A course with no closing was closed on 7 days' notice, though assignments or extensions can be due after that.
- **A returned 100th version is a dead end for its student.** Only the instructor can get them out, by correcting the verdict.
- **Anyone with a join code can use up the disk.** One student stored 156 MB on one assignment in under a minute, and removing them freed none of it.

### What was tried, and held

- Access: a visitor, a classmate and a removed student asking for a piece, its file and the waiting work. An admin inviting or withdrawing an account that's in use. A student's open page wasn't woken by a classmate's hand-in.
- Repeats and races: four "Accept all" at once, a double press on "Give tokens", revising in two tabs, and a kill and restart.
- Typing: feedback drafts across students and the waiting page, and an assignment's draft after it's posted or changes kind.
- Edges: 60,000 emoji, files of 0 bytes, 10 MB and one byte more, and an HTML file with an odd name. Half-typed dates, the years 27 and 9999, both changes of daylight saving time, and notice of 168 hours give or take 5 seconds. A name that's a formula in the download, and sorting the roster by grade.
- Size: with 600 students and 12,000 waiting pieces, the marking list, the roster and accepting 600 with the longest feedback each took under 0.3 s. "Show changes" took up to 7 s on two unrelated texts near the limit.

Not tried: other browsers, a real mail relay, backups, upgrading older data, and what the size of a compressed reply gives away.
