# Reviews

## 2027-01-08, at 5e2d91c

Three bugs, all on the page. Each was seen in Chromium against the built server. The first two give a verdict to work that the instructor hasn't read.

The courses below have 2 tokens. A takes 3 labs and 1 essay, B takes 2 labs and 1 essay, and C takes 1 lab. Each piece is 300 words, so an assignment's waiting work is several screens long.

### Bugs

**1. Coming Back can slip an unread revision into "Accept all".**
- Input: Ann, Bo, Cy, Di and Ed each have Lab 3 waiting. Ann and Ed also have two labs and the essay accepted. Ida follows "5 to mark", and reads down to Di's piece, the last. She goes to another site in that tab, and Ann hands in version 2. Ida comes Back, and presses "Accept all".
- Right answer: version 2 is announced and not shown, and stays waiting. SPEC.md says that a newer revision stays unmarked, and NOTES.md that no revision is added to the page: "That goes for coming Back to it too."
- What it did: Ida was put back at the foot of the page. Version 2 was among the pieces above her, with no notice and no "New" label. It was accepted, and gave Ann an A.
- It also happens without leaving the app: follow "Mark alone", reload that marking screen after the revision has come, and go Back.

**2. An unread piece can jump above the place where the instructor is reading.**
- Input: the same five each have Lab 1 accepted and Lab 2 waiting, handed in in that order. Ida opens Lab 2's page, and reads down to Cy's. Ed hands in his essay. Ida reads on to the foot, and presses "Accept all".
- Right answer: reading from top to bottom takes her past every piece that she accepts, or the page tells her that one has moved. SPEC.md keeps a verdict to what the instructor read. The ticket asks for the marking list's order, but not for pieces to move unseen during the reading.
- What it did: the order went from Ann, Bo, Cy, Di, Ed to Ed, Ann, Bo, Cy, Di. Bo's and Cy's stayed on her screen, and there was no notice or label. Ed's lab never came into view, and "5 pieces were accepted."

**3. A cost that falls and then rises again takes a token at the first press.**
- Input: Bo opens an overdue lab, whose form says that it costs 1 token, and starts writing. Ida gives him a short extension, and the form changes to "This version is free." The extension runs out, and the form goes back to 1 token. Bo presses "Hand in version 1" once.
- Right answer: that press is stopped, and he keeps 2 tokens. NOTES.md says, "If the cost rises on a form that's open, the next press is stopped once, since they may not have noticed."
- What it did: it took the version and a token, leaving him 1.

### For the owner to decide

README.md or NOTES.md names all but the first of these. Each was tried, and could hurt someone.

- **A draft comes back without its file, and doesn't say so.** That's after a reload or "Finish later". Ann's late "See attached." was then handed in with no file, for a token, and sending the file would cost another.
- **Replacing an assignment gets around the 7 days' notice.** With work in and an allowance of 0, Ida posted an overdue lab and deleted one that nobody had started, which was due in 20 days. Ann's A went out of reach at once. Deleting an assignment like that also takes away any extension on it.
- **A grade can be made harder in other ways.** Instructions were rewritten after work was in, and the old ones weren't kept. A course with no closing was closed on 7 days' notice, though assignments or extensions can be due after that.
- **A returned 100th version is a dead end for its student.** Only the instructor can get them out, by correcting the verdict.
- **Anyone with a join code can use up the disk.** One student stored 156 MB on one assignment in under a minute, and removing them freed none of it.

### What was tried, and held

- Access: a visitor, a classmate and a removed student asking for a piece, its file and the waiting work. An admin inviting or withdrawing an account that's in use. A student's open page wasn't woken by a classmate's hand-in.
- Repeats and races: four "Accept all" at once, a double press on "Give tokens", revising in two tabs, and a kill and restart.
- Typing: feedback drafts across students and the waiting page, and an assignment's draft after it's posted or changes kind.
- Edges: 60,000 emoji, files of 0 bytes, 10 MB and one byte more, and an HTML file with an odd name. Half-typed dates, the years 27 and 9999, both changes of daylight saving time, and notice of 168 hours give or take 5 seconds. A name that's a formula in the download, and sorting the roster by grade.
- Size: with 600 students and 12,000 waiting pieces, the marking list, the roster and accepting 600 with the longest feedback each took under 0.3 s. "Show changes" took up to 7 s on two unrelated texts near the limit.

Not tried: other browsers, a real mail relay, backups, upgrading older data, and what the size of a compressed reply gives away.

## 2027-01-08, second review, at 149a4c0

Three more bugs, all on an assignment's waiting page, and each seen in Chromium against the built server. Each let "Accept all" take a piece that the instructor hadn't read. The code hasn't changed since the review above, so its three are still open. The course is the same, and pieces are 300 words unless it says otherwise.

### Bugs

**4. Coming Back can put the instructor past a piece that they haven't read.**
- Input: Ann, Bo, Cy, Di and Ed have Lab 2 waiting, in that order, and Ann's is 600 words. Ida reads Ann's and Bo's, follows "Mark alone" on Bo's, and returns it. Meanwhile Ann hands in version 2. Ida goes Back, reads on to the foot, and presses "Accept all".
- Right answer: she comes back to Cy's, the first that she hasn't read, as she does when only Bo's has left the page. SPEC.md keeps a verdict to what the instructor read.
- What it did: she was put halfway down Di's, with all of Cy's above the screen. The only notice was about Ann's revision. Cy's was accepted unread, and gave her a C. Unlike in bug 2, the order hadn't changed.
- It needs no one else: after returning Bo's, follow "Next piece", which is Ann's, accept it, and go Back twice. Then there's no notice at all.

**5. Coming Back takes the "New" labels off work that hasn't been read.**
- Input: Ann has two labs and the essay accepted, and Bo, Cy, Di and Ed have one lab each. All but Ed have Lab 3 waiting, and Ida reads to the foot of its page. Ann hands in version 2, and Ed his first. Ida presses "Show the new work", which puts Ed's in view and Ann's at the top, both labeled "New". She follows "Mark alone" on Ed's, returns it, goes Back, and presses "Accept all".
- Right answer: Ann's version 2 is still labeled. NOTES.md says that the page "shows them, labeled new, when the instructor asks. That goes for coming Back to it too."
- What it did: there was no label or notice anywhere, so the page looked as if she'd read all of it. Version 2 was accepted, and gave Ann an A. Unlike in bug 1, nothing was reloaded and she never left the app.

**6. Letting a student back in adds their piece to an open page, unannounced.**
- Input: the five have Lab 2 waiting, and Ida opens its page. From another tab she removes Cy, whose piece drops off. She reads the other four, lets Cy back in, and presses "Accept all".
- Right answer: Cy's is announced and stays waiting, or is labeled. NOTES.md says that while the page is open "no piece or revision is added".
- What it did: Cy's came back above the screen, with no notice or label, and all five were accepted. It also happens in one tab, by going to Students and Back.

### For the owner to decide

Each was tried, and could hurt someone.

- **"Show the new work" may show nothing.** New pieces that would complete a bundle go in at the top, while the screen stays at the foot and the notice goes. "Accept all" then covers them, and the instructor has to scroll through the class to find the labels.
- **A second press on "Next piece" can accept that piece.** After a few lines of feedback, the link is just where the next screen has "Accept". A true double click is dropped, but a second click 0.6 s later accepted Bo's unread, as did a second tap on a phone after 0.45 s.
- **A student can spend their free revision without meaning to.** Bo was mending a typo before the due date, on a form that said "This version is free", when Ida returned version 1. His press wasn't stopped, and counted as his first revision. Answering her feedback then cost a token.
- **Work is timed from the end of its upload.** Ann pressed "Hand in" over 20 s before the closing, with a 9 MB file on a 2 Mbit/s line, and was refused. The form shows no progress, and doesn't warn of this.
- **A course whose instructor is disabled still takes work and tokens.** Nobody can mark it or download its grades, and its students aren't told. NOTES.md says that a course can't be handed over.
- **The size of a compressed reply does confirm a guess,** as README.md allows. The waiting page's reply was 5 bytes smaller when Bo's newest version had the right number from Ann's piece. He'd have to watch Ida's network, and have her load the page for each guess.

### What was tried, and held

- Upgrading: the first release's data, with targets, a removed student, a file and a piece of 103 versions. A page left open from that release was told to reload, and kept its draft.
- Mail and accounts: a stand-in SMTP relay that refuses or defers some addresses, an invitation followed to signing in, and signing up while invited. ADMIN_EMAIL set to a student's address. A session that ends over a draft, with a classmate then signing in there. A stranger's refused uploads left nothing on the disk.
- Handing in: 9 MB at 40 KB/s, typing during an upload or before the script has come, and a file that changes once chosen. Going offline, and losing every reply for 45 s. A draft overtaken by another device or tab, or by a verdict and its correction. Control characters, and a file name that isn't ASCII.
- The instructor's forms: adding and removing kinds and grades, and publishing from two tabs. An allowance of 0, a closing time seen from another zone, and a restored draft after its due date had changed. Long names and titles at 360 px.
- Size: 150 pieces of 60,000 characters opened in 3.4 s at a phone's width, and were accepted in 0.3 s. "Show changes" took 14 s at worst, on two long paragraphs of random digits.

Not tried: other browsers, mail over TLS, and backups, since `stet deploy docker` doesn't run with this copy of the toolchain.
