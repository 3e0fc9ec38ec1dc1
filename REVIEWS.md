# Reviews

## 2027-01-08, at 80a7db7

### What was tried
All on the built server, by its calls and in Chromium. These found nothing:
- 60 random lessons of 260 steps, with moves, excuses, latecomers, removals, appeals, rulings and kills, against a separate model. Every acceptance, refusal, score and student's view agreed.
- Two presses at once, double clicks, nine tabs, slow and dropped connections, a reload with unsaved answers, a long outage, and a second student on the same browser.
- A visitor and a student on the teacher's routes, huge arguments, odd names in the CSV, the largest paste, and a move among 30 teams at 390 pixels.
- 200 students answering the largest quiz while each followed changes as a page does. No answer took over 15 ms.

Upgrading an older release's data wasn't tried. Pasting, dealing and an out-of-date Progress gave these bugs.

### Bugs, worst first

**1. A paste can turn a line of the explanation into a choice, which shows students the answer.** Paste:

    1. Which has no nucleus?
    A. Yeast
    *B. E. coli
    C. Amoeba
    D. Moss
    Explanation: Bacteria have no nucleus.

    E. coli is the only bacterium here.

- Right: it's refused with the line's number, as NOTES.md says of an explanation that has a blank line in it. It is refused if that line begins with another word.
- Seen: it's saved with no message, and the explanation loses that line. Students answering alone get a fifth choice, "coli is the only bacterium here."
- The same happens without the blank line, and with "C. elegans shows it." after a true-or-false question's explanation.
- The next question's text can go the same way. After choices A to D and a blank line, `E. coli is grown on lactose alone.`, a blank line and `Is the lac operon on?` should be refused. Instead the first question gains a choice, and the second loses its first sentence.

**2. A student who has seen a team's tries can be moved with no warning.** Ann and Bo, the Otters, have handed in, and Tess has Progress open. Her connection drops for a few seconds, in which Ann solves all three questions. Tess presses Move Bo and Move to Herons, and the connection comes back.
- Right: she's asked first, or the move is refused. NOTES.md says "The teacher is asked to confirm before moving a student who has seen a team's tries", and that's the only guard against carrying answers across.
- Seen: Bo is moved, and she's never asked. Her page showed "0 of 3 solved" and no sign of being out of date. Bo then earned the Herons 15 of 15.
- Excuse does likewise. From such a page, a student who had answered every question was excused without the usual warning that those answers won't count.

**3. "In teams of about 4" can deal pairs.** A class has four teams of 6, and 8 students with no team. Press "Place 8 at random", "in teams of about 4".
- Right: two new teams of 4, as the form says.
- Seen: four new teams of 2. Five teams of 5 and 6 newcomers likewise give three pairs.

**4. A paste can keep a question's number.** Paste a question whose "1." is on a line of its own, or is followed by just a no-break space.
- Right: NOTES.md says that a paste "drops the question's number with the spaces around it".
- Seen: the saved text still begins with "1.".

### For the owner to decide
Each follows from the ticket, README.md or NOTES.md. Each was tried, and could hurt someone.
- **A move rewrites the comparison for a team that has finished.** The Otters had trailed Bo, and overruled him on question 1. Once he was moved away they "beat their best member", and the overruling was gone. The confirmation doesn't mention this. Should it, or should a move off a team with tries be refused? That would also stop him from carrying its answers, as in bug 2.
- **A team whose members are all excused still has a sheet.** An absent student can find every answer from home while others are answering alone, and earn the team full points. A team that finishes early also has the answers by then.
- **A latecomer gets no score of their own** once every team has made a try. A student who is still answering can't be moved to such a team either.
- **Nobody can close an open quiz whose teacher has been demoted or disabled,** not even an admin, until the teacher is restored.
- **A removed student can rejoin at once with a new account** and the same code. They have no team until the teacher gives them one.
- **A paste takes `answer: b` or `explanation: …` out of a question's code,** even when it's indented, as in a YAML sample. The lines vanish with no message, and the first marks B as right.
- **One teacher can fill the server's memory.** A thousand copies of a long quiz took 6 seconds and about 310 MB.

## 2027-01-08, at a7bd0f6

This looked where the review above didn't. The code is the same, so that review's four bugs still stand.

### What was tried
All on the built server, by its calls and in Chromium. These found nothing:
- Upgrading data from before moves (4f7a238) and from before appeals (4c7e6f8), in mid-quiz with old pages open, and with kills during the first start. Every answer, try, appeal and score was kept, and the old release then refused the data.
- A second server on the same folder, and a journal that's cut short or missing. The server refused to start, and said why.
- Invitations, resets, a changed password, two admins removing each other at once, a session that ends in mid-quiz, and Back after signing out.
- 200 students joining from one address, through a mail relay that was slow and refused some addresses. All had their codes within 30 seconds. A code also outlasted a dead relay and a restart.
- One question edited in two windows, Back under a confirmation, and dragging a student while the board changes.
- One student on two devices, quick changes of mind on a slow connection, and answering by keyboard.
- The teacher's screens with 280 students in 140 teams and 50 questions. Each loaded or answered within 2 seconds.

Backups and `stet deploy docker` weren't tried, since this toolchain lacks the extra tools that they need.

### Bugs, worst first

**1. A paste doesn't take a soft line break as a new line, so an explanation can end up in a choice.** Some editors write Shift+Return as U+2028 or as a vertical tab. Paste this, with either one in place of `⏎`:

    1. Which is a mammal?
    A. Shark
    *B. Whale
    C. Trout⏎Explanation: Whales nurse their young.

- Right: three choices and an explanation, or a refusal. NOTES.md says that a student doesn't learn the right answer until their team has found it.
- Seen: it's saved with no message and no explanation. Students answering alone get the choice "Trout Explanation: Whales nurse their young."
- A question's text `What prints?⏎x = 1⏎print(x)` is drawn for students on one line, though NOTES.md says that they see the lines that its teacher wrote.
- The characters were put straight into the paste box, and not copied from such an editor. That box and the draft also show one line, so a careful teacher could notice.

**2. Choices pasted in two columns become half as many.** Paste this, with a tab before "C." and before "D.":

    1. Which is a mammal?
    A. Shark	C. Trout
    B. Whale	D. Squid
    Answer: B

- Right: four choices, or a refusal. It is refused if the columns read across, with A and B on the first line.
- Seen: it's saved with no message. Students get two choices, "Shark C. Trout" and "Whale D. Squid", and the second is marked right.

**3. One student's name can turn other students' names backwards in Results.** A student joins as "Bo" with U+202E, the right-to-left override, before it. He and his teammates have question 1 right, and their team first chooses another answer.
- Right: the teacher can read who was overruled, as SPEC.md asks. A name shouldn't change the text around it.
- Seen: everything after his name is drawn backwards, including his teammates' names, and the line reads "thgir ti dah". Nobody can change his name afterward.

### For the owner to decide
Each was tried, may be deliberate, and could hurt someone.
- **Closing a quiz puts students' own results on the projector.** Progress is the tab to show the room, and "Close it" goes straight from there to Results, which says "Bo had it right" and plots each team's members' scores. The confirmation says only that everyone will see the right answers. Should it stay on Progress?
- **"Average student" leaves out everyone whose team didn't try every question,** and neither the screen nor NOTES.md says so. Four students handed in 1, 2, 3 and 3 of 3, which is 75%. The last two ran out of time on their team's third question, and Results said 50%.
- **A move onto a team that has tries isn't confirmed.** One wrong press in the menu showed a student all of a finished team's answers. An excused student who was moved there and back could no longer answer alone. Only the move back is confirmed.
- **Nobody can correct a name,** not even an admin. An admin from ADMIN_EMAIL who teaches is always "with Admin" to students. Progress shows two latecomers called Sam Lee as two identical buttons.
- **A paste refuses an explanation of two lines,** as in text that's wrapped by hand, though it has no blank line. The message tells the teacher to leave no blank line in it, and doesn't say that it has to be one line.
- **A stray line can give one question's answer away in the next,** as README.md warns. "Feedback: Whales nurse their young.", just above an unnumbered question, became that question's first line.
- **Renaming a team doesn't reach a quiz that's already open.** A student's class then says Zebras, while the quiz's results still say Otters.
- **A page from before the release that added moves can spend the new team's try,** as README.md warns. Bo picked a choice for the Otters, was moved, and his press counted for the Herons. Upgrade between lessons.
