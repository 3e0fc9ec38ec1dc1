# Reviews

## 2027-01-08, at 80a7db7

### What was tried
All on the built server, by its calls and in Chromium. These found nothing:
- 60 random lessons of 260 steps, with moves, excuses, latecomers, removals, appeals, rulings and kills, against a separate model. Every acceptance, refusal, score and student's view agreed.
- Two presses at once, double clicks, nine tabs, slow and dropped connections, a reload with unsaved answers, a long outage, and a second student on the same browser.
- A visitor and a student on the teacher's routes, huge arguments, odd names in the CSV, the largest paste, and a move among 30 teams at 390 pixels.
- 200 students answering the largest quiz while each followed changes as a page does. No answer took over 15 ms.

Upgrading an older release's data wasn't tried. Pasting, dealing and an out-of-date Progress gave these bugs.

### Bugs, worst first

**1. A paste can turn a line of the explanation into a choice, which shows students the answer.** Paste:

    1. Which has no nucleus?
    A. Yeast
    *B. E. coli
    C. Amoeba
    D. Moss
    Explanation: Bacteria have no nucleus.

    E. coli is the only bacterium here.

- Right: it's refused with the line's number, as NOTES.md says of an explanation that has a blank line in it. It is refused if that line begins with another word.
- Seen: it's saved with no message, and the explanation loses that line. Students answering alone get a fifth choice, "coli is the only bacterium here."
- The same happens without the blank line, and with "C. elegans shows it." after a true-or-false question's explanation.
- The next question's text can go the same way. After choices A to D and a blank line, `E. coli is grown on lactose alone.`, a blank line and `Is the lac operon on?` should be refused. Instead the first question gains a choice, and the second loses its first sentence.

**2. A student who has seen a team's tries can be moved with no warning.** Ann and Bo, the Otters, have handed in, and Tess has Progress open. Her connection drops for a few seconds, in which Ann solves all three questions. Tess presses Move Bo and Move to Herons, and the connection comes back.
- Right: she's asked first, or the move is refused. NOTES.md says "The teacher is asked to confirm before moving a student who has seen a team's tries", and that's the only guard against carrying answers across.
- Seen: Bo is moved, and she's never asked. Her page showed "0 of 3 solved" and no sign of being out of date. Bo then earned the Herons 15 of 15.
- Excuse does likewise. From such a page, a student who had answered every question was excused without the usual warning that those answers won't count.

**3. "In teams of about 4" can deal pairs.** A class has four teams of 6, and 8 students with no team. Press "Place 8 at random", "in teams of about 4".
- Right: two new teams of 4, as the form says.
- Seen: four new teams of 2. Five teams of 5 and 6 newcomers likewise give three pairs.

**4. A paste can keep a question's number.** Paste a question whose "1." is on a line of its own, or is followed by just a no-break space.
- Right: NOTES.md says that a paste "drops the question's number with the spaces around it".
- Seen: the saved text still begins with "1.".

### For the owner to decide
Each follows from the ticket, README.md or NOTES.md. Each was tried, and could hurt someone.
- **A move rewrites the comparison for a team that has finished.** The Otters had trailed Bo, and overruled him on question 1. Once he was moved away they "beat their best member", and the overruling was gone. The confirmation doesn't mention this. Should it, or should a move off a team with tries be refused? That would also stop him from carrying its answers, as in bug 2.
- **A team whose members are all excused still has a sheet.** An absent student can find every answer from home while others are answering alone, and earn the team full points. A team that finishes early also has the answers by then.
- **A latecomer gets no score of their own** once every team has made a try. A student who is still answering can't be moved to such a team either.
- **Nobody can close an open quiz whose teacher has been demoted or disabled,** not even an admin, until the teacher is restored.
- **A removed student can rejoin at once with a new account** and the same code. They have no team until the teacher gives them one.
- **A paste takes `answer: b` or `explanation: …` out of a question's code,** even when it's indented, as in a YAML sample. The lines vanish with no message, and the first marks B as right.
- **One teacher can fill the server's memory.** A thousand copies of a long quiz took 6 seconds and about 310 MB.
