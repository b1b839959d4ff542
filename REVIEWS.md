# Reviews
The bugs in these two reviews have been fixed, and their questions are settled. README.md has the
limits that remain.

## 2027-01-07, of 46bc5f9 (issue 17)
One bug was found. It needs someone to move one of a model's files while `train` is running.

### Bug: `train` exits with 0, but its events aren't in the model's folder
A model has two files, and one of them is spare, with just 64 bytes. Rename the spare during `train`,
as `cp -b` does when it restores that file from a backup:

    feed() { yes '1 a=1' | head -n $1; }
    trainer init m --slots 8
    feed 100 | trainer train m --snapshot-bytes 1
    cp -r m bk
    feed 100 | trainer train m --snapshot-bytes 1
    { sleep 1; cp -b bk/model.1 m/; sleep 1; feed 200; } | trainer train m --snapshot-bytes 1
    trainer status m

**The right answer.** The last `train` stops with exit 3, since NOTES.md says "If the folder is moved
or its files are replaced during `train`, the next save fails, and stops it". If it does finish,
`status` has to say `events 400`, by rule 3.

**What it did.** `train` printed `learned 200 events, 400 in all`, and exited with 0. `status` then
printed `events 100`, with no warning. The 400 events were only in m/model.1~, and moving that back
restored them. These cases are alike:
- If the spare is replaced by a copy of itself with `mv -b`, `train` exits with 0, and `status` then
  says that the journal is damaged.
- With default options, run `mv m/model.1 spare` during `train` on a model that has one event, and
  then feed it 300,000 lines of `1 b=1`. It saves over 120,000 before it stops with exit 3, and leaves
  no model in the folder. Making an empty model.1, as the message offers, gives a damaged folder.
- If the spare is deleted, or replaced without keeping the old one, `train` doesn't stop either. It
  warns, and no event is lost.

### For the owner to decide
README.md or NOTES.md names each of these, so they aren't counted as bugs. Each was seen.
1. **Should a model whose file was cut short be refused?** A model of 300,000 events, with its file
   cut as a failed copy would leave it, had 288,668. `status` gave no warning, and `train` went on
   from there, with a line about removed bytes. If the cut is between records, `train` is silent too.
2. **Should `--after` check that it has the same input?** On a model of 3 events, two new events with
   `--after 0` were both skipped, with `learned 0 events` and exit 0.
3. **Is it all right for `bad-lines` to be off with `--after`?** The ticket says that every line
   that's left out adds one. On a new model, `? a=x` and then a new input of `1 b=NULL` and `1 a=1`,
   each with `--skip-bad --after 0`, gave 1 and not 2. After `1 a=1` and `1 b=NULL`, a feed that
   began again at the bad line with `--after 1` gave 2 and not 1. This is NOTES.md's open question.
4. **Should a resumed run say which question it answers first?** `? a=1`, `1 a=1`, `? a=1` and
   `? a=x`, with `--skip-bad --after 0`, gave three answers. Run again, it gave the last two. A feeder
   that pairs answers with questions from the top of the file gets them wrong, despite rule 9.
5. **Should one wild value be able to silence a slot for good?** An adaptive model scored prices of 1
   and 300 as 0.17 and 0.87. With one `1 price=1e9` before the same 5,000 events, both got 0.484. The
   hash's key is fixed, so someone who can choose names can aim at a slot: `w401932` shares the slot
   of `price` in the default table.
6. **Should `score` refuse a last line with no newline, as `train` does?** `price=300`, cut to
   `price=30`, is scored with no warning.

### What else was tried, with no bug found
- 500 random inputs against a separate Python model of both kinds, with odd names, extreme values,
  shared slots, CR LF and bad lines. Each was also cut at random and resumed with `--after`.
- 58 real kills over 300,000 events, which left the `status` and `weights` of an unbroken run.
- 13,000 runs of `status` beside a busy `train`. None failed or went backward.
- A small log with each byte changed, and cut or zeroed at each length, and a changed record after a
  kill. The file in use replaced, overwritten or cut during `train`, and the input cut or rewritten.
- Links, a model inside another, a user's own model.0, the program piped into itself, output added
  to its own input, closed and full streams, odd spellings of numbers, and the options' limits.
- The largest table of each kind, with 4.8 million events and a kill. Memory was as README.md says.
  Also a line of 10 million features, a value of 50 million digits, and 20 million blank lines.

Power loss wasn't tried.

## 2027-01-07, of 1e025fe (issue 20)
This review looked where the last one didn't. It found one small bug, which loses no data. The code
hasn't changed, and the last review's script still gives `events 100`, so that bug is the worse one.

### Bug: `init` refuses a folder that has a model called `from` inside it
Someone who keeps a model for each mail header, and then wants one for the whole message, runs:

    trainer init spam/from
    trainer init spam

**The right answer.** The second `init` makes a model, as it does if the first is `spam/subject`.
None of README.md's reasons for exit 3 applies, since `spam` has no model and nothing is damaged.

**What it did.** It made nothing, exited with 3, and said "DATA: this folder holds only the files that
an earlier Stet's DATA_MOVE set aside, so a server would start here with no data. Finish the move with
the build that began it, or restore a backup". Made in the other order, both models work.

### For the owner to decide
These go on from the six above. README.md or NOTES.md allows or names each, and each was seen.

7. **Should one wild value be able to ruin a plain model?** Rule 6 begins "No event can ruin my
   model", but only promises finite numbers, and README.md's warning is about adaptive models. After
   100,000 events of `1 price=1` and `0 price=-1` in turn, `price=1` scored 0.9994.
   - After one `0 price=1e9` and 100,000 more good events, it scored 0, and `price=-1` scored 1.
   - One `1 price=1e20 price=-1e20` instead rounded the weight of 7.5 away to 0, and it scored 0.501.
     NOTES.md says that a repeated name's values add up, and `1 price=0` leaves the weight alone.
8. **Should a byte-order mark be dropped from the start of any line?** Joining files that each have
   one, with `cat`, leaves it there. `score` then gave 0.9994 and 0.501 for two lines of `price=1`,
   with no warning. `train --skip-bad` took such a `?` for a bad label, gave three answers to four
   questions, and exited with 0. So the later answers don't line up, despite rule 9. A question with
   no space, as in `?price=1`, does the same.
9. **Should README.md say to stop `train` before a backup?** The message for a lost file says to
   restore one, but nothing says how to take it. Of 350 copies by `cp -r` during a busy `train`, one was
   damaged. Another opened with no warning, and had 5,102 fewer events than before the copy began.

### What else was tried, with no bug found
- 8,336 runs of the built `train` with a fault at one of its file calls: a kill, an interruption, or a
  disk error or a full disk, once or repeated. Some began from a killed run's folder. Each left a start
  of the input, and resumed to the bits and `bad-lines` of an unbroken run. Also failed reads in
  `status`, and real limits on file size and open files.
- 7,552 folders as a power loss could leave them, made from `train`'s traced writes by dropping
  unsynced sectors at random, with a second loss during recovery. None lost an event from before an
  answer or the end of a run. No power was really cut.
- 2,568 runs of `status`, `train` or `init`, each paused at a file call while another `train` took
  snapshots or was killed in one. Also a second `train` through hard links, and a link to the model
  that's changed during `train`.
- Real builds from before the losses and before `--skip-bad`, and a release build. All gave the same
  weights, even when an old one was killed and the release resumed it. The old ones refuse a model
  that has counted a bad line, and leave its files alone.
- Input from a named pipe, a socket that's reset, a terminal, a pipe that doesn't block, a file that
  was partly read, and a feed that's idle for five minutes. Signals, slow readers, and odd folder names.
- Two million each of events, questions and bad questions, and 100 short runs. Neither memory nor the
  log kept growing.
