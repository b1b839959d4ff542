# Notes

## Open questions
None.

## What must always hold
1. After a crash, my weights, and everything else that `status` and `weights` print, are bit for bit
   what an uninterrupted run over the same events would have left.
2. An event is learned whole or not at all, and in the order that I gave.
3. An event is never lost once `train` has finished, or has answered a question that came after it.
   `train` never confirms, in either way, an event that it saved outside the model's own two files.
4. A feature's name always gets the same slot, and that slot is in the table.
5. A line gives its label with all of its features, or an error that names its first bad field.
6. However huge or tiny an event's values are, the weights and the losses stay finite, and a score
   is from 0 to 1.
7. Units don't matter to an adaptive model. If I double every value in a slot, in training and in
   scoring and within the limit, every score keeps its bits.
8. A line that's left out teaches nothing. The weights, the losses and the scores are those that the
   same input gives without that line.
9. With `--skip-bad`, a run that finishes gives one answer for each question in its input, good or
   bad, in order, even when it's resumed.
10. Joining files that end in a newline doesn't change how any line is read.

## Other rules
**Lines**
- A name is any bytes but white space and `=`, and its case matters.
- A value is always a number, so `country=NZ` is a bad field. A category is written as a name, as in
  `country:NZ=1`.
- A value is read as the nearest 64-bit float, and that's what rule 7 doubles. Below about 2.2e-308,
  doubling its digits may not double it: 3e-324 and 6e-324 are the same value.
- Lines may end in CR LF. A byte-order mark that isn't at the start of a line, even one after a space,
  is part of its field.
- `train` ignores a blank line. `score` answers it from the bias alone, so answers line up with lines.
- `train` refuses a last line with no newline, since a feeder that's killed can leave `1 a=0.2` of
  `1 a=0.25 b=1`. If that line is a question, it gets no answer.
- A bad line stops `score`, once the lines before it are answered.
- A message counts fields from 1, starting with the label or the `?`. It shows at most the first 200
  bytes of a bad field, never half a letter, and then `...`.
- A file that grows is only read as far as it went when the command started. One that shrinks stops
  the command, with exit 2.

**Models**
- A model's settings never change.
- `init` prints nothing if it succeeds. With `--adaptive`, it refuses `--decay` even with its default
  value, and then makes nothing.
- The values of a repeated name add up. A slot's can come to more than 1e20, and so can its scale.
- The hash's key is fixed, so two models that learn the same events agree. The bias is kept apart from
  the table, so no name shares it.
- An adaptive model adds up a line's slots in the order that the line first names them. The order can
  change the last bits of a score.
- A model from before there were losses is measured from its last snapshot on. An older build refuses,
  with exit 3, a model that has something it doesn't know. For a build from before the losses, that's
  any model that this one has made or taken a snapshot of. For one from before `--skip-bad`, it's any
  that has counted a bad line.

**Training and resuming**
- Every answer, even `none`, waits until the events and the count of bad lines up to it are saved. No
  later event is saved until it has been given, so a resumed run misses no answer.
- `--after` refuses a count that the model hasn't reached.
- A resumed run prints the message for each bad line, even one that it doesn't count again.
- A second `train` on a model is refused as busy while the first is running.
- `status`, `score` and `weights` may see events that are written but not yet synced, which a power
  loss could still take away.

**The model's files**
- `train` notices at its next save if the folder or either file has been renamed, removed or replaced,
  so a run that has nothing more to save doesn't notice. Writing over the spare in place, as a plain
  `cp` does, only counts if that changes its size between two saves. If it was the spare that moved,
  the other file holds every event that had been saved. The spare becomes the file in use at the
  moment that a snapshot in it is complete.
- Every command refuses a folder that has lost one of its two files, and names the file. An empty file
  of that name stands in for it only if the other holds the model. Otherwise the folder is then refused
  as damaged, and needs a backup.
- If a log is cut short in the record that `init` wrote, there's no model, and `init` makes a new one.
