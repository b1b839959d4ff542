# Notes

## Open questions
None.

## What must always hold
1. After a crash, my weights, and everything else that `status` and `weights` print, are bit for bit
   what an uninterrupted run over the same events would have left.
2. An event is learned whole or not at all, and in the order that I gave.
3. An event is never lost once `train` has finished, or has answered a question that came after it.
   `train` never confirms, in either way, an event that it saved outside the model's own two files.
4. A feature's name always gets the same slot, and that slot is in the table.
5. A line gives its label with all of its features, or an error that names its first bad field.
6. However huge or tiny an event's values are, the weights and the losses stay finite, and a score
   is from 0 to 1.
7. Units don't matter to an adaptive model. If I double every value in a slot, in training and in
   scoring and within the limit, every score keeps its bits.
8. A line that's left out teaches nothing. The weights, the losses and the scores are those that the
   same input gives without that line.
9. With `--skip-bad`, a run that finishes gives one answer for each question in its input, good or
   bad, in order, even when it's resumed.
10. Joining files that end in a newline doesn't change how any line is read.

## Other rules
- A name is any bytes but white space and `=`, and its case matters. The values of a repeated name add up.
- A value is always a number. `country=NZ` is a bad field, and a category is written as a name, as in
  `country:NZ=1`.
- A value is read as the nearest 64-bit float, and that's what rule 7 doubles. Below about 2.2e-308,
  doubling its digits may not double it: 3e-324 and 6e-324 are the same value.
- The hash's key is fixed, so two models that learn the same events agree.
- The bias is kept apart from the table, so no name shares it.
- A model's settings never change, and `init` never replaces a model.
- `init` prints nothing if it succeeds.
- `init --adaptive` refuses `--decay` even with its default value, and then makes nothing.
- An adaptive model adds up a line's slots in the order that the line first names them. The order can
  change the last bits of a score.
- A slot's values can add up to more than 1e20, and so can its scale.
- A model from before there were losses opens as plain, and learns with the same bits. Its figures
  start from its last snapshot, so `measured` can be less than `events`.
- A build from before there were losses can't open a model that this one has made, or has taken a
  snapshot of. It exits with 3.
- A build from before `--skip-bad` can't open a model that has counted a bad line. It exits with 3.
- Fields are counted from 1, and the label or the `?` is the first.
- A message shows at most the first 200 bytes of a bad field, never half a letter, and then `...`.
- `train` skips a blank line. `score` answers it from the bias alone, so answers line up with lines.
- Lines may end in CR LF, and any byte-order marks at the start of a line are dropped. Anywhere else,
  even after a space, a mark is part of its field.
- A file that grows is only read as far as it went when the command started. One that shrinks
  stops the command, with exit 2.
- Without `--skip-bad`, a bad line stops `train`, with the events before it saved. It stops `score`
  too, once the lines before it are answered.
- `none` is an answer like any other, so the events before it are saved first, and so is its count.
- A question that's the last line, and has no newline, gets no answer.
- `train` refuses a last line with no newline, since a feeder that's killed can leave `1 a=0.2` of
  `1 a=0.25 b=1`.
- Questions share no sync. No event after a `?` is saved until that has been answered, so a resumed
  run misses no answer.
- A second `train` on a model is refused as busy while the first is running.
- If the folder or either file is renamed, removed or replaced during `train`, the next save stops it,
  with exit 3. A run that has nothing more to save doesn't notice.
- If that file was the spare, the other holds every event that had been saved. The spare becomes the
  file in use at the moment that a snapshot in it is complete.
- Writing over the spare in place, as a plain `cp` does, only stops `train` if that changes its size
  between two saves.
- `--after` refuses a count that the model hasn't reached.
- By rule 1, a resumed run doesn't count a bad line again. It passes over those among the events that
  it skips, and those that were counted after the last saved event. Each still gets its message.
- `status`, `score` and `weights` may see events that are written but not yet synced, which a power
  loss could still take away.
- If a log is cut short in the record that `init` wrote, there's no model, and `init` makes a new one.
- Every command refuses a folder that has lost one of its two files, and names the file. An empty file
  of that name stands in for it only if the other holds the model. Otherwise the folder is then refused
  as damaged, and needs a backup.
