# Notes

## Open questions
- **Should a log that has been cut short be refused?** After an unfinished copy it looks like a crash,
  so `status`, `score` and `weights` use the events before the cut, with no warning. If the cut is in
  the record that `init` wrote, they find no model, and `init` makes a new one. So check `status`
  after you restore a backup. To notice a cut, `train` would have to keep its count in a third file.
- **Should `--after` check that it's given the same input?** It goes by the count of events alone. With
  the wrong file or count, or another `train` in between, it skips events that were never learned,
  and exits with 0. To check, the model would have to remember something of each input.
- **Should questions share a sync?** No event after a `?` is saved until that has been answered, so a
  resumed run misses no answer. The price is a sync for each question that follows an event. Sharing
  one would be many times faster, but a crash could then lose answers for good.
- **Is a value always a number?** SPEC.md hashes only the names, so it is here. `country=NZ` is a
  bad field, and a category is written as a name, as in `country:NZ=1`.
- **Should the hash have a secret key?** SPEC.md wants a name to always get the same slot, so the
  key is fixed, and two models that learn the same events agree. The price is that anyone can find
  names that share a slot.
- **Should a bad line stop training, or be skipped?** It stops it, with the events before it saved.
  Learning can't be undone, so the line can then be mended and learned in its proper place.
- **Is a last line with no newline an event?** `train` refuses it, since a feeder that's killed can
  leave `1 a=0.2` of `1 a=0.25 b=1`. `score` accepts it, as it saves nothing.
- **Should a folder that has lost one of its two files still be used?** Every command refuses it,
  and names the file. What's left can't show whether the lost one was newer, and after a crash it
  may hold an older model. To go on with what's left, make an empty file of that name. If the lost
  file had the only model, the folder is then refused as damaged.

## What must always hold
1. After a crash, my weights are bit for bit what an uninterrupted run over the same events would
   have left.
2. An event is learned whole or not at all, and in the order that I gave.
3. An event is never lost once `train` has finished, or has answered a question that came after it.
4. A feature's name always gets the same slot, and that slot is in the table.
5. A line gives its label with all of its features, or an error that names its first bad field.
6. No event can ruin my model: the weights stay finite, and a score is between 0 and 1.

## Other rules
- A name is any bytes but white space and `=`, and its case matters. The values of a repeated name add up.
- The bias is kept apart from the table, so no name shares it.
- A model's settings never change, and `init` never replaces a model.
- Fields are counted from 1, and the label or the `?` is the first.
- `train` skips a blank line. `score` answers it from the bias alone, so answers line up with lines.
- Lines may end in CR LF, and a byte-order mark at the start of the input is dropped. Anywhere else,
  as in files that were joined, it's part of its field, so `score` takes it as part of a name.
- A file that grows is only read as far as it went when the command started.
- A bad line stops `score` too, once the lines before it are answered.
- A second `train` on a model is refused as busy while the first is running.
- If the folder is moved or its files are replaced during `train`, the next save fails, and stops it.
- `--after` skips the `?` lines among the events that it skips, and refuses a count that the model
  hasn't reached.
- `status`, `score` and `weights` may see events that are written but not yet synced, which a power
  loss could still take away.
