# Notes

## Open questions
- **Is a value always a number?** SPEC.md hashes only the names, so it is here. `country=NZ` is a
  bad field, and a category is written as a name, as in `country:NZ=1`.
- **Should the hash have a secret key?** SPEC.md wants a name to always get the same slot, so the
  key is fixed, and two models that learn the same events agree. The price is that anyone can find
  names that share a slot.
- **Should a bad line stop training, or be skipped?** It stops it, with the events before it saved.
  Learning can't be undone, so the line can then be mended and learned in its proper place.

## What must always hold
1. After a crash, my weights are bit for bit what an uninterrupted run over the same events would
   have left.
2. An event is learned whole or not at all, and in the order that I gave.
3. An event that I was told is learned is never lost.
4. A feature's name always gets the same slot, and that slot is in the table.
5. A line gives its label with all of its features, or an error that names its first bad field.
6. No event can ruin my model: the weights stay finite, and a score is between 0 and 1.
