# Notes

## Rules that must always hold
1. A method in the library never repeats a row before its final return to the start.
2. No bell moves more than one position in a step, and no bell is lost or rung twice in a row.
3. A method's rows follow its steps, up to the first time that the starting order is back at the
   end of a repetition. A sound method is never said to repeat a row.
4. Methods that differ only in where their cycle of steps begins are always flagged as duplicates,
   and methods with different cycles never are.
5. Only the captain decides what's in the library, and it never holds a method twice.
6. An upload or a correction is saved whole or not at all, and only a notebook's owner or the captain
   can correct or remove it.
7. A handover is saved whole or not at all. After it, the new captain is the only captain, whatever
   tokens anyone holds, and also after a crash or a restart.
8. A tower that has a captain is never left without one.
9. A handover changes no notebook, entry, decision or library method.
10. No request sets a role.
11. A decision stays with the entry that the captain saw. No correction, even a simultaneous one,
    moves an acceptance or a rejection onto an entry that isn't alike, or takes it from an entry
    that's kept.
12. A correction never changes what the library shows. Only the captain's accepting and withdrawing
    do.
13. Of two corrections to one revision, at most one is saved.
14. When a whole notebook is accepted, its methods go into the library all together or not at all,
    even in a crash.
15. Accepting a notebook never overrides a rejection.
16. The answer to accepting a notebook names each of its entries once, and `accepted` has exactly
    those that the request added to the library.
17. Byte order marks never change which entries a new text has, or how they're read.
18. Whoever follows the pages to the end has seen every entry that they should list of a notebook, at
    the last revision of it that they showed.
19. Sending a text back unchanged loses no rejection of what's still an entry, whichever build saved it.

## Other rules
These are the ones that neither SPEC.md nor README.md gives.

### Reading a notebook
- A line ends at LF, CR LF or CR, or at any other of Unicode's line breaks: a vertical tab, a form
  feed, U+0085, U+2028 or U+2029. Each counts toward the lines' numbers.
- An entry's `written` has no byte order marks, and they don't count toward its 2,000 bytes. They stay
  in the notebook's text, and count toward its 128 KiB.
- A dash is `-`, any of U+2010 to U+2015, or the minus sign. A space is any of Unicode's.
- A notation with both a dash and an `x` is told so, whatever other mistakes it has.
- A step's positions have to be in rising order, and an inner position can't be left out. `x` on an
  odd number of bells is a fault.

### Rows and duplicates
- Rows are numbered from 0, which is the starting order. In the middle of a repetition, that order is
  a repeated row, and not the end.
- A method that doesn't come round within 100,000 changes is `too_long`, even if it also repeats a
  row. Its rows are shown that far, with `is_complete` false.
- Only the bells and the cycle of steps make a duplicate, however many times the cycle is written out.
  A method rung backward or mirrored front to back isn't one unless that's also a rotation. Names play
  no part, so two methods in the library may share one.
- Every entry that can be read is flagged if it has a duplicate, even if it's faulty, rejected or the
  earlier of the two. `same_as_entries` names at most the ten earliest.

### Corrections
- An entry changes only by a correction of its notebook. Every correction makes a new revision, even
  if its text is the same. Accepting, rejecting and withdrawing make none.
- Being alike is stricter than being a duplicate. A name's case and inner spaces count, and a cycle
  that's written out twice isn't alike the same cycle written once. An entry that can be read is never
  alike one that can't.
- A text counts as sent back if its entries are alike the old ones as they read today, one for one and
  in order. Comments and blank lines make no difference. Each rejection then stays on its own line,
  even if an accepted entry is removed for want of that line. The others pair off as usual.
- A notebook that was saved before there were corrections has no text of its own until it's corrected.
  It's shown with each entry's `written` at its line's number, the other lines blank, LF between the
  lines, and nothing after the last entry. A line break inside an entry is shown there as a space.
- A correction is refused in this order: 413, or 400 for a revision that isn't an integer; 404; 403;
  `stale`; the text's 400 or 422, of which `nothing_readable` is the last; and the quota's 409. A
  rejection's 400 for a bad reason also comes before its 404 and `stale`.

### Pages
- Only a correction begins a notebook again, and it does so even if the page ended on the notebook's
  last entry, but not once a page has gone on to another. If the new revision has nothing for the list,
  the pages go on with the next notebook. An entry that joins a list behind the page in any other way,
  as when its method is withdrawn, isn't shown until the list is read from the start.
- A `from` that isn't one of the list's own gets the first page.

### Limits
- An upload or a correction gets 413 if it's over 128 KiB, and 422 if it has no entries, over 1,000
  entries, an entry of over 2,000 bytes or over 2,000,000 changes in all.
- A title has at most 200 characters, and a rejection's reason 1,000.
- A member may keep 100 notebooks and 10,000 entries. An upload or a correction past that gets 409.
  A correction counts against the notebook's owner, whoever sends it, with the new entries in place of
  the old. The quota doesn't count bytes.
- One address may try to join 60 times an hour.

### Accounts
- A name can't make a captain if a member has it, or if an earlier start gave it to a captain or
  found it taken. Case doesn't count. Any other name can, even that of a member who has left.
- Ten minutes after logging in, deleting the account takes its `password`. A captain is refused
  whatever password is sent, and even if there's another captain.
