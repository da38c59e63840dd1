# Notes

## Open questions
- **May the captain accept a duplicate?** The spec only says that duplicates are flagged. For now the
  library holds each method once, and the captain chooses which of the entries it comes from.
  Ringers do give some rotations their own names, such as Grandsire and New Grandsire, and the
  library can't hold both of those.
- **Who is a member?** For now it's whoever signs up with the tower's join code, and every member
  sees every notebook, since a duplicate's flag points at other people's entries.

## Rules that must always hold
1. A method in the library never repeats a row before its final return to the start.
2. No bell moves more than one position in a step, and no bell is lost or rung twice in a row.
3. A method's rows follow its steps, up to the first time that the starting order is back at the
   end of a repetition. A sound method is never said to repeat a row.
4. Methods that differ only in where their cycle of steps begins are always flagged as duplicates,
   and methods with different cycles never are.
5. Only the captain decides what's in the library, and it never holds a method twice.
6. An upload is saved whole or not at all, and only its owner or the captain can remove it.
