# Reviews

## 2027-01-07, of 53447ea

One small bug, in reading notebooks. None in rows, verdicts, duplicates, access or saving.

### Bug: a byte order mark is only ignored on line 1

Some editors begin a file with the invisible mark U+FEFF, and such a notebook is read correctly. It
isn't once anything is put in front of it.

**Two such notebooks joined into one.**

    printf '\xef\xbb\xbf# Monday\r\nOriginal | 6 | x16\r\n' > a.txt
    printf '\xef\xbb\xbf# Grandsire | 5 | 3,1.5.1.5.1\r\nStedman | 5 | 3.1.5.3.1.3,1\r\n' > b.txt

Upload `cat a.txt b.txt`, and accept the notebook.
- Right: two entries, Original and Stedman, as when the files are sent apart. README.md says that
  lines that begin with `#` are skipped.
- Seen: three entries. The commented-out line is a sound one, and goes into the library as
  `"\ufeff# Grandsire"`. A plain heading there, such as `# Tuesday`, is a `bad_line` entry.

**A correction that adds a first line.** Upload `"\ufeffStedman | 5 | 3.1.5.3.1.3,1\r\nOriginal | 6 | x16\r\n"`,
and reject line 1. Get its `/text`, put `"# Tuesday\r\n"` in front, and `PUT` that.
- Right: `kept` is 2 and Stedman is still rejected, since only a comment was added (NOTES.md, rule 11).
- Seen: 1 kept, 1 added and 1 removed. The rejection is lost, and the entry is pending as
  `"\ufeffStedman"`. `/accept?revision=2` then puts it in the library.

### For the owner to decide

Each is as README.md or NOTES.md says, and I tried each.
1. **A rejected method gets in if it's written twice.** Upload the same Kent line twice, reject line
   1, and accept the notebook. Line 2 is accepted, so the library has the Kent that the captain turned
   down. Should a rejection hold back its copies in that notebook?
2. **A member can shed a rejection.** Renaming `K` to `k` and back, in two corrections, leaves it
   pending, with no sign that it was rejected. One correction does it where the second of two alike
   lines was rejected, and the member deletes the first. The captain still has to accept it.
3. **A corrected notebook's `/accept` is 409 `stale` without `?revision=N`,** which the ticket doesn't
   mention. I'd keep that, since it's what stops an unread method from getting in.
4. **A handover to a name that's taken leaves the old captain in charge,** and the server starts anyway.
5. **A sound method of over 100,000 changes can't be accepted.** One of 138,600 on 30 bells is
   `too_long`. Twenty `too_long` lines also get a whole upload refused, with its good entries.
6. **The quota doesn't count bytes.** One member's 100 notebooks took 190 MB of memory, and whoever has
   the join code can make more accounts.

### Tried on the built server, with nothing wrong

- 6,000 random uploads, corrections, decisions, withdrawals and deletions, on 2 to 33 bells and with
  kills between them, against a separate model. Rows, statuses, flags, counts and pages all agreed.
- About 50 odd spellings of bells and notation, mixed line endings, UTF-16, NULs, names of nearly 2,000
  bytes in the library's pages, and bad cursors, ids and revisions.
- A stranger and another member on the notebook, review and library routes, wrong join codes, a role
  sent with a sign-up, and a handover followed by starts with older names.
- Accepting a notebook while it's corrected, rejected and accepted again; repeating that for 1,000
  entries with an idempotency key; and 14 kills during or just after it, which left all or none.
- Accepting nearly 2,000,000 changes beside 24 slow uploads (1.2 s). A member leaving with a full
  quota, and during uploads.
- Data from the first finished build, corrected and accepted. A journal cut short, and a second server
  on the same data, which both refuse to start.

## 2027-01-07, of d39092c

The code is the same as above, so the bug with byte order marks is still there. I looked where that
review didn't, and found one more small bug. It needs data from an early build, so a tower that began
on today's can't meet it.

### Bug: an early build's entries are still read that build's way

For each input, upload it to the build of 167c3dd, and then start today's on that data.

**Sending a notebook's text back unchanged cuts a method short, and loses its rejection.** Here `\v`
is a vertical tab, which Word writes for a line break within a paragraph. Reject line 1 before
upgrading.

    printf 'Plain Bob | 6 | x16x16\vx16,12\nKent | 6 | 34x34.16x12x16x12x16,16\n'

Today's build shows a rejected Plain Bob of 60 changes on line 1, and Kent on line 2. Get `/text`, and
`PUT` just that.
- Right: `kept` is 2, and Plain Bob is still rejected. NOTES.md says that such a text has each entry at
  its line's number, and nothing was edited.
- Seen: 1 kept, 2 added and 1 removed. Line 1 is a pending, sound `Plain Bob | 6 | x16x16` of 12
  changes, line 2 is a `bad_line`, and Kent is on line 3. `/accept?revision=2` then puts that wrong
  Plain Bob in the library.

**A sound duplicate is called faulty, and isn't flagged.** These dashes are minus signs, U+2212.

    Plain Bob | 6 | x16x16x16,12
    Our Own | 6 | 2−1−1−1−1−1−

- Right: both are sound and flagged, as when today's build is sent them. NOTES.md says that a minus
  sign is a dash, and the spec that such methods are always flagged.
- Seen: neither is flagged. Line 2 has the fault `"−" isn't a symbol of place notation.`, and accepting
  it gets 409 `faulty`. A correction mends such a line, but drops any rejection that it had.

### For the owner to decide

These follow on from the six above. I saw each, and none breaks a written rule.

7. **A correction that's sent by mistake can't be undone.** Send a notebook with its line breaks
   stripped, as `curl -d @file` does, and it gets 200 as one `bad_line`. Sending the right text then
   brings back no rejection, and accepted entries return as pending duplicates of the library. Should
   a correction with no readable entry be refused?
8. **A correction between two pages can hide an entry from the captain.** Get `/review?limit=1` of two
   entries, swap their lines, and get the next page. She sees the first twice and the second never.
   The only sign is the higher `revision`, and if she accepts the notebook with that, it covers both.
9. **Rows and deleting ignore `?revision=`.** After that swap, `…/entries/1/rows?revision=1` gives the
   other method's rows, with no name or revision. `DELETE /notebooks/:id?revision=1` gets 204.
10. **A repeated withdrawal can remove another method.** Withdraw a misnamed method and accept its
    copy, which gets the same id. The same `DELETE` again, with no idempotency key, withdraws the copy.
11. **A dash before a lead's last step is read as a cross.** `x16x16x16 - 12`, meant as Plain Bob Minor,
    is a sound method of 32 changes, with no warning.
12. **README.md doesn't say to stop the server before restoring a backup.** With the data folder swapped
    under it, one upload got 201 and was saved only in the old folder. Later ones got 503.

### Tried on the built server, with nothing wrong

- Empty and odd join codes, names that differ in case or accents, 20 starts with odd captains' names
  and passwords, the limit on joining with a forged address, and a departed member's name and tokens.
- Uploads as a form, JSON, gzip, Latin-1 and chunks. Uploads and corrections that were cut off midway
  or chunked past the limit. Odd titles, reasons and queries.
- One idempotency key with another title, body or member, and again after a kill.
- A tower of 500,000 entries with one cycle: each list took under a second, and a restart one. Accepting
  six notebooks at once, each with 20 sound methods of over 85,000 changes on 33 bells (1.4 s). Sixty
  slow uploads at once, and sixty requests for 99,001 rows.
- Full memory and a file that can't grow, which both give 507 and lose nothing in a kill. Data reached
  through a link, and an early build started on today's data, which refuses it.
- README.md's examples, run as written.
