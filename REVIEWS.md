# Reviews

## 2027-01-07, of 53447ea

One small bug, in reading notebooks. None in rows, verdicts, duplicates, access or saving.

### Bug: a byte order mark is only ignored on line 1

Some editors begin a file with the invisible mark U+FEFF, and such a notebook is read correctly. It
isn't once anything is put in front of it.

**Two such notebooks joined into one.**

    printf '\xef\xbb\xbf# Monday\r\nOriginal | 6 | x16\r\n' > a.txt
    printf '\xef\xbb\xbf# Grandsire | 5 | 3,1.5.1.5.1\r\nStedman | 5 | 3.1.5.3.1.3,1\r\n' > b.txt

Upload `cat a.txt b.txt`, and accept the notebook.
- Right: two entries, Original and Stedman, as when the files are sent apart. README.md says that
  lines that begin with `#` are skipped.
- Seen: three entries. The commented-out line is a sound one, and goes into the library as
  `"\ufeff# Grandsire"`. A plain heading there, such as `# Tuesday`, is a `bad_line` entry.

**A correction that adds a first line.** Upload `"\ufeffStedman | 5 | 3.1.5.3.1.3,1\r\nOriginal | 6 | x16\r\n"`,
and reject line 1. Get its `/text`, put `"# Tuesday\r\n"` in front, and `PUT` that.
- Right: `kept` is 2 and Stedman is still rejected, since only a comment was added (NOTES.md, rule 11).
- Seen: 1 kept, 1 added and 1 removed. The rejection is lost, and the entry is pending as
  `"\ufeffStedman"`. `/accept?revision=2` then puts it in the library.

### For the owner to decide

Each is as README.md or NOTES.md says, and I tried each.
1. **A rejected method gets in if it's written twice.** Upload the same Kent line twice, reject line
   1, and accept the notebook. Line 2 is accepted, so the library has the Kent that the captain turned
   down. Should a rejection hold back its copies in that notebook?
2. **A member can shed a rejection.** Renaming `K` to `k` and back, in two corrections, leaves it
   pending, with no sign that it was rejected. One correction does it where the second of two alike
   lines was rejected, and the member deletes the first. The captain still has to accept it.
3. **A corrected notebook's `/accept` is 409 `stale` without `?revision=N`,** which the ticket doesn't
   mention. I'd keep that, since it's what stops an unread method from getting in.
4. **A handover to a name that's taken leaves the old captain in charge,** and the server starts anyway.
5. **A sound method of over 100,000 changes can't be accepted.** One of 138,600 on 30 bells is
   `too_long`. Twenty `too_long` lines also get a whole upload refused, with its good entries.
6. **The quota doesn't count bytes.** One member's 100 notebooks took 190 MB of memory, and whoever has
   the join code can make more accounts.

### Tried on the built server, with nothing wrong

- 6,000 random uploads, corrections, decisions, withdrawals and deletions, on 2 to 33 bells and with
  kills between them, against a separate model. Rows, statuses, flags, counts and pages all agreed.
- About 50 odd spellings of bells and notation, mixed line endings, UTF-16, NULs, names of nearly 2,000
  bytes in the library's pages, and bad cursors, ids and revisions.
- A stranger and another member on the notebook, review and library routes, wrong join codes, a role
  sent with a sign-up, and a handover followed by starts with older names.
- Accepting a notebook while it's corrected, rejected and accepted again; repeating that for 1,000
  entries with an idempotency key; and 14 kills during or just after it, which left all or none.
- Accepting nearly 2,000,000 changes beside 24 slow uploads (1.2 s). A member leaving with a full
  quota, and during uploads.
- Data from the first finished build, corrected and accepted. A journal cut short, and a second server
  on the same data, which both refuse to start.
