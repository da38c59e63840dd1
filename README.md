# Ringing Method Library Import

An HTTP service for one tower. Members upload notebooks of methods. The service expands each entry
into its rows and flags the faulty ones and the duplicates, and the captain accepts entries into
the library, singly or a notebook at a time. A notebook can be corrected without losing the captain's
decisions.

## Running it

    stet build
    JOIN_CODE=look-to CAPTAIN_NAME=tess CAPTAIN_PASSWORD='a long password' tmp/main

It listens on `HOST` and `PORT` (127.0.0.1:8080), and keeps its data in the folder `DATA` (data/).
A member is whoever signs up with `JOIN_CODE`, and every member sees every notebook. There are two
limits: members can't be removed by others, and passwords can't be changed. That goes for the captain
too, whose account is made once, so a new `CAPTAIN_PASSWORD` doesn't change it.

    field() { python3 -c "import json, sys; print(json.load(sys.stdin)['$1'])"; }
    url=127.0.0.1:8080
    ann=$(curl -s $url/join -d 'name=ann&password=another+password&code=look-to' | field token)
    tess=$(curl -s $url/login -d 'name=tess&password=a+long+password' | field token)

    id=$(curl -s "$url/notebooks?title=Tuesday" --oauth2-bearer $ann --data-binary '
    Plain Bob | Minor | x16x16x16,12
    Our Own   | 6     | 2-1-1-1-1-1-
    Slip      | 6     | x16.16' | field id)

    curl "$url/review?only=duplicate" --oauth2-bearer $tess
    curl -X POST $url/notebooks/$id/entries/2/accept --oauth2-bearer $tess
    curl $url/library --oauth2-bearer $ann

The example's notebook begins with a blank line, so its first entry is on line 2.

## Correcting a notebook

The review above would show a slip on line 4. Ann fetches her text, mends it and sends it back, with
the revision that she read. The captain then accepts the line, at the new revision:

    curl "$url/review?only=faulty" --oauth2-bearer $tess     # Slip: "Row 3 repeats row 1."
    curl -s $url/notebooks/$id/text --oauth2-bearer $ann | field text | sed 's/x16[.]16/x16/' |
      curl -X PUT "$url/notebooks/$id?revision=1" --oauth2-bearer $ann --data-binary @-
    # {…, "revision": 2, …, "correction": {"kept": 2, "added": 1, "removed": 1}}
    curl -X POST "$url/notebooks/$id/entries/4/accept?revision=2" --oauth2-bearer $tess

An old entry and a new one are *alike* if they have exactly the same name, bells and steps, begun at
the same step, however the bells and steps are spelled. Entries that can't be read are alike if
they're written the same.

- An old entry is **kept** if a new one is alike. It takes the new line's number and spelling, and
  keeps its status and any reason for rejection, so Plain Bob above is still accepted. Several that
  are alike pair off in line order. If there are too few new ones, the last old ones that aren't
  accepted are dropped first.
- Every other new entry is **added**, as pending.
- Every other old one is **removed**, and its decision never comes back. If it was accepted, the
  library keeps its method, and a new entry with that cycle is a duplicate of it.

A correction gets 422 `nothing_readable`, and changes nothing, if all of its entries are `bad_line` or
`bad_notation` and it would remove an accepted or rejected entry. That catches a text that has lost its
line breaks, as `curl -d @file` sends it. **No other correction can be undone:** sending the earlier
text again brings back no decision.

A notebook's `revision` is 1 at its upload, and one more after each correction. Correcting, accepting
and rejecting take `?revision=N`, which is 1 if it's left out. If that isn't the notebook's, the answer
is 409 `stale`, and nothing changes. Read the notebook again, since its lines may have moved.

## Notebooks that an earlier build saved

**A saved entry keeps its reading until its notebook is corrected.** So an older notebook may still
call `x16x16x16 - 12` sound, have a comment for an entry, or call a line with minus signs faulty. The
captain can accept such an entry as it's shown. Sending the notebook's `/text` back unchanged brings it
up to date, and loses no rejection of what's still an entry.

In a correction, an old entry that isn't accepted is compared as its line in `/text` reads today, and
takes today's reading if it's kept. An accepted one is compared as it was saved. So if its line now
reads another way, it's removed unless another line is alike, and the library keeps its method until
the captain withdraws it. In a text that's sent back, it never takes a rejected entry's line. If it
would be removed and nothing is readable, the answer is `nothing_readable`, so mend its line too.

A notebook that was saved before there were corrections is at revision 1, and its text has lost its
comments. Take a backup before upgrading, since an earlier build may not open what this one saves.

## Accepting a whole notebook

The captain rejects what she doesn't want, and accepts the rest in one request:

    id=$(curl -s "$url/notebooks?title=Friday" --oauth2-bearer $ann --data-binary '
    Grandsire | 5 | 3,1.5.1.5.1
    Kent      | 6 | 34x34.16x12x16x12x16,16
    Smudge    | 6 | x55' | field id)

    curl $url/notebooks/$id/entries/3/reject --oauth2-bearer $tess --json '{"reason": "Not for us"}'
    curl -X POST $url/notebooks/$id/accept --oauth2-bearer $tess
    # {"accepted": [{"line": 2, "id": "…"}],
    #  "skipped": [{"line": 3, "reason": "rejected"}, {"line": 4, "reason": "faulty"}]}

The pending, sound entries go into the library, all together or not at all, and each `id` is a method's
id there. Both lists are whole and in line order, and the answer is 200 even if `accepted` is empty.
An entry is skipped, and stays as it was, for the first of these reasons that fits:

- `already_accepted`.
- `rejected`. The captain can still accept it singly.
- `faulty`.
- `duplicate`, if the library has its cycle, even from an earlier line in this request. A copy in
  another notebook doesn't hold it back.

**A notebook that has been corrected needs its revision,** as in `/accept?revision=2`, or the answer
is 409 `stale`. That way a correction can't slip in a method that the captain hasn't read.

## Handing over the captaincy

Stop the server, and start it with the new captain's name and password:

    JOIN_CODE=look-to CAPTAIN_NAME=uma CAPTAIN_PASSWORD='another long password' tmp/main

That makes their account, and every earlier captain becomes an ordinary member before any request is
answered. A former captain keeps their account, password, tokens and notebooks, and what they accepted
or rejected stays as it is. A captain can't delete their account until they've handed over.

**The new captain needs a name that nobody has had,** even if they're already a member. With a
member's name, a former captain's or a password that's refused, the server logs a warning, and starts
with the captain that it had. So check that the new captain can log in and get `/review`.

A handover is also the cure for a captain's lost or stolen password: hand over to yourself, under a
new name. A thief then has only a member's rights, over the old account and its notebooks.

Data from before there were handovers may have several captains. They all stay until the next one.

## Notebooks

A notebook is UTF-8 text with one entry on a line: `name | bells | notation`. Blank lines and lines
that begin with `#` are skipped, and a byte order mark (U+FEFF) is ignored wherever it stands. The
bells are a number from 2 to 33, or a stage from Singles to Maximus. The notation is place notation:

| Write | For |
|-|-|
| `14` | A step in which these positions stay put. After 9 come `0ETABCDFGHJKLMNPQRSUVWYZ`, in either case |
| `4` | The same: a first or last position may be left out if its bell has nobody to swap with |
| `x`, `×` or a dash | A step in which every pair swaps |
| `.` or a space | The gap between steps, which isn't needed beside an `x` |
| `x16x16x16,12` | Parts that are each mirrored about their last step: `x16x16x16x16x16x12` |
| `&x16x16x16,+12` | The same. If any part has a `&` or a `+`, only those with a `&` are mirrored |

Write every cross the same way, and put a comma before the lead's last step. A notation with both a
dash and an `x`, `X` or `×`, such as `x16x16x16 - 12`, is `bad_notation`. **With no `x`, every dash is
still a cross,** so `-16-16-16 - 12` is a sound method of 32 changes, and isn't Plain Bob.

An entry's `fault` is `bad_line`, `bad_notation`, `repeats_row` or `too_long`, with a message. Its
`is_duplicate` comes with `same_as_library` and `same_as_entries`.

## Routes

| Route | Who | What |
|-|-|-|
| `POST /join`, `POST /login` | Anyone | Returns a bearer `token`, for `name`, `password` and, to join, `code` |
| `POST /logout`, `DELETE /me` | Members | Ends the session, or deletes the account and its notebooks. A captain's `DELETE` gets 409 `is_captain` |
| `POST /notebooks?title=…` | Members | Uploads the body as a notebook |
| `GET /notebooks`, `/notebooks/:id` | Members | Notebooks, newest first, with counts of faults and duplicates |
| `GET /notebooks/:id/text` | Members | Its `revision`, and its `text` exactly as last sent |
| `PUT /notebooks/:id?revision=…` | Its owner, or the captain | Replaces its text with the body, under an upload's limits |
| `GET /notebooks/:id/entries`, `…/:line`, `…/:line/rows` | Members | Its entries, one of them, and that one's rows |
| `DELETE /notebooks/:id` | Its owner, or the captain | Deletes it. The library keeps what was accepted |
| `GET /review` | The captain | Pending entries, oldest first. Add `?only=faulty`, `duplicate` or `clean` |
| `POST /notebooks/:id/accept?revision=…` | The captain | Adds its pending, sound entries to the library, and lists the `accepted` and the `skipped` |
| `POST /notebooks/:id/entries/:line/accept?revision=…` | The captain | Adds it to the library, or answers 409 `faulty`, `duplicate` or `already_accepted` |
| `POST /notebooks/:id/entries/:line/reject?revision=…` | The captain | Rejects it, for `{"reason": "…"}` |
| `GET /library`, `/library/:id`, `…/rows` | Members | Accepted methods by name, one of them, and its rows |
| `DELETE /library/:id` | The captain | Withdraws a method, whose entry is then pending again |
| `GET /healthz` | Anyone | Says that the server is up |

A list is `{"items": […], "next": …}`. Pass `next` as `from` for the following page, and `limit` (up
to 200) for its size. In `/review` and `/notebooks/:id/entries`, if the notebook that a page ended in
has since been corrected, the next page begins it again, at its new `revision`.

NOTES.md has the limits and the smaller rules.

## What's proved

The proofs have three limits:
- Those about saved data start from an empty store, so they trust what an earlier version saved.
- They all take the server library's word for who is calling, and for what its tables and indexes hold.
- They're about calls that return, and not about crashes or time limits.

**Notation.** If a notation is read, its steps come in the order written, mirrored as marked. In
each, the written positions stay put, and no others do but perhaps the first and the last. In an
`x`, none does. A step whose positions are in rising order and can be rung is never refused. A
notation with both a dash and an `x` always is. src/grammar.stet says this in full. Cutting a notebook
into lines, and a line at its bars and commas, is only tested. So are ignoring byte order marks,
reading the number of bells, which mistake is named, and that a whole valid notation is accepted.

**Rows.**
- A method's rows begin in the starting order. At each step its pairs swap and the other bells stay.
  They end the first time that the starting order is back at the end of a repetition, or else after
  100,000 changes.
- Every row has each bell once, and no bell moves more than one position in a step.
- Both rows routes return just those rows, of the method that was asked for, with each bell's own
  symbol. Turning them into JSON is only tested.

**Verdicts.** A method is judged sound exactly if it comes round within that limit and repeats no row
before its final return, and too long exactly if it doesn't come round. Otherwise the verdict has the
first row that's a repeat, and the row that it repeats. Its count of changes is that of its rows.
Putting those numbers into a reply is only tested.

**Duplicates.**
- Duplicates are found by a *fingerprint*. Methods with the same number of bells and the same cycle of
  steps share one, wherever they begin the cycle and however many times they write it out. Other
  methods could only share one by a collision in SHA-256.
- An entry is flagged exactly if it shares its fingerprint with another entry, or with a library method
  that came from another entry.
- `same_as_library` and `same_as_entries` name only true duplicates, and a flagged entry has at least
  one named. That they're the ten earliest is only tested.
- An entry is shown as accepted exactly if the library has its method from that entry, as pending
  exactly if it's neither accepted nor rejected, and with no fault exactly if it's sound. The revision
  that it shows is its notebook's.
- The review's filter passes an entry exactly if it's pending and of the kind asked for.

Those are about one entry at a time. That a list's pages hold every entry that they should, in
order, and whatever is corrected between them, is only tested. So are a notebook's counts of faults and
duplicates.

**Accepting.** An entry is accepted singly exactly if it's sound and the library lacks its fingerprint.
That adds the entry's own method and name, and replaces nothing. That rejecting an entry saves the
rejection, and that withdrawing a method removes it, are only tested.

**Accepting a whole notebook.**
- It's only done to the notebook that was asked for, at the revision that was sent.
- The answer names each of the notebook's entries once, and each list is in line order.
- `accepted` has exactly the methods that were added. Each is a pending, sound entry's own method and
  name, under the id that's given. Nothing else in the library changes.
- Every other entry is skipped for the first reason that fits. A `duplicate` has its fingerprint in the
  library by the end, from another entry.
- Every rejection stays as it was, and no rejected entry becomes accepted. **Its method can still get
  in** from a pending copy, even in the same notebook, so reject every copy.

That the methods are saved all together or not at all is only tested, with crashes and disk faults.
So are turning the answer into JSON, and that the first of several with one cycle gets in.

**Corrections.**
- A correction, an acceptance or a rejection is only made at the revision that was sent. A correction
  takes the notebook to the next one, so two to one revision can't both be saved.
- The notebook then has just the new entries and the new text. Its title, owner and time of upload,
  every other notebook and the library stay as they were.
- Each new entry is either added, with no rejection, or takes the place of an old one that's alike, with
  the same reason for rejection. It has the same status too, unless it takes a new reading, which is
  checked and not proved. No old entry is kept twice.
- One correction never removes an entry and adds one that's alike. Two corrections can, and the entry
  then loses its rejection.
- An accepted entry is kept if any new one is alike, unless its own line reads another way today and
  the new one keeps a rejection.
- A text in which nothing can be read never removes an accepted or rejected entry. `nothing_readable`
  changes nothing, and is only given for such a text, in a notebook that has such an entry. That it
  isn't given where they'd all be kept is only tested.

Two more are proved of the pairing alone. That a correction gives it the entries in line order, and
follows its answer, is only tested.
- If the new entries are just the old ones as they read today, every rejected one that's still an entry
  is kept. That `/text`, sent back, gives just those entries is only tested.
- Other entries that are alike pair off in line order, except that an accepted one goes ahead of its
  turn if it would be dropped.

Also only tested: how a saved line reads today; that the new text is the one that was sent, that the
new entries are read from it, and that `GET /notebooks/:id/text` returns it; the counts in `correction`;
and the order of refusals.

**For every route and job that saves:**
- Every saved verdict and fingerprint is true of its method. The library holds only sound methods,
  each under its own fingerprint, so none is there twice.
- Only the captain changes the library or rejects an entry.
- A notebook belongs to the member who uploaded it, and only they or the captain can correct or
  remove it.
- A notebook's text and entries are saved and removed with it, and what's written in them only changes
  with a new revision. That they're all the entries that were sent is only tested.
- A correction, even the captain's, leaves the library alone and makes no new rejection. It only
  carries one over from an old entry that's alike.

There, the captain is anyone with the captain's role. That other members lack it is only tested.

**Joining.** `POST /join` signs someone up only after a passed check of the join code, and nothing
else reads the code. Apart from a handover, nothing else calls the server library to add a member or
set a role. The comparison of the code is only tested.

**The captaincy.** A handover runs before the server takes requests, and no request sets a role. When
the server library adds a captain, every other captain that it lists is given a lower role, and the
new one is left alone. Only `DELETE /me` removes an account, and it never asks the library to delete
a captain's. Nothing disables one.

The rest is only tested: which starts make an account, that old tokens lose the captain's rights,
that a handover is saved whole or not at all and outlasts a crash, and that it changes no notebook,
entry, decision or library method.

**Checked on every change to the data, and not proved:** a member's quota, and that no entry becomes
accepted by a correction. The rules above on who may change what are checked then too. A method
that enters the library is also rung again, and has to be sound and under its own fingerprint,
whichever version saved it.

**Only tested,** besides what's named above: writing a method's notation out; an upload's limits; the
routes' JSON, statuses and who may read; that a stranger can't tell who is a member or what they've
saved; and crashes, retries and simultaneous requests. Generated uploads, corrections, decisions,
deletions, handovers and power losses are also compared with a plain model of the tower.
