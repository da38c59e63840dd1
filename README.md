# Ringing Method Library Import

This is an HTTP service that helps one tower of bell ringers keep a library of methods.

Ringers sound their bells in a different order each time round, and each order is a **row**. On four
bells the starting order is `1234`. A **method** is a list of steps that's repeated until the starting
order comes back at the end of the list. In each step some positions stay put, and the other bells swap
in neighboring pairs, which makes one **change** from a row to the next.

Members upload **notebooks** of methods, with an **entry** on each line. The service works out each
entry's rows. An entry is **sound** if it gets back to the start without repeating a row, and otherwise
it's **faulty**. It's a **duplicate** if another has the same bells and cycle of steps, even if that
begins elsewhere in the cycle. The tower's **captain** reviews the entries, and accepts sound ones into
the **library**, which holds each cycle once.

## Writing a notebook

A notebook is UTF-8 text, and each entry is written as `name | bells | notation`:

```text
# Tuesday's practice
Hunt      | 4     | x14
Plain Bob | Minor | x16x16x16,12
```

Hunt has two steps. In `x` every pair swaps, and in `14` the first and fourth positions stay put. So its
rows are 1234, 2143, 2413, 4231, 4321, 3412, 3142, 1324 and 1234 again.

Blank lines and lines that begin with `#` are skipped, and a byte order mark (U+FEFF) is ignored wherever
it stands. The bells are a number from 2 to 33, or the ringers' name for that number, from Singles (3) to
Maximus (12). The steps are written in place notation:

| Write | For |
|-|-|
| `14` | A step in which these positions stay put. After 9 come `0ETABCDFGHJKLMNPQRSUVWYZ`, in either case |
| `4` | The same: a first or last position may be left out if its bell has nobody to swap with |
| `x`, `×` or a dash | A step in which every pair swaps |
| `.` or a space | The gap between steps, which isn't needed beside an `x` |
| `x16x16x16,12` | Parts that are each mirrored about their last step: `x16x16x16x16x16x12` |
| `&x16x16x16,+12` | The same. If any part has a `&` or a `+`, only those with a `&` are mirrored |

Write every cross the same way, and put a comma before the lead's last step. A notation with both a
dash and an `x`, `X` or `×`, such as `x16x16x16 - 12`, is `bad_notation`. **With no `x`, every dash is
still a cross,** so `-16-16-16 - 12` is a sound method of 32 changes, and isn't Plain Bob.

A faulty entry doesn't hold up the others. It's saved with a `fault`, which has a message and a code:

| Code | Meaning |
|-|-|
| `bad_line` | The line doesn't have a name, a number of bells and a notation. |
| `bad_notation` | The notation can't be read. |
| `repeats_row` | A row comes twice before the method's end. |
| `too_long` | The method doesn't get back to the start within 100,000 changes. |

## From upload to library

Build the server and start it. The first start makes the captain's account.

```sh
stet build
JOIN_CODE=look-to CAPTAIN_NAME=tess CAPTAIN_PASSWORD='a long password' tmp/main
```

It listens on `HOST` and `PORT` (127.0.0.1:8080), and keeps its data in the folder `DATA` (data/). Run the
rest in a second terminal, which needs curl and Python 3. The comments show the part of each answer that
matters.

Ann joins with the tower's code, and Tess, the captain, logs in. Each gets a token.

```sh
field() { python3 -c "import json, sys; print(json.load(sys.stdin)['$1'])"; }
url=127.0.0.1:8080
ann=$(curl -s $url/join -d 'name=ann&password=another+password&code=look-to' | field token)
tess=$(curl -s $url/login -d 'name=tess&password=a+long+password' | field token)
```

Ann uploads a notebook. Use `--data-binary`, since `curl -d @file` strips a file's line breaks.

```sh
id=$(curl -s "$url/notebooks?title=Tuesday" --oauth2-bearer $ann --data-binary \
'Plain Bob | Minor | x16x16x16,12
Our Own   | 6     | 2-1-1-1-1-1-
Slip      | 6     | x16.16' | field id)

curl -s $url/notebooks/$id --oauth2-bearer $ann
# {…"title":"Tuesday",…"revision":1,"counts":{"entries":3,"faulty":1,"duplicates":2}}
```

Tess reviews it. Slip repeats a row, and Our Own is just Plain Bob begun at another step.

```sh
curl -s "$url/review?only=faulty" --oauth2-bearer $tess
# {"items":[{…"line":3,…"fault":{"code":"repeats_row","message":"Row 3 repeats row 1."},…}],"next":null}

curl -s $url/notebooks/$id/entries/3/rows --oauth2-bearer $tess
# {"rows":["123456","214365","241635","214365",…],…}

curl -s "$url/review?only=duplicate" --oauth2-bearer $tess
# {"items":[{…"name":"Plain Bob",…"same_as_entries":[{…"line":2,"name":"Our Own"}]},…],"next":null}
```

She accepts Plain Bob and rejects its copy. Every member can then find Plain Bob in the library.

```sh
curl -s -X POST $url/notebooks/$id/entries/1/accept --oauth2-bearer $tess
# {"id":"…","name":"Plain Bob",…}

curl -s $url/notebooks/$id/entries/2/reject --oauth2-bearer $tess --json '{"reason": "It is Plain Bob"}'
# {…"name":"Our Own","status":"rejected","rejection":"It is Plain Bob",…}

curl -s $url/library --oauth2-bearer $ann
# {"items":[{…"name":"Plain Bob","method":{"bells":6,…"changes":60},…}],"next":null}
```

An entry is `pending` until the captain has accepted or rejected it. She can't accept one that's faulty,
or whose cycle is already in the library.

## Correcting a notebook

Ann fetches her text, mends the slip and sends the text back, with the revision that she read. The
captain then accepts the line, at the new revision.

```sh
curl -s $url/notebooks/$id/text --oauth2-bearer $ann | field text | sed 's/x16[.]16/x16/' |
  curl -s -X PUT "$url/notebooks/$id?revision=1" --oauth2-bearer $ann --data-binary @-
# {…"revision":2,…"correction":{"kept":2,"added":1,"removed":1}}

curl -s -X POST "$url/notebooks/$id/entries/3/accept?revision=2" --oauth2-bearer $tess
# {"id":"…","name":"Slip",…}
```

An old entry and a new one are *alike* if they have exactly the same name, bells and steps, begun at
the same step, however the bells and steps are spelled. Entries that can't be read are alike if
they're written the same.

- An old entry is **kept** if a new one is alike. It takes the new line's number and spelling, and
  keeps its status and any reason for rejection, so Plain Bob above is still accepted. Several that
  are alike pair off in line order. If there are too few new ones, the last old ones that aren't
  accepted are dropped first.
- Every other new entry is **added**, as pending.
- Every other old one is **removed**, and its decision never comes back. If it was accepted, the
  library keeps its method, and a new entry with that cycle is a duplicate of it.

A correction gets 422 `nothing_readable`, and changes nothing, if all of its entries are `bad_line` or
`bad_notation` and it would remove an accepted or rejected entry. That catches a text that has lost its
line breaks, as `curl -d @file` sends it. **No other correction can be undone:** sending the earlier
text again brings back no decision.

A notebook's `revision` is 1 at its upload, and one more after each correction. Correcting, accepting
and rejecting take `?revision=N`, which is 1 if it's left out. If that isn't the notebook's, the answer
is 409 `stale`, and nothing changes. Read the notebook again, since its lines may have moved.

## Accepting a whole notebook

The captain rejects what she doesn't want, and accepts the rest in one request.

```sh
id=$(curl -s "$url/notebooks?title=Friday" --oauth2-bearer $ann --data-binary \
'Grandsire | 5 | 3,1.5.1.5.1
Kent      | 6 | 34x34.16x12x16x12x16,16
Smudge    | 6 | x55' | field id)

curl -s $url/notebooks/$id/entries/2/reject --oauth2-bearer $tess --json '{"reason": "Not for us"}'
# {…"name":"Kent","status":"rejected",…}

curl -s -X POST $url/notebooks/$id/accept --oauth2-bearer $tess
# {"accepted":[{"line":1,"id":"…"}],"skipped":[{"line":2,"reason":"rejected"},{"line":3,"reason":"faulty"}]}
```

The pending, sound entries go into the library in line order, all together or not at all, and each `id`
is a method's id there. Both lists are whole and in line order, and the answer is 200 even if `accepted`
is empty. An entry is skipped, and stays as it was, for the first of these reasons that fits:

- `already_accepted` means that the library has its method from this very entry.
- `rejected` means that the captain has rejected it. She can still accept it singly.
- `faulty` means that it has a fault.
- `duplicate` means that the library has its cycle, even from an earlier line in this request. A copy in
  another notebook doesn't hold it back.

**A rejection is of one entry,** so that the captain can reject a misnamed copy and let the right one in.
To keep a method out, reject every copy, even in the same notebook.

**A notebook that has been corrected needs its revision,** as in `/accept?revision=2`, or the answer
is 409 `stale`. That way a correction can't slip in a method that the captain hasn't read.

## Members and the captain

A member is whoever joins with `JOIN_CODE`, and every member sees every notebook. Members can't be
removed by others, and passwords can't be changed. That goes for the captain too, whose account is made
once, so a new `CAPTAIN_PASSWORD` doesn't change it.

To hand over the captaincy, stop the server, and start it with the new captain's name and password:

```sh
JOIN_CODE=look-to CAPTAIN_NAME=uma CAPTAIN_PASSWORD='another long password' tmp/main
```

That makes their account, and every earlier captain becomes an ordinary member before any request is
answered. A former captain keeps their account, password, tokens and notebooks, and what they accepted
or rejected stays as it is. A captain can't delete their account until they've handed over.

**The new captain needs a name that nobody has had,** even if they're already a member. With a
member's name, a former captain's or a password that's refused, the server logs a warning, makes no
account and changes nobody's role. So check that the new captain can log in and get `/review`.

A handover is also the cure for a captain's lost or stolen password: hand over to yourself, under a
new name. A thief then has only a member's rights, over the old account and its notebooks.

Data from before there were handovers may have several captains. They all stay until the next one.

## Backups

Everything that the server saves is in its data folder. To take a backup, stop the server with Ctrl-C or
SIGTERM, wait until it has ended, and copy the whole folder to a new name. Then start the server again.

```sh
cp -a data data-backup
```

Keep a copy on another machine, and keep it private, since it has the members' accounts. The server
doesn't know of such a copy, so it still logs a reminder about backups at each start.

**Stop the server before you restore a backup.** If you swap the folder while it runs, it can go on
writing to the old one, and uploads that got 201 are then gone after a restart. Once it has ended, set
the data aside, copy the backup in its place, and start the server again:

```sh
mv data data-before-restoring
cp -a data-backup data
```

The tower is then as it was when the backup was taken, and that includes its members and its captain.

## Upgrading from an earlier build

Take a backup first, since an earlier build may not open what this one saves.

**A saved entry keeps its reading until its notebook is corrected.** So an older notebook may still
call `x16x16x16 - 12` sound, have a comment for an entry, or call a line with minus signs faulty. The
captain can accept such an entry as it's shown. Sending the notebook's `/text` back unchanged brings it
up to date, and loses no rejection of what's still an entry.

In a correction, an old entry that isn't accepted is compared as its line in `/text` reads today, and
takes today's reading if it's kept. An accepted one is compared as it was saved. So if its line now
reads another way, it's removed unless another line is alike, and the library keeps its method until
the captain withdraws it. In a text that's sent back, it never takes a rejected entry's line. If it
would be removed and nothing is readable, the answer is `nothing_readable`, so mend its line too.

A notebook that was saved before there were corrections is at revision 1, and its text has lost its
comments.

## Routes

| Route | Who | What |
|-|-|-|
| `POST /join`, `POST /login` | Anyone | Returns a bearer `token`, for `name`, `password` and, to join, `code` |
| `POST /logout`, `DELETE /me` | Members | Ends the session, or deletes the account and its notebooks. A captain's `DELETE` gets 409 `is_captain` |
| `POST /notebooks?title=…` | Members | Uploads the body as a notebook |
| `GET /notebooks`, `/notebooks/:id` | Members | Notebooks, newest first, with counts of faults and duplicates |
| `GET /notebooks/:id/text` | Members | Its `revision`, and its `text` exactly as last sent |
| `PUT /notebooks/:id?revision=…` | Its owner, or the captain | Replaces its text with the body, under an upload's limits |
| `GET /notebooks/:id/entries`, `…/:line`, `…/:line/rows` | Members | Its entries, one of them, and that one's rows, or 409 `unreadable` if it has none |
| `DELETE /notebooks/:id` | Its owner, or the captain | Deletes it. The library keeps what was accepted |
| `GET /review` | The captain | Pending entries, oldest first. Add `?only=faulty`, `duplicate` or `clean` |
| `POST /notebooks/:id/accept?revision=…` | The captain | Adds its pending, sound entries to the library, and lists the `accepted` and the `skipped` |
| `POST /notebooks/:id/entries/:line/accept?revision=…` | The captain | Adds it to the library, or answers 409 `faulty`, `duplicate` or `already_accepted` |
| `POST /notebooks/:id/entries/:line/reject?revision=…` | The captain | Rejects it, for `{"reason": "…"}` |
| `GET /library`, `/library/:id`, `…/rows` | Members | Accepted methods by name, one of them, and its rows |
| `DELETE /library/:id` | The captain | Withdraws a method, whose entry is then pending again |
| `GET /healthz` | Anyone | Says that the server is up |

A list is `{"items": […], "next": …}`. Pass `next` as `from` for the following page, and `limit` for
its size, which is from 1 to 200, or 50 if it's left out. In `/review` and `/notebooks/:id/entries`, if
the notebook that a page ended in has since been corrected, the next page begins it again, at its new
`revision`.

NOTES.md has the limits and the smaller rules.

## What's proved, and what's only tested

`stet prove --thorough` checks the proofs, and `stet test --thorough --scripts` runs the tests.

### Proved

The proofs are about calls that return, and not about crashes or time limits. They trust what an earlier
build saved, and they trust Stet's own server code for who is calling and what's stored.

- **Notation.** A notation that's read gives its steps in the order written, mirrored as marked, and the
  written positions stay put. One with both a dash and an `x` is always refused.
- **Rows.** A method's rows follow its steps until it ends, or for 100,000 changes. Every row has each
  bell once, and no bell moves more than one position in a step. A method is judged sound exactly if it
  ends within that limit and repeats no row on the way.
- **Duplicates.** An entry is flagged exactly if another entry, or a library method from another entry,
  has its bells and cycle of steps. Only a collision in SHA-256 could flag any other.
- **The library.** It holds only sound methods, and each cycle once. Only the captain changes it or
  rejects an entry. Accepting a whole notebook names each entry once, lists exactly the methods that it
  added, and accepts no entry that was rejected.
- **Revisions.** A correction, an acceptance or a rejection is only made at the revision that was sent,
  so two corrections to one revision can't both be saved.
- **Corrections.** Only a notebook's owner or the captain can correct or remove it. A correction leaves
  the library and other notebooks alone. Each new entry is either added with no rejection, or takes the
  place and any rejection of an old one that's alike. Unless it takes a new reading, it's accepted exactly
  if that one was. A text with nothing readable never removes an accepted or rejected entry.
- **Accounts.** Joining needs a passed check of the join code, no request sets a role, and a captain
  can't leave. A handover comes before any request, and gives every other captain a lower role.

### Checked on every change, and not proved

A change is refused if it would put a member over their quota, or if a correction would make an entry
accepted. A method that enters the library is also rung again, whichever build saved it.

### Only tested

- Reading a notebook is only tested: its lines, bars and commas, byte order marks, the number of bells,
  the limits, and that every valid notation is read. So is how an earlier build's lines read today.
- What the routes send is only tested: the JSON, the counts, the order of refusals, who may read, and
  that a list's pages hold all that they should.
- It's only tested that a rejection or a withdrawal is saved, that a correction saves the text that was
  sent, that entries which are alike pair off in line order, and that a text that's sent back keeps its
  rejections. The last two are proved of the pairing alone.
- It's only tested that the join code is compared correctly, that members lack the captain's role, which
  starts are handovers, that old tokens lose the captain's rights, and that a handover changes no
  notebook or method.
- Crashes, retries and simultaneous requests are only tested. That includes saving an upload, a
  correction, a whole notebook's methods or a handover whole or not at all.

The tests also compare the server with a plain model of the tower, through generated requests.
