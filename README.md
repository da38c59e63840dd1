# Ringing Method Library Import

An HTTP service for one tower. Members upload notebooks of methods. The service expands each entry
into its rows and flags the faulty ones and the duplicates, and the captain accepts entries into
the library.

## Running it

    stet build
    JOIN_CODE=look-to CAPTAIN_NAME=tess CAPTAIN_PASSWORD='a long password' tmp/main

It listens on `HOST` and `PORT` (127.0.0.1:8080), and keeps its data in the folder `DATA` (data/).
The captain's account is made once for each `CAPTAIN_NAME`. Members sign up with `JOIN_CODE`.

    field() { python3 -c "import json, sys; print(json.load(sys.stdin)['$1'])"; }
    url=127.0.0.1:8080
    ann=$(curl -s $url/join -d 'name=ann&password=another+password&code=look-to' | field token)
    tess=$(curl -s $url/login -d 'name=tess&password=a+long+password' | field token)

    id=$(curl -s "$url/notebooks?title=Tuesday" --oauth2-bearer $ann --data-binary '
    Plain Bob | Minor | x16x16x16,12
    Our Own   | 6     | 2-1-1-1-1-1-
    Slip      | 6     | x16.16' | field id)

    curl "$url/review?only=duplicate" --oauth2-bearer $tess
    curl -X POST $url/notebooks/$id/entries/2/accept --oauth2-bearer $tess
    curl $url/library --oauth2-bearer $ann

The example's notebook begins with a blank line, so its first entry is on line 2.

## Notebooks

A notebook is UTF-8 text with one entry on a line: `name | bells | notation`. Blank lines and lines
that begin with `#` are skipped. The bells are a number from 2 to 33, or a stage from Singles to
Maximus. The notation is place notation:

| Write | For |
|-|-|
| `14` | A step in which these positions stay put. After 9 come `0ETABCDFGHJKLMNPQRSUVWYZ`, in either case |
| `4` | The same: a first or last position may be left out if its bell has nobody to swap with |
| `x`, `×` or a dash | A step in which every pair swaps |
| `.` or a space | The gap between steps, which isn't needed beside an `x` |
| `x16x16x16,12` | Parts that are each mirrored about their last step: `x16x16x16x16x16x12` |
| `&x16x16x16,+12` | The same. If any part has a `&` or a `+`, only those with a `&` are mirrored |

An entry's `fault` is `bad_line`, `bad_notation`, `repeats_row` or `too_long`, with a message. Its
`is_duplicate` comes with `same_as_library` and `same_as_entries`.

## Routes

| Route | Who | What |
|-|-|-|
| `POST /join`, `POST /login` | Anyone | Returns a bearer `token`, for `name`, `password` and, to join, `code` |
| `POST /logout`, `DELETE /me` | Members | Ends the session, or deletes the account and its notebooks |
| `POST /notebooks?title=…` | Members | Uploads the body as a notebook |
| `GET /notebooks`, `/notebooks/:id` | Members | Notebooks, newest first, with counts of faults and duplicates |
| `GET /notebooks/:id/entries`, `…/:line`, `…/:line/rows` | Members | Its entries, one of them, and that one's rows |
| `DELETE /notebooks/:id` | Its owner, or the captain | Deletes it. The library keeps what was accepted |
| `GET /review` | The captain | Pending entries, oldest first. Add `?only=faulty`, `duplicate` or `clean` |
| `POST /notebooks/:id/entries/:line/accept` | The captain | Adds it to the library, or answers 409 `faulty`, `duplicate` or `already_accepted` |
| `POST /notebooks/:id/entries/:line/reject` | The captain | Rejects it, for `{"reason": "…"}` |
| `GET /library`, `/library/:id`, `…/rows` | Members | Accepted methods by name, one of them, and its rows |
| `DELETE /library/:id` | The captain | Withdraws a method |
| `GET /healthz` | Anyone | Says that the server is up |

A list is `{"items": […], "next": …}`. Pass `next` as `from` for the following page, and `limit` (up
to 200) for its size. NOTES.md has the limits and the smaller rules.

## What's proved

- A method's rows begin in the starting order, follow its steps, and end the first time that the
  starting order is back at the end of a repetition, or else after 100,000 changes.
- Every row has each bell once, and no bell moves more than one position in a step.
- A method is judged sound exactly if it comes round within that limit and repeats no row before
  its final return.
- Accepting an entry only adds a method that was judged sound, and never replaces another.
- Methods that differ only in where their cycle of steps begins get the same fingerprint. An entry
  is flagged exactly if another entry has its fingerprint, or a library method from another entry.

The last two take the store's word for what its tables and indexes return.

**Checked on every change to the data:** a method that enters the library is rung again, and has to
be sound and filed under its own fingerprint, so none is there twice. Only the captain changes the
library or rejects an entry. Only its owner or the captain removes a notebook, and its entries come
and go with it.

**Only tested:** reading notebooks and notation into steps; that different methods get different
fingerprints, which also rests on SHA-256; that a cycle written out twice is a duplicate; the
routes, their JSON and who may call them; and crashes, retries and simultaneous requests.
