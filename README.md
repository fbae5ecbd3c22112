# Current Pages for Mechanics

An HTTP service that keeps hangar tablets on the right manual pages for each aircraft. Librarians
record regular and temporary revisions, and may date a regular one ahead, and move it. Tablets check in
with the pages they hold, and are told what to add, what to remove, which chapters to block and what's
coming. Inspectors ask who held a superseded page on a given day. The service tracks which pages are
effective, and doesn't store or send their contents.

NOTES.md has the rules that it keeps, and what was decided where SPEC.md is silent.

## Running it

    stet build
    LIBRARIAN_TOKENS=lena:a-long-random-token-1 INSPECTOR_TOKENS=ivan:a-long-random-token-2 tmp/main

| Setting | Meaning |
|-|-|
| `LIBRARIAN_TOKENS`, `INSPECTOR_TOKENS` | Required. Each is a list of `name:token`, separated by commas |
| `APPROVAL_PERIOD` | How long a check-in's approval lasts at most, from a second to a year. The default is `24h` |
| `DATA` | The folder for its data. The default is `data` |
| `STET_MEMORY` | Its memory limit, such as `2G`. The default is the container's limit, or all of the machine's memory |
| `HOST`, `PORT`, `HOSTS` | Where it listens (127.0.0.1:8080 by default), and the host names that it answers to |

Then, in another shell:

```sh
call() { token=$1 path=$2; shift 2; curl -s -H "Authorization: Bearer $token" "127.0.0.1:8080$path" "$@"; echo; }
lena=a-long-random-token-1 ivan=a-long-random-token-2

call $lena /manuals --json '{"name": "AMM", "title": "Maintenance manual"}'
call $lena /aircraft --json '{"registration": "G-ABCD", "manuals": ["AMM"], "modifications": []}'
call $lena /manuals/AMM/revisions --json '{"name": "R1", "pages": [{"chapter": "32", "page": "201"}]}'
key=$(call $lena /tablets --json '{"name": "bay-1"}' | sed 's/.*"key":"\([^"]*\)".*/\1/')

# Chapter 32 is current.
held='{"aircraft": "G-ABCD", "chapters": [
  {"manual": "AMM", "chapter": "32", "pages": [{"page": "201", "revision": "R1"}]}]}'
call $key /check-ins --json "$held"

# After these, it's blocked: the tablet has to add TR-1 and R2, and remove R1.
call $lena /manuals/AMM/temporary-revisions --json '{"name": "TR-1", "pages": [{"chapter": "32", "page": "201"}]}'
call $lena /manuals/AMM/revisions --json '{"name": "R2", "follows": "R1", "pages": [{"chapter": "32", "page": "201"}]}'
call $key /check-ins --json "$held"

# The tablet has held R1's page since R2 was recorded.
call $ivan "/superseded?day=$(date -u +%F)"
```

### If check-ins get 507

All of the history is kept in memory, and none is ever removed. The log warns when half of the memory
limit is in use. At three quarters, a check-in that changes anything gets 507 with the error `memory`.
It isn't recorded and renews no approval, so inspectors still see what that tablet listed before.
Reads go on, and librarians have a small reserve.

1. **Stop a faulty tablet,** if there is one, or it will fill the memory again. The log says which
   tables have the most rows, but not whose they are. Look in `GET /tablets/:name` for a long list of
   pages to remove that were never issued. Replace that tablet's key, or retire it for good. Neither
   frees any memory.
2. **Restart the server with more memory,** on the same `DATA` folder. Raise `STET_MEMORY`, and the
   container's or the machine's memory if need be, to well over twice what the log says that the data
   uses at startup. A restart alone gains little. Don't delete files from `DATA`, as they're the history.
3. **Have the tablets that were refused check in again,** and repeat any librarian's request that was.

A full disk gets 507 too, and the log says which it was. Then make room on the disk that has `DATA`.

## The API

Librarians may call every route but the check-in, inspectors every GET, and tablets only the
check-in. `GET /healthz` needs no token. A field marked `?` may be left out.

| Route | Body or reply |
|-|-|
| `POST /manuals`, `POST /modifications` | `{name, title}` |
| `POST /aircraft` | `{registration, manuals, modifications}` |
| `PATCH /aircraft/:registration` | `{add_manuals?, remove_manuals?, add_modifications?, remove_modifications?}` |
| `POST /manuals/:manual/revisions` | `{name, follows?, effective_at?, pages?, deletes?, cancels?}`. `follows` names the latest regular revision that's in effect, if there is one |
| `PATCH /manuals/:manual/revisions/:name` | `{effective_at}`. Moves a waiting revision, and replies with it as it's listed |
| `DELETE /manuals/:manual/revisions/:name` | Withdraws a waiting revision. It gets 204, also when repeated, or 409 `in_effect` if that has taken effect |
| `POST /manuals/:manual/temporary-revisions` | `{name, pages?, cancels?}` |
| `POST /tablets` | `{name}`. The reply has the tablet's `key`, which is shown only once |
| `POST /tablets/:name/key` | Replaces the key |
| `DELETE /tablets/:name` | Retires the tablet for good, and keeps its history |
| `POST /check-ins` | `{aircraft, chapters: [{manual, chapter, pages: [{page, revision}]}]}`, with all that the tablet holds |
| `GET /aircraft/:registration` | Its manuals and modifications |
| `GET /aircraft/:registration/pages` | Its effective list, in the shape of a check-in |
| `GET /aircraft/:registration/upcoming` | `{aircraft, upcoming}`, as a tablet would be told |
| `GET /tablets/:name` | Its last check-in, judged as things stand now |
| `GET /superseded?day=2027-03-01` | Who held a superseded page that day. `manual`, `chapter`, `page` and `revision` narrow it. It gets 422 for a manual that hasn't been added, or for other names that match no page that was ever issued |
| `GET /manuals`, `/modifications`, `/aircraft`, `/tablets`, `/manuals/:manual/revisions` | Lists, in the order of their names |

**In a revision,** an entry of `pages` or `deletes` is `{chapter, page, applies_to?}`, and one of
`cancels` is `{chapter, page, revision, applies_to?}`. A regular page may also have
`incorporates: [{page, revision}]`, which names temporary pages of its chapter. `applies_to` is
`{aircraft?, with_modifications?, without_modifications?}`. Each is a list of names, and an aircraft
has to meet them all.

**Careful: a modification can bring old pages back.** A list goes by the aircraft's modifications as
they are now, whenever it got them. Say that R1 issues 32/1 and TR-1 a temporary 32/1, and that R2
reissues it only for aircraft without SB, incorporating TR-1. Once an aircraft gets SB, that entry no
longer applies to it, so R1's and TR-1's pages are current again, with no warning. Removing a
modification can do the same. To avoid it, delete the page and issue both variants in one revision,
each with its own page number:

```json
{"name": "R2", "follows": "R1",
 "deletes": [{"chapter": "32", "page": "1"}],
 "pages": [
   {"chapter": "32", "page": "1-pre", "applies_to": {"without_modifications": ["SB"]},
    "incorporates": [{"page": "1", "revision": "TR-1"}]},
   {"chapter": "32", "page": "1-post", "applies_to": {"with_modifications": ["SB"]},
    "incorporates": [{"page": "1", "revision": "TR-1"}]}]}
```

An aircraft's list then has just R2's 1-pre, and once it gets SB, just R2's 1-post.

**To date a regular revision ahead,** give it an `effective_at` such as `2027-03-02T06:00:00Z`, which
is later than now by 365 days at most. It does nothing until then, and then takes effect by itself,
even if the server is down. While it waits, another regular revision of that manual gets 409
`revision_waiting`, and temporary ones go on as usual. A revision is shown as
`{name, kind, recorded_at, recorded_by, status, effective_at}`, and its status is `waiting`,
`in_effect` or `withdrawn`. A withdrawn one also has `withdrawn_at` and `withdrawn_by`. If it wasn't
dated ahead, its `effective_at` is its `recorded_at`.

**To move a waiting revision,** earlier or later, send its new `effective_at`, within the same limits.
It then also has `rescheduled_at` and `rescheduled_by`, for its latest move. Sending the time that it
already has gets 200, and isn't a move. One that's no longer waiting gets 409 `in_effect` or
`withdrawn`. A move changes no approval that's been granted. So **a revision can't come forward into
any approval that was granted with notice of it,** unless that tablet is retired. That gets 409
`approval_outstanding`, whose message has the latest such `expires_at`, which is the earliest time that
would do. Each check-in can push that time on, so leave a margin. If a change can't wait, send it as a
temporary revision, or withdraw the revision and record it again under a new name.

**A check-in's reply** is `{tablet, approval, aircraft, checked_in_at, expires_at, chapters, upcoming}`.
Each chapter is `{manual, chapter, status, add, remove}`, and its status is `current` or `blocked`. A
tablet should show only its current chapters, only for that aircraft, and only until `expires_at`.
Staff see an `approval` of `in_force`, `expired`, `never_checked_in` or `retired`.

**Check-ins count in the order that they're saved,** since the server can't know which was sent first.
One that's delayed on its way can overwrite a newer one, and the tablet is then reported for a
superseded page that it has dropped, until it next checks in. That finding can't be removed. So a tablet
should send one check-in at a time, and wait for the reply. If none comes, it should send what it holds
by then, and never repeat or queue an old list. As the unanswered one may still arrive, it should then
check in once more a few minutes later.

**`upcoming`** lists each waiting revision that would change the aircraft's effective list, by
`effective_at` and then by manual. An entry is `{manual, revision, effective_at, chapters}`, and each
chapter that would change is `{chapter, add, remove}`, whatever the tablet holds. A tablet may load
those pages beforehand, but has to keep them out of its check-ins until then. Its `expires_at` is never
later than the first `effective_at` in that reply. `upcoming` is `[]` for a tablet that's retired or
has never checked in.

**An inspector's finding** is `{tablet, last_checked_in_at, seconds_on_day, pages}`. Each page has its
`manual`, `chapter`, `page` and `revision`, the `reason` (`replaced`, `deleted`, `incorporated`,
`canceled` or `modification`), `superseded_by`, the `aircraft` served, and `seconds_on_day`. Its
`from`, `until` and `seconds` cover the whole unbroken spell, and `until` is null if that goes on.
These go by the server's clock, and NOTES.md says what happens if that's changed.

A page is superseded on a tablet once it has ended for the tablet's aircraft. It's superseded on every
tablet, whatever the aircraft, once one entry of a revision has ended it for all that it was issued
for. **Several narrower entries don't add up to that.** If a page for G-A and G-B is deleted for G-A
by one entry and for G-B by another, a tablet that has it on G-C is told to remove it, but isn't
reported. To have it reported from then on, delete it for both in one entry.

Lists and findings come as `{items, next}`. Until `next` is null, pass it as `?from=` to get more.
`?limit=` is up to 1,000. An error is `{error, message, field?}`.

## What's proved, and what isn't

**Proved,** taking the store's and the server library's own code on trust. No proof says that a request
will succeed. A check-in is proved from its route's input to its reply, short of their JSON. For the
other replies, the proof is of the function that does the work, and the route's use of it is tested.

Below, a page's *history* is what the revisions in effect have done to it. The server's *own time*
follows the clock forward, but carries on if the clock is set back.
- **Revisions.** One that's recorded has all of its changes filed under the right pages, and touches
  no other page. Each aircraft gets a new issue of just the pages that are listed for it. It loses a
  temporary page exactly when the revision incorporates or cancels that for it, and a regular page
  exactly when the revision reissues or deletes it.
- **Revisions dated ahead.** One that's waiting or withdrawn is in no page's history. It takes effect
  when the clock first reaches its `effective_at`, after it was recorded or last moved. All of its
  changes then count from that moment, after those made meanwhile. Once the server has saved a later
  time, setting the clock back doesn't undo that. Only tested: that every change saves the time, and
  the `status` that's shown.
- **Moving a revision.** It does nothing before the last time that it was given, and then each of its
  changes counts once, unless it's withdrawn. A move saves just that time, with when it was made and by
  whom, and a refused move changes nothing. If any check-in was saved as told of the revision, no
  move goes to before its `expires_at`, unless the tablet is retired. Later check-ins and the clock make
  no difference. Only tested: that a check-in saves just the revisions that it was told of, how an
  earlier release's check-ins are counted, that no other approval stops a move, and the message.
- **What's upcoming.** An entry adds just the pages of its manual that the aircraft will gain at its
  `effective_at`, and removes just those that it will lose, if nothing else changes. Entries are in
  order, and a manual's waiting revision is left out only if it changes nothing for the aircraft. Only
  tested: finding that revision, the order of an entry's chapters and pages, and that staff get the
  `upcoming` of the right aircraft. A check-in picks its entries by other code, as below.
- **The effective list.** It has exactly the pages of an aircraft's manuals that apply to it, and that
  no later change has removed for it. It never has two regular issues of one page, and no revision
  brings an old issue back. A change to the aircraft's modifications can.
- **A check-in's reply.** It compares the pages that were sent with the effective list of the aircraft
  that was named. Every chapter that has a page in either gets a verdict, and is current just when the
  two match. The pages to add and remove are exactly the differences, and a tablet that follows them
  matches. `expires_at` is one approval period after `checked_in_at`, or the earliest `effective_at` in
  the reply's `upcoming` if that's sooner. That the approval is in force when it's granted is checked on
  every call. The verdicts and each entry of `upcoming` go by the same data, with the clock at
  `checked_in_at`. Only tested: which revisions have an entry, their order, and that the check-in is
  saved before the reply, with the times that the reply gives.
- **Reading a manual holds up no writer.** The functions that go through a manual for an effective
  list, for what's upcoming or for an inspector never run inside a change to the saved data. Only
  tested: how long a librarian waits during a rush of check-ins.
- **What staff see of one tablet.** Its saved pages are judged in the same way. Nothing is current
  if it's retired, or once its approval has expired, either by the clock or by the server's own time.
- **An inspector's question.** One that names a chapter, a page or a revision is answered only if a
  page with all of its names was really issued. Only tested: that such a question isn't refused, and
  which field a refusal names.
- **What's superseded.** A page that's effective for an aircraft is never called superseded for it.
  One that applies to it but is no longer effective always is. So is one that an entry has withdrawn
  for everyone, on any aircraft. This assumes that the page's history is in the order of its dates,
  which is only tested where a revision was dated ahead or moved.
- **An inspector's finding.** Given a tablet and the times that make up the day, it lists just the
  pages that were asked about and that the logs show the tablet holding that day while they were
  superseded. They're in the order of their manual, chapter, page and revision, and there's no finding
  if there are none. Only tested: the times, durations, reasons and aircraft that it gives, the order
  of one page's spells, and that a spell is followed to its ends beyond the day.
- **Saved data, for every route.** Revisions, withdrawals and the logs of pages, aircraft and tablets
  are never rewritten. That leaves out moves and approvals, where each replaces the one before. A new
  log entry is later than those of earlier changes by the server's own time, but the times that are
  shown, such as `recorded_at`, go by the clock and can go back with it. An aircraft's configuration,
  and a tablet's aircraft and the hashes of its pages, equal the last entries in their logs. An approval
  is dated by its check-in, a revision is moved or withdrawn only before its time, and a retired tablet
  stays retired. A change that broke one of these would also be refused at run time. Data that was
  saved before a rule existed hasn't been checked against it.

**Several of those rely on things that are only tested:**
- A reply goes by the revisions, the aircraft and the time as they are at that request.
- The pages that are saved for a tablet, which staff and inspectors go by, are the ones that it sent.
- A manual has at most one waiting revision, a revision's name is used once in its manual, and a
  revision issues a page at most once.

**Checked on every change,** which is refused otherwise: only librarians change the manuals and the
fleet, and a tablet checks in only as itself.

**Only tested,** besides what's named above: that a valid request is accepted and a bad one refused;
turning an inspector's date into times, including after the clock is set back, and going through all
of the tablets; editing an aircraft; the lists; sign-in, and that no reply depends on a tablet's key;
races; and what survives a crash.

Nothing is proved about time or memory. It's tested that what tablets and aircraft did long before a
day adds nothing to the cost of asking about it, and that what they did since adds no more than in
proportion. A check-in and an inspector's question do read the whole history of each page that they
look at, so they get slower as revisions add up. A question with a `revision` but no `page` may read
every history in the manuals that have that revision, to see whether it issued anything. It's tested
that a revision that was dated ahead or moved costs about as much to read as another, once it's in
effect. While one waits, a check-in also glances at each saved change of that manual, up to twice. If
it's told of the revision, it reads the histories of that revision's pages twice more. It may glance
again if the aircraft or the manual's revisions change before it's saved. A move reads no page, but
looks at each tablet's last check-in.

An inspector's question goes through each different list of pages once, however many tablets hold it.
Pages that ended at the same times for the same aircraft are then tested together. It's tested, on
generated fleets, that a tablet with nothing to report allocates about as much in a larger manual.

src/model.tests compares the running server with a plain model, which has two manuals, two
modifications, revisions of several entries, some dated ahead, moved or withdrawn, crashes and a clock
that's set back. It checks the effective lists, the verdicts, what's upcoming and when approvals end, and
every field of an inspector's answer, in order and to the minute. It also asks narrowed questions, some
with names that were never issued. test/largest.stet and test/most_chapters.stet send the built server the
largest bodies, and test/full_memory.stet has a librarian record revisions after a tablet has filled
its memory. It then retires that tablet and restarts the server with more.

The scripts in slow/ take minutes and measure time, so the gate leaves them out. mixed_fleets.stet asks
about a day in fleets of up to 1,500 tablets with 50,000 pages each, and rush.stet has librarians make
changes while up to 200 of those check in at once. Run one on an idle machine:

    stet build
    PROGRAM=$PWD/tmp/main PORT=8099 URL=http://127.0.0.1:8099 stet run slow/mixed_fleets.stet
