# Current Pages for Mechanics

This HTTP service keeps the tablets in a hangar on the right manual pages for each aircraft. It keeps
track of which pages are in force, and doesn't store or send their contents. It has three kinds of user.

- **Librarians** record each manual's regular and temporary revisions. From those, the service works
  out each aircraft's *effective list*, which is the pages that it should have now.
- **Tablets** check in with the pages that they hold. They're told which chapters are fit to use, which
  pages to add and remove, and what's coming. That approval runs out unless they check in again.
- **Inspectors** ask which tablets held a superseded page on a given day, and for how long.

NOTES.md has the rules that must always hold, and the finer points that this page leaves out.

## Try it

Build the server, and start it with a token for one librarian and one inspector.

```sh
stet build
LIBRARIAN_TOKENS=lena:a-long-random-token-1 INSPECTOR_TOKENS=ivan:a-long-random-token-2 tmp/main
```

In another shell, add a manual, an aircraft, a revision with one page, and a tablet. Each reply is shown
below its call. The long ones are wrapped here, and your times will differ. To go through the example
again, start the server with a new `DATA` folder.

```sh
call() { token=$1 route=$2; shift 2; curl -s -H "Authorization: Bearer $token" "127.0.0.1:8080$route" "$@"; echo; }
lena=a-long-random-token-1 ivan=a-long-random-token-2

call $lena /manuals --json '{"name": "AMM", "title": "Maintenance manual"}'
# {"name":"AMM","title":"Maintenance manual"}
call $lena /aircraft --json '{"registration": "G-ABCD", "manuals": ["AMM"], "modifications": []}'
# {"registration":"G-ABCD","manuals":["AMM"],"modifications":[]}
call $lena /manuals/AMM/revisions --json '{"name": "R1", "pages": [{"chapter": "32", "page": "201"}]}'
# {"name":"R1","kind":"regular","recorded_at":"2027-03-01T09:00:00.000Z","recorded_by":"lena",
#  "status":"in_effect","effective_at":"2027-03-01T09:00:00.000Z"}
key=$(call $lena /tablets --json '{"name": "bay-1"}' | sed 's/.*"key":"\([^"]*\)".*/\1/')
```

The tablet checks in with that page, and is told that its chapter is current.

```sh
held='{"aircraft": "G-ABCD", "chapters": [
  {"manual": "AMM", "chapter": "32", "pages": [{"page": "201", "revision": "R1"}]}]}'
call $key /check-ins --json "$held"
# {"tablet":"bay-1","approval":"in_force","aircraft":"G-ABCD",
#  "checked_in_at":"2027-03-01T09:00:10.000Z","expires_at":"2027-03-02T09:00:10.000Z",
#  "chapters":[{"manual":"AMM","chapter":"32","status":"current","add":[],"remove":[]}],
#  "upcoming":[]}
```

A second revision reissues the page. The chapter is then blocked until the tablet swaps it.

```sh
call $lena /manuals/AMM/revisions --json '{"name": "R2", "follows": "R1", "pages": [{"chapter": "32", "page": "201"}]}'
# {"name":"R2","kind":"regular","recorded_at":"2027-03-01T09:00:20.000Z","recorded_by":"lena",
#  "status":"in_effect","effective_at":"2027-03-01T09:00:20.000Z"}
call $key /check-ins --json "$held"
# {"tablet":"bay-1","approval":"in_force","aircraft":"G-ABCD",
#  "checked_in_at":"2027-03-01T09:00:30.000Z","expires_at":"2027-03-02T09:00:30.000Z",
#  "chapters":[{"manual":"AMM","chapter":"32","status":"blocked",
#    "add":[{"page":"201","revision":"R2"}],"remove":[{"page":"201","revision":"R1"}]}],
#  "upcoming":[]}
```

An inspector learns that the tablet has held the old page since R2 was recorded.

```sh
call $ivan "/superseded?day=$(date -u +%F)"
# {"items":[{"tablet":"bay-1","last_checked_in_at":"2027-03-01T09:00:30.000Z","seconds_on_day":20,
#   "pages":[{"manual":"AMM","chapter":"32","page":"201","revision":"R1",
#     "reason":"replaced","superseded_by":"R2","aircraft":["G-ABCD"],
#     "from":"2027-03-01T09:00:20.000Z","until":null,"seconds":20,"seconds_on_day":20}]}],
#  "next":null}
```

## The API

Librarians may call every route but the check-in, inspectors every GET, and tablets only the check-in.
*Staff* means librarians and inspectors. `GET /healthz` needs no token. A field marked `?` may be left
out.

| Route | Body or reply |
|-|-|
| `POST /manuals`, `POST /modifications` | `{name, title}` |
| `POST /aircraft` | `{registration, manuals, modifications}` |
| `PATCH /aircraft/:registration` | `{add_manuals?, remove_manuals?, add_modifications?, remove_modifications?}` |
| `POST /manuals/:manual/revisions` | `{name, follows?, effective_at?, pages?, deletes?, cancels?}`. `follows` names the latest regular revision that's in effect, if there is one |
| `PATCH /manuals/:manual/revisions/:name` | `{effective_at}`. Moves a waiting revision, and replies with it as it's listed |
| `DELETE /manuals/:manual/revisions/:name` | Withdraws a waiting revision. It gets 204, also when repeated, or 409 `in_effect` if that has taken effect |
| `POST /manuals/:manual/temporary-revisions` | `{name, pages?, cancels?}` |
| `POST /tablets` | `{name}`. The reply has the tablet's `key`, which is shown only once |
| `POST /tablets/:name/key` | Replaces the key |
| `DELETE /tablets/:name` | Retires the tablet for good, and keeps its history |
| `POST /check-ins` | `{aircraft, chapters: [{manual, chapter, pages: [{page, revision}]}]}`, with all that the tablet holds |
| `GET /aircraft/:registration` | Its manuals and modifications |
| `GET /aircraft/:registration/pages` | Its effective list, in the shape of a check-in |
| `GET /aircraft/:registration/upcoming` | `{aircraft, upcoming}`, as a tablet would be told |
| `GET /tablets/:name` | Its last check-in, judged as things stand now |
| `GET /superseded?day=2027-03-01` | Who held a superseded page that day. `manual`, `chapter`, `page` and `revision` narrow it. It gets 422 for a manual that hasn't been added, or for other names that match no page that was ever issued |
| `GET /manuals`, `/modifications`, `/aircraft`, `/tablets`, `/manuals/:manual/revisions` | Lists, in the order of their names |

Lists and findings come as `{items, next}`. Until `next` is null, pass it as `?from=` to get more.
`?limit=` is from 1 to 1,000. An error is `{error, message, field?}`.

### Recording a revision

An entry of `pages` or `deletes` is `{chapter, page, applies_to?}`, and one of `cancels` is
`{chapter, page, revision, applies_to?}`. A regular page may also have
`incorporates: [{page, revision}]`, which names temporary pages of its chapter. `applies_to` is
`{aircraft?, with_modifications?, without_modifications?}`. Each is a list of names, and an aircraft
has to meet them all.

A revision is shown as `{name, kind, recorded_at, recorded_by, status, effective_at}`, and its status
is `waiting`, `in_effect` or `withdrawn`. Unless it's dated ahead, it takes effect when it's recorded,
and its `effective_at` is its `recorded_at`.

### Careful: a modification can bring old pages back

A list goes by the aircraft's modifications as they are now, whenever it got them. Say that R1 issues
32/1 and TR-1 a temporary 32/1, and that R2 reissues it only for aircraft without SB, incorporating
TR-1. Once an aircraft gets SB, that entry no longer applies to it, so R1's and TR-1's pages are
current again, with no warning. Removing a modification can do the same. To avoid it, delete the page
and issue both variants in one revision, each with its own page number:

```json
{"name": "R2", "follows": "R1",
 "deletes": [{"chapter": "32", "page": "1"}],
 "pages": [
   {"chapter": "32", "page": "1-pre", "applies_to": {"without_modifications": ["SB"]},
    "incorporates": [{"page": "1", "revision": "TR-1"}]},
   {"chapter": "32", "page": "1-post", "applies_to": {"with_modifications": ["SB"]},
    "incorporates": [{"page": "1", "revision": "TR-1"}]}]}
```

An aircraft's list then has just R2's 1-pre, and once it gets SB, just R2's 1-post.

### Dating a revision ahead

Give a regular revision an `effective_at` such as `2027-03-02T06:00:00Z`, which is later than now by
365 days at most. It does nothing until then, and then takes effect by itself, even if the server is
down. While it waits, another regular revision of that manual gets 409 `revision_waiting`, and temporary
ones go on as usual. If you withdraw it, it never takes effect, and is shown with `withdrawn_at` and
`withdrawn_by`.

To move it, earlier or later, send its new `effective_at`, within the same limits. It then also has
`rescheduled_at` and `rescheduled_by` for its latest move, which is the only one that's kept. Sending
the time that it already has gets 200, and isn't a move. One that's no longer waiting gets 409
`in_effect` or `withdrawn`.

A move changes no approval that's been granted. So **a revision can't come forward into the approval of
any check-in that had it in its `upcoming`,** unless that tablet is retired. Later check-ins and changes
of the clock make no difference, and a tablet that wasn't told of it holds nothing back.

A move into such an approval gets 409 `approval_outstanding`, whose message has the earliest time that
would do, which is the latest such `expires_at`. Each check-in can push that time on, so leave a
margin. If a change can't wait, send it as a temporary revision, or withdraw the revision and record it
again under a new name.

### Checking in

The reply is `{tablet, approval, aircraft, checked_in_at, expires_at, chapters, upcoming}`. Each chapter
is `{manual, chapter, status, add, remove}`, and its status is `current` or `blocked`. A tablet should
show only its current chapters, only for that aircraft, and only until `expires_at`. That's one approval
period after the check-in, or the first `effective_at` in `upcoming` if that's sooner. Staff see an
`approval` of `in_force`, `expired`, `never_checked_in` or `retired`.

`upcoming` lists each waiting revision that would change the aircraft's effective list, by
`effective_at` and then by manual. An entry is `{manual, revision, effective_at, chapters}`, and each
chapter that would change is `{chapter, add, remove}`, whatever the tablet holds. A tablet may load
those pages beforehand, but has to keep them out of its check-ins until then. `upcoming` is `[]` for a
tablet that's retired or has never checked in.

**Check-ins count in the order that they're saved,** since the server can't know which was sent first.
One that's delayed on its way can overwrite a newer one, and the tablet is then reported for a
superseded page that it has dropped, until it next checks in. That finding can't be removed. So a tablet
should send one check-in at a time, and wait for the reply. If none comes, it should send what it holds
by then, and never repeat or queue an old list. As the unanswered one may still arrive, it should then
check in once more a few minutes later.

### Asking as an inspector

A finding is `{tablet, last_checked_in_at, seconds_on_day, pages}`. Each page has its `manual`,
`chapter`, `page` and `revision`, the `reason` (`replaced`, `deleted`, `incorporated`, `canceled` or
`modification`), `superseded_by`, the `aircraft` served, and `seconds_on_day`. Its `from`, `until` and
`seconds` cover the whole *spell*, which is the unbroken time for which it was held while superseded.
`until` is null if that goes on. These go by the server's clock, and NOTES.md says what happens if
that's changed.

A revision *ends* a page by replacing, deleting, incorporating or canceling it. A page is superseded on
a tablet once it has ended for the tablet's aircraft. It's superseded on every tablet, whatever the
aircraft, once one entry of a revision has ended it for all that it was issued for. **Several narrower
entries don't add up to that.** If a page for G-A and G-B is deleted for G-A by one entry and for G-B by
another, a tablet that has it on G-C is told to remove it, but isn't reported. To have it reported from
then on, delete it for both in one entry.

An entry is for all if its `applies_to` is no narrower than the page's. That is, it has no `aircraft`,
or the page has `aircraft` and it lists them all, and each of its `with_modifications` and
`without_modifications` is in the page's list of the same name.

## What's proved, and what's only tested

`stet prove` shows that a rule holds for every input, taking the store's and the server library's own
code on trust. No proof says that a request will succeed, or how much time or memory it takes. A
check-in is proved from what the route reads to what it replies, short of their JSON. For the other
routes, the proof is of the function that does the work, and the route's use of it is tested.

### Proved

- **A revision does just what it says.** An aircraft gets a new issue of just the pages that are listed
  for it, and loses a regular page exactly when that's reissued or deleted for it.
- **A temporary page stays** until a revision incorporates or cancels it for the aircraft.
- **An effective list is exact.** It has just the pages of the aircraft's manuals that apply to it and
  haven't ended for it. It never has two regular issues of a page, and no revision brings an old one back.
- **A revision that's dated ahead waits.** It does nothing before the last time that it was given. Then
  each of its changes counts once, after those made meanwhile, unless it's withdrawn. Once the server
  has saved a later time, setting the clock back doesn't undo that.
- **A move never cuts into an approval** that was saved as told of the revision, unless the tablet is
  retired. It saves just the new time, with when and by whom, and a refused move changes nothing.
- **A chapter is current just when it matches** the effective list. Every chapter with a page in the
  check-in or the list gets a verdict, and the pages to add and remove are exactly the differences.
- **`upcoming` is exact,** in a check-in's reply and for staff. It's in order, has no empty entry, and
  leaves out a manual's waiting revision only if that changes nothing for the aircraft. An entry has
  just the pages that the aircraft will gain and lose, if nothing else changes.
- **An approval ends on time.** A reply's `expires_at` is one period after its `checked_in_at`, or its
  first `effective_at` if that's sooner. Its verdicts, `upcoming` and times are all about one moment.
- **Staff see a tablet's saved pages judged in the same way.** Nothing is current once it's retired, or
  its approval has expired.
- **Superseded means no longer effective,** for a page that applies to the aircraft. One that an entry
  has ended for all is superseded on any aircraft.
- **A tablet's finding misses nothing, and blames it for nothing else.** It has just the pages that were
  asked about, and that the logs show it holding that day while they were superseded, in order of name.
- **A mistyped name gets no all-clear.** A question that names a chapter, a page or a revision is
  answered only if a page with all of its names was really issued.
- **History is never rewritten or backdated,** by any route. That covers revisions, withdrawals and the
  logs of pages, aircraft and tablets. A move or an approval replaces the one before, and the times
  that are shown, such as `recorded_at`, go back if the clock does.
- **Saved data stays consistent.** An aircraft's configuration, and a tablet's aircraft and the hashes
  of its pages, equal the last entries in their logs. An approval is dated by its check-in, a revision
  is moved or withdrawn only before its time, and a retired tablet stays retired. Data that was saved
  before one of these rules existed hasn't been checked against it.
- **Reading a manual holds up no writer.** The functions that go through a manual never run inside a
  change to the saved data.

### Checked on every call

The request fails if one of these doesn't hold.

- Only librarians change the manuals and the fleet, and a tablet checks in only as itself.
- An approval is in force when it's granted.
- A check-in was saved with the approval and the upcoming revisions that its reply gives. This is
  checked after the save, so it stops a wrong reply but doesn't undo the save.

### Only tested

The proofs above rely on these.

- A reply goes by the revisions, the aircraft and the time as they are at that request.
- A check-in is saved before its reply, with the pages that it sent.
- A manual has at most one waiting revision, and the server finds it.
- A revision's name is used once in its manual, and it issues a page at most once.
- Every change saves the time.
- A page's history stays in the order of its dates when a revision is dated ahead or moved.
- An inspector's day is turned into the right times, and every tablet is looked at.

These aren't proved either.

- A valid request is accepted, and a bad one is refused with the right error and field.
- A finding has the right times, durations, reasons and aircraft. A spell is followed to its ends
  beyond the day, and one page's spells are in order.
- No other approval stops a move, and a check-in from before moves existed counts as NOTES.md says.
- A revision shows the right `status`, an upcoming entry's chapters and pages are in order, and staff
  get the `upcoming` of the right aircraft.
- Signing in, editing an aircraft and the lists work, and no reply depends on a tablet's key.
- Requests that race get consistent answers, and what was acknowledged survives a crash.
- Librarians aren't held up by a rush, and the costs under "What makes it slower" are as given.

### Running the checks

`stet prove` runs the proofs, and `stet test --scripts` the tests. Among those, src/model.tests compares
the running server with a plain model, through generated revisions, check-ins, crashes and clock
changes. The scripts in test/ send the built server the largest bodies, and fill its memory.

The two scripts in slow/ take minutes and measure time, so run them by hand, on an idle machine.

    stet build
    PROGRAM=$PWD/tmp/main PORT=8099 URL=http://127.0.0.1:8099 stet run slow/mixed_fleets.stet

mixed_fleets.stet asks about a day in fleets of up to 1,500 tablets with 50,000 pages each. rush.stet
has librarians make changes while up to 200 such tablets check in at once, and 50,000 pages wait. **It
needs a machine that can finish those 200 in 30 seconds,** and has failed on four cores. It first prints
how long 100 take, which should be under about 15 seconds. On a slower machine it ends with "it isn't
known whether the peer carried out the request: 500", which is the limit on a rush, below.

## Running it for real

The server reads these environment variables.

| Setting | Meaning |
|-|-|
| `LIBRARIAN_TOKENS`, `INSPECTOR_TOKENS` | Required. Each is a list of `name:token`, separated by commas |
| `APPROVAL_PERIOD` | How long a check-in's approval lasts at most, from a second to a year. The default is `24h` |
| `DATA` | The folder for its data. The default is `data` |
| `STET_MEMORY` | Its memory limit, such as `2G`. The default is the container's limit, or all of the machine's memory |
| `HOST`, `PORT`, `HOSTS` | Where it listens (127.0.0.1:8080 by default), and the host names that it answers to |

### The limit on a rush

A check-in that isn't done in 30 seconds fails, and **may have been saved all the same.** The tablet
should then check in again. That happens when many tablets with large manuals check in at once, and
sooner while a large revision waits. On four cores, while 50,000 pages waited, up to 20 of 100 check-ins
got 500 `unsure`, with no librarian's change. So have tablets spread their check-ins out, above
all at a revision's time, when their approvals end together.

### What makes it slower

A check-in and an inspector's question read the whole history of each page that they look at, so they
get slower as revisions add up. A revision that was dated ahead or moved costs about as much as another
once it's in effect. While it waits, a check-in that's told of it reads its pages twice more.

What tablets and aircraft did long before a day adds nothing to the cost of asking about it, and what
they did since adds no more than in proportion. A list of pages is gone through once, however many
tablets hold it. A question with a `revision` but no `page` may read every page of the manuals that have
that revision.

### If check-ins get 507

All of the history is kept in memory, and none is ever removed. The log warns when half of the memory
limit is in use. At three quarters, a check-in that changes anything gets 507 with the error `memory`.
It isn't recorded and renews no approval, so inspectors still see what that tablet listed before.
Reads go on, and librarians have a small reserve.

1. **Stop a faulty tablet,** if there is one, or it will fill the memory again. The log says which
   tables have the most rows, but not whose they are. Look in `GET /tablets/:name` for a long list of
   pages to remove that were never issued. Replace that tablet's key, or retire it for good. Neither
   frees any memory.
2. **Restart the server with more memory,** on the same `DATA` folder. Raise `STET_MEMORY`, and the
   container's or the machine's memory if need be, to well over twice what the log says that the data
   uses at startup. A restart alone gains little. Don't delete files from `DATA`, as they're the history.
3. **Have the tablets that were refused check in again,** and repeat any librarian's request that was.

A full disk gets 507 too, and the log says which it was. Then make room on the disk that has `DATA`.
