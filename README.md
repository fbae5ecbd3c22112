# Current Pages for Mechanics

An HTTP service that keeps hangar tablets on the right manual pages for each aircraft. Librarians
record regular and temporary revisions. Tablets check in with the pages they hold, and are told what
to add, what to remove and which chapters to block. Inspectors ask who held a superseded page on a
given day. The service tracks which pages are effective, and doesn't store or send their contents.

NOTES.md has the rules that it keeps, and what was decided where SPEC.md is silent.

## Running it

    stet build
    LIBRARIAN_TOKENS=lena:a-long-random-token-1 INSPECTOR_TOKENS=ivan:a-long-random-token-2 tmp/main

| Setting | Meaning |
|-|-|
| `LIBRARIAN_TOKENS`, `INSPECTOR_TOKENS` | Required. Each is a list of `name:token`, separated by commas |
| `APPROVAL_PERIOD` | How long a check-in's approval lasts, from a second to a year. The default is `24h` |
| `DATA` | The folder for its data. The default is `data` |
| `HOST`, `PORT`, `HOSTS` | Where it listens (127.0.0.1:8080 by default), and the host names that it answers to |

Then, in another shell:

```sh
call() { token=$1 path=$2; shift 2; curl -s -H "Authorization: Bearer $token" "127.0.0.1:8080$path" "$@"; echo; }
lena=a-long-random-token-1 ivan=a-long-random-token-2

call $lena /manuals --json '{"name": "AMM", "title": "Maintenance manual"}'
call $lena /aircraft --json '{"registration": "G-ABCD", "manuals": ["AMM"], "modifications": []}'
call $lena /manuals/AMM/revisions --json '{"name": "R1", "pages": [{"chapter": "32", "page": "201"}]}'
key=$(call $lena /tablets --json '{"name": "bay-1"}' | sed 's/.*"key":"\([^"]*\)".*/\1/')

# Chapter 32 is current.
held='{"aircraft": "G-ABCD", "chapters": [
  {"manual": "AMM", "chapter": "32", "pages": [{"page": "201", "revision": "R1"}]}]}'
call $key /check-ins --json "$held"

# After these, it's blocked: the tablet has to add TR-1 and R2, and remove R1.
call $lena /manuals/AMM/temporary-revisions --json '{"name": "TR-1", "pages": [{"chapter": "32", "page": "201"}]}'
call $lena /manuals/AMM/revisions --json '{"name": "R2", "follows": "R1", "pages": [{"chapter": "32", "page": "201"}]}'
call $key /check-ins --json "$held"

# The tablet has held R1's page since R2 was recorded.
call $ivan "/superseded?day=$(date -u +%F)"
```

## The API

Librarians may call every route but the check-in, inspectors every GET, and tablets only the
check-in. `GET /healthz` needs no token. A field marked `?` may be left out.

| Route | Body or reply |
|-|-|
| `POST /manuals`, `POST /modifications` | `{name, title}` |
| `POST /aircraft` | `{registration, manuals, modifications}` |
| `PATCH /aircraft/:registration` | `{add_manuals?, remove_manuals?, add_modifications?, remove_modifications?}` |
| `POST /manuals/:manual/revisions` | `{name, follows?, pages?, deletes?, cancels?}`. `follows` names the latest regular revision, if there is one |
| `POST /manuals/:manual/temporary-revisions` | `{name, pages?, cancels?}` |
| `POST /tablets` | `{name}`. The reply has the tablet's `key`, which is shown only once |
| `POST /tablets/:name/key` | Replaces the key |
| `DELETE /tablets/:name` | Retires the tablet for good, and keeps its history |
| `POST /check-ins` | `{aircraft, chapters: [{manual, chapter, pages: [{page, revision}]}]}`, with all that the tablet holds |
| `GET /aircraft/:registration` | Its manuals and modifications |
| `GET /aircraft/:registration/pages` | Its effective list, in the shape of a check-in |
| `GET /tablets/:name` | Its last check-in, judged as things stand now |
| `GET /superseded?day=2027-03-01` | Who held a superseded page that day. `manual`, `chapter`, `page` and `revision` narrow it |
| `GET /manuals`, `/modifications`, `/aircraft`, `/tablets`, `/manuals/:manual/revisions` | Lists, in the order of their names |

**In a revision,** an entry of `pages` or `deletes` is `{chapter, page, applies_to?}`, and one of
`cancels` is `{chapter, page, revision, applies_to?}`. A regular page may also have
`incorporates: [{page, revision}]`, which names temporary pages of its chapter. `applies_to` is
`{aircraft?, with_modifications?, without_modifications?}`. Each is a list of names, and an aircraft
has to meet them all.

**A check-in's reply** is `{tablet, approval, aircraft, checked_in_at, expires_at, chapters}`. Each
chapter is `{manual, chapter, status, add, remove}`, and its status is `current` or `blocked`. A
tablet should show only its current chapters, only for that aircraft, and only until `expires_at`.
Staff see an `approval` of `in_force`, `expired`, `never_checked_in` or `retired`.

**An inspector's finding** is `{tablet, last_checked_in_at, seconds_on_day, pages}`. Each page has its
`manual`, `chapter`, `page` and `revision`, the `reason` (`replaced`, `deleted`, `incorporated`,
`canceled` or `modification`), `superseded_by`, the `aircraft` served, and `seconds_on_day`. Its
`from`, `until` and `seconds` cover the whole unbroken spell, and `until` is null if that goes on.

Lists and findings come as `{items, next}`. Until `next` is null, pass it as `?from=` to get more.
`?limit=` is up to 1,000. An error is `{error, message, field?}`.

## What's proved, and what isn't

**Proved,** taking the store's own code on trust:
- An aircraft's effective list has exactly the pages of its manuals that apply to it, and that no
  later change has removed for it. It never has two regular issues of one page, and no revision
  brings an old issue back.
- A temporary page is removed only by a change that names it. A regular revision makes such a change
  only where the librarian listed that page as incorporated or canceled.
- Given the effective list and a tablet's pages, every chapter of either gets a verdict. It's current
  just when the two match and the approval is in force, so nothing is current after expiry. The pages
  to add and remove are exactly the differences, and a tablet that follows them matches.
- A page that's effective for an aircraft is never called superseded, and one that applies to it but
  is no longer effective always is.

**Checked on every change,** which is refused otherwise: history is never rewritten, only librarians
change the manuals and the fleet, and a tablet checks in only as itself.

**Only tested:** that all of a revision's changes are filed under the right pages; storing a tablet's
pages and reading them back; setting the time of expiry; which tablets an inspector is shown, and for
how long; sign-in and refusals; and what survives a crash. src/model.tests compares the running
server with a plain model, and test/largest.stet sends the built one the largest bodies.
