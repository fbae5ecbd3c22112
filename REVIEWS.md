# Reviews

## 2027-01-08, a second review, at 8dfe955

The code is the same as in the review below, so its bug and its questions are still open. All of this
ran on the built server, with four cores.

### Bugs
**1. An inspector's question about a day gets 504 when each aircraft has a few pages of its own.**
- Input: 300 aircraft use AMM. R1 to R8 each issue the same 50 chapters of 1,000 pages, for all aircraft.
  bay-1 checks in with just 3/1@R1. TR-1 adds one page to each chapter for each aircraft, such as
  `{chapter: "0", page: "SG-007", applies_to: {aircraft: ["G-007"]}}`. One tablet for each aircraft checks
  in once with its effective list, and is wholly current. Then ask `GET /superseded?day=` for today.
- Right answer: one finding, bay-1 with 3/1@R1. SPEC.md asks for both this question and pages for
  particular aircraft, and no limit in NOTES.md is reached. If TR-1 has no `applies_to`, the tablets hold
  more pages, and that answer comes in 0.12 s.
- What it did: 504 `unavailable` after 30 s on an idle server, and again with `limit=1` after a restart.
  With `chapter=3` it took 0.6 s. It took 11 s with 100 aircraft, 11 s with just R1 and R2, and 29 s with
  a regular revision in place of TR-1.
- This isn't the case in the review below, which README.md warns of. No page here is pre-modification,
  or was reissued only for other aircraft. Try a fix on both inputs.

**2. While a revision waits, one temporary page during a rush of check-ins holds up every writer.** This
is the lesser bug, as it needs many check-ins at once.
- Input: R1 to R4 each issue the same 50 chapters of 1,000 pages. R5 reissues them all, and waits for next
  week. 200 tablets check in at once with R4's pages. A second later, a temporary revision issues one page
  of that manual. Eight seconds after that, another issues one page of an unrelated manual.
- Right answer: every check-in gets 200, and the second librarian is answered at once. Without the first
  temporary revision, that's what happened: the rush took 21 to 24 s, and the librarian 0.02 s at most.
- What it did, in two runs: 26 and 29 check-ins got 503 or 500 `unsure`. The second librarian waited over
  12 s, and an empty check-in for an aircraft that doesn't use AMM waited 20 s. With 100 tablets none
  failed, but the librarian waited 10 s.
- It can cost a withdrawal. With the rush 15 s before R5's time, a withdrawal that was sent 8 s before
  that time got 409 `in_effect`, three times out of three, and R5 took effect. Without the temporary
  revision it got 204 at once.

### For the owner to decide
README.md, NOTES.md or a claim allows each of these. I tried them, and they could hurt someone.
1. **A modification can make superseded pages current again.** R1 and TR-1 each issued 32/1 for all
   aircraft. R2 reissued it for those without SB, and incorporated TR-1. An aircraft that had R2's page
   then got SB. Its list went back to R1's and TR-1's pages, and a tablet that had never dropped them
   became current, with no warning. R2 couldn't have had both variants of the page, as that gets 400.
2. **A check-in that's overtaken overwrites the newer one.** A tablet's old list was held up on the way,
   and its updated list got 200 first. When the old one arrived, the tablet was reported as holding a
   superseded page, with no end to the spell.
3. **A librarian's slip blames a tablet for good.** A modification was added to an aircraft and removed
   again. Its tablet, which had the right page all along, stayed reported for the time between.
4. **An empty answer doesn't mean that the tablets were fit to use.** Inspectors weren't told of one that
   lacked a temporary page, one that kept a modification's page after that was removed, or one that
   listed a superseded page under `amm` instead of `AMM`.
5. **One odd name refuses a whole check-in.** A tablet listed a superseded page and `1 (copy)`. It got 400,
   so inspectors never heard of the superseded page.
6. **An aircraft can be given more pages than a tablet can report.** Four manuals of 300,000 pages were
   accepted without warning, and a check-in with the aircraft's own effective list got 413.

The limit on spells in one finding is lower than the "about two million" in NOTES.md: 1.2 million were
answered, and 1.5 million got 507. Asking about one chapter then worked, as it says.

These two are the libraries' ways, so they aren't counted as bugs:
- When the data folder was swapped for a copy under a running server, three more revisions got 201, and
  weren't in the copy after a restart. Later writes got 503, while `/healthz` still said `ok`.
- With `STET_MEMORY=2G`, 38 of 200 simultaneous check-ins of 50,000 pages got 500 `unsure` for lack of
  memory. Four at a time all worked. Expect such a rush at a revision's time, when approvals end together.

### Tried, and found sound
- 60 random runs of 180 steps against a model of my own, this time with inspectors' times, durations,
  reasons, aircraft and order: 9,775 spells. They had two manuals, modifications, retirements and kills,
  but nothing dated ahead. Half began on 09e0f8c's build, and were upgraded through 1065253's to this one.
- Odd, empty and repeated query parameters, the years 0 to 9999, misspelled, null and repeated fields,
  odd titles, names such as `null`, `key` and `a..` in paths, and paging across a restart.
- A repeated enrollment or key replacement, an aircraft's edit repeated after a kill, and 300 tries with
  a revoked key from a good tablet's address.
- 25 kills while revisions of 20,000 pages were being saved. All that were acknowledged were kept, and none
  was partial. A journal that's missing, or has a flipped bit, stops the server from starting.
- 60 revisions of 10,000 pages that each list 80 aircraft, 12 inspectors at once, and a tablet that took
  20,000 superseded pages through 3,000 changes of aircraft. No question or check-in that I timed took 10 s.

I didn't change the clock, run across midnight or fill the disk.

## 2027-01-08, at 000639d

### Bug
**An inspector's question about a day gets 504 when many tablets hold pages that were reissued only
for other aircraft.**
- Input: G-A and G-B use AMM. R1 issues 50 chapters of 1,000 pages, for all aircraft. 1,000 tablets
  check in once each for G-A, with its effective list. bay-1 checks in for G-B with just 3/1@R1. R2
  reissues all of the pages with `applies_to: {aircraft: ["G-B"]}`. Then ask
  `GET /superseded?day=` for today, on an otherwise idle server with four cores.
- Right answer: one finding, bay-1 with 3/1@R1. SPEC.md says that inspectors can ask this, the other
  tablets hold one list that's wholly current, and none of the limits in NOTES.md is reached.
- What it did: 504 `unavailable` after 30 s, every time, also with `limit=1` and after a restart.
  Before R2 the question took 0.06 s. With `chapter=3` it finds bay-1 in 1.4 s, so the inspector has to
  ask a chapter at a time, and nothing says so.
- With 50,000 such pages, an empty answer took 9 s for 200 tablets and 26 s for 500. Current pages
  that have `without_modifications` do it too. With 12,500 of those among 50,000, each in its fourth
  issue, it took 10 s for 300 tablets, and got 504 for 1,500.

### For the owner to decide
README.md, NOTES.md or a claim allows each of these. I tried them, and they could hurt someone.
1. **A clock that's wrongly ahead can put a revision into effect for good.** On the 1st, R2 waited for
   the 3rd. The clock went three days ahead, a tablet checked in, and the clock was put right. R2's
   pages stayed effective, moving or withdrawing it got 409 `in_effect`, and the tablet was reported
   for the 3rd.
2. **The same mistake lets a move cut into an approval,** against the aim of rule 14. A tablet was told
   of R2, and approved until the 2nd at 09:00. The clock went two days ahead for one write, and was put
   right. The server then counted the approval as ended, so moving R2 to the 1st at 12:00 got 200.
3. **So could a lost reply,** since only a tablet's last check-in counts. One that was told of a
   revision for G-A then checked in for G-B, and a move to a minute later got 200. If it never got
   that second reply, it would show G-A's old pages for the rest of its 24 hours.
4. **One tablet can hold back an urgent move** for an approval period (the open question in NOTES.md),
   even after its key is replaced. Withdrawing the revision and recording it under a new name gets
   around that, and then the tablet stays approved for a day while its page is superseded.
5. **One faulty tablet can stop the others.** With `STET_MEMORY=200M`, 334 check-ins of 5,000 made-up
   pages filled the memory, within the daily quota. Another tablet's first check-in then got 507.
6. **A page that's deleted piecemeal isn't reported on a third aircraft.** One for G-A and G-B was
   deleted by an entry for each. A tablet held it on G-C, and the inspector's answer was empty.
7. **A move erases the one before it.** After two librarians had moved R2, the API showed nothing of
   the first one's move.

Also, a journal that's cut short opens without its end. Cut in half, it had 36 of 100 temporary
revisions, and the server went on from those. Its log said only that 90 bytes were removed. That's the
store's way of starting, so it isn't counted as a bug, but check a restored copy before using it.

### Tried, and found sound
- 60 random runs of 250 steps against a model of my own, with 2,564 moves, withdrawals, temporary
  pages, narrowed entries, modifications and kills. It compared verdicts, `upcoming`, `expires_at`,
  refused moves, and which pages inspectors are told of, but not their durations.
- 300 postponements aimed at a revision's last 3 ms, with four tablets checking in. No check-in saw a
  postponed revision. Staff glimpsed 38 of the 157 that were accepted, as the owner allows.
- A move's times (offsets, nanoseconds, a leap second, the years 0 and 9999, the 365-day edge), odd
  bodies, the order of refusals, strangers and wrong roles, and a repeated idempotency key.
- The last release's data with a revision waiting, a second server on one folder, a folder reached
  through a link, and the clock stepped back 25 s across a revision's time.
- 380,000 pages, dated ahead, moved, checked in and reported. No request took over 8 s.

The clock cases ran on the simulated server, and the rest on the built one. I didn't try the limit of
two million spells in one finding.
