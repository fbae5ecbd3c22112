# Reviews

## 2027-01-08, at 000639d

### Bug
**An inspector's question about a day gets 504 when many tablets hold pages that were reissued only
for other aircraft.**
- Input: G-A and G-B use AMM. R1 issues 50 chapters of 1,000 pages, for all aircraft. 1,000 tablets
  check in once each for G-A, with its effective list. bay-1 checks in for G-B with just 3/1@R1. R2
  reissues all of the pages with `applies_to: {aircraft: ["G-B"]}`. Then ask
  `GET /superseded?day=` for today, on an otherwise idle server with four cores.
- Right answer: one finding, bay-1 with 3/1@R1. SPEC.md says that inspectors can ask this, the other
  tablets hold one list that's wholly current, and none of the limits in NOTES.md is reached.
- What it did: 504 `unavailable` after 30 s, every time, also with `limit=1` and after a restart.
  Before R2 the question took 0.06 s. With `chapter=3` it finds bay-1 in 1.4 s, so the inspector has to
  ask a chapter at a time, and nothing says so.
- With 50,000 such pages, an empty answer took 9 s for 200 tablets and 26 s for 500. Current pages
  that have `without_modifications` do it too. With 12,500 of those among 50,000, each in its fourth
  issue, it took 10 s for 300 tablets, and got 504 for 1,500.

### For the owner to decide
README.md, NOTES.md or a claim allows each of these. I tried them, and they could hurt someone.
1. **A clock that's wrongly ahead can put a revision into effect for good.** On the 1st, R2 waited for
   the 3rd. The clock went three days ahead, a tablet checked in, and the clock was put right. R2's
   pages stayed effective, moving or withdrawing it got 409 `in_effect`, and the tablet was reported
   for the 3rd.
2. **The same mistake lets a move cut into an approval,** against the aim of rule 14. A tablet was told
   of R2, and approved until the 2nd at 09:00. The clock went two days ahead for one write, and was put
   right. The server then counted the approval as ended, so moving R2 to the 1st at 12:00 got 200.
3. **So could a lost reply,** since only a tablet's last check-in counts. One that was told of a
   revision for G-A then checked in for G-B, and a move to a minute later got 200. If it never got
   that second reply, it would show G-A's old pages for the rest of its 24 hours.
4. **One tablet can hold back an urgent move** for an approval period (the open question in NOTES.md),
   even after its key is replaced. Withdrawing the revision and recording it under a new name gets
   around that, and then the tablet stays approved for a day while its page is superseded.
5. **One faulty tablet can stop the others.** With `STET_MEMORY=200M`, 334 check-ins of 5,000 made-up
   pages filled the memory, within the daily quota. Another tablet's first check-in then got 507.
6. **A page that's deleted piecemeal isn't reported on a third aircraft.** One for G-A and G-B was
   deleted by an entry for each. A tablet held it on G-C, and the inspector's answer was empty.
7. **A move erases the one before it.** After two librarians had moved R2, the API showed nothing of
   the first one's move.

Also, a journal that's cut short opens without its end. Cut in half, it had 36 of 100 temporary
revisions, and the server went on from those. Its log said only that 90 bytes were removed. That's the
store's way of starting, so it isn't counted as a bug, but check a restored copy before using it.

### Tried, and found sound
- 60 random runs of 250 steps against a model of my own, with 2,564 moves, withdrawals, temporary
  pages, narrowed entries, modifications and kills. It compared verdicts, `upcoming`, `expires_at`,
  refused moves, and which pages inspectors are told of, but not their durations.
- 300 postponements aimed at a revision's last 3 ms, with four tablets checking in. No check-in saw a
  postponed revision. Staff glimpsed 38 of the 157 that were accepted, as the owner allows.
- A move's times (offsets, nanoseconds, a leap second, the years 0 and 9999, the 365-day edge), odd
  bodies, the order of refusals, strangers and wrong roles, and a repeated idempotency key.
- The last release's data with a revision waiting, a second server on one folder, a folder reached
  through a link, and the clock stepped back 25 s across a revision's time.
- 380,000 pages, dated ahead, moved, checked in and reported. No request took over 8 s.

The clock cases ran on the simulated server, and the rest on the built one. I didn't try the limit of
two million spells in one finding.
