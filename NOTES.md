# Notes

## Open questions
None.

## Rules that must always hold
1. A chapter is marked current only when the tablet's pages exactly match the effective list for its
   aircraft. A tablet that adds and removes what it's told to then matches.
2. An aircraft gets just the pages that apply to it, and never two regular issues of one page.
3. A temporary page stays until a revision explicitly incorporates or cancels it.
4. A revision takes effect once, whole, at the last time that it was given, for tablets, staff and
   inspectors alike. It does nothing before then, and never anything if it's withdrawn. The one
   exception is the glimpse under Limits.
5. An approval runs from the time of its check-in. A tablet that stops checking in loses it, and then
   none of its chapters is current. A retired tablet stays retired.
6. A tablet that's told of a revision is never approved past the moment when that takes effect, however
   it's moved, unless the tablet is retired. A refused move changes nothing.
7. If nothing else changes, an aircraft's effective list with an upcoming entry's `add` and `remove`
   applied is exactly its list once that revision takes effect.
8. A check-in's verdicts, `upcoming` and `expires_at` are all about one moment, whatever changes
   meanwhile.
9. An inspector is told of every tablet that held a superseded page that day, for all of that time and
   whichever aircraft it served, and of no other. A page that's effective for a tablet's aircraft is
   never reported against it.
10. An inspector gets an empty answer about a chapter, page or revision only if it was really issued.
11. What has been recorded about pages, aircraft and tablets is never rewritten, backdated or lost.
12. Tablets and inspectors are answered from the same facts: an aircraft's configuration, and a
    tablet's aircraft and pages, are what the last entries in their logs say.
13. Only librarians change the manuals and the fleet, and a tablet can check in only as itself.
14. No librarian waits while a check-in goes through a manual.

## Other rules

### Names and revisions
- A name has 1 to 40 ASCII letters, digits, dashes, underscores or dots, and doesn't begin with a dot.
  Case matters, so page `201a` isn't page `201A`. A title has 1 to 200 characters.
- A librarian may name only manuals, modifications and aircraft that have been added, and may delete,
  incorporate or cancel only a page that was issued. Anything else gets 422, and saves nothing.
- A revision's name is used once in its manual, and it issues a page at most once. So variants of a
  page for different aircraft need their own page numbers, or their own revisions.
- A revision's cancellations and deletions come before its pages, so it can delete a page and reissue
  it for fewer aircraft.
- A revision's contents can't be edited. Once it's in effect, a mistake is put right by another one.
- A temporary page is filed beside the regular page, and both are effective. If it took its place, it
  would also hide a later regular issue that didn't incorporate it.
- A temporary revision may cancel earlier temporary pages, but can't remove a regular page.
- When a page is reissued for only some aircraft, the others keep the issue that they had. They also
  keep any temporary page that the new issue incorporates, since they don't get the page that its text
  went into.

### Revisions dated ahead
- A regular revision is refused for the first of these: an unknown manual (404), its `effective_at`
  (400), `name_taken`, `revision_waiting`, `out_of_order`, and then its entries. Those are checked
  when it's recorded, and not again.
- The pages of a waiting or withdrawn revision don't count as issued. So they can't be deleted, an
  inspector's question about them gets 422, and a tablet that lists one has a wrong page.
- From `effective_at` on, it's as if the revision had been recorded at that moment. Only then is it
  its manual's `latest_regular_revision`.
- A withdrawn revision's name stays taken. Withdrawing it again keeps the first `withdrawn_at` and
  `withdrawn_by`.
- A move is refused for the first of these: its body (400), an unknown manual or revision (404), its
  `effective_at` (400), `in_effect` or `withdrawn`, and then `approval_outstanding`. All but the last
  also refuse a request for the time that the revision already has. The 365 days count from the move.
- Of the check-ins from before saved/0007, only each tablet's last can stop a move, and it still can
  after the next. One from before saved/0006, when moves came in, didn't save what it was told. It
  counts as told, unless it's known to have come before the revision was recorded, its aircraft hasn't
  used the manual since then, or it's approved past the revision's time already. That's decided at
  each move until the tablet checks in again, and then for good.
- `upcoming` goes by the aircraft's manuals and modifications as they are now. Staff see it for a
  tablet whose approval has expired, too.

### Tablets
- A tablet serves one aircraft at a time, which is the one that its last check-in named.
- A tablet may name any aircraft that has been added. One that hasn't gets 422, which renews nothing.
- A chapter of a manual that the aircraft doesn't use is blocked, and its pages are to be removed.
- A page that a check-in lists twice counts once. A chapter that's listed twice gets 400.
- A check-in ignores `idempotency-key`, so its verdict is never an old one. Librarians' writes honor
  it.
- Once an approval is granted, recording or withdrawing a revision doesn't change it, and nor does
  replacing the tablet's key.
- A tablet holds a page from the first check-in that lists it until the first that doesn't. A silent one
  holds whatever it last listed until it's retired, even after its approval has expired.

### Inspectors
- A token that's listed for both a librarian and an inspector is only the inspector's.
- A pre-modification page is superseded once the tablet's aircraft has the modification. Any
  superseded page is reported even if it's for other aircraft, or is in a manual that the aircraft
  doesn't use.
- Any other wrong page blocks its chapter, but isn't reported, such as one that was never issued, or
  is only for other aircraft or for a modification that the aircraft lacks.
- An inspector's `reason` and `superseded_by` come from the first entry that ended the issue, either
  for all or for the tablet's aircraft, but `modification` comes before any revision. If the
  tablet's aircraft changes during a spell, they're for the one that it began with.
- An inspector's names are taken in the order `manual`, `chapter`, `page`, `revision`. The first that,
  with those before it, matches no issue of any page gets 422 `unknown_name`, but a manual only has to
  have been added, and a bad `day` is refused first. Every issue counts, even one that's temporary,
  superseded, deleted or later than the day. A page that a tablet made up doesn't, and nor does a
  revision that only deletes or cancels.
- A finding's pages are in the order of their manual, chapter, page and revision. Names are compared
  as text, so R10 comes before R2. Two spells of one page are in the order that they happened.
- An inspector asks about a UTC day, and one that the clock has never reached gets 400. Times are
  rounded up to whole seconds.

### If the server's clock is changed
- Dates and durations go by the clock, but the order of revisions and check-ins doesn't. So a tablet is
  reported just if it held a page after that was superseded.
- Time that the clock goes through twice counts twice, so a day can have more than 24 hours, and a
  spell's `until` can be earlier than its `from`. The time between the last change before a setback and
  the first one after it isn't counted.
- Time that the clock skips counts as passed, even if it's put right later: a tablet that has a
  superseded page at the jump is reported for every skipped day. If the clock is set years back and then
  put right, such a tablet is reported for every day of those years, even before it had the page.
  Nothing can remove those findings.
- A waiting revision takes effect when the clock first reaches its `effective_at` after it was
  recorded or last moved, even by a jump. Setting the clock back makes it wait again only if no change
  or check-in has been saved since then. A read or a refused request saves nothing.
- An approval doesn't count while the clock is earlier than its check-in. Setting the clock back
  lengthens one only by the time that isn't counted, so staff may see it expire before its `expires_at`.

### Limits
- A withdrawal or a postponement counts from when it's accepted, but reads don't see it until it's on
  the disk. If the revision's old time falls between the two, staff may glimpse it in effect. A
  check-in never does, and nothing of it is saved.
- A revision or a check-in may take 16 MiB, which is 150,000 pages with the longest names and about
  400,000 with usual ones. All of an aircraft's pages have to fit in one check-in. Other bodies may
  take 64 KiB.
- A revision gets 413 if its own changes come to 64 MiB, where each page that it incorporates counts
  the `applies_to` of the page that takes it in. Earlier revisions don't count.
- A tablet may add 2,000,000 entries to the history in a UTC day, counting each changed chapter or
  assignment, and each page of a chapter whose contents no tablet has listed before. Past that, a
  check-in that changes anything gets 429. It has no total quota.
- One tablet's finding isn't split across replies. If it has more than about 1.2 million spells in a day,
  as when it swaps 20,000 old pages in and out 100 times, the reply that would have it may get 507. The
  inspector then has to ask about that day a chapter at a time.
