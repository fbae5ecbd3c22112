# Notes

## Open questions
SPEC.md is silent on these. Each says what the service does until the owner decides.

1. **Does a temporary page take the place of the regular page?** No. It's filed beside it, and both
   are effective. If it took its place, it would also hide a later regular issue that didn't
   incorporate it.
2. **What happens to the other aircraft when a page is reissued for only some?** They keep the issue
   that they had. They also keep any temporary page that the new issue incorporates, since they
   don't get the page that its text went into.
3. **Which pages count as superseded?** One that a revision has replaced, deleted, incorporated or
   canceled for the tablet's aircraft, and a pre-modification page once that aircraft has the
   modification. Any other wrong page blocks its chapter, but isn't reported to inspectors: one that
   was never issued, or is for other aircraft, or for a modification that the aircraft lacks.
4. **How long does an approval last?** 24 hours from the check-in, unless the operator sets another
   period.
5. **What does a silent tablet hold?** Whatever it last listed, until it lists something else or is
   retired. Its approval expiring doesn't end that.
6. **When does a revision take effect?** When it's recorded. It can't be dated ahead or back.
7. **Whose day does an inspector ask about?** The UTC day.
8. **Can a tablet serve several aircraft at once?** No. Each check-in names one.

## Rules that must always hold
1. A chapter is marked current only when the tablet's pages exactly match the effective list for its
   aircraft. A tablet that adds and removes what it's told to then matches.
2. An aircraft gets just the pages that apply to it, and never two regular issues of one page.
3. A temporary page stays until a revision explicitly incorporates or cancels it.
4. A tablet that stops checking in loses its approval, and then none of its chapters is current.
5. An inspector is told of every tablet that held a superseded page that day, for how long, and of
   no other.
6. What has been recorded about pages, aircraft and tablets is never rewritten or lost.
7. Only librarians change the manuals and the fleet, and a tablet can check in only as itself.
