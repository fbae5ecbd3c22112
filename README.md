# Current Pages for Mechanics

An HTTP service that keeps hangar tablets on the right manual pages for each aircraft. SPEC.md says
what it's for, and NOTES.md has the rules that it keeps.
