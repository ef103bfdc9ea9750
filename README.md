# Half an Address

Works from the legible scraps of a damaged mailing label to a deliverable address. SPEC.md has the brief, and NOTES.md the rules.
