# Notes

## Open questions
- **What do the two servers speak?** SPEC.md names no API, so this program defines one. A real directory would need an adapter, or a change to the modules that call it.
- **Is a building a destination, if it has apartments and the label doesn't show which?** We say no. The building is named, but nothing is recommended.
- **Is it inventing to complete `Apt 1?` when only apartment 12 fits?** We say yes, and leave it out.
- **Does `Ln` match `Lane`?** We say no, since certain characters have to match exactly. The clerk can type `L*n*`. Only case, Unicode composition and the width of a gap are ignored.

## Rules that must always hold
1. Every character that I marked as certain is in each address I'm shown, as it is now or as it once was.
2. I'm only told to send mail somewhere if that address is clearly ahead of every other.
3. I'm never told to send mail somewhere while a list that could hold a rival is unread, whether it was too long, was cut short or its server was down.
4. I'm never given an apartment number that I didn't read myself, or that the building doesn't have.
5. If the right address is in the directory and the lists were read in full, it's in the ranking, under the name and number that it has today.
6. No list is fetched from the directory before it has been counted.
