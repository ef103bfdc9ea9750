# Notes

## Open questions
- **What do the two servers speak?** SPEC.md names no API, so README.md defines one, with no sign-in. A real directory would need an adapter, or a change to the modules that call it.
- **Is a building a destination, if it has apartments and the label doesn't show which?** We say no. The building is named, but nothing is recommended.
- **Is it inventing to complete `Apt 1?` when only apartment 12 fits?** We say yes, and leave it out.
- **Does `Ln` match `Lane`?** We say no, since certain characters have to match exactly. The clerk can type `L*n*`. Only case, Unicode composition and the width of a gap on the label are ignored. Case is compared a character at a time, in no particular language, so `STRASSE` doesn't match Straße, nor `İ` an i.
- **How much of the word `Apt` has to be left?** Rule 5 only covers a label that has as much as "Other rules" asks for. With less, the apartment's digits are read as something else, and **the wrong house may be recommended**: `* Bay St*t 12` goes to 12 Bay Street, even if 5 Bay Street has an apartment 12, and `5 ?ay St*2` goes to 5 May Street if its postal code ends in 2. The clerk has to leave such an apartment out. The alternative is to let any smear hide the word. Then every block with an apartment 2 is a rival for `*2 Mill Lane`, and far fewer labels get a recommendation.
- **Has a change that's dated in the future happened?** We say yes, since the history server is only meant to list the past. If it announces that 12 will become 14, mail for 12 under the street's old name already goes to 14. The alternative is to ignore such a change, which is wrong if the directory already has the new numbers.
- **What if a street lost two names on one day?** We take it to have been two streets. The history doesn't say which buildings were on which, so each is taken to have had both names, and may or may not have had a part in that day's moves and in any earlier change. The right house is then always ranked, but rule 1 is weaker: `7 Fish Row` is delivered to what was 7 Dock Road, if Fish Row never had a 7. To do better, each move would have to name its street.

## Rules that must always hold
1. Every character that I marked as certain is in each address I'm shown, as it is now or as it once was.
2. I'm only told to send mail somewhere if that address is clearly ahead of every other.
3. I'm never told to send mail somewhere while a list that could hold a rival is unread, whether it was too long, was cut short or its server was down.
4. I'm never given an apartment number that I didn't read myself, or that the building doesn't have.
5. If the right address is in the directory, the label is laid out as below and the lists were read in full, it's in the ranking, under the name and number that it has today.
6. No list is fetched from the directory before it has been counted.

## Other rules
- The building and street come before the town and postal code. Each pair may be in either order, and any part may be missing.
- A comma or the end of a line always ends a part, so a long street is typed on one line. Within a line, parts divide at a gap or a `*`, but not at a `?`.
- A building number or a postal code is one or two words, and has a digit or could have one. A word of more than three characters needs its own. A house that only has a name is found by leaving the name out.
- A street or a town has a letter, or could have one. A street that's just called 42 is found by typing a digit as a guess.
- Every word has to belong to some part, even on an uncertain line. The exceptions are a lone `*`, and the word that announces an apartment.
- A `*` or a guess between two gaps may be nothing, so `Mill * Lane` fits both Mill Lane and Mill Pond Lane.
- The word that announces an apartment needs a legible character. A wrong guess in it adds doubt if another of its characters is certain, and otherwise it isn't recognized.
- A smear may run into that word, on into the number, or out of the number. If one joins the word to something else, the number can show one letter at most, not counting guesses if the word has two letters and one is certain. If just one letter of such a word is left, as in `5 Quay St*t 12`, the label also needs a building number, and the apartment has to show a digit.
- An apartment's number is one word, or two if one of them has at most three characters and no digit, as in `1 A`.
- A label with an apartment only fits buildings that list one that fits. If its digits could as well be the building's number, no apartment is given.
- Towns and postal codes are taken never to change. A number that was vacated and later reused has none of its earlier past.
- A street's changes that share a date happened at once, however the server orders or splits them.
- Each division reads its own narrowest list, and a building that's in several counts against `--max-rows` each time. So a vague label can run out of rows in a directory that's smaller than the limit.
- If a list is too long, the rows that are left go to the guesses as typed, and then to the start of the list. That gives a ranking, but never a recommendation.
- A call is tried up to three times. After that, its server isn't asked again, and what was found so far is ranked.
- The spot is chosen among the addresses within 3 of the leader, or else the leader and the runners-up. It may be a guess or a missing part, but is never just in the apartment number. An address may have several readings there, if it also fits under a former name or number, or its smears could be shared out in several ways. For a smear that runs into an apartment, only what it hides of the other parts is shown.
- A label's size isn't limited. A long one that's all guesses, or has many smears (`*`), takes seconds and hundreds of counts.
