# Half an Address

Works from the legible scraps of a damaged mailing label to a deliverable address. It divides the label in every plausible way, asks an address directory for counts, reads the narrowest lists, and follows renamed streets and renumbered buildings. Then it ranks the addresses, and names the unreadable spot that would best tell them apart.

## Running it
Build it with `stet build`. Set DIRECTORY_URL and HISTORY_URL, and give it a label in a file or on standard input. To try it, demo/serve.py runs a command with stand-ins for both servers:

    $ printf '12 D?ck R*\n*ford\n' | demo/serve.py tmp/main
    Deliver to: 14 Harbour Way, Ashford 4021

    Rank  Doubt  Address
       1      1  14 Harbour Way, Ashford 4021 (was 12 Dock Road until 1998-04-01)

    $ printf '1[7] ?ill Lane\nAshford\n' | demo/serve.py tmp/main --top 3
    No recommendation: no address clearly leads.

    Rank  Doubt  Address
       1      0  17 Hill Lane, Ashford 4022
       2      0  17 Mill Lane, Ashford 4021
       3      2  11 Mill Lane, Ashford 4021
      and 1 more

    Look again at line 1, column 6:
      "H" points to 17 Hill Lane, Ashford 4022
      "M" points to 17 Mill Lane, Ashford 4021, or 1 more

`--top N` shows N addresses (10), and `--max-rows N` reads about N rows from each server at most (5,000). It exits with 0 if it recommends an address, 1 if it doesn't, 2 for a bad label or setting, and 3 if a server failed.

## Typing a label
Type the address lines, without the recipient's name or the country. Leave out whatever is torn off whole.

| Type | For |
|-|-|
| `Mill` | characters that you're certain of, in either case |
| `?` | one unreadable character |
| `*` | an unreadable stretch of any length, which may run from one part of the address into the next |
| `1[7]` | a guess |
| `~17 Mill Lane` | an uncertain line, in which every character is a guess |
| `Apt 3`, `Flat 3`, `Unit 3`, `Suite 3`, `#3`, `Apt #3` | an apartment |

**Doubt** is how wrong your guesses would have to be. A lookalike, such as 1 for 7 or rn for m, adds 2. Any other wrong, missed or extra character adds 5, and a former address adds 1. An address is recommended if every list was read in full, its doubt is at most 9, every rival has at least 4 more, and it needs no apartment or you read which one.

## The servers
Each call is a GET that's answered in JSON. A search's parameters are patterns, which match a whole field in any case and with its accents composed, with `?` for one character and `*` for any number. A list takes `limit` and `after`, and answers `{"total": 120, "items": […], "next": "CURSOR"}`, with no `next` on its last page. demo/ashford.json shows both kinds of item.

| Server | Call | Parameters | Answer |
|-|-|-|-|
| directory | `/count` | up to two of `number`, `street`, `town`, `postcode` | `{"count": 120}` |
| directory | `/addresses` | the same | a list of buildings, each once, with its apartments |
| history | `/streets` | any of `street`, `town`, `postcode` | a list of the changed streets that match under any name they've had, each with all of its changes |

A change has its date, and the name that the street lost or the numbers that moved that day. Changes that share a date happened at once. If buildings were joined, each has a move, even one that kept its number.

## What's proved, and what's tested
The numbers are those of the rules in NOTES.md. Proved, for runs that finish:
- **Certain characters (1).** Each division has every character and `?` of the parsed label, once and in order, apart from gaps (`divide`). The only ones that needn't match the address are those that could be a word such as Apt. A building that the search found is ranked exactly when some division matches its current address, or one of the former ones that were worked out for it (`rank_all`, `fits`). Those are made only of names and numbers that its own street has had (`Register.forms`).
- **A clear lead (2).** The ranking is in order of doubt. The verdict is to deliver exactly when no list is noted as unread, and the leader meets the limits above (`decide`). The report opens with "Deliver to" and the leader's current address for that verdict, and with "No recommendation" for any other.
- **No rival is missed (3, 5).** Unless a list is noted as unread, the search finds every building whose current or former address fits a division, along with its street's past (`search.run`). That takes the servers at their word: it leaves out a building or street that they denied, by a count of 0 or by leaving it out of a whole list. A list only counts as whole if it has as many different rows as its server announced, and for the directory, as it counted beforehand.
- **Apartments (4).** An address is only written with an apartment if the directory lists it for that building, and the marks that were taken for its number spell all of it, and are all certain (`destination`). Nor does a candidate get one if the label also fits its building with another apartment, or none (`weigh`).
- **Counting first (6).** The directory is only asked for a list whose count is on record (`Directory.list`).
- `main` hands each step's whole result to the next, and remembering a doubt doesn't change it.

Only tested:
- Reading the label, and folding case. The proofs start from the parsed marks.
- That the right division is among those that are tried, and that a part keeps its gaps and the smears that touch it. So it's only tested that `Apt 1*` isn't taken for apartment 1.
- Which names went with which numbers, and until when. So it's only tested that each former address really existed, and that none is left out.
- Working out doubt, and that a candidate has the least that it could.
- Turning a search into a URL, and recording what comes back.
- That a list is only noted as unread for good reason, so that anything is ever recommended.
- Choosing the spot, the report after its first line, making it safe to print, and the exit code.

Whole runs are tested against fake servers, with injected faults, and in generated towns. Those have several postal codes, streets that share a name, and buildings that were renumbered, split and joined. Their labels are damaged in every layout, with and without an apartment, and each ranking is compared with weighing every building. Joining two streets, and the spot, are tested on generated histories too, where what each mark hides is known. The fake directory also checks that no list is fetched before it's counted.
