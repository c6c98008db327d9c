# Marriage Register Search

Finds marriages in a register from just the beginnings of both partners' surnames, and roughly the
year. The clerk gets volume and page numbers, or the best question for narrowing a long list.

## Run it

Build it with `stet build -o tmp/marriages`. Then make up a register, and search it:

    $ tmp/marriages invent 100000 > tmp/register.csv
    $ tmp/marriages find tmp/register.csv Mü Sch 1950
    38 marriages between mu… and sch… from 1948 to 1952. That's too many to list.
    Ask: which letter comes after "sch"? That leaves at most 10.
      scha 6  schm 10  schn 7  scho 8  schu 7
    $ tmp/marriages find tmp/register.csv Schn Mül 1952-1952
    2 marriages between mul… and schn… in 1952:
    Volume  Page  Year  Partners
        53   241  1952  Nils Müller and Eva Müller (formerly Schneider)
        53   373  1952  David Schneider and Marek Nesarkin (formerly Müller)

- Case, accents, spaces and punctuation are ignored, and former surnames match too.
- Give `-` for a name that's forgotten. End a name with `$` if it's whole: `Li$` isn't Lind.
- The year is optional. `1950` means 1948 to 1952, and a range such as `1945-1955` is exact.
- Up to 20 marriages are listed. `--limit N` changes that, and `--all` lists them all.
- It exits with 1 if `find` finds nothing, and with 2 for a mistake in the input.

`desk` loads the register once, and takes a search on each line. A line with just a letter answers
the last question, and `all` lists the whole of the last search.

    $ printf 'mu sch 1950\nn\n' | tmp/marriages desk tmp/register.csv

A register is a CSV file in UTF-8, with these columns in any order:

    volume,page,year,given_1,surname_1,former_1,given_2,surname_2,former_2
    12,340,1951,Ada,Müller,Roth;de Vries,Ben,O'Brien,

## How it works

The sorted surnames run along both sides of a grid, so a beginning is a range and two beginnings
are a rectangle (src/dictionary.stet). Each pair of a couple's surnames is a point. Several of those
can fall in one rectangle, so "minus" points cancel the extra ones (src/points.stet), and a count is
exact without listing anything. Each year keeps its plus and minus points in two wavelet trees
(src/grid.stet, src/index.stet).

On four cores, a million marriages load in about a second and 370 MB, and ten million in 12 seconds
and 3.4 GB. With a million loaded, a search takes about 0.1 ms with a rough year, and 2 ms without.
A couple's points grow with the square of how many surnames they've had.

## What's proved

- Swapping the two names gives the very same query, which is all that the search is told.
- No marriage is listed twice.
- A list is held back exactly when its count is over the limit.
- Given the counts for each next letter, the question is about the name with the smallest worst
  case. One is asked whenever either name has a next letter. Working out the counts is only tested.
- A rough year is widened by two years either way. Reading and applying it is only tested.
- A line that the desk refuses leaves its last search and its open question as they were.

## What's only tested

- That the marriages found are just those that fit, that each is counted once, and that narrowing
  loses none. The search is compared with a plain one on generated registers, and the built program
  with a scan in Python on a million marriages (test/large.py).
- The bit rows, the wavelet tree and the dictionary, each against a plain version.
- How names are folded, how a register is read or refused, and what's printed.

Indexes and arithmetic that the compiler doesn't prove safe are checked at run time.
