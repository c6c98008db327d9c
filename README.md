# Marriage Register Search

Finds marriages in a register from just the beginnings of both partners' surnames, and perhaps their
given names and roughly the year. The clerk gets volume and page numbers, or the best question for
narrowing a long list.

## Run it

Build it with `stet build -o tmp/marriages`. Then make up a register, and search it:

    $ tmp/marriages invent 100000 > tmp/register.csv
    $ tmp/marriages find tmp/register.csv Mü Sch 1950
    38 marriages between mu… and sch… from 1948 to 1952. That's too many to list.
    Ask: which letter comes after "sch"? That leaves at most 10.
      scha 6  schm 10  schn 7  scho 8  schu 7
    $ tmp/marriages find tmp/register.csv Schn Mül 1952-1952
    2 marriages between mul… and schn… in 1952:
    Volume  Page  Year  Partners
        53   241  1952  Nils Müller and Eva Müller (formerly Schneider)
        53   373  1952  David Schneider and Marek Nesarkin (formerly Müller)

- Case, accents, spaces and punctuation are ignored, and former surnames match too.
- Give `-` for a name that's forgotten. End a name with `$` if it's whole: `Li$` isn't Lind.
- Add `+` and the beginning of that partner's given name, as in `mu+ada sch`, `li$+ada$ kim+b`, or
  `+ada sch` if her surname is forgotten. It may begin any word of the given name, or all of them
  run together: `maria`, `anna$` and `annam` fit Anna Maria. A given name that's blank or `?` in the
  register fits every beginning.
- A word of a recorded given name that ends with a full stop is shortened, so it also fits any
  beginning that starts with its letters. `+ada` and `+ada$` find A. Roth, and `+johann` and
  `+fried` find Joh.Friedrich. A word with no full stop, such as A, isn't shortened.
- The year is optional. `1950` means 1948 to 1952, and a range such as `1945-1955` is exact, so
  an exact year is typed `1950-1950`. A year with fewer than four digits is refused, so the year 50
  is `0050`.
- Up to 20 marriages are listed. `--limit N` changes that, and `--all` lists them all.
- It exits with 1 if `find` finds nothing, and with 2 for a mistake in the input.

`desk` loads the register once, and takes a search on each line. A line with just a letter answers
the question about a surname, and `all` lists the whole of the last search.

    $ printf 'mu sch 1950\nn\n' | tmp/marriages desk tmp/register.csv

If the surnames may not shorten a long list, there's a question about a given name too:

    $ tmp/marriages find tmp/register.csv 'Müller$' 'Schmidt$'
    202 marriages between muller$ and schmidt$ in any year. That's too many to list.
    Both names are whole. Ask roughly which year it was, or list them with --all (at the desk, type all).
    Or ask: which letter comes next in the given name of schmidt$? That leaves at most 17.
      +a 14  +b 2   +c 16  +d 7  +e 13  +f 7
      +g 3   +h 14  +i 10  +j 9  +k 2   +l 17
      +m 12  +n 17  +o 17  +p 9  +r 7   +s 11
      +t 8   +v 3   +z 4

At the desk, one word that begins with `+` answers it. That's the whole given beginning so far, such
as `+a` and then `+ad`, or `+ada$` at once.

A register is a CSV file in UTF-8, with these columns in any order. Semicolons, commas or line
breaks separate a partner's former surnames, in any mix, and so do the Chinese and Arabic ， 、 ، ；
and ؛. As always in CSV, a cell with a plain comma or a line break needs quotes around it.

    volume,page,year,given_1,surname_1,former_1,given_2,surname_2,former_2
    12,340,1951,Ada,Müller,Roth;de Vries,Ben,O'Brien,
    12,341,1951,Eva,Lind,"Roth, Weiß",Carl,Kim,

An entry that was typed more than once is one marriage. That's when lines have the same volume, page
and year, and the same two partners in either order. A list shows the first of those lines. The
former surnames of all of them find the marriage, even one that the first line doesn't show.

## Limits

Names:

- A surname is matched from its very start. "berg" doesn't find van der Berg, nor "jones"
  Smith-Jones, nor "weiss" "née Weiß", nor "mu" `?` or M?ller.
- Other spellings of a name don't match. "th" doesn't find Þórðarson, nor "mue" Müller, and katakana
  doesn't find hiragana.
- `+marie-luise` doesn't find Anna Marie-Luise, since it's neither one of her words nor all of them.
  A middle dot doesn't separate given names.
- A shortened given name only fits names that start with its letters. Wm. doesn't fit William, and
  N.N. is just two initials, not an unknown name.

Typing:

- The full-width ＋ and ＄ are dropped as punctuation, so they don't work as `+` and `$`.
- At the desk, a space separates names, so `de vries` is two. Type `devries` for one.
- At the desk, an arrow key adds a letter to the name that's being typed.

The register:

- A short year, such as 50, gets no warning. It's the year 50, so a search around 1950 misses it.
- A former surname can't have a comma in it. "Vries, de" becomes two, Vries and de.
- A register needn't end with a line break. A file that's cut between lines, or inside its last
  cell, can't be noticed, and what's left of it is searched.
- Lines only repeat an entry if each partner's given name and present surname are written exactly
  alike, apart from spaces around them. Müller, Muller and MÜLLER stay separate marriages, and so do
  a blank given name and `?`. Two lines that differ only in how ü is encoded are listed twice.
- If both partners have the very same name, a repeat's former surnames are matched to them by a
  guess, which NOTES.md gives. A search for former surnames from two different lines can then be
  answered wrongly.

Ditto marks, of which CSV takes a bare `"` for the start of a quoted cell:

- A register is refused if quotes join a line that looks like an entry to another, or to the header.
  A real cell with a line break and many commas, beside numbers or empty quoted cells, can look like
  that too. It loads if the cell has semicolons instead.
- A register is also refused if a quoted cell has a line break and begins, spaces aside, with a plain
  comma or a line break, since that's how a bare ditto swallows the lines after it. So a real note
  that starts with a blank line is refused too.
- A bare ditto with more after it, as in `" Maria` or `";Roth`, looks like any quoted name. If a
  later ditto closes it, and one of the joined lines doesn't look like an entry, a line is swallowed
  with no warning.
- A bare ditto and the next quote on its line are read as one cell. That's refused as a short row,
  unless other commas make up the number, as in `1,2,1950,",",Ott, Weiß,Otto,Nowak,`. That row is
  misread with no warning.
- A present or former surname that's only the ditto marks " “ ” „ or 〃, spaces aside, is refused with
  its column and line. Other dittos, such as "do.", aren't noticed, and are read as names.

## How it works

Lines that repeat an entry are merged first (src/repeats.stet).

The sorted surnames run along both sides of a grid, so a beginning is a range and two beginnings
are a rectangle (src/dictionary.stet). Each pair of a couple's surnames is a point. Several of those
can fall in one rectangle, so "minus" points cancel the extra ones (src/points.stet), and a count is
exact without listing anything. Each year keeps its plus and minus points in two wavelet trees
(src/grid.stet, src/index.stet).

The grids only know surnames. A search with a given name, or a question about one, tries each
marriage of its years instead (src/sifting.stet, src/tally.stet).

On four cores, a million lines load in about a second and 500 MB, with or without repeats, and ten
million in about 10 seconds and 4.7 GB. With a million loaded, a search takes about 0.1 ms with a
rough year, and 2 ms without. With a given name, or a question about one, that's about 2 ms and
50 ms. The slowest replies found, with all million in the list and hardly a name repeated, take
0.6 s (slow/speed.py).

A couple's points grow with the square of how many surnames they've had. If the former surnames of
repeats would make far too many, no grids are built, and every search tries each marriage of its
years.

## What's proved

The proofs cover the search itself, for every register and every search. Most of the reading that
comes before it, and the printing after it, is only tested. The next section lists those parts.

Searching:

- **The right marriages are found.** A list has every marriage that fits, by present or former
  surnames and any given beginnings, and no other.
- **A given name counts only for its own partner,** and adding one never adds a marriage. What's
  typed before a `+` is the surname's beginning, and what's after it is the given name's. A name
  with a second `+` is refused.
- **A shortened word loses nobody.** Any beginning that fits a word also fits a partner who has that
  word's first letters as a shortened word. Which words count as shortened is only tested.
- **Each marriage is listed once and counted once.** A list is held back exactly when the count is
  over the search's limit.
- **Swapping the two names** never changes the answer.
- **The volume, page and year in a list are the marriage's own,** up to where the table is laid out.
  When `find` lists marriages, it prints their heading and that table.

When there are too many to list:

- **The surname question is the best one.** There's one unless both surnames are whole. It offers
  every letter that would leave any marriages, with just how many, and every marriage is left by one
  of them. Asking about the other surname wouldn't have a smaller worst case.
- **So is the given-name question.** It's asked just when no surname question is sure to shorten the
  list, and a partner has a letter to offer. It offers the next letters of the given names in the
  list. Each count is just what that answer leaves, including the marriages where that name is
  unknown, or is shortened before that letter.

At the desk:

- **An answer changes only the name that was asked about.** A letter is added to that surname. A
  word such as `+ada` replaces that given beginning, and is refused if no such question is open.
- **A refused line** leaves the last search and its open questions alone.

The register:

- **No row is skipped.** If the file is accepted, each CSV row is read with its own volume, page,
  year and present surnames. A row isn't always one line: stray quotes can join several, and the
  check for that is only tested.
- **An entry that's typed twice is one marriage,** as its first row has it. Rows stay apart if their
  volume, page, year, given names or present surnames differ. Former surnames don't keep them apart.
- **A repeat's former surnames still find the marriage.** Any search that fits one of an entry's
  rows fits its marriage. A partner only gains former surnames that one of those rows gives to
  someone of the same name. If both partners have that name, which one gains them is a guess (see
  Limits).
- **A list is in order** of year, volume and page, and then as in the file.

Years, for which just one step of each rule is proved:

- **A rough year means two years either way.** The widening is proved. That a single typed year is
  widened, and a range isn't, is only tested.
- **A year with fewer than four digits is refused,** alone or in a range, by the function that reads
  years. That it accepts the other years is only tested.

The proofs are about calls that return, and rely on the claims of Stet's own libraries. src/fit.stet
says what it means for a marriage to fit, and the longer proofs are in src/proofs/.

## What's only tested

- How case, accents and punctuation are dropped from names ("folding"), and so that a letter which
  the desk offers means the same when it's typed. Also how a given name is split into words, which
  of those are shortened, and which names count as unknown.
- That each partner's given name and former surnames are read from that partner's own cells, without
  the spaces around them.
- How a cell becomes a number or a list of former surnames, and which registers are refused,
  including those with stray quotes or ditto marks.
- That `find` and the desk search with the names, year and limit that were typed. That includes
  which lines the desk takes for a letter, a `+` word or `all`, and what a lone `+` does.
- The guess for partners with the same name, and that writing a former surname twice doesn't change
  it. Also that a list doesn't show the former surnames that only a repeat has.
- The table's layout and its names, and the rest of what's printed: the heading with its count, "No
  marriages", and a question with its counts. Also the exit codes, and that the desk prints its
  replies.
- The order of a heading's partners and of a question's choices, and which partner is asked about
  when both have the same worst case.

The search is also compared with a plain one, on generated registers in Latin, Cyrillic, Greek,
Korean and Chinese letters. A generated visitor answers the desk, letter by letter, until each
marriage is listed. The built program is compared with a scan in Python on a million marriages
(test/large.py), and has to answer the same when half of them are typed again.

## What's checked at run time

It isn't proved that the program never panics or always finishes. That each surname and given name
has been folded is checked as the index is built. That the grids are never asked about a given name,
or when they weren't built, is checked on every call, as are any indexes and arithmetic that the
compiler doesn't prove safe. If such a check fails, the program stops.
