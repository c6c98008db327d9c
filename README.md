# Marriage Register Search

Visitors to a city's marriage office often remember only how two surnames began, and roughly the
year. This command searches the office's register with just that, and tells the clerk which volume
and page to fetch. If too many marriages fit, it tells the clerk what to ask the visitor next.

## An example

Build the program, and have it make up a register of 100,000 marriages:

    $ stet build -o tmp/marriages
    $ tmp/marriages invent 100000 > tmp/register.csv

A visitor remembers that a Mü… married a Sch… in about 1950:

    $ tmp/marriages find tmp/register.csv Mü Sch 1950
    38 marriages between mu… and sch… from 1948 to 1952. That's too many to list.
    Ask: which letter comes after "sch"? That leaves at most 10.
      scha 6  schm 10  schn 7  scho 8  schu 7

The last line says how many marriages each answer would leave. The visitor says that it's an n:

    $ tmp/marriages find tmp/register.csv Mü Schn 1950
    7 marriages between mu… and schn… from 1948 to 1952:
    Volume  Page  Year  Partners
        49    66  1948  Lena Müller and Carl Schneider
        51   304  1950  Olga Müller and Priya Schneider (formerly Salham)
        51   349  1950  Otto Schneider and José Müller
        52   151  1951  Greta Munesić and Noor Schneider
        52   353  1951  Tomas Schneider and Elif Müller
        53   241  1952  Nils Müller and Eva Müller (formerly Schneider)
        53   373  1952  David Schneider and Marek Nesarkin (formerly Müller)

The visitor recognizes Lena and Carl, so the clerk opens volume 49 at page 66.

## Searching

`find` takes a register, the beginnings of two surnames in either order, and perhaps a year.

- Case, accents and punctuation are ignored in any name. So are spaces, except at the desk.
- Former surnames match too.
- Give `-` for a name that's forgotten. End a name with `$` if it's whole: `Li$` isn't Lind.
- Add `+` and the beginning of that partner's given name, as in `mu+ada sch`, `li$+ada$ kim+b`, or
  `+ada sch` if her surname is forgotten. It may begin any word of the given name, or all of them
  run together: `maria`, `anna$` and `annam` fit Anna Maria. A given name that's blank or `?` in the
  register fits every beginning.
- A word of a recorded given name that ends with a full stop is shortened, so it also fits any
  beginning that starts with its letters. `+ada` and `+ada$` find A. Roth, and `+johann` and
  `+fried` find Joh.Friedrich. A word with no full stop, such as A, isn't shortened.
- The year is optional. `1950` means 1948 to 1952, and a range such as `1945-1955` is exact, so
  an exact year is typed `1950-1950`. A year with fewer than four digits is refused, so the year 50
  is `0050`.
- Up to 20 marriages are listed. `--limit N` changes that, and `--all` lists them all. They're in
  order of year, volume and page, and then as in the file.
- The program exits with 1 if `find` finds nothing, and with 2 for a mistake in the input.

## At the desk

`desk` loads the register once, and takes a search on each line of its input. A line with just a
letter answers the question about a surname, and `all` lists the whole of the last search.

If the surnames may not shorten a long list, both commands ask about a given name too. At the desk,
one word that begins with `+` answers that. It's the whole given beginning so far, such as `+a` and
then `+ad`, or `+ada$` at once. Here the clerk types a search, and then `+z`:

    $ printf 'Müller$ Schmidt$\n+z\n' | tmp/marriages desk tmp/register.csv
    202 marriages between muller$ and schmidt$ in any year. That's too many to list.
    Both names are whole. Ask roughly which year it was, or list them with --all (at the desk, type all).
    Or ask: which letter comes next in the given name of schmidt$? That leaves at most 17.
      +a 14  +b 2   +c 16  +d 7  +e 13  +f 7
      +g 3   +h 14  +i 10  +j 9  +k 2   +l 17
      +m 12  +n 17  +o 17  +p 9  +r 7   +s 11
      +t 8   +v 3   +z 4

    4 marriages between muller$ and schmidt$ (given z…) in any year:
    Volume  Page  Year  Partners
        67   236  1966  Noor Müller and Zoë Schmidt (formerly Schmitt)
        97   382  1996  Elif Müller and Zoë Schmidt
       109   273  2008  Dora Kramni (formerly Müller) and Zoë Schmidt
       124   167  2023  Ida Müller and Zoë Schmidt

## The register

A register is a CSV file in UTF-8, with these columns in any order. Semicolons, commas or line
breaks separate a partner's former surnames, in any mix, and so do the Chinese and Arabic ， 、 ، ；
and ؛. As always in CSV, a cell with a plain comma or a line break needs quotes around it.

    volume,page,year,given_1,surname_1,former_1,given_2,surname_2,former_2
    12,340,1951,Ada,Müller,Roth;de Vries,Ben,O'Brien,
    12,341,1951,Eva,Lind,"Roth, Weiß",Carl,Kim,

An entry that was typed more than once is one marriage. That's when lines have the same volume, page
and year, and the same two partners in either order. A list shows the first of those lines. The
former surnames of all of them find the marriage, even one that the first line doesn't show.

## Limits

### Names

- A surname is matched from its very start. "berg" doesn't find van der Berg, nor "jones"
  Smith-Jones, nor "weiss" "née Weiß", nor "mu" `?` or M?ller.
- Other spellings of a name don't match. "th" doesn't find Þórðarson, nor "mue" Müller, and katakana
  doesn't find hiragana.
- `+marie-luise` doesn't find Anna Marie-Luise, since it's neither one of her words nor all of them.
  A middle dot doesn't separate given names.
- A shortened given name only fits names that start with its letters. Wm. doesn't fit William, and
  N.N. is just two initials, not an unknown name.

### Typing

- The full-width ＋ and ＄ are dropped as punctuation, so they don't work as `+` and `$`.
- At the desk, a space separates names, so `de vries` is two. Type `devries` for one.
- At the desk, an arrow key adds a letter to the name that's being typed.

### Entries

- A short year, such as 50, gets no warning. It's the year 50, so a search around 1950 misses it.
- A former surname can't have a comma in it. "Vries, de" becomes two, Vries and de.
- A register needn't end with a line break. A file that's cut between lines, or inside its last
  cell, can't be noticed, and what's left of it is searched.
- Lines only repeat an entry if each partner's given name and present surname are written exactly
  alike, apart from spaces around them. Müller, Muller and MÜLLER stay separate marriages, and so do
  a blank given name and `?`. Two lines that differ only in how ü is encoded are listed twice.
- If both partners have the very same name, a repeat's former surnames are matched to them by a
  guess, which NOTES.md gives. A search for former surnames from two different lines can then be
  answered wrongly.

### Ditto marks

CSV takes a bare `"` for the start of a quoted cell, so one that's meant as a ditto garbles its row.

- A register is refused if quotes join a line that looks like an entry to another, or to the header.
  A real cell with a line break and many commas, beside numbers or empty quoted cells, can look like
  that too. It loads if the cell has semicolons instead.
- A register is also refused if a quoted cell has a line break and begins, spaces aside, with a plain
  comma or a line break, since that's how a bare ditto swallows the lines after it. So a real note
  that starts with a blank line is refused too.
- A bare ditto with more after it, as in `" Maria` or `";Roth`, looks like any quoted name. If a
  later ditto closes it, and one of the joined lines doesn't look like an entry, a line is swallowed
  with no warning.
- A bare ditto and the next quote on its line are read as one cell. That's refused as a short row,
  unless other commas make up the number, as in `1,2,1950,",",Ott, Weiß,Otto,Nowak,`. That row is
  misread with no warning.
- A present or former surname that's only the ditto marks " “ ” „ or 〃, spaces aside, is refused with
  its column and line. Other dittos, such as "do.", aren't noticed, and are read as names.

## How it works

The register is read (src/register.stet, src/dittos.stet), its repeats are merged (src/repeats.stet),
and an index is built (src/index.stet).

Picture a grid with all the surnames, sorted, along both sides. Each pair of a couple's surnames is a
point on it. The surnames with one beginning are neighbors, so two beginnings mark out a rectangle,
and the marriages that fit are the points inside it (src/dictionary.stet).

A wavelet tree counts those points without visiting them (src/grid.stet). It's a stack of rows of
bits. The first row says which half of the grid each point is in, the next says which half of that
half, and so on. A count takes a few steps in each row, however many marriages fit. That makes it
cheap to count what each next letter would leave, and so to choose a question. The same rows lead to
the marriages themselves when it's time to list them (src/grid_search.stet).

One marriage can have several points in a rectangle, so "minus" points cancel the extra ones
(src/points.stet). Each year has one tree for its plus points, and one for its minus points.

The grids only know surnames. A search with a given name, or a question about one, tries each
marriage of its years instead (src/sifting.stet). src/search.stet chooses between the two ways.

On four cores, a million lines load in about a second and 500 MB, with or without repeats, and ten
million in about 10 seconds and 4.7 GB. With a million loaded, a search takes about 0.1 ms with a
rough year, and 2 ms without. With a given name, or a question about one, that's about 2 ms and
50 ms. The slowest replies found, with all million in the list and hardly a name repeated, take
0.6 s (slow/speed.py).

A couple's points grow with the square of how many surnames they've had. If the former surnames of
repeats would make far too many, no grids are built, and every search tries each marriage of its
years.

## What's proved

`stet prove` proves the following for every register and every search. The proofs start from names
that have already been read and "folded", which drops their case, accents and punctuation. They end
before a reply is worded and laid out. src/fit.stet says what a right answer is.

- **The right marriages are found.** A list has every marriage that fits and no other, once each and
  in order, with its own volume, page and year. It's held back just when the count is over the limit.
- **Swapping the two names** never changes the answer.
- **A given name counts only for its own partner,** and never adds a marriage. A word that counts as
  shortened fits every beginning that the whole word would.
- **Each question is the best one.** Its counts are exact, every marriage is left by some answer, and
  asking about the other partner wouldn't have a smaller worst case. A given name is only asked about
  if no surname question is sure to shorten the list.
- **At the desk, an answer changes only the name that was asked about.** A refused line leaves the
  last search and its questions alone.
- **No row of an accepted file is skipped.** Stray quotes can still make one row of several lines
  (see Limits).
- **An entry that's typed twice is one marriage,** and different entries stay apart. Any search that
  fits one of an entry's rows fits its marriage.

The proofs rely on the claims of Stet's own libraries, and don't show that the program always
finishes or never crashes. Some things are checked as it runs instead, and stop it if they fail: that
every name is in the index, that the grids are only asked what they can answer, and any indexing or
arithmetic that the compiler can't prove safe.

## What's only tested

These parts rest on the tests, which `stet test --scripts` runs:

- **Names.** Tests check how they're folded, and that an offered letter means the same when it's
  typed back. They also check a given name's words, and which are shortened or unknown.
- **Reading a register.** Tests check how cells become numbers and each partner's names, and which
  files are refused, including those with stray quotes or ditto marks.
- **Repeats.** Tests check the guess for two partners with the same name.
- **What's typed.** Tests check that `find` and the desk search with the names, years and limit that
  were typed, and which lines the desk takes for an answer or `all`. Only single steps of that are
  proved, such as splitting a name at its `+` and widening a rough year.
- **What's printed.** Tests check the headings, tables, questions and exit codes, including the order
  of a question's choices and which partner is asked about in a tie.

The search is also compared with a plain one, on generated registers in Latin, Cyrillic, Greek,
Korean and Chinese letters (src/model.tests). A generated visitor answers the desk, letter by letter,
until each marriage is listed. The built program is compared with a scan in Python on a million
marriages (test/large.py), and has to answer the same when half of them are typed again.
