# Reviews

## 2027-01-07, at 01e979d

One small bug was found, and there are some gaps for the owner to decide.

### What was tried
- 45,000 desk replies on 1,500 random registers, against a separate model in Python. They had
  repeats, former surnames, unknown given names, ties and both questions. Every count, list and
  choice agreed. Partners with the same name were only repeated with the same former surnames.
- About 100 names in many scripts, and some 25,000 offered letters typed back after each of six
  beginnings. Each of those left as many marriages as the question had said.
- Registers with dittos, stray quotes, each kind of line end, control characters, odd numbers and
  odd headers. One was cut short, one doubled, one piped from `invent`, one reached through a link,
  and one replaced under a running desk. Also the edges of years and limits, bad lines among good
  ones at the desk, and output to a full disk.
- A million lines: invented, typed twice, all on one page, all one entry, and on both sides of where
  the grids are given up. Nothing panicked. Most took about a second. With hardly a name repeated
  they took 4 s and up to 900 MB, whether or not they were on one page.

The lines below follow this header, in r.csv:

    volume,page,year,given_1,surname_1,former_1,given_2,surname_2,former_2

### Bug: a former surname that's written twice can go to the wrong partner
It's rare, since it needs a repeated entry whose partners have the very same name.

    1,1,1950,,Müller,Roth,,Müller,Lind
    1,1,1950,,Müller,Roth;Lind;Lind,,Müller,

- **The right answer:** `find r.csv lind lind` lists page 1, and `find r.csv roth roth` finds nothing.
  Either way round, the repeat adds one former surname and makes as many pairs, so NOTES.md says
  that it's taken as it's written. Both lines then give Roth to the first partner alone.
- **What it did:** the opposite. `lind lind` says "No marriages", and `roth roth` lists page 1. With
  `Roth;Lind` in that cell, both answers are right.

### For the owner to decide
Each of these was seen. The program does as NOTES.md or README.md says, or they leave it open. The
first seven can end in "No marriages", with no warning, for a marriage that's in the file.

1. **Should Chinese and Arabic commas separate former surnames?** With
   `1,1,1950,Mei,王,李，张,Ben,Kim,`, `张 kim` finds nothing, while `李 kim` shows "(formerly 李，张)".
   It's the same with `、`, `；` and `،`. Those commas do separate a given name's words. If rule 7's
   "a comma" covers them, this is a bug, and a worse one than that above.
2. **Should stray quotes be refused when a joined line is a cell short?** Add a `note` column to the
   header. These lines are then read as Roth and Kim alone, and `lind li` finds nothing. The check
   only counts lines with a whole row's commas, though rule 6 says that no register is searched in
   part. If the dittos are given names, Lind and Li can be listed under the other couple's page.

       1,1,1950,Ada,Roth,,Ben,Kim,,"
       1,2,1950,Eva,Lind,,Carl,Li,"

3. **Should a ditto mark be refused as a surname?** A spreadsheet saves one as `""""`, which loads as
   a surname with no letters. The surname that it stands for doesn't find that line.
4. **Should an initial or N.N. fit a longer given name?** `roth+ada` doesn't find A. Roth or N.N. Roth,
   though it finds a Roth whose given name is blank. Nor does `roth+marie-luise` find Anna
   Marie-Luise Roth, since it's neither one word nor all of them.
5. **Should a surname match after a particle or a label?** `weiss` doesn't find the former surname
   "née Weiß", nor `berg` van der Berg. NOTES.md gives that rule, but README.md's limits don't.
6. **Is the guess for partners with the same name good enough?** (NOTES.md asks this too.) Blank given
   names and a shared married name are enough to need it. If each partner's card has just their own
   former surname, as here, one partner gets both, and `roth weiss` finds nothing:

       1,1,1950,,Müller,Roth,,Müller,
       1,1,1950,,Müller,,,Müller,Weiß

   It also goes by exact spelling. After Roth and Lind on one line, and LIND and ROTH on its repeat,
   `roth roth` wrongly lists the marriage.
7. **Should a year below 1000 in the register get a warning?** If `year` is the last column, a file
   that's cut inside it loads 1950 as 19, and a search around 1950 misses it. So does one for a line
   whose year was typed as 50. The owner has accepted cut files and short years, each by itself.
8. **Should a list show the former surname that found a marriage?** (NOTES.md asks this too.) If only
   a repeat has Weiß, `weiss kim` lists "Ada Roth and Ben Kim", which looks like the wrong couple.
9. **Should names that look identical be the same in a repeat?** Müller with ü as one character, and
   with u and a separate accent, stay two marriages. The list has the same line twice.
