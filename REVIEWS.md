# Reviews

## 2027-01-07, at 01e979d

One small bug was found, and there are some gaps for the owner to decide.

### What was tried
- 45,000 desk replies on 1,500 random registers, against a separate model in Python. They had
  repeats, former surnames, unknown given names, ties and both questions. Every count, list and
  choice agreed. Partners with the same name were only repeated with the same former surnames.
- About 100 names in many scripts, and some 25,000 offered letters typed back after each of six
  beginnings. Each of those left as many marriages as the question had said.
- Registers with dittos, stray quotes, each kind of line end, control characters, odd numbers and
  odd headers. One was cut short, one doubled, one piped from `invent`, one reached through a link,
  and one replaced under a running desk. Also the edges of years and limits, bad lines among good
  ones at the desk, and output to a full disk.
- A million lines: invented, typed twice, all on one page, all one entry, and on both sides of where
  the grids are given up. Nothing panicked. Most took about a second. With hardly a name repeated
  they took 4 s and up to 900 MB, whether or not they were on one page.

The lines below follow this header, in r.csv:

    volume,page,year,given_1,surname_1,former_1,given_2,surname_2,former_2

### Bug: a former surname that's written twice can go to the wrong partner
It's rare, since it needs a repeated entry whose partners have the very same name.

    1,1,1950,,Müller,Roth,,Müller,Lind
    1,1,1950,,Müller,Roth;Lind;Lind,,Müller,

- **The right answer:** `find r.csv lind lind` lists page 1, and `find r.csv roth roth` finds nothing.
  Either way round, the repeat adds one former surname and makes as many pairs, so NOTES.md says
  that it's taken as it's written. Both lines then give Roth to the first partner alone.
- **What it did:** the opposite. `lind lind` says "No marriages", and `roth roth` lists page 1. With
  `Roth;Lind` in that cell, both answers are right.

### For the owner to decide
Each of these was seen. The program does as NOTES.md or README.md says, or they leave it open. The
first seven can end in "No marriages", with no warning, for a marriage that's in the file.

1. **Should Chinese and Arabic commas separate former surnames?** With
   `1,1,1950,Mei,王,李，张,Ben,Kim,`, `张 kim` finds nothing, while `李 kim` shows "(formerly 李，张)".
   It's the same with `、`, `；` and `،`. Those commas do separate a given name's words. If rule 7's
   "a comma" covers them, this is a bug, and a worse one than that above.
2. **Should stray quotes be refused when a joined line is a cell short?** Add a `note` column to the
   header. These lines are then read as Roth and Kim alone, and `lind li` finds nothing. The check
   only counts lines with a whole row's commas, though rule 6 says that no register is searched in
   part. If the dittos are given names, Lind and Li can be listed under the other couple's page.

       1,1,1950,Ada,Roth,,Ben,Kim,,"
       1,2,1950,Eva,Lind,,Carl,Li,"

3. **Should a ditto mark be refused as a surname?** A spreadsheet saves one as `""""`, which loads as
   a surname with no letters. The surname that it stands for doesn't find that line.
4. **Should an initial or N.N. fit a longer given name?** `roth+ada` doesn't find A. Roth or N.N. Roth,
   though it finds a Roth whose given name is blank. Nor does `roth+marie-luise` find Anna
   Marie-Luise Roth, since it's neither one word nor all of them.
5. **Should a surname match after a particle or a label?** `weiss` doesn't find the former surname
   "née Weiß", nor `berg` van der Berg. NOTES.md gives that rule, but README.md's limits don't.
6. **Is the guess for partners with the same name good enough?** (NOTES.md asks this too.) Blank given
   names and a shared married name are enough to need it. If each partner's card has just their own
   former surname, as here, one partner gets both, and `roth weiss` finds nothing:

       1,1,1950,,Müller,Roth,,Müller,
       1,1,1950,,Müller,,,Müller,Weiß

   It also goes by exact spelling. After Roth and Lind on one line, and LIND and ROTH on its repeat,
   `roth roth` wrongly lists the marriage.
7. **Should a year below 1000 in the register get a warning?** If `year` is the last column, a file
   that's cut inside it loads 1950 as 19, and a search around 1950 misses it. So does one for a line
   whose year was typed as 50. The owner has accepted cut files and short years, each by itself.
8. **Should a list show the former surname that found a marriage?** (NOTES.md asks this too.) If only
   a repeat has Weiß, `weiss kim` lists "Ada Roth and Ben Kim", which looks like the wrong couple.
9. **Should names that look identical be the same in a repeat?** Müller with ü as one character, and
   with u and a separate accent, stay two marriages. The list has the same line twice.

## 2027-01-07, second review, at 5227786

Two bugs were found, both in which ditto marks lose a marriage with no warning. There are six more
gaps for the owner. The code hasn't changed since the review above, so all of that is still open.

### What was tried
- 25,000 small registers with several faults at once: stray quotes, cells of several lines, blank
  lines, mixed line ends and shuffled columns. Nothing panicked. Of the 4,889 that were accepted, 96
  had lost a marriage, which led to the bugs below.
- 20,000 desk lines on 400 registers with no repeats. The replies were the same as those of the build
  before the ticket (bc1ebb9), and the same again when a flood of repeats took the grids away.
  `invent` is unchanged, and a million of its lines load in 0.75 s, against 0.63 s before.
- The desk at a real terminal, with typing ahead, editing keys and Ctrl-D. Also odd arguments, 27 ways
  of writing a number, other encodings, and Latin, Hebrew and Arabic letters with marks.
- Other large shapes. With 20,000 Chinese surnames over 9,999 years, the slowest reply took 0.7 s. A
  million couples with three former surnames for each partner load in 3 s and 1.9 GB. Names of a
  million letters, and one couple with 3,000 former surnames each, were answered too.

The lines below follow the same header as above, in r.csv.

### Bug: ditto marks lose a marriage if a former surname is on a line of its own
Every row here has all its cells, and a line break is an allowed separator.

    1,1,1950,Ada,Roth,,Ben,Kim,
    1,2,1950,",Berg,,Otto,Nowak,
    1,3,1950,",Lind,"Weiß
    Vries",Carl,Li,

- **The right answer:** the register is refused, as it is with `Weiß;Vries` or `Weiß,Vries` in that
  cell. Rule 6 says that no register is searched in part, and that the page shown is the register's.
  NOTES.md words the check by lines and not rows, but its only exception to rule 6 is a cut file.
- **What it did:** `find r.csv berg nowak` says "No marriages". `find r.csv lind li` lists Lind and Li
  on page 2, with a garbled given name, though they're on page 3.

The line break can be in the first of the two rows too, and then nothing that's shown looks wrong.
Add a `note` column to the header. These lines load, and `berg li` says "No marriages":

    1,1,1950,Ada,Lind,"Roth
    Weiß",Ben,Kim,,"
    1,2,1950,Eva,Berg,,Carl,Li,,"

### Bug: so do ditto marks on two lines with just a CR between them
It's much rarer, since a CR outside quotes refuses the register. With `\r` for a CR and `\n` for LF:

    1,1,1950,Ada,Roth,,Ben,Kim,"\r1,2,1950,Eva,Lind,,Carl,Li,"\n

- **The right answer:** the register is refused, as it is with `\n` in place of `\r`. The quotes join
  two lines that each have a whole row's commas and three numbers, and NOTES.md counts a CR in that
  cell as a line break.
- **What it did:** it loads, and `find r.csv lind li` says "No marriages".

### For the owner to decide
These were seen too, and are numbered on from those above. The first five can end in "No marriages",
with no warning, for a marriage that's in the file.

10. **Should stray quotes be refused when a joined line has blank numbers?** With a `note` column,
    these lines are read as Roth and Kim alone, and `lind li` finds nothing. Without the dittos, the
    blank volume is refused. This is gap 2 by another way in.

        1,1,1950,Ada,Roth,,Ben,Kim,,"
        ,2,,Eva,Lind,,Carl,Li,,"

11. **Should a surname that couldn't be read fit what the visitor remembers?** `mu+ada kim` finds
    neither "Ada ?" nor "Ada M?ller" with Ben Kim. A given name of `?` fits every beginning, and the
    message for a blank surname tells the typist to write `?`.
12. **Should the full-width `＋` and `＄` of an East Asian keyboard count?** They're dropped as
    punctuation, so `王＋梅 kim` looks for the surname 王梅, while `王+梅 kim` finds her.
13. **Should a full stop or a middle dot separate given names?** `roth+fried` doesn't find
    Joh.Friedrich Roth, as NOTES.md says, nor `roth+マリア` アンナ・マリア Roth.
14. **Should the desk warn about spaces in a name, and about arrow keys?** `de vries 1950` is a search
    for a De who married a Vries. Only NOTES.md says so, and README.md says that spaces are ignored.
    An arrow key adds a letter, so `schn`, left, right, ` mul` searches for "schndc".
15. **Should the desk say how to type an exact year?** After `li$ li$ 1950` it says "Ask for the exact
    year". But `1950` alone is refused, and after the names it's the same rough search again. Neither
    that advice nor the desk's instructions mention `1950-1950`.

## 2027-01-07, after the ticket "Five ways that a recorded marriage isn't found"

The three bugs above are fixed. So are gaps 1, 2, 3 and 10, the initials of gap 4, and the full stop
of gap 13. The owner has decided that the other gaps stay as they're built.
