# Notes

## Open questions
- Rule 14 is only kept for a ditto mark that's alone in its cell, in a row with no cell too many. The
  ticket asks for just one new refusal, and these two get past it. Should they be refused too?
  - A bare ditto that has more after it, as in `" Maria` or `";Roth`, looks like any quoted name. If a
    later ditto closes it, and one of the joined lines doesn't look like an entry, a line is swallowed.
  - Two bare dittos on one line are read as one cell. That's refused as a short row, unless an
    unquoted comma makes up the number, as in `1,2,1950,",",Ott, Weiß,Otto,Nowak,`.

## Rules that must always hold
1. If one partner's surname starts with one beginning, the other's starts with the other, and the
   year and any given beginnings fit, the marriage is found. A recorded former surname is as good as
   the present one.
2. No other marriage is found. One partner can't stand for both beginnings.
3. Swapping the two names never changes the answer, with or without given names.
4. A marriage is listed once and counted once, however many of its names fit.
5. When there are too many results, the clerk is asked about the surname whose next letter leaves
   the smallest worst case, and every marriage in the list is still there after one of the answers.
6. The volume and page that are shown are the ones in the register. A register that can't be read
   in full is refused, and never searched in part.
7. Every former surname in a cell finds its marriage, however short it is, and whether a semicolon,
   a comma or a line break separates it from the others. That includes ， 、 ، ； and ؛.
8. Changing one of those separators to another never changes an answer, unless the check for stray
   quotes then refuses the register. That check comes first.
9. A year typed with fewer than four digits is never searched for.
10. A given name counts only for the partner whose surname it's typed with, and adding one never
    adds a marriage.
11. Every marriage in a list is still there after one of the given-name question's answers.
12. An entry that was typed more than once is listed once and counted once.
13. Two different couples on the same page are both still found.
14. A double quote that's used as a ditto mark never hides a marriage, or gives it another's page.
15. A beginning that fits a word of a given name also fits that word cut short with a full stop.
16. Which marriages are found never depends on which separator is between former surnames, or on one
    being written twice in its cell, so long as the register is accepted.

## Other rules
- "Roughly the year" is two years either way. A range of years is exact.
- "Too many" is more than 20, which the clerk can change.
- "The name ends there" is an answer to "what's the next letter", and counts toward the worst case.
  Otherwise a Li could never be told from all the Lins and Lindqvists.
- A surname is matched from its very start: "berg" doesn't find van der Berg, nor "jones"
  Smith-Jones. "mu" finds Müller, but "mue" doesn't.
- A given beginning follows a `+`, and is read like a surname's. It fits if it begins any word of the
  recorded given name, or all the words run together. A trailing `+` is ignored, but a second one is
  refused wherever it is, as in `mu+ada+`.
- White space, hyphens and commas separate a given name's words. Any dash counts as a hyphen, and the
  Arabic and East Asian commas count too. A slash or a middle dot doesn't separate.
- A plain full stop ends a word of a recorded given name, and marks it as shortened. Such a word also
  fits every given beginning that starts with its letters. A full stop after a space, or after a word
  with no letters, shortens nothing. All the words run together are never shortened.
- A shortened word offers just its recorded letters and `$` to the given-name question. Once all its
  letters have been typed, it's counted in each answer.
- A given name with no letters fits every beginning, and `+$` finds only those. It offers no letter
  to the given-name question, but is counted in each answer.
- The given-name question follows "Both names are whole" or "One more letter may not shorten the
  list", and nothing else. It's about the partner whose next letter leaves the smaller worst case,
  of those who have a letter or `$` to offer.
- At the desk, one word that begins with `+` replaces the given beginning that was asked about, so a
  lone `+` clears it. It's refused unless the last reply had a given-name question.
- `find` takes `-+ada` for an option, and refuses it. `+ada` means the same, and the desk takes both.
- Other spellings of a name don't match: "th" doesn't find Þórðarson, katakana doesn't find
  hiragana, and רוזן, with its final letter, doesn't find רוזנברג.
- Only the separators of rule 7 split former surnames: not a space, a hyphen or a slash. A line
  break is LF, CR or both. Spaces around each surname are dropped, empty parts are ignored, and
  they're listed in the cell's order. Present surnames are never split. `invent`
  writes semicolons.
- Korean is matched by whole syllables, so 기 doesn't find 김. Marks that make another letter have
  to match: й isn't и, ゴ isn't コ, and the vowel signs of Hindi or Thai count.
- A list is in order of year, volume and page, and then as in the file.
- Lines are one marriage if they have the same volume, page and year, and the same two partners in
  either order. A partner is the same if the given name and the present surname are written exactly
  alike, apart from spaces around them. A list shows the first of those lines, in that line's place.
- A partner has the former surnames of all those lines, for a search and for both questions. So one
  partner's from one line and the other's from another find the marriage together. A list may then
  show a marriage without the former surname that found it.
- If both partners have the same name, a repeat is taken whichever way round adds fewer former
  surnames to the earlier lines', as they're spelled. If that's a tie, it's the way that makes fewer
  pairs of the two partners' surnames, and then the way that it's written. A surname that's written
  twice in a cell counts once, though a list shows it twice.
- A register needn't end with a line break, since spreadsheets write such files. So rule 6 can't
  cover a file that's cut between lines, or inside its last cell.
- A quoted cell may have several lines. But the register is refused if quotes, such as two ditto
  marks, join a line that looks like an entry to another one or to the header. Such a line has a
  whole row's commas, and three cells that are numbers or just quotes.
- It's also refused if any quoted cell, even in the header or an ignored column, has a line break (LF
  or CR) and begins, spaces aside, with a plain comma or a line break. The message gives the row's
  first line. Any other fault in the file is reported instead, even if it's on a later line.
- A volume or a page is a number from 1, and a year is from 1 to 9999. Other columns are ignored,
  but no two may have the same name.
- A typed year that's too short is refused like any bad year, with exit code 2. The century is never
  guessed. A year in the register may be short, and years are shown without zeros in front.
- A number is shown plainly, so 007 and 7.0 are both 7. One such as 7.5 or 1,200 is refused.
- A present surname, or any one former surname, is refused if it has only the marks " “ ” „ or 〃,
  spaces aside. The message gives the column and the row's first line. Here too, any other fault is
  reported instead. Of several dittos of either kind, the first row's is. Such a given name is unknown.
- A blank surname is refused. Any other with no letters, such as ?, is found by `-` or by `$` alone.
- Digits in a surname or a given name count as letters. If a search with digits finds nothing, the
  clerk is told where a year goes.
- A heading has the partners in order of surname beginning, and then of given beginning, none first.
  If both have the same worst case, either question is about the first.
- The counts beside a question can add up to more than the list, since a marriage with several
  fitting names can remain after more than one answer.
- At the desk, spaces separate the names, so van der Berg is typed as vanderberg. After a line that
  it can't understand, such as one with a short year, the desk says so and keeps its last search and
  open questions. It carries on, and exits with 2 at the end.
