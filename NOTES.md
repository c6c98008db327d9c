# Notes

## Rules that must always hold
1. A marriage is found if one partner's surname starts with one beginning, the other's starts with
   the other, and the year and any given beginnings fit. A recorded former surname is as good as the
   present one. No other marriage is found, so one partner can't stand for both beginnings.
2. A given name counts only for the partner whose surname it's typed with, and adding one never
   adds a marriage.
3. A beginning that fits a word of a given name also fits that word cut short with a full stop.
4. Swapping the two names never changes the answer, with or without given names.
5. A marriage is listed once and counted once, however many of its names fit and however often its
   entry was typed. Two different couples on the same page are both still found.
6. When there are too many results, the clerk is asked about the surname whose next letter leaves
   the smallest worst case, unless both are whole. Whether a question is about a surname or a given
   name, every marriage in the list is still there after one of its answers.
7. A year typed with fewer than four digits is never searched for.
8. The volume and page that are shown are the ones in the register. A register that can't be read
   in full is refused, and never searched in part. README.md's limits give the damage that can't be
   noticed.
9. A double quote that's alone in its cell, as a ditto mark, never hides a marriage or gives it
   another's page, unless it pairs with another quote on its own line, or closes a stray quote that
   has more after it. README.md's limits show both.
10. Every former surname in a cell finds its marriage, however short it is. So long as the register
    is accepted, no answer depends on which separator is between them, and writing one twice in its
    cell never changes which marriages are found.

## Other rules
These add to what SPEC.md and README.md say.

### Names
- Korean is matched by whole syllables, so 기 doesn't find 김. Marks that make another letter have
  to match: й isn't и, ゴ isn't コ, and the vowel signs of Hindi or Thai count. רוזן, with its final
  letter, doesn't find רוזנברג.
- Digits in a surname or a given name count as letters. If a search with digits finds nothing, the
  clerk is told where a year goes.
- A surname with no letters, such as ?, is found by `-` or by `$` alone. A given name with no
  letters, even a quoted ditto mark, is unknown, and `+$` finds only those.
- White space, hyphens and commas separate a given name's words, but a slash doesn't. Any dash counts
  as a hyphen, and the Arabic and East Asian commas count too.
- Only a plain full stop shortens a word. One after a space, or after a word with no letters, shortens
  nothing. All the words run together are never shortened.

### Typing a search
- A trailing `+` is ignored, but a second one is refused wherever it is, as in `mu+ada+`.
- `find` takes `-+ada` for an option, and refuses it. `+ada` means the same, and the desk takes both.
- At the desk, a lone `+` clears the given beginning that was asked about. Any `+` answer is refused
  unless the last reply had a given-name question.
- After a line that it can't understand, such as one with a short year, the desk says so and carries
  on. It exits with 2 at the end.

### Replies
- A heading has the partners in order of surname beginning, and then of given beginning, none first.
  If both have the same worst case, either question is about the first.
- "The name ends there" is an answer to "what's the next letter", and counts toward the worst case.
  Otherwise a Li could never be told from all the Lins and Lindqvists.
- The counts beside a question can add up to more than the list, since a marriage with several
  fitting names can remain after more than one answer.
- The given-name question follows "Both names are whole" or "One more letter may not shorten the
  list", and nothing else. Only a partner who has a letter or `$` to offer is asked about.
- An unknown given name offers no letter, but is counted in each answer. A shortened word offers just
  its recorded letters and `$`, and is counted in each answer once all its letters have been typed.
- A volume, page or year is shown plainly, so 007 and 7.0 are both 7.

### Reading a register
- A volume or a page is a whole number from 1, and a year is from 1 to 9999. One such as 7.5 or 1,200
  is refused, and so is a blank surname.
- Other columns are ignored, but no two may have the same name.
- A space, a hyphen or a slash doesn't separate former surnames, and a present surname is never
  split. Spaces around each are dropped, empty parts are ignored, and they're listed in the cell's
  order. A line break in a cell is LF, CR or both. `invent` writes semicolons.
- In the check for quotes that join entries, a line ends with LF or CR LF. It looks like an entry if
  it has a whole row's commas, and three cells that are numbers or just quotes.
- The check for a cell that begins as a bare ditto's would covers the header and ignored columns too.
- Such a cell, or a surname of ditto marks, is reported by its row's first line, and only if nothing
  else is wrong anywhere in the file. Of several, the first row's is reported.

### Repeated entries
- A partner has the former surnames of all an entry's lines, for a search and for both questions. So
  one partner's from one line and the other's from another find the marriage together.
- If both partners have the same name, which way round a repeat goes is a guess. It's the way that
  adds fewer former surnames to the earlier lines', as they're spelled. If that's a tie, it's the way
  that makes fewer pairs of the two partners' surnames, and then the way that it's written. A surname
  that's written twice in a cell counts once, though a list shows it twice.
