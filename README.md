# Gravestone Reading Board

This is a web page for a shared laptop in an old cemetery, where the inscriptions are wearing away.
Visitors each read a stone by themselves, and type what they can see. The board lines their readings
up letter by letter, checks the ages against the dates, and sends the next visitor to the letters
that are still in doubt. The cemetery's keeper gets a combined transcription of each stone, and a
short list of places to look at again.

There is no server, and everything is kept in the one browser. The page is written in Stet, whose
pages are experimental, and it has only been tried in Chromium.

## Starting it

Run this in the project's folder, and open http://127.0.0.1:8080.

    stet run --watch

To put it on a web host, run `stet release`, which writes the site to site/dist.

## Taking a stone from Unread to Agreed

The board begins with nine invented stones, which are drawn on the screen under a torch that you can
move. Here you play three visitors and then the keeper.

1. Click the card **A7**, under Unread. Give the name `Ada`, and type this under "What you can see".
   A `?` is a letter that you can't read, and `...` would be a longer stretch.

       Here lyes
       Samuel Or?e
       mariner
       born 1702
       died 14 Jan 1766
       aged 63

   Press **Hand in my reading**. The page says "Stone A7 moves from Unread to Read once." Press
   **Finish and hand over**.

2. Take A7 again as `Ben`. Type the same six lines, but with `Orme` for `Or?e` and `1765` for
   `1766`, and hand them in. The page says "Stone A7 moves from Read once to Disputed. You helped to
   agree 50 letters." Press **Finish and hand over**.

3. Take A7 once more. The card now sends you to "Line 2, word 2, letter 3" and "Line 5, word 4,
   letter 4", without saying what anyone typed there. As `Cy`, hand in the six lines with `Orme` and
   `1766`. The page says "Stone A7 moves from Disputed to Agreed. You helped to agree 2 letters."
   Under Dates, it says "Born 1702 and died 14 January 1766 fits “AGED 63”." Press **Finish and hand
   over**.

4. Press **Keeper's desk**, type a new passphrase such as `lychgate` in both boxes, and press **Open
   the desk**. Then press **Download the transcriptions**. The file, transcriptions.txt, has all
   nine stones, and this is the entry for A7.

       Stone A7 (invented): Against the north wall
       Agreed, by Ada, Ben, Cy

           HERE LYES
           SAMUEL ORME
           MARINER
           BORN 1702
           DIED 14 JAN 1766
           AGED 63

## What is proved, and what is only tested

Stet's compiler proves these for every input.

- A stone's readings are only opened to a visitor who has handed one in, and its card holds none of
  their letters.
- Every agreed letter was typed by two different readers, and an illegible mark supports nothing.
  Readers are told apart by name, so someone who gives two names counts twice.
- Every doubtful letter of a disputed stone is on the keeper's list until the keeper closes its
  place.
- Once a person's dates of birth and death have been found in full, a wrong age in years is flagged.
  The date check never changes a letter.
- Closing a place, or changing a reader's name, never changes what anyone typed.

Lining up the right letters is only tested, and so is finding the dates and working out whose they
are. Both are best guesses, so a stone with no flag may not have been checked. All that the page
draws is only tested, and so are saving, reloading and backups. Nothing proves that the page won't
stop with an error.

To check it all, run `stet prove --thorough` and then `stet test --thorough --scripts`.

## The full rules

Each subject has its rules, then just what is proved of them, and then its limits. The gaps in the
proofs that are given above apply to all of them.

### What a visitor can see

**A visitor never sees earlier readings before handing in their own.** Afterwards, they see how
theirs compares. A reading has at most 1,000 characters.

- Left untouched, a comparison clears after one minute, a half-typed reading is covered after two,
  and the desk locks after three. A blank form stays open. A passphrase, or a name on the cover,
  that's typed and left goes after two minutes. Until then, anyone who walks up can see or use these
  things.
- To get back a covered reading, its reader gives their name again, which the cover doesn't show. A
  third wrong name discards it.
- The box for the reading is locked until the name has a letter or a figure in it, and a card opens
  with the cursor in the name unless that's filled in. If the name is emptied, the box keeps its
  text but locks again, with a warning, and the reading is discarded when it would have been
  covered.

How it's checked:
- Proved: handing in gives a visitor a receipt. It opens the readings of that stone only, and only
  if one of them was handed in under their name. Any new reader's reading is taken if it's within
  the limits, even if it's just "...". Only the keeper's passphrase gives the key to the desk.
- Proved: a card holds the keeper's label, its stage, three counts and the places in doubt, and
  nothing else. The places are worked out with the letters blanked out.
- Proved: a covered reading can't be read or changed. Only the name that's on it brings it back,
  just as it was, and a third wrong name discards it. A reading only takes typing while it has a
  name that would bring it back.
- Checked by the compiler, through package.stet: only `ui/saved` can use the storage or open the
  lock, only `ui/visit` can get a receipt from it, and only the comparison can ask it for a
  receipt's readings.
- Only tested: the timers, that `ui/saved` gives out readings only for a receipt or a key, that no
  screen or notice keeps them afterwards, and that a card with nothing closed is the same whichever
  letters were typed.

Limits:
- Handing in just "..." opens a comparison, so someone can see the readings under a made-up name.
- The cover stops a stranger, but not a friend who knows the name. Undo and Redo can bring back a
  name that was left there, and the same wrong name given three times discards the reading.
- A reload loses a half-typed reading.

### Names

**A reader is a name,** ignoring case, spaces and punctuation. It needs a letter or a figure, and
has at most 40 characters once the spaces around it are dropped.

**No stone takes two readings under one name.** It refuses a name if one of its readings has that
name now, or was handed in under it, even a reading that's set aside.

**The keeper can change a name,** with the "Change the name" button on a stone's record.
- It changes on all of that reader's readings, on every stone, set aside or not, and on their closed
  flags. The page says how many readings they have, counting any that was already spelled that way.
- What was typed, every transcription, what's closed and the keeper's notes all stay as they were.
- The new name may be one that the board knows, whose readings keep their own capitals. But it's
  refused if both names have read the same stone, even if one reading is set aside, since one person
  could then agree a letter alone. The refusal names the stone, and nothing changes on any other.
- The old name is then free on the stones that weren't read under it, and whoever gives it there is
  a new reader. The keeper can still change it back.
- Readings with as many letters are lined up in the order of the names that they were handed in
  under. So that name stays in the saved board and its backups, though nothing shows it.
- A comparison that's open in another tab takes its reader's new name. Restoring an earlier backup
  undoes the change.

How it's checked:
- Proved: no stone has two readings under one current name, and a stone refuses a name as above.
  Changing a name, or setting a reading aside, keeps the name that it was handed in under.
- Proved: a change is taken exactly when the old name has a reading, the new one is within the
  limits, and no stone has a reading under each. Then all of that reader's readings and closed flags
  have the new name, and nobody else's changes. A refusal changes nothing.
- Proved: nothing else on a stone changes. Every reading keeps its words, whether it counts, and
  what it's sorted by before the readings are lined up. Every closure keeps its date and note.
- Proved: if the stone has the same places and flags afterwards, but for the name, what was closed
  is still closed and what was open is still open. For an open flag, that assumes that no backup has
  been edited by hand.
- Checked by the compiler: a change takes the keeper's key.
- Only tested: telling names apart, whether one has a letter or a figure, dropping the spaces, the
  reason for a refusal and the number that the page gives. So is that a stone does have the same
  places, flags and transcription afterwards, down to the order in its brackets, and that a
  half-typed name goes when the desk locks.

Limits:
- Names are taken on trust. Someone who gives two counts twice, and can read a stone again having
  seen its readings. They keep both names, but the keeper can set one of those readings aside.
- Spaces don't tell names apart, so "Paul A." is Paula, and changing one changes both. Some emoji,
  such as ❤️, count as a letter, so "Maud ❤️" isn't Maud.
- Changing a name to one that the board knows joins the two without asking. Only a backup parts
  them.
- A saved board or a backup that already has two readings of a stone handed in under one name loads
  as it is, and both count.

### Marks

**A reading is stored exactly as it was typed, and is compared by its marks,** which are its
letters, its figures and its illegible marks. Capitals, punctuation and spacing aren't compared.
Invisible characters are ignored, and so is an accent that isn't on a letter. Saved readings are
read by these rules too.

- **One illegible letter** is each `?`, `*`, `_` or `#`.
- **An illegible stretch** is `…`, two or more dots on one line with only spaces between them, three
  or more hyphens in a row, or two hyphens that touch a letter or a figure on exactly one side, as
  in `18--`. So is the word "illegible" or "unreadable", with or without capitals or brackets.
- **Punctuation** is a single dot, a single hyphen, any other two hyphens, as in `1799--1862` or
  `Lee -- died`, and any other symbol but `&`. So is the first dot of `Oct. ...` or `Oct. . . .`,
  which are the word OCT, a space and a stretch.

How it's checked:
- Proved: a reading is stored as it was typed, and setting it aside doesn't change its words.
- Proved: `?`, `*`, `_`, `#`, `…`, a dot and a hyphen never become a letter. Apart from stretches,
  the marks are just the letters and the `?`, `*`, `_` and `#` that were typed, in order. A reading
  with `…`, `..` or `---`, or `--` with a letter or a figure on just one side, has a stretch among
  its marks.
- Only tested: putting the typing in capitals, taking "illegible", "unreadable" and spaced dots for
  a stretch, taking other hyphens for punctuation, ignoring a stray accent, and where a stretch and
  the gaps fall.

Limits:
- No list of marks can be complete. Any other word is taken for part of the inscription, so guesses
  such as "18xx" or "[worn]" can be agreed, and so can a guess in brackets. "1--0" twice makes 1860
  into 1 0.
- Dots and fractions aren't compared. "1.12.1860" against "11.2.1860" is agreed as 1 1 2 1860, and
  "2½" against "2¼" as 2.

### Agreeing a letter

**Each agreed letter has two different readers, and an illegible mark supports nothing.** The
readings are lined up in columns, one for each letter, and each column is voted on. A letter wins if
two different readers have it, and so do two thirds of those who could make the place out, so a tie
is never agreed. The vote stands unless a rule under "Outvoting a line" or "Doubles and copies"
holds it back.

A card is **Unread**, **Read once**, **Disputed** or **Agreed**. It's agreed when it has letters and
none is in doubt. The transcription has the middle opinion of each gap between words, and a tie goes
to the wider.

**Readers who stop early never erase a word or a line that someone else saw.** Leaving out a whole
line, or whole words at the start or end of a line, is never a vote against them, however short they
are. Nor is leaving out more than three letters at the edge of a line, or a blank beside the
reader's own illegible mark. Any other slip within a word is voted on, and so is a word that's left
out in the middle of a line.

How it's checked:
- Proved: two different readers, neither set aside, have each agreed letter of the transcription in
  that very column. A letter wins its vote, and a card is agreed, exactly as above. The
  transcription shows each vote as it fell, but for those that are held back. A column that's in
  doubt shows each letter that anyone has in it.
- Proved: lining up never adds, drops, changes or reorders a mark. That rests on each mark being
  given one column, which is checked on every call.
- Proved: a column is left out only if two different readers read past it, and saw no letter there.
  Leaving out whole words at the start of a reading, or at the end of a line, doesn't count as that,
  and nor does a blank beside the reader's own illegible mark. The one exception is for someone who
  typed a letter once where another reader has it twice running.
- Only tested: that the right letters share a column, when that exception applies, and the square
  brackets of a download.

Limits:
- Only whole words are safe. Two readers who stop partway through one can outvote its last letter or
  two, so "aged 57" once and "aged 5" twice is agreed as AGED 5, and "died 18" or "died 18—" twice
  makes 1860 into 18.
- One of two readers can put a stray space in the transcription.
- A slip can mislead the alignment if it happens to match the word beside it, as "LEES" does "LEE
  SON". So can words that are nearly the same, as in "1 11 11" or two lines that end in one year. A
  word may then be lost, or a reader be taken to have seen a copy, or to have skipped it. A line
  that follows "..." and is typed almost alone may be set apart from the same line with a slip in
  it.
- "R.I.R." against "RIP" twice may stay in doubt.
- Two readers' illegible marks are now and then given a column of their own, which keeps a stone
  disputed although two others read all of it.

### Outvoting a line

**Two readers can't outvote three letters of someone's line, or more than a third of its letters.**
Three readers can. The line is as the outvoted reader typed it, and its illegible marks aren't
counted. Nor are the letters that three or more outvoted, so two can still put right a slip beside
those.

How it's checked:
- Proved: once the readings are lined up, no line of any of them loses that much to just two readers
  in the transcription. Where the votes would have it so, those letters are in doubt, and this rule
  holds back no others.
- Only tested: where a reading's lines begin, and that a card whose three readers skip different
  lines isn't agreed with a line missing.

Limits:
- This doesn't keep different lines apart. If nobody typed both, they may be laid over each other. A
  short word can then be outvoted, as the IN of "In memory of" is by two readers of "Hannah Hall",
  and three readers of one line can outvote any other in its place.
- Nearly identical lines may be taken for one, so a card can be agreed with one of them missing.
  "Aged 57" once and "aged 59" twice is agreed as AGED 59. So may a line whose letters all come in
  another, as "Hester" does in "also her sister".

### Doubles and copies

**The board doesn't guess at how many copies a stone has,** or at the order of its lines.
The later copy is held back until it has the readers that this table asks for, or the keeper sets
readings aside.

| What comes twice or more | Who has to have seen all the copies | What counts as seeing one |
|-|-|-|
| A letter within a word, or a word, running | Two different readers | Any letter or `?`, even a wrong one. Part of a word will do if it has no wrong letter. |
| One, two or three letters or figures, running | One reader | Only the right letters. |
| The words of anyone's line, anywhere | One reader | A letter or a `?`. Part of the line will do, unless more than a third of that part differs. |

- A stretch never counts as seeing a copy. A repeated word may be on one line or two, and spaces and
  line breaks make no difference to the second row.
- A double letter has to meet both of the first two rows, so "Wil?iam" and "Wi?liam" never add up to
  WILLIAM.
- To type one letter where another reader typed two is a vote against the second, which can outvote
  it, even if more was left out beside that word. It isn't if the reader stopped partway through the
  word, or has an illegible mark next to the letter on the same line, as in "... 1 May".
- A copy that the last two rows hold back is listed as "no one reader saw all the copies", and can
  be closed like any place. The transcription marks it as it does one reader's letters.

How it's checked:
- Proved, of the first row: wherever a word of the transcription has an agreed letter twice running,
  two different readers each typed something for both. For each repeat that's found, two different
  readers each typed something for every copy that's agreed, and this row holds no letter back
  anywhere else.
- Proved, of the second: wherever such a group is agreed twice or more running, one reader typed all
  of those copies legibly. It only holds back the last copy of a run that nobody typed legibly.
- Proved, of the third: if the words of anyone's line, as they typed it, are agreed twice or more,
  one reader typed a letter or a `?` in every copy. It only holds back a later copy, and never if
  someone typed every copy just as it's agreed.
- Only tested: finding repeated words, taking three copies or more as one repeat, and that those who
  typed fewer copies vote together, whatever they left out on other lines. So is how much of a line
  will do, and that the third row covers a line that's worn in every reading, unless each has a
  stretch at one end of it.

Limits:
- Any other phrase that comes twice is only voted on letter by letter. For a line or a short group,
  such as "R.I.P. R.I.P.", one reader of both copies will do.
- Part of a line can still be agreed twice, if it's nobody's whole line, as when two readers type
  "died 1860 aged 59" and two "aged 59 died 1860". So can a line whose second copy has a similar
  line laid on it and outvoted.

### Places to look at again

**The next visitor is sent to the doubtful letters.** A place is "probably lost" if nobody made out
any of its doubtful letters, and three readers found each illegible. Visitors are no longer sent to
it, but its stone stays disputed until the keeper closes it.

How it's checked:
- Proved: each doubtful letter of a disputed stone is in a place that takes in its line, its word
  and its position, and each place has a doubtful letter in it. Every open place is on the keeper's
  full list. It's on the card too, unless it's probably lost. Nothing that's closed is on either.
- Proved: the next card is never one that's agreed or closed with gaps, and there's one unless they
  all are.
- Only tested: that a place is no wider than it needs to be, where its chalk mark goes, what counts
  as finding a letter illegible, and which stone comes next.

### Dates

**Dates that don't add up are flagged, and never corrected.** A stone whose letters are agreed is
agreed even if its dates are wrong, and keeps its flag. Under "Dates", its record shows the ages
that were found to fit.

The agreed letters are always checked. So is each counted reading until the stone is agreed, and
after that the agreed letters as each reader spaced them. So a stray space inside a figure can raise
a false flag, but can't hide one that another reader's spacing shows.

Dates are read in English, with Arabic figures, and only in these wordings.
- **A date** is a year of four figures, after any day and month in either order. A day may end in
  ST, ND, RD, TH or D. A month is its first three letters or more, or JANY, JANRY, FEBY, FEBRY, APL,
  AUGT, SEPR, SEPTR, OCTR, NOVR or DECR. THE, YE, DAY, OF, IN, YEAR, OUR, LORD and A.D. may be part
  of it. Of 3.4.1801 only the year is used. A year with a worn figure, such as `18?1`, still counts
  as a date, but its person isn't checked.
- **An age** is AGED, AGE, AGE OF, AE, Æ, AET or ÆT and then figures, or a wording such as "in her
  67th year", which means 66. An age in days may be two out. A figure is in years unless it has one
  of these units, and fractions aren't understood.
  - Years are YEARS, YEAR, YRS, YR or Y.
  - Months are MONTHS, MONTH, MTHS, MTH, MOS, MO or M.
  - Weeks are WEEKS, WEEK, WKS or WK.
  - Days are DAYS, DAY, DYS, DS or D.
  - Hours and minutes are HOURS, HOUR, HRS, HR, MINUTES, MINUTE, MINS, MIN, or M after hours. An age
    that's only in these is reported as not checked. Its dates can still be flagged.
- **The words for birth and dying** are BORN, and DIED, DEPARTED, OBIIT or FELL ASLEEP. A lone B
  directly before one date, with a lone D directly before the next, means born and died. The D of
  A.D. never does.

These say whose each date is.
- ALSO begins a new person. Two dates side by side are a birth and a death, and a date with no label
  is a death if an age follows it.
- **A word for birth or dying with no date of its own is like any other word.** Its date is the next
  one, unless another such word or ALSO comes first, or that's one of two side by side. Once a
  person has a date for that word, it doesn't take a burial, a date that's beyond an age and other
  words, or their unlabeled death. If a month or a wholly worn word comes straight after it, it
  counts as having a date.
- **A burial** is a date directly after BURIED or INTERRED, with or without ON. If a death has been
  given, the age stays with that death, and the burial is only checked for an impossible day. If
  not, it's a date with no label.

How it's checked:
- Proved: the transcription is worked out without the date check. With both dates in full, an age in
  years passes only if it's exactly right. With parts missing, a true age passes and one that's two
  years out doesn't.
- Proved: each impossible day that's found gets a flag. Once a person has been given both a birth
  and a death, on days that exist, they get a flag if their age fails that check or they died before
  being born. Each age that's found is given to one person.
- Proved: the agreed letters and the readings are checked as above. There are no other flags, and
  each is on the keeper's full list until it's closed.
- Only tested: finding the dates and ages, working out whose they are and which is the birth,
  writing out the letters for the check, which days are impossible, ages in months, weeks or days,
  and the wording of a flag.

These aren't checked:
- A birth that follows the death or the age, as in "died 1860 aged 40, born 1801", or "1801 to
  1860".
- An age written "43d year", an age after "buried here 6 May 1860", a day with no year, as in "born
  31 April", or a day that follows its year, as in "1860 Feb 30th".
- An age whose next word is in doubt and may be its unit, going by the letters that are legible.
  That includes "...", even on the next line. Each reading is checked by the same rule.

These can go wrong:
- Names aren't understood, so in "John 1801-1860, Mary buried 1870 aged 65" the age is taken for
  John's, and raises a false flag. So is that of "Mary died aged 65", and in "John born 1801 died
  young, Mary died 1870 aged 65" her death is too. ALSO before Mary, or an age for John, keeps them
  apart.
- Two years side by side are taken for a life, so "died in the Great War 1914-1918, aged 22" gets a
  false flag, and "born 1790, Vicar 1820-1860, died 1861 aged 40" gets none.
- An age is read across the end of a line or a phrase, so "aged 59, Day by day" and "a good old age,
  3 May 1890" raise false flags. So does "the 30th year of his ministry", which is taken for the
  age.
- A year isn't noticed if it's wholly worn away, or if a stretch joins it to a word. A label or an
  age may then go to the wrong date, and raise a false flag. So may a surname such as May before a
  year, and "1691/2", which is read as 1691.
- A date with no year doesn't stop its word from taking the next, so "born 9 May, married 1825" is a
  birth in 1825. After FELL ASLEEP, a date with no year isn't noticed at all.
- For someone born on a 31st who died in March, a true age in days may be flagged.

### Closing

**On a stone's record, the keeper can close any date flag or place in doubt.** The record's Look
again list has both. A closure has that day's date, and a note if they like, which is one line of up
to 200 characters, less the spaces around it. What's closed leaves the Look again lists and the
visitor's card, and goes under "Closed by the keeper" on the record and in the download. Reopening
deletes the closure, and is the way to change a note. Closures are saved with their stone, and are
in its backups.

**Nothing is treated as closed unless the keeper closed exactly what it now says,** but for a name
that they've changed since.
- A flag is closed while the stone has one with exactly that wording, from the same source: the
  agreed letters, or the same reader. If a stone has the very same flag twice, one closure covers
  both.
- A place is closed while the stone has one at the same line, words and letters, whose words are
  written just as before in the download. Who typed them, and "probably lost", make no difference.
- A closure that matches nothing is marked "No longer applies" on the record, where it can be
  deleted, and is left out of the download. It applies again if the same flag or place comes back.

A stone that would be disputed, and has at least one place and none that's open, is **Closed with
gaps**. Flags play no part. It isn't counted as agreed, and no visitor is sent to it. A visitor can
still take its card, and their reading counts like any other.

**Closing or reopening never changes a letter, agrees one, or removes a flag from the record or the
download. No visitor ever sees a note,** before or after handing in.

How it's checked:
- Proved: a flag or a place is closed, a closure no longer applies, and a card is closed with gaps,
  exactly as above. Each flag and place is in just one of two lists, open and closed.
- Proved: a closure is taken exactly when the stone has that flag or place now, it isn't closed
  already, and the note has at most 200 characters. A refusal changes nothing. Handing in, setting
  aside and editing a card leave closures as they were.
- Proved: closing and reopening change that stone's closures and nothing else on it or on any other.
  The transcription, the date checks and the flags are worked out from the readings alone, and no
  closure changes whether a card is agreed.
- Proved: all that a card takes from closures is its stage and which places to leave out, and a note
  makes no difference to either.
- Only tested: how a place's words are written, that the form closes what it showed even if another
  tab changes the stone, the date, and the stage that a comparison says a stone came from. So is
  that the record and the download show both lists, that no visitor's screen shows a note, and that
  a half-typed one goes when the desk locks.

Limits:
- A hand-in can open a closed place just by changing the order of its rivals, from `[8/3]` to
  `[3/8]`.
- A fault that several readings share is flagged under one name, and is open again if it passes to
  another reader.

### The keeper's desk

The desk has the Look again list, and a record of each stone, with its transcription and each
reading as it was typed. There the keeper can add real stones, set a bad reading aside, download the
transcriptions, and save or restore a backup. Downloads have the readings and the keeper's notes in
them, so move those off the shared laptop.

The passphrase is chosen the first time that the desk is opened. Anybody can do that, so the keeper
should do it first. To reset a forgotten one, delete `lock` from the site's local storage.

**Stones are only removed, or a backup restored, after the keeper says yes.**

How it's checked:
- Proved: neither happens until a question has been answered with yes.
- Only tested: that the question goes when the desk locks, so that a visitor can't answer it.

Limits:
- The passphrase stops accidents, and not someone with the browser's developer tools. If the saved
  one is lost or damaged, nothing says so, and anybody can choose a new one.
- The desk's search doesn't find a word that's in doubt. A plot is cut to 12 characters, with no
  message.

### Saving

**While the board has work that isn't saved, every screen says so,** and nobody can dismiss that. It
happens when the storage is full, for one. The warning asks visitors to tell the keeper, and the
keeper to save a backup, which has the unsaved work in it. Each later change tries again to save
everything, a new passphrase too, and the warning goes once that works.

**If the saved board can't be read, the page says so** until the keeper restores a backup or
dismisses the warning at the desk. The next save, or the dismissal, keeps the damaged text under
`board.unread`.

How it's checked:
- Only tested: that after each kind of change, the first warning shows just if the tab's board isn't
  the stored one, and that the second stays until the keeper has dealt with it.

Limits:
- Unsaved work, and its warning, are only in the tab where it was done. If another tab saves
  meanwhile, the first won't write over that, and goes on warning. Only a backup from it keeps its
  work.

### Speed

With 300 stones of three readings each, handing one in took under a second. With 200 stones of five
readings each, a hand-in or a reload took 2 seconds at 160 characters, and 6 at 320. Every change
works out every stone again, so one stone with 30 readings of 300 characters slows the whole board
by seconds. Setting some aside cures that.

## The code

The rules are in site/src, and have no vars or views. The state and the views are in site/src/ui.

| Job | Where it's done |
|-|-|
| Turning typing into marks | `marks` |
| Lining the readings up | `alignment`, with `search`, `seating` and `repeats` |
| Voting on each column | `collation`, with `verdict`, and `blanks` for what a blank means |
| Holding a vote back | `holding/outvoting`, `holding/doubles` for the first row of the table of copies, and `holding/unseen` for the other two |
| Setting out the transcription | `transcript`, with `gaps`, and `report` for the download |
| Finding the places in doubt | `doubts`, with `places`, which only gets an outline with no letters |
| Checking the dates | `clues` finds them, with `date_words`. `lives` says whose they are, and `dates` checks them, with `ages` |
| All that comes of one stone's readings | `study` |
| What to look at again | `reasons`, `closures` for what's closed, `errands` for the keeper and `queue` for a visitor |
| Keeping the readings and notes private | `board`, with a part in board/ for each job, and `reading`, `renaming`, `refusals` and `lock` |
| A reading that's still being typed | `sheet` |

A file whose name ends in `_spec` only defines the words that its namesake's claims use, and is
never built. Don't merge the two, or one slip would change both. Longer lemmas are in the folders
called proofs.

Tests are filed by subject, beside the code that they try. They share helpers.tests and
date_helpers.tests, and the page's tests share steps.tests. The walk-through above is a test in
app.tests.

The page uses Stet's look, icons, dialogs, toasts, uploads, data_table and zoomable. It leaves out
sortable, because only readings may move a card, and diff_view, which compares two texts and not
several. The letter-by-letter grid is a plain table, since data_table's sorting and its cards on a
phone would break up the columns.
