# Gravestone Reading Board

A page for a shared laptop in an old cemetery. Visitors each read a worn stone by themselves, and the
board lines their readings up letter by letter, carries each card from **unread** through **read
once** and **disputed** to **agreed**, and sends the next visitor to the letters still in doubt. A
stone that can't be settled ends as **closed with gaps**.

It's written in Stet, whose pages are experimental, and it has only been tried in Chromium.

    stet run --watch    # serves it at http://127.0.0.1:8080
    stet release        # writes the site to site/dist

## Using it

**Visitors** take a card, give their name and type what they can see, with `?` for a letter that they
can't read and `...` for a longer stretch. Once it's handed in, they see how it compares. The board
begins with nine invented stones, which are drawn on the screen under a torch that you can move.

**The keeper** opens the desk, choosing a passphrase the first time. It has a short list of places to
look at again, and each stone's combined transcription. There the keeper can add real stones, set a bad
reading aside, put a name right, download the transcriptions, and save or restore a backup. Everything
is kept in this one browser. To reset a forgotten passphrase, delete `lock` from the site's local
storage. If the saved board can't be read, the page says so until the keeper restores a backup or
dismisses the warning at the desk. The next save, or the dismissal, keeps the damaged text under
`board.unread`. Downloads have the readings and the keeper's notes in them, so move those off the
shared laptop.

**If a change can't be saved,** as when the storage is full, every screen says so, and nobody can dismiss
that. It asks visitors to tell the keeper, and the keeper to save a backup, which has the unsaved work in
it. Each later change tries again to save everything, a new passphrase too, and the warning goes once
that works.

**Closing.** On a stone's record, the keeper can close any date flag or place in doubt, with that day's
date and a note of up to 200 characters if they like. It leaves the Look again lists and the visitor's
card, and goes under "Closed by the keeper" on the record and in the download. Reopening deletes the
closure. Closures are saved with their stone, and are in its backups.

- A flag is closed while the stone has one with exactly that wording, from the same source: the agreed
  letters, or the same reader.
- A place is closed while the stone has one at the same line, words and letters, whose words are
  written just as before in the download. Who typed them, and "probably lost", make no difference.
- A closure that matches nothing is marked "No longer applies" on the record, where it can be deleted,
  and is left out of the download. It applies again if the same flag or place comes back.
- A stone that would be disputed, and has at least one place and none that's open, is **closed with
  gaps**. Flags play no part. It isn't counted as agreed, and no visitor is sent to it. A visitor can
  still take its card, and their reading counts like any other.

**Changing a name.** Each reading on a stone's record has a "Change the name" button. Saving changes the
name on all of that reader's readings, on every stone, set aside or not, and the page says how many that
is. Their closed flags take the new name too. The keeper's notes, every transcription and what's closed
stay as they were. The change is saved with the board, so restoring an earlier backup undoes it.

- The new name needs a letter or a figure, and has at most 40 characters once the spaces around it are
  dropped. It may be one that the board already knows.
- **It's refused if both names have read the same stone,** even if one reading is set aside. That would
  make two readings of a stone one person's, who could then agree a letter alone. The refusal names the
  stone, and nothing changes on any other.

## Its rules

The proofs cover what the board works out. These gaps apply to all of the rules below.
- What the page draws is only tested, and so are saving, reloading and backups. Nothing proves that the
  page won't stop with an error.
- "Two different readers" means two different names. Someone who gives two counts twice, and can read a
  stone again having seen its readings. Telling names apart, and whether one has a letter or a figure,
  are only tested.
- The readings are lined up in columns, one for each letter, and each column is voted on. That the right
  letters share a column is only tested. It's a best guess, with the limits given further down.

**A visitor never sees earlier readings before handing in their own.**
- Proved: handing in gives a visitor a receipt. It opens the readings of that stone only, and only if one
  of them was handed in under their name. No stone has two readings under one name, and any new reader's
  reading is taken if it's within the limits, even if it's just "...". Only the keeper's passphrase gives
  the key to the desk.
- Proved: a card holds the keeper's label, its stage, three counts and the places in doubt, and nothing
  else. The places are worked out with the letters blanked out.
- Proved: a covered, half-typed reading can't be read or changed. Only the name that's on it brings it
  back, just as it was, and a third wrong name discards it. A reading only takes typing while it has a
  name that would bring it back.
- Checked by the compiler, through package.stet: only `ui/saved` can use the storage or open the lock,
  only `ui/visit` can get a receipt from it, and only the comparison can ask it for a receipt's readings.
- Only tested: that `ui/saved` gives out readings only for a receipt or a key, that no screen or notice
  keeps them afterwards, and that a card with nothing closed is the same whichever letters were typed.
  So are the timers. Left untouched, a comparison clears after one minute, a half-typed reading is
  covered after two, and the desk locks after three. A passphrase, or a name on the cover, that's typed
  and left goes after two. Until then, anyone who walks up can see or use them.

**No stone takes two readings handed in under one name, whatever the keeper has changed.**
- Proved: a stone refuses a name if one of its readings has that name or was handed in under it, even one
  that's set aside. Changing a name, or setting a reading aside, keeps the name that it was handed in under.
- A saved board or a backup that already has such a pair loads as it is, and both readings count.

**Each agreed letter has two different readers, and an illegible mark supports nothing.**
- Proved: `?`, `*`, `_`, `#`, `…`, a dot and a hyphen never become a letter. A reading is compared by
  its marks. Apart from illegible stretches, those are just the letters and the `?`, `*`, `_` and `#` that
  were typed, in order. A reading with `…`, `..` or `---`, or `--` with a letter or a figure on just one
  side, has a stretch among its marks.
- Proved: two different readers, neither set aside, have each agreed letter of the transcription in
  that very column. A letter wins its column's vote exactly when that's so and it has two thirds of the
  readers who could make the place out, so a tie is never agreed. The transcription shows each vote as
  it fell, but for those that the next three rules hold back. A card is agreed exactly when it has
  letters and none is in doubt.
- Proved: lining up never adds, drops, changes or reorders a mark. That rests on each mark being given
  one column, which is checked on every call.
- Only tested: putting the typing in capitals, taking "illegible", "unreadable" and spaced dots for a
  stretch, taking other hyphens for punctuation, ignoring an accent that isn't on a letter, where a
  stretch and the gaps fall, and the square brackets of a download.

**Two readers can't outvote three letters of someone's line, or more than a third of its letters.**
Three readers can. The line is as the outvoted reader typed it, and its illegible marks aren't counted.
Nor are the letters that three or more outvoted, so two can still put right a slip beside those.
- Proved: once the readings are lined up, no line of any of them loses that much to just two readers in
  the transcription. Where the votes would have it so, those letters are in doubt, and this rule holds
  back no others. A column that's in doubt shows each letter that anyone has in it.
- Only tested: where a reading's lines begin, and that a card whose three readers skip different lines
  isn't agreed with a line missing. It still can be if two lines are nearly identical.
- This doesn't keep different lines apart. If nobody typed both, they may be laid over each other, and
  a short word can be outvoted, as the IN of "In memory of" is by two readers of "Hannah Hall".

**Nobody's single letter counts towards a double one that only one person saw.** The same goes for a
word that comes twice running, on one line or two, and for three copies or more.
- Proved: wherever a word of the transcription has an agreed letter twice running, two different
  readers each typed something for both. A wrong letter or a `?` will do.
- Proved: for each repeat that's found, two different readers each typed something for every copy that
  the transcription shows as agreed. This rule holds no letter back anywhere else.
- Only tested: finding repeated words, taking three copies or more as one repeat, and that those who
  typed fewer copies vote together, whatever they left out on other lines.

**No line, and no run of letters, is agreed with copies that no one reader saw.** The board doesn't
guess at the order of the lines, or at how many copies there are. The later copy is in doubt until someone
types them all, or the keeper sets readings aside. It's listed as "no one reader saw all the copies", and
can be closed like any place. The transcription marks it as it does one reader's letters.
- Proved: wherever a letter or a figure, or a group of two or three, is agreed twice or more running, one
  reader typed all of those copies legibly. Spaces and line breaks make no difference. This rule only
  holds back the last copy of a run that nobody typed legibly.
- Proved: if the words of anyone's line, as they typed it, are agreed in two places or more, one reader
  typed a letter or a `?` in all of those places. A stretch doesn't count. This rule only holds back a
  later place, and never if someone typed every place just as it's agreed.
- Only tested: that the same goes for a line that's worn in every reading, unless each has a stretch at
  one end of it. Also that part of a place will do, unless more than a third of that part differs, as
  another line would.

**Readers who stop early never erase a word or a line that someone else saw.**
- Proved: a column is left out only if two different readers read past it, and saw no letter there.
  Leaving out whole words at the start of a reading, or at the end of a line, doesn't count as that. Nor
  does a blank beside the reader's own illegible mark. The one exception is for someone who typed a
  letter once where another reader has it twice running.
- Only tested: when that exception applies.
- Only whole words are safe. Two readers who stop partway through one can outvote its last letter or
  two, so "aged 57" once and "aged 5" twice is agreed as AGED 5.

**The next visitor is sent to the doubtful letters.**
- Proved: each doubtful letter of a disputed stone is in a place that takes in its line, its word and
  its position, and each place has a doubtful letter in it. Every open place is on the keeper's full
  list. It's on the card too, unless it's "probably lost": nobody made out any of its doubtful letters,
  and three readers found each illegible. Nothing that's closed is on either.
- Proved: the next card is never one that's agreed or closed with gaps, and there's one unless they all
  are.
- Only tested: that a place is no wider than it needs to be, where its chalk mark goes, what counts as
  finding a letter illegible, and which stone comes next.

**Dates that don't add up are flagged, and never corrected.**
- Proved: a reading is stored exactly as it was typed, and setting it aside doesn't change its
  words. The transcription is worked out without the date check. With both dates in full, an age in
  years passes only if it's exactly right. With parts missing, a true age passes and one that's two
  years out doesn't.
- Proved: each impossible day that's found gets a flag. Once a person has been given both a birth and a
  death, on days that exist, they get a flag if their age fails that check or they died before being
  born. Each age that's found is given to one person.
- Proved: the agreed letters are always checked. So is each counted reading until the stone is agreed,
  and after that the agreed letters as each reader spaced them. There are no other flags, and each is on
  the keeper's full list until it's closed.
- Only tested: finding the dates and ages, and working out whose they are and which is the birth. **So a
  stone with no flag may not have been checked.** Under "Dates", its record shows the ages that were
  found to fit.
- Only tested: writing out the letters for the check, which days are impossible, ages in months, weeks or
  days, and the wording of a flag.

**Nothing is treated as closed unless the keeper closed exactly what it now says,** but for a name
that they've changed since.
- Proved: a flag or a place is closed exactly when a closure matches it as "Closing" says above, and a
  closure no longer applies exactly when it matches nothing. A card is closed with gaps exactly when it
  would be disputed, and has places, and all of them are closed.
- Proved: a closure is taken exactly when the stone has that flag or place now, it isn't closed already,
  and the note has at most 200 characters. A refusal changes nothing. Handing in, setting aside and
  editing a card leave closures as they were.
- Only tested: how a place's words are written, that the form closes what it showed even if another tab
  changes the stone, the date, and the stage that a comparison says a stone came from.

**Closing or reopening never changes a letter, agrees one, or removes a flag from the record or the
download.**
- Proved: closing and reopening change that stone's closures and nothing else on it or on any other. The
  transcription, the date checks and the flags are worked out from the readings alone, and no closure
  changes whether a card is agreed. Each flag and place is in just one of two lists, open and closed.
- Only tested: that the record and the download show both lists.

**No visitor ever sees a keeper's note, before or after handing in.**
- Proved: all that a card takes from closures is its stage and which places to leave out, and a note
  makes no difference to either.
- Only tested: that no visitor's screen shows a note, and that a half-typed one goes when the desk locks.

**Changing a name never changes what was typed for a stone, its transcription, or what's closed.**
- Proved: it changes nothing on a stone but the name, on that reader's readings and closed flags. Every
  reading keeps its words, whether it counts, and what it's sorted by before the readings are lined up.
  Every closure keeps its date and note.
- Proved: if the stone has the same places and flags afterwards, but for the name, what was closed is
  still closed and what was open is still open. For an open flag, that assumes that no backup has been
  edited by hand.
- Only tested: that it does have the same places and flags, that the transcription comes out the same,
  down to the order in its brackets, and that a half-typed name goes when the desk locks.

**A name changes on all of its reader's readings, or on none.**
- Proved: a change is taken exactly when the old name has a reading, the new one is within the limits,
  and no stone has a reading under each. Then all of that reader's readings have the new name, and
  nobody else's changes. A refusal changes nothing.
- Checked by the compiler: it takes the keeper's key.
- Only tested: dropping the spaces, the reason for a refusal, and the number that the page gives.

**Stones are only removed, or a backup restored, after the keeper says yes.**
- Proved: neither happens until a question has been answered with yes.
- Only tested: that the question goes when the desk locks, so that a visitor can't answer it.

**While the board has work that isn't saved, the screen says so.**
- Only tested: after each kind of change, the warning shows just if the tab's board isn't the stored one.

That the warning of a damaged board stays until the keeper has dealt with it is only tested.

## What the brief left open

- Capitals, punctuation and spacing aren't compared. The keeper can see each reading as it was typed.
  The transcription has the middle opinion of each gap, and a tie goes to the wider, so one of two
  readers can put a stray space in it. One inside a figure can raise a false flag, but can't hide one
  that another reader's spacing shows.
- A reader is a name, ignoring case, spaces and punctuation. Names are taken on trust, so someone who gives
  two counts twice.
- Once a name has been changed, the old one is free on the stones that weren't read under it, and whoever
  gives it there is a new reader. The keeper can still change it back. Readings that already had the new
  name keep their own capitals. The number that the page gives is of all the reader's readings, even one
  that was already spelled that way.
- Readings with as many letters are lined up in the order of the names that they were handed in under.
  So that first name stays in the saved board and its backups, though nothing shows it.
- A comparison that's open in another tab takes its reader's new name.
- To get back a covered reading, its reader gives their name again, which the cover doesn't show. That
  stops a stranger, but not a friend who knows the name. A blank form stays open.
- The box for the reading is locked until the name has a letter or a figure in it, and a card opens with
  the cursor in the name unless that's filled in. If the name is emptied, the box keeps its text but
  locks again, with a warning, and the reading is discarded when it would have been covered.
- Leaving out a whole line, or whole words at the start or end of a line, is never a vote against
  them, however short they are. Nor is leaving out more than three letters at the edge of a line. Any
  other slip within a word is voted on, and so is a word that's left out in the middle of a line.
- To type one letter where another reader typed two is a vote against the second, even if more was
  left out beside that word. It isn't if the reader stopped partway through the word, or has an
  illegible mark next to the letter on the same line, as in "... 1 May".
- A place in a double is filled by any letter, even a wrong one or a `?`, but not by a stretch. Part of
  a word fills that word's place if it has no wrong letter. Until two readers have filled both
  places, the extra copy is outvoted, or else stays in doubt. One reader also has to have typed both
  letters legibly, so "Wil?iam" and "Wi?liam" never add up to WILLIAM.
- A stone with a part that nobody can read stays disputed until the keeper closes that place. After
  three readers, it's called "probably lost", and visitors are no longer sent to it.
- A stone whose letters are agreed is agreed even if its dates are wrong. It keeps its flag.
- A record's Look again list has its open flags too, since that's where they're closed. A note is one
  line, and the spaces around it are dropped. To change one, reopen it and close it again.
- If a stone has the very same flag twice, one closure covers both.
- Dates are read in English, with Arabic figures. Of 3.4.1801 only the year is used. "In her 67th
  year" means 66, and an age in days may be two out.
- The passphrase stops accidents, and not someone with the browser's developer tools. Until there is
  one, anybody can choose it, so the keeper should do that first.
- A reading has at most 1,000 characters. With 300 stones of three readings each, handing one in took
  under a second. Every change works out every stone again, so one stone with 30 readings of 300
  characters slows the whole board by seconds. Setting some aside cures that. With 200 stones of five
  readings each, a hand-in or a reload took 2 seconds at 160 characters, and 6 at 320.

## Its limits

- Nearly identical lines may be taken for one, if nobody typed both. "Aged 57" once and "aged 59" twice
  is agreed as AGED 59. So may a line whose letters all come in another, as "Hester" does in "also her
  sister". Three readers of one line can outvote any other in its place.
- Part of a line can still be agreed twice, if it's nobody's whole line, as when two readers type "died
  1860 aged 59" and two "aged 59 died 1860". So can a line whose second copy has a similar line laid on it
  and outvoted.
- A reload loses a half-typed reading.
- Unsaved work, and its warning, are only in the tab where it was done. If another tab saves meanwhile,
  the first won't write over that, and goes on warning. Only a backup from it keeps its work.
- A hand-in can open a closed place just by changing the order of its rivals, from `[8/3]` to `[3/8]`.
  A fault that several readings share is flagged under one name, and is open again if it passes to
  another reader.
- Someone who read one stone under two names keeps both. The keeper can set one of those readings aside.
- Spaces don't tell names apart, so "Paul A." is Paula, and changing one changes both. Some emoji, such
  as ❤️, count as a letter, so "Maud ❤️" isn't Maud.
- Changing a name to one that the board knows joins the two without asking. Only a backup parts them.
- Handing in just "..." opens a comparison, so someone can see the readings under a made-up name.
- On the cover, Undo and Redo can bring back a name that was left there, and the same wrong name given
  three times discards the reading.
- If the saved passphrase is lost or damaged, nothing says so, and anybody can choose a new one.
- The desk's search doesn't find a word that's in doubt. A plot is cut to 12 characters, with no message.
- Two readers who stop partway through a word can outvote its end, so "died 18" or "died 18—" twice
  makes 1860 into 18. "1--0" twice makes it 1 0. Guesses such as "18xx" or "[worn]" can be agreed.
- Dots and fractions aren't compared. "1.12.1860" against "11.2.1860" is agreed as 1 1 2 1860, and "2½"
  against "2¼" as 2.
- A birth that follows the death or the age, as in "died 1860 aged 40, born 1801", isn't checked, and nor
  is "1801 to 1860". A guess would misjudge family stones.
- Nor are an age written "43d year", an age after "buried here 6 May 1860", a day with no year, as in
  "born 31 April", or a day that follows its year, as in "1860 Feb 30th".
- An age is read across the end of a line or a phrase, so "aged 59, Day by day" and "a good old age, 3 May
  1890" raise false flags. So does "the 30th year of his ministry", which is taken for the age.
- For someone born on a 31st who died in March, a true age in days may be flagged.
- Names aren't understood, so in "John 1801-1860, Mary buried 1870 aged 65" the age is taken for John's,
  and raises a false flag. So is that of "Mary died aged 65", and in "John born 1801 died young, Mary
  died 1870 aged 65" her death is too. ALSO before Mary, or an age for John, keeps them apart.
- Two years side by side are taken for a life, so "died in the Great War 1914-1918, aged 22" gets a false
  flag, and "born 1790, Vicar 1820-1860, died 1861 aged 40" gets none.
- A slip can mislead the alignment if it happens to match the word beside it, as "LEES" does
  "LEE SON". So can words that are nearly the same, as in "1 11 11" or two lines that end in one year.
  A word may then be lost, or a reader be taken to have filled a place, or to have skipped it. A line
  that follows "..." and is typed almost alone may be set apart from the same line with a slip in it.
- "R.I.R." against "RIP" twice may stay in doubt.
- An age isn't checked if the word after it is in doubt and may be its unit, going by the letters that
  are legible. That includes "...", even on the next line. Each reading is checked by the same rule.
- A year isn't noticed if it's wholly worn away, or if a stretch joins it to a word. A label or an age
  may then go to the wrong date, and raise a false flag. So may a surname such as May before a year, and
  "1691/2", which is read as 1691.
- Two readers' illegible marks are now and then given a column of their own, which keeps a stone
  disputed although two others read all of it.
- Only a repeated letter or word needs two readers. For a line or a short group, such as "R.I.P. R.I.P.",
  one will do, and any other phrase that comes twice is only voted on letter by letter.

## Marks and wordings that it understands

No such list can be complete. Other symbols are taken for punctuation, and other words for part of the
inscription, even "[worn]" or a guess in brackets. Invisible characters are ignored, and so is an
accent that isn't on a letter. Saved readings are read by these rules too.

- **One illegible letter:** each `?`, `*`, `_` or `#`.
- **An illegible stretch:** `…`, two or more dots on one line with only spaces between them, three or
  more hyphens in a row, two hyphens that touch a letter or a figure on exactly one side, as in `18--`,
  and the word "illegible" or "unreadable", with or without capitals or brackets.
- **Punctuation:** a single dot, a single hyphen, and any other two hyphens, as in `1799--1862` or
  `Lee -- died`. So is the first dot of `Oct. ...` or `Oct. . . .`, which are the word OCT, a space and
  a stretch.
- **Born and died:** BORN; DIED, DEPARTED, OBIIT or FELL ASLEEP; and two dates side by side. A date
  with no label is a death if an age follows it, and ALSO begins a new person. A lone B directly before
  one date, with a lone D directly before the next, means born and died. The D of A.D. never does.
- **A word for birth or dying with no date of its own** is like any other word. Its date is the next
  one, unless another such word or ALSO comes first, or that's one of two side by side. Once a person
  has a date for that word, it doesn't take a burial, a date that's beyond an age and other words, or
  their unlabeled death. If a month or a wholly worn word comes straight after it, that's its date.
- **A burial:** a date directly after BURIED or INTERRED, with or without ON. If a death has been given,
  the age stays with that death, and the burial is only checked for an impossible day. If not, it's a
  date with no label.
- **A date:** a year of four figures, after any day and month in either order. A day may end in ST, ND,
  RD, TH or D. A month is its first three letters or more, or JANY, JANRY, FEBY, FEBRY, APL, AUGT,
  SEPR, SEPTR, OCTR, NOVR or DECR. THE, YE, DAY, OF, IN, YEAR, OUR, LORD and A.D. may be part of it.
  A year with a worn figure, such as `18?1`, still counts as a date, but its person isn't checked.
- **An age:** AGED, AGE, AGE OF, AE, Æ, AET or ÆT and then figures, or a wording such as "67th year". A
  figure is in years unless it has one of these units, and fractions aren't understood.
  - Years: YEARS, YEAR, YRS, YR, Y.
  - Months: MONTHS, MONTH, MTHS, MTH, MOS, MO, M.
  - Weeks: WEEKS, WEEK, WKS, WK.
  - Days: DAYS, DAY, DYS, DS, D.
  - Hours and minutes: HOURS, HOUR, HRS, HR, MINUTES, MINUTE, MINS, MIN, and M after hours. An age
    that's only in these is reported as not checked. Its dates can still be flagged.

## The code

The rules are in site/src, and have no vars or views. A reading goes through `marks`, `alignment`
(with `search`, `seating` and `repeats`), `collation` (with `verdict`, `extras`, `outvoting` and
`unseen`) and `transcript` (with `gaps`) into a `study`, which also has its `doubts` and its `dates`
(with `clues` and `ages`).
The doubts get their `places` from an outline with no letters. Flags and doubts are the
`reasons` to look again, and `closures` says which of them the keeper has closed. `renaming` puts a new
name on a reading or a closure. `board` keeps the readings and the notes private, and `sheet` a reading
that's still being typed. The state and the views are in site/src/ui.

`blanks`, `copies`, `losses`, `runs` and `sightings` only define the words that claims use, and are
never built. Longer lemmas are in site/src/proofs.

The page uses Stet's look, icons, dialogs, toasts, uploads, data_table and zoomable. It leaves out
sortable, because only readings may move a card, and diff_view, which compares two texts and not
several. The letter-by-letter grid is a plain table, since data_table's sorting and its cards on a
phone would break up the columns.
