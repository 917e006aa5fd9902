# Reviews

## 9 January 2027, at dd4ab42

A slash between spaces stands for a new line. The program wasn't changed.

**What I tried.** About 80 wordings of dates and ages, and two dozen odd names. 17,000 drawn stones,
whose three or four readers stopped early, began late, skipped lines or marked worn stretches. Changing
a name twice, to a known name, with the storage full, and as the desk locks. Backups that were empty, cut
short or doubled, a damaged board, and a covered reading. The released page in Chromium, with up to 300
stones, and with readings of 960 characters.

I found no data lost without a warning, no panic, and no way to see a reading without handing one in.
No drawn stone was wrongly agreed, but for the cut words in question 3.

### Bugs, worst first

Each was seen on the page, in Chromium. In 1, 2 and 4, two visitors hand in the same text for A7.

**1. The word "died" before a pair of years stops them from being checked.**
- Input: "John Lee / who died for his country / 1895 - 1917 / aged 30".
- Right: a flag, since those years make 21 or 22. SPEC.md has dates that don't add up flagged, and
  README.md says that two dates side by side are the birth and the death. With "fell" for "died", it is
  flagged.
- Seen: Agreed, with no flag, and "“AGED 30” can't be checked without both dates." With "1917 - 1895"
  and no age, the death before the birth isn't flagged either. The date check does the same after "born
  at Leeds / died at Ypres", "In memory of the departed" and another person's "died in infancy".

**2. An age written "43d year" isn't checked.**
- Input: "John Lee / born 1701 / died 1760 / in the 43d year of his age".
- Right: a flag, as "43rd year" gets, since those years make 58 or 59. "22d" and "43d" are usual on
  stones of that time. README.md lists the ending D for a day, and ages "such as 67th year".
- Seen: Agreed, with no flag, and "Born 1701 and died 1760, with no age to check."

**3. Some emoji count as a letter of a name.**
- Input: on B2's record, change Priya to "❤️" (U+2764 U+FE0F). Or have "Maud" and then "Maud ❤️" hand in
  "Samuel Orme 1766" for A7.
- Right: the change is refused, since a name needs a letter or a figure, by README.md and the ticket.
  The second Maud is told that someone of that name has read the stone. Both happen with "🙂".
- Seen: "4 readings were changed.", and the download has "Read once, by ❤️". A7 is "Agreed, by Maud,
  Maud ❤️", so one reader agreed it alone. "Maud ☺️" passes for a new reader too.

**4. A true age in days is flagged, for someone born on a 31st who died in March.**
- Input: "Ann Lee / born 31 Aug 1800 / died 10 Mar 1861 / aged 60 years 6 months 10 days".
- Right: it fits. Sixty years and six months had passed by the end of February, and she lived ten days
  more.
- Seen: a flag, which says that the dates make "60 years 6 months and 7 days". The date check also says
  that 31 January to 2 March 1850 "makes 1 month less 1 day", and flags "aged 1 month 2 days".

### For the owner to decide

I saw each of these. Most follow README.md or an earlier ruling, but each could hurt a user.

1. **Should a changed name stay taken?** Maud reads A7, and the keeper changes her to "Maud Ellery". She
   comes back, gives "Maud" as before, and reads A7 again, having seen its readings. It's "Agreed, by
   Maud Ellery, Maud". So putting a name right can let an honest visitor agree a stone alone. The keeper
   is then refused if they try to join the two names, and has to notice and set one reading aside.
2. **Should joining two names ask first?** The keeper changes Ada, who read A7, to "Maud" by mistake.
   Nothing says that Maud is already a reader. Changing it back gives Ada all three of Maud's readings
   too, and only a backup can part them.
3. **Should stopping partway through a word be a vote against its end?** "Ann Lee / died 1860" against
   "Ann Lee / died 18" twice is Agreed as DIED 18, and nobody is sent to look. So is "18—" twice, with a
   long dash. "aged 57" against "aged 5" twice is Agreed as AGED 5.
4. **Should different lines be laid over each other?** "In memory of / died 1882" against "Hannah Hall /
   died 1882" twice gives "HANNAH HALL [MEMORY] [OF]", with IN gone. The card is Disputed, but closing
   that place would file it so. Three readers of "died 1860" erase a fourth's "born 1801" and agree the
   card, and two do that to "aged 57" with "aged 59".
5. **Should an age be read across the end of a line, or of a phrase?** "born 1801 / died 1860 / aged 59 /
   Day by day we miss her" is flagged for “AGED 59 DAY”. "born 1801 / died in a good old age / 3 May 1890"
   is flagged for “AGE 3”. With "31 June" there, it's flagged for “AGE 31” and not for the impossible day.
6. **Should a birth that follows its death be checked?** "died 3 May 1860 / born 1 Jan 1801 / aged 40" gets
   no flag. README.md gives that limit only for a birth that follows the age.
7. **Should "..." alone open a comparison?** Anyone can hand that in for B2 under a made-up name, see all
   of Priya's reading, and then read the stone under their own. It also moves B2 to Disputed.
8. **Should guesses at a worn place be agreed?** "18xx" twice is Agreed as 18XX, and "Ann [worn]" twice as
   ANN WORN.
9. **Is it fast enough?** With 200 stones of five readings each, every hand-in and reload took 2 seconds
   for inscriptions of 160 characters, and 6 seconds for 320.

## 9 January 2027, a second review, at 09b16fa

This looks where the review above didn't, and repeats none of its findings. A slash between spaces
stands for a new line. The program wasn't changed.

**What I tried.** The released page in Chromium, with real keys and clicks: Undo, double clicks, Back,
two tabs, a killed browser, a damaged passphrase, and carrying on once the storage is full. The desk's
search, long plots, long lines and Hebrew. About 110 more wordings and marks. 14,000 drawn stones whose
readers miscounted worn letters, left out spaces or line breaks, or swapped or repeated lines, and
225,000 short ones with at most one worn place in each reading.

I found no panic, and no way past the passphrase to a reading that was handed in, but for question 1.
No double click did harm, and every reading outlasted the killed browser.

### Bugs, worst first

Each was seen on the page, in Chromium.

**1. Once one visitor dismisses the warning of a failed save, later work is lost with no warning.**
- Input: fill the site's local storage. Ada hands in A7, gets "Your changes couldn't be saved on this
  device.", and presses Dismiss. Then Ben hands in C4, Cy hands in C8, and the keeper closes B5's flag
  with a note. Reload.
- Right: each is told that their work wasn't saved, as Ada was. Above all the keeper is, who could still
  have saved a backup.
- Seen: no warning on any screen. Ben gets "Stone C4 moves from Unread to Read once.", the desk shows all
  three readings, and a restore says "The backup has been restored." After the reload, the readings and
  the closure are gone, and nothing says so.

**2. Readers who take lines in different orders agree a stone with a line in it twice.**
- Input: a stone has two people side by side. For A7, two visitors hand in "John Lee / died 1860 / Mary
  Lee / died 1870", and two read across: "John Lee Mary Lee / died 1860 died 1870".
- Right: Disputed, or agreed with Mary Lee once. Nobody saw her twice, and README.md has the board agree
  no more copies of a word than two readers each typed.
- Seen: Agreed as "JOHN LEE MARY LEE / DIED 1860 / MARY LEE / DIED 1870", and nobody is sent to look.
  "Ann Lee / died 1860 / aged 59" twice and "Ann Lee / aged 59 / died 1860" twice is Agreed as "ANN LEE /
  AGED 59 / DIED 1860 / AGED 59". README.md's rule is proved only for copies that come one after the
  other, and its limits don't give this case.

**3. Miscounted worn letters add a letter to an agreed name, though nobody typed a wrong one.**
- Input: four visitors hand in "Harriett Lee", "????riett Lee", "Harr???tt Lee" and "...arriett Lee"
  for A7.
- Right: HARRIETT LEE, or Disputed. All four fit that name, and nobody typed three Rs. SPEC.md says that
  an illegible mark supports nothing.
- Seen: Agreed as "HARRRIETT LEE". "William Hall / aged 77", with its first line also read as
  "????liam Hall", "Willia...l" and "Will??am Hall", is Agreed with WILLLIAM. It's rare: of 5,416 full
  inscriptions that were agreed from readings with worn places, 13 had the wrong letters, such as
  "27 MAY 1 1755". README.md lets a "?" fill a place in a double, so its proved rule permits these.

**4. Changing one reader's name takes another reader's readings too.**
- Input: "Paula" hands in A7, and "Paul A." hands in C4. On C4's record, the keeper changes "Paul A." to
  "Paul Adams".
- Right: one reading changes. The ticket takes in names that differ "only in capitals or punctuation",
  and README.md says the same. These differ in a space as well, and are plainly two people.
- Seen: "2 readings were changed.", and A7 is "Read once, by Paul Adams". Paula's name is shown nowhere,
  and only a backup can part them. Before the change, Paul A. is also refused A7, as having read it. A
  test in reading.stet shows that spacing is ignored on purpose, so the owner may want to rule on this.

**5. A second word for dying cuts a person off from their birth.**
- Input: two visitors hand in "John Lee / born 3 May 1801 / who departed this life / and fell asleep
  9 May 1860 / aged 40" for A7.
- Right: a flag, since those dates make 59. README.md lists both wordings, and with "left" for "departed"
  it is flagged.
- Seen: Agreed, with no flag, and "“AGED 40” can't be checked without both dates." It's like bug 1 of the
  first review, but here each date has its own label.

**6. Undo and Redo bring back a name that was left on the cover.**
- Input: Maud half types A7, and it's covered. She types "Maud" on the cover, and walks off again. Two
  minutes later the field is empty. The next visitor clicks in it, and presses Ctrl+Z and then Ctrl+Y.
- Right: nothing comes back. README.md says that such a name goes after two minutes, and SPEC.md that a
  visitor never sees an earlier reading.
- Seen: the field shows "MaudMaud", and "Maud" then uncovers her reading.

### For the owner to decide

I saw each of these. Most follow README.md or an earlier ruling, but each could hurt a user.

1. **Should a lost passphrase be reported?** If `lock` is cut short, or the browser is killed a second
   after the passphrase is first chosen, the readings survive and the page says "This board has no keeper
   yet." Any visitor can then choose one and open the desk. Killed after ten seconds, it was kept.
2. **Should different figures be agreed because only their dots differ?** "died 1.12.1860" against "died
   11.2.1860" is Agreed as DIED 1 1 2 1860, which neither typed. "aged 2½" against "aged 2¼" is Agreed as
   AGED 2, with the fraction gone.
3. **Should two hyphens inside a word be a worn place?** "died 1860" against "died 1--0" twice is Agreed as
   DIED 1 0. That follows the ruling for "1799--1862".
4. **Should other years and ordinals be taken for a life?** "killed in the Great War 1914-1918 / aged 22" is
   flagged. "born 1790 / Vicar 1820-1860 / died 1861 / aged 40" isn't, and is said to be "Born 1820 and
   died 1860". "born 1801 / died 1860 / in the 30th year of his ministry / aged 59" is flagged for “30TH
   YEAR”, and its real age isn't checked.
5. **Should these be flagged?** None is. "born 1801 / died 3 May 1860 / buried here 6 May 1860 / aged 40".
   "born 31 April / died 3 June 1860". "born 1801 May 3rd / died 1860 Feb 30th / aged 59", which is even
   said to fit.
6. **Should the search find a word that's in doubt?** "Thackray", "wife of Josiah" and "Hester" find no
   stone, though readers typed them for A3 and D2. So the keeper can't find a stone by a disputed name.
7. **Should the same wrong name use up all three tries?** Flo types "Flp" on the cover and presses Enter
   three times. Her reading is discarded.
8. **Should a plot have more than 12 characters?** "Section B 101" is saved as "Section B 10" with no
   message, and "Section B 102" is then refused as taken. README.md doesn't give that limit.
