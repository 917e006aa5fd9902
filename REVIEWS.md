# Reviews

## 9 January 2027, at dd4ab42

A slash between spaces stands for a new line. The program wasn't changed.

**What I tried.** About 80 wordings of dates and ages, and two dozen odd names. 17,000 drawn stones,
whose three or four readers stopped early, began late, skipped lines or marked worn stretches. Changing
a name twice, to a known name, with the storage full, and as the desk locks. Backups that were empty, cut
short or doubled, a damaged board, and a covered reading. The released page in Chromium, with up to 300
stones, and with readings of 960 characters.

I found no data lost without a warning, no panic, and no way to see a reading without handing one in.
No drawn stone was wrongly agreed, but for the cut words in question 3.

### Bugs, worst first

Each was seen on the page, in Chromium. In 1, 2 and 4, two visitors hand in the same text for A7.

**1. The word "died" before a pair of years stops them from being checked.**
- Input: "John Lee / who died for his country / 1895 - 1917 / aged 30".
- Right: a flag, since those years make 21 or 22. SPEC.md has dates that don't add up flagged, and
  README.md says that two dates side by side are the birth and the death. With "fell" for "died", it is
  flagged.
- Seen: Agreed, with no flag, and "“AGED 30” can't be checked without both dates." With "1917 - 1895"
  and no age, the death before the birth isn't flagged either. The date check does the same after "born
  at Leeds / died at Ypres", "In memory of the departed" and another person's "died in infancy".

**2. An age written "43d year" isn't checked.**
- Input: "John Lee / born 1701 / died 1760 / in the 43d year of his age".
- Right: a flag, as "43rd year" gets, since those years make 58 or 59. "22d" and "43d" are usual on
  stones of that time. README.md lists the ending D for a day, and ages "such as 67th year".
- Seen: Agreed, with no flag, and "Born 1701 and died 1760, with no age to check."

**3. Some emoji count as a letter of a name.**
- Input: on B2's record, change Priya to "❤️" (U+2764 U+FE0F). Or have "Maud" and then "Maud ❤️" hand in
  "Samuel Orme 1766" for A7.
- Right: the change is refused, since a name needs a letter or a figure, by README.md and the ticket.
  The second Maud is told that someone of that name has read the stone. Both happen with "🙂".
- Seen: "4 readings were changed.", and the download has "Read once, by ❤️". A7 is "Agreed, by Maud,
  Maud ❤️", so one reader agreed it alone. "Maud ☺️" passes for a new reader too.

**4. A true age in days is flagged, for someone born on a 31st who died in March.**
- Input: "Ann Lee / born 31 Aug 1800 / died 10 Mar 1861 / aged 60 years 6 months 10 days".
- Right: it fits. Sixty years and six months had passed by the end of February, and she lived ten days
  more.
- Seen: a flag, which says that the dates make "60 years 6 months and 7 days". The date check also says
  that 31 January to 2 March 1850 "makes 1 month less 1 day", and flags "aged 1 month 2 days".

### For the owner to decide

I saw each of these. Most follow README.md or an earlier ruling, but each could hurt a user.

1. **Should a changed name stay taken?** Maud reads A7, and the keeper changes her to "Maud Ellery". She
   comes back, gives "Maud" as before, and reads A7 again, having seen its readings. It's "Agreed, by
   Maud Ellery, Maud". So putting a name right can let an honest visitor agree a stone alone. The keeper
   is then refused if they try to join the two names, and has to notice and set one reading aside.
2. **Should joining two names ask first?** The keeper changes Ada, who read A7, to "Maud" by mistake.
   Nothing says that Maud is already a reader. Changing it back gives Ada all three of Maud's readings
   too, and only a backup can part them.
3. **Should stopping partway through a word be a vote against its end?** "Ann Lee / died 1860" against
   "Ann Lee / died 18" twice is Agreed as DIED 18, and nobody is sent to look. So is "18—" twice, with a
   long dash. "aged 57" against "aged 5" twice is Agreed as AGED 5.
4. **Should different lines be laid over each other?** "In memory of / died 1882" against "Hannah Hall /
   died 1882" twice gives "HANNAH HALL [MEMORY] [OF]", with IN gone. The card is Disputed, but closing
   that place would file it so. Three readers of "died 1860" erase a fourth's "born 1801" and agree the
   card, and two do that to "aged 57" with "aged 59".
5. **Should an age be read across the end of a line, or of a phrase?** "born 1801 / died 1860 / aged 59 /
   Day by day we miss her" is flagged for “AGED 59 DAY”. "born 1801 / died in a good old age / 3 May 1890"
   is flagged for “AGE 3”. With "31 June" there, it's flagged for “AGE 31” and not for the impossible day.
6. **Should a birth that follows its death be checked?** "died 3 May 1860 / born 1 Jan 1801 / aged 40" gets
   no flag. README.md gives that limit only for a birth that follows the age.
7. **Should "..." alone open a comparison?** Anyone can hand that in for B2 under a made-up name, see all
   of Priya's reading, and then read the stone under their own. It also moves B2 to Disputed.
8. **Should guesses at a worn place be agreed?** "18xx" twice is Agreed as 18XX, and "Ann [worn]" twice as
   ANN WORN.
9. **Is it fast enough?** With 200 stones of five readings each, every hand-in and reload took 2 seconds
   for inscriptions of 160 characters, and 6 seconds for 320.
