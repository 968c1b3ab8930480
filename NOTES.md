# Notes

## Open questions
The ticket that refuses five wordings leaves these open. Each phrase keeps its word for now, by rule 10.
- **Does the "C" of "AD 150–C3" touch a year from 1 to 21?** No, since a short second year stands for a higher one, as in "1914-c18". So it ends in about AD 153, though its writer may have meant the 3rd century. It could be refused.
- **Does "79-200s AD" need an era for its 79?** No, though the 200s are a century, since the 79 is rightly read as AD 79 there. It could be refused, as "79-3rd century AD" is.
- **Is "185 - 186-" refused, as "185-186-" is?** No, since a hyphen after a space never stands for a digit. It starts in AD 185, and so does "185–186-".

## Rules that must always hold
1. Printing a date and parsing the text gives the same word.
2. A vague date never gains precision in print: it keeps its unit, its "about" and its question mark. A half or quarter prints as that half or quarter.
3. Every certain match is also a possible match.
4. Dates that cannot overlap are reported as conflicting, and never averaged.
5. Combining two records keeps exactly the days that both allow, whichever comes first, and makes up no end that neither gave.
6. A search finds exactly the dates that match one at a time, by masks and comparisons alone.
7. Every `Date` is one that some phrase gives, and `from_word` takes no other word.
8. "About" only ever widens a date.
9. Sorting, parsing or printing a catalog loses and repeats no record.
10. A phrase's word never changes, and nor does a word's meaning, since catalogs store it. The refusals below are deliberate exceptions.
11. The halves of a century or millennium, and the quarters of a century, cover it exactly, with no day missed or shared.
12. No wording loses a doubt.
13. By itself, a year with hyphens allows exactly the years that it could stand for.

**Deliberate exceptions to rule 10.** A catalog may hold words that these phrases once gave. Each such word still loads, means the same days and prints as text that reads back to it. But the phrases are refused, as dates, as periods and in whole catalogs:
- A year with hyphens after "209-" or "20--", wherever it stands, as in "c. 750-?". "750- 760" is still a range.
- A "C" or "c" that touches a year from 1 to 21, in either era, as in "C2 AD". With a full stop or a space after it, or before anything else, it means "about". So "c12 June 1850", "c4-5th century" and "1914-c18" are read.
- A range whose bare first to fourth names the very half or quarter that it ends in, as in "1st-first half 2nd century".
- A range from a number of 10 to 99, with no ordinal ending and no era of its own, to a century from the 1st BC to the 9th AD or a part of one, as in "ca. 50-late 1st century BC". The reason is that the year needs its era, at the number's first byte. "4-5th century", "12-14th century" and "79-200s AD" are read.
- A date that's written as an era, a plain number, a month and a number up to 31, as in "AD 14 August 19", in limits and ranges too. "AD 14th August 19" and "AD 14 August 32" have their day first.
- A range in which three digits and a hyphen lead to a year with hyphens, as in "185-186-" or "185- ca. 18--". "185-190" and "185- 1872" start in AD 185.

## Other rules
**Doubts and evidence**
- "About" reaches by a fixed margin for each precision, such as 5 years for a year. The margin is part of the word.
- An end with a "?" never supports a certain match. It doesn't widen the date, so "1920?" isn't a possible match for 1921, and conflicts with it.
- Two vague records can make a certain one. "About 1920" with "about 1930" leaves only 1925, and is a certain match for that year.
- Where two records have an end on the same day, `combine` keeps the one without a "?", then without "about", then without "before" or "after", and then the one with the shorter unit. So a quarter beats a third, and a third beats a half. A rounded year, as in "about 500 BC", counts as its hundred or thousand years.
- Otherwise it keeps the tighter end even if that's doubted, so "1900 to 1950" with "1920?" gives "1920?".
- A leading "probably" or "possibly" puts a "?" on each end that isn't open, and is refused with "undated".

**Units**
- No calendar is converted. Every fourth year has a 29 February, so that a Julian date such as 29 February 1700 can be recorded.
- "1700s" is a century, and the same one as "18th century". From "2000s" on it's a decade.
- It's a century even beside a decade, so "1890s-1900s" runs to 1999, and "late 1900s-1910s" is refused as backwards.
- "180-" is the decade 1800 to 1809, and "20--" is the century 2000 to 2099, whatever "1800s" and "2000s" mean.
- 1800 to 1809 prints as "180-", since "1800s" is the whole century and "1800 to 1809" would gain precision. The same goes for "100-" to "190-".
- BC blocks mirror AD ones, so the 5th century BC is 499 to 400 BC. The first century and millennium of each era are a year short.
- A century has halves and quarters, a millennium has halves, and nothing else has either. They run in order of time, in BC too, and the one next to the missing year 0 is a year short.
- "Last quarter" is the fourth, but "last half" is refused.

**Ranges and limits**
- A range that's written backwards is refused, even if the margins of an "about" would overlap.
- In a range that ends in a half or quarter, a bare first to fourth at the start counts halves or quarters too. So does the 2 of "2-3rd quarter 18th century". One that's higher, or has its own part or era, as in "late 2nd-first half 3rd century", counts centuries or millennia. So "4th-first half 3rd century BC" is refused, since there's no fourth half.
- A short second year stays in the first one's century, so "1890-15" is refused as backwards. It can have "AD" after it, as in "1066-87 AD", but not in front.
- It can only be 12 or less after an en or em dash. There a single digit stays in the first year's decade, so "1858–3" is refused as backwards, and "AD 51–7" ends in AD 57.
- BC years are never short: "480-70 BC" ends in 70 BC, as "332-30 BC" ends in 30 BC.
- In "June 12-15, 1850" and "5 June-12 July 1850", both days are in the year given, so "28 December-3 January 1851" is refused as backwards.
- "X or later", "X or earlier", "by X", "pre-X" and "post-X" can each be one of two limits, as in "post-1800 and by 1850". X can't be a range.
- A range that starts BC has to give its end's era. So do limits if the end's year could be BC too: "after 500 BC and before 400" is refused, but "after 500 BC and before 1850" isn't. A year with hyphens needs no era in either, so "500 BC to 185-" needs no "AD".
- A number up to 31 after a month is only a year if it has its own era, so "August 24 to October AD 79" is refused.
- A number with a comma in it can't come straight after a month, so "September 4,476" is refused.

**Years with hyphens**
- Three digits and one hyphen are a decade, and two digits and two hyphens are a century, up to "209-" and "20--". The first digit can't be 0, and the hyphens can't be longer dashes or come after a space.
- They're always AD. One can have "AD" or "CE" before or after it, but not "BC", and "185- to 100 BC" is refused as backwards.
- A hyphen that has another date after it makes a range, so "185- 190" and "185- AD 190" are AD 185 to 190.
- At the start of a range, one needs "to" or "and" after it. No dash will do, even after a space or a "?".
- "17th to 18--" starts in the 17th century, but "17-18--" is refused, since that 17 could also mean "17--".

**Spelling**
- A spelled ordinal goes wherever one in digits can, as in "June first, 1850".
- The hyphens of "pre-", "post-", "twenty-first" and "19th-century" can't be longer dashes or spaces. "19th-c." is refused, since "17th-c. 18th century" is a range.
- One pair of square brackets around the whole phrase is ignored, and so is a full stop just before or after the closing one. A "?" outside them is refused.
- A refusal's offset counts the bytes of the text as it was given, with any brackets and no-break spaces.
