# Notes

## Rules that must always hold
1. Printing a date and parsing the text gives the same word.
2. A vague date never gains precision in print: it keeps its unit or part, its "about" and its question mark.
3. No wording loses a doubt.
4. Every certain match is also a possible match.
5. Combining two records keeps exactly the days that both allow, whichever comes first, and makes up no end that neither gave. Dates that cannot overlap are reported as conflicting, and never averaged.
6. A search finds exactly the dates that match one at a time, by masks and comparisons alone.
7. Every `Date` is one that some phrase gives, and `from_word` takes no other word.
8. "About" only ever widens a date.
9. Sorting, parsing or printing a catalog loses and repeats no record.
10. A phrase's word never changes, and nor does a word's meaning, since catalogs store it. The wordings in README.md's table of refusals are deliberate exceptions: they once gave words, and are refused now. Each such word still loads, means the same days and prints as text that reads back to it.
11. The halves of a century or millennium, and the quarters of a century, cover it exactly, with no day missed or shared.
12. By itself, a year with hyphens allows exactly the years that it could stand for.

## Other rules
**Doubts and evidence**
- A "?" doesn't widen a date, so "1920?" isn't a possible match for 1921, and conflicts with it.
- "Probably" and "possibly" can only start a phrase, and are refused with "undated".
- `combine` keeps the tighter end even if that's doubted, so "1900 to 1950" with "1920?" gives "1920?". And two vague records can make a certain one: "about 1920" with "about 1930" leaves only 1925, and is a certain match for that year.
- Of two ends on the same day, `combine` keeps the firmer. That's the one without a "?", then without "about", then without "before" or "after", and then the one with the shorter unit. So a quarter beats a third, and a third beats a half. A rounded year, as in "about 500 BC", counts as its hundred or thousand years.

**Units**
- No calendar is converted. Every fourth year has a 29 February, so that a Julian date such as 29 February 1700 can be recorded.
- A round hundred with an "s" is a century, even beside a decade, so "late 1900s-1910s" is refused as backwards. It's only a decade from AD 2000 on. So "2000s" is 2000 to 2009, but "2000s BC" is a century, 2099 to 2000 BC.
- Blocks go by their digits in both eras, so the first century and millennium of each are a year short. So is their half or quarter that's next to the missing year 0.
- Only centuries have quarters, and only they and millennia have halves. "Last quarter" is the fourth, but "last half" is refused.
- A number up to 31 after a month is only a year if it has its own era, so "August 24 to October AD 79" is refused.
- A number with a comma in it can't come straight after a month, so "September 4,476" is refused.

**Ranges and limits**
- A range that's written backwards is refused, even if the margins of an "about" would overlap.
- At the start of a range that ends in a half or quarter, the 2 of "2-3rd quarter 18th century" counts quarters, as "2nd" would. A number above 4, or one with its own part or era, as in "late 2nd-first half 3rd century", counts centuries or millennia.
- A short second year stays in the first one's century, so "1890-15" is refused as backwards. It can have "AD" after it, as in "1066-87 AD", but not in front.
- A short second year can only be 12 or less after an en or em dash. There a single digit stays in the first year's decade, so "1858–3" is refused as backwards, and "AD 51–7" ends in AD 57.
- In "June 12-15, 1850" and "5 June-12 July 1850", both days are in the year given, so "28 December-3 January 1851" is refused as backwards.
- "X or later", "X or earlier", "by X", "pre-X" and "post-X" can each be one of two limits, as in "post-1800 and by 1850". X can't be a range.
- A range that starts BC has to give its end's era. So do limits if the end's year could be BC too: "after 500 BC and before 400" is refused, but "after 500 BC and before 1850" isn't. A year with hyphens needs no era in either, as in "500 BC to 185-".

**Years with hyphens**
- The first digit can't be 0, and the hyphens can't be longer dashes or come after a space.
- One can have "AD" or "CE" before or after it, but not "BC", and "185- to 100 BC" is refused as backwards.
- A hyphen that has another date after it makes a range, so "185- 190" and "185- AD 190" are AD 185 to 190.
- No dash can follow one that starts a range, even after a space or a "?".
- "17th to 18--" starts in the 17th century, but "17-18--" is refused, since that 17 could also mean "17--".

**Spelling**
- A spelled ordinal goes wherever one in digits can, as in "June first, 1850".
- The hyphens of "pre-", "post-", "twenty-first" and "19th-century" can't be longer dashes or spaces. "19th-c." is refused, since "17th-c. 18th century" is a range.
- Only one pair of square brackets is ignored. A full stop can come just before or after the closing one, but a "?" outside them is refused.
- A refusal's offset counts the bytes of the text as it was given, with any brackets and no-break spaces.
