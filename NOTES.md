# Notes

## Open questions
The brief leaves these open. Each has the answer that the package gives today.
- **How far does "about" reach?** By a fixed margin for each precision, such as 5 years for a year. The margin is part of the word, so changing one later means parsing the stored dates again.
- **What does a question mark do to a search?** An end that's doubted never supports a certain match. It doesn't widen the date, since the record doesn't say by how much, so "1920?" isn't a possible match for 1921, and conflicts with it.
- **Is "1700s" a century or a decade?** A century, and the same one as "18th century": 1700 to 1799, as catalogs index it. From "2000s" on it's a decade.
- **Is it still a century beside a decade?** Yes, so "1890s-1900s" runs to 1999, and "late 1900s-1910s" is refused as backwards. It could be a decade there, but that would change those phrases' words.
- **Does "480-70 BC" end in 470 BC?** No, in 70 BC, since "332-30 BC" does end in 30 BC. Catalogs write both. Refusing both would be safer, but would turn away many good records.
- **Can two vague records make a certain one?** Yes. "About 1920" with "about 1930" leaves only 1925, where their margins meet, and is a certain match for that year. An "about" could be barred from certain matches, as a "?" is.
- **Which calendar?** None is converted, since records seldom say. Every fourth year has a 29 February, so that a Julian date such as 29 February 1700 can be recorded.

## Rules that must always hold
1. Printing a date and parsing the text gives the same word.
2. A vague date never gains precision in print: it keeps its unit, its "about" and its question mark.
3. Every certain match is also a possible match.
4. Dates that cannot overlap are reported as conflicting, and never averaged.
5. Combining two records keeps exactly the days that both allow, whichever comes first, and makes up no end that neither gave.
6. A search finds exactly the dates that match one at a time, by masks and comparisons alone.
7. Every `Date` is one that some phrase gives, and `from_word` takes no other word.
8. "About" only ever widens a date.
9. Sorting, parsing or printing a catalog loses and repeats no record.
10. A phrase's word never changes, since catalogs store it.

## Other rules
- Where two records have an end on the same day, `combine` keeps the one without a "?", then without "about", then without "before" or "after", and then the one with the finer unit. A rounded year, as in "about 500 BC", counts as its hundred or thousand years.
- Otherwise it keeps the tighter end even if that's doubted, so "1900 to 1950" with "1920?" gives "1920?".
- A range that's written backwards is refused, even if the margins of an "about" would overlap.
- A short second year stays in the first one's century, so "1890-15" is refused as backwards. It can have "AD" after it, as in "1066-87 AD", but not in front. BC years are never short: "100-50 BC" ends in 50 BC.
- A range that starts BC has to give its end's era. So do limits if the end's year could be BC too: "after 500 BC and before 400" is refused, but "after 500 BC and before 1850" isn't.
- A number up to 31 after a month is only a year if it has its own era, so "August 24 to October AD 79" is refused.
- A number with a comma in it can't come straight after a month, so "September 4,476" is refused.
- BC blocks mirror AD ones, so the 5th century BC is 499 to 400 BC. The first century and millennium of each era are a year short.
