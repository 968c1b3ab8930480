# Reviews

## 2027-01-08, after years with hyphens (60c11a5)
**Tried,** through callers that aren't committed:
- About 500 phrases by hand, on the edges of hyphens, eras, short years, days, halves and the calendar.
- 600,000 phrases built from a known answer, against a separate model of README.md's tables. All agreed, except for ranges that start with a small number that has no era. Those were bug 1, or were refused, or followed a stated rule, as "5-12 June AD 50" does.
- README.md's example, from a project that added the package.
- `find`, both counts, `sort`, `add_lines` and `parse_lines` against plain loops, on up to ten million dates, with many ties and at the sizes where they start to use all cores.
- Five million random pairs through `combine`, and as many words with one bit changed through `from_word`.
- Lines of 50 to 100 MB, 50 million blank lines, CR LF and a byte order mark. None took a second.

### Bug 1: a year below 100 that starts a range to a century is read as a century
| Input | Right answer | What the package gives |
|-|-|-|
| "ca. 50-late 1st century BC" | Starts about 50 BC, or is refused as unclear | "about 50th century BC to about late 1st century BC", from 5024 BC |
| "between 44 and the late 1st century BC" | 44 to 1 BC, or is refused as unclear | "44th century BC to late 1st century BC", from 4399 BC |
| "79-early 2nd century AD" | AD 79 to 133, or is refused as unclear | Refused with "the date ends before it starts" |

The first two are thousands of years out, with no warning. The first is a possible match for "3rd millennium BC", and combining it with that gives "3rd millennium BC" and not a conflict.

Nobody would take these numbers for centuries. They have no "th", and "ca. 150-late 1st century BC" and "117-early 3rd century AD" do start in the years that they name. README.md says that a phrase which would need a guess is refused, and this isn't among the ranges that it warns of. "4-5th century AD" is rightly two centuries, and a test pins that.

### For the owner to decide
Each of these follows a stated rule, so none is counted as a bug. But each could hurt a user, and comes with no warning.
1. **A three-digit year with no known end moves thousands of years on.** "AD 800-" is the 8000s, and conflicts with "9th century". "c. 750-?" is "about 7500s?". "1850-" and "1850-?" are refused, as these were before the last ticket. README.md doesn't warn of it. Should years with hyphens stop at some date, such as "209-" and "20--"?
2. **A range from one of the first four centuries to a half or quarter can lose its start.** "1st-first half 2nd century AD" is only AD 100 to 149, so it conflicts with "AD 50" and is certainly in the 2nd century. "2nd-second half 3rd century AD" is only 250 to 299. README.md gives the rule, but its example is a range that's refused, so a curator may expect these to be refused too.
3. **The three ranges that README.md warns of** are read as it says: "480-70 BC" ends in 70 BC, "1890s-1900s" in 1999, and "185- 1872" starts in AD 185. `parse_lines` gives a catalog no way to find such records.
4. **BC centuries are a year off their usual meaning.** "500 BC" conflicts with "5th century BC", and "500-450 BC" isn't certainly in it. Round years are common in BC records.
5. **Combining can make or lose a certain match.** "About 1920" with "about 1930" is certainly in 1925. "1900 to 1950" is certainly in the 20th century, but combined with "1920?" it no longer is. And "1920?" conflicts with "1921".

## 2027-01-08, a second look (776ff29)
The code is unchanged since the review above, so its bug 1 is still open.

**Tried,** through callers that aren't committed:
- About 130 phrases by hand, mostly in word orders and notations that README.md doesn't show.
- All 4.3 million sequences of up to five words from a list of 21. I read one accepted phrase of each of 565 shapes, leaving out limits and "c.".
- Three million generated phrases through today's package and four earlier versions, back to before the tuning. No word or text has changed. 937 phrases that the two oldest read are now refused, all of the kinds that were refused on purpose.
- 24 callers at once, as tasks and inside a parallel loop, each sorting, printing, parsing and searching 300,001 dates. All agreed with plain loops.
- `sort` on five to ten million dates that were nearly all different, sorted, reversed, all equal or all in one slot of its table. Each was right, in 111 ms at most. On a list that's already sorted, the list's own `sort` is faster.
- The tests as JavaScript and as Wasm, the demo, the benchmark, and a release of README.md's example. All passed.

### Bug 2: a date that starts with its era and year has its day and year swapped
| Input | Right answer | What the package gives |
|-|-|-|
| "AD 14 August 19" | 19 August AD 14, or is refused | "14 August AD 19" |
| "A.D. 30 April 7" | 7 April AD 30, or is refused | "30 April AD 7" |
| "BC 4 March 13" | 13 March 4 BC, or is refused | "4 March 13 BC" |

There's no warning. The first isn't even a possible match for "AD 14", is a certain match for "AD 19", and conflicts with "19 August AD 14", which is the same day. It happens in limits and ranges too, as in "before AD 14 August 19".

The number straight after "AD" is the year, as in README.md's "AD 79", and archives and astronomers often write the year first. README.md says that a phrase which would need a guess is refused, and other dates in this order are, such as "1850 June 12" and "AD 79 August 24". So the harm is narrow: it takes a year up to 31 with its era in front.

### For the owner to decide
An owner could have wanted each of these, so none is counted as a bug. But each could hurt a user, and comes with no warning.
1. **A part before the first of two quarters moves the start by centuries.** "Late 3rd-4th quarter 18th century" starts in AD 267, though "3rd-4th quarter 18th century" starts in 1750. NOTES.md gives the rule, but README.md doesn't warn of it.
2. **"C2 AD" and "C4 BC" are read as "about AD 2" and "about 4 BC".** Archaeologists write centuries that way. "C18" and "C18th" are refused.
3. **A hyphen after a day can make it a year.** "24-August AD 79" is AD 24 to August AD 79, and "12-June 1850 AD" starts in AD 12. "12-June 1850" is refused.
4. **A round thousand widens a short BC range a great deal.** "ca. 1070-1000 BC" runs to 500 BC, so it doesn't conflict with "6th century BC". "ca. 1001-999 BC" ends in 994 BC.
5. **"2000s BC" is a century, 2099 to 2000 BC.** NOTES.md says that from "2000s" on it's a decade, and that BC blocks mirror AD ones. It should say which is meant.
6. **`Period.years` can't be open.** "Before 1850" isn't certainly in `Period.years(-79_999, 1900)`, though that starts where the calendar does. `Period.parse("not after 1900")` does match it.
7. **A word that has been through a 64-bit float can load as another date.** That's what JavaScript does to a number in JSON. `from_word` then gives "1 January 1850 to 31 December 1850" for "1850", and "1 January 1920? to 31 December 1920" for "1920?". README.md says to store an integer, but doesn't warn of this.
