# Reviews

## 2027-01-08, after years with hyphens (60c11a5)
**Tried,** through callers that aren't committed:
- About 500 phrases by hand, on the edges of hyphens, eras, short years, days, halves and the calendar.
- 600,000 phrases built from a known answer, against a separate model of README.md's tables. All agreed, except for ranges that start with a small number that has no era. Those were bug 1, or were refused, or followed a stated rule, as "5-12 June AD 50" does.
- README.md's example, from a project that added the package.
- `find`, both counts, `sort`, `add_lines` and `parse_lines` against plain loops, on up to ten million dates, with many ties and at the sizes where they start to use all cores.
- Five million random pairs through `combine`, and as many words with one bit changed through `from_word`.
- Lines of 50 to 100 MB, 50 million blank lines, CR LF and a byte order mark. None took a second.

### Bug 1: a year below 100 that starts a range to a century is read as a century
| Input | Right answer | What the package gives |
|-|-|-|
| "ca. 50-late 1st century BC" | Starts about 50 BC, or is refused as unclear | "about 50th century BC to about late 1st century BC", from 5024 BC |
| "between 44 and the late 1st century BC" | 44 to 1 BC, or is refused as unclear | "44th century BC to late 1st century BC", from 4399 BC |
| "79-early 2nd century AD" | AD 79 to 133, or is refused as unclear | Refused with "the date ends before it starts" |

The first two are thousands of years out, with no warning. The first is a possible match for "3rd millennium BC", and combining it with that gives "3rd millennium BC" and not a conflict.

Nobody would take these numbers for centuries. They have no "th", and "ca. 150-late 1st century BC" and "117-early 3rd century AD" do start in the years that they name. README.md says that a phrase which would need a guess is refused, and this isn't among the ranges that it warns of. "4-5th century AD" is rightly two centuries, and a test pins that.

### For the owner to decide
Each of these follows a stated rule, so none is counted as a bug. But each could hurt a user, and comes with no warning.
1. **A three-digit year with no known end moves thousands of years on.** "AD 800-" is the 8000s, and conflicts with "9th century". "c. 750-?" is "about 7500s?". "1850-" and "1850-?" are refused, as these were before the last ticket. README.md doesn't warn of it. Should years with hyphens stop at some date, such as "209-" and "20--"?
2. **A range from one of the first four centuries to a half or quarter can lose its start.** "1st-first half 2nd century AD" is only AD 100 to 149, so it conflicts with "AD 50" and is certainly in the 2nd century. "2nd-second half 3rd century AD" is only 250 to 299. README.md gives the rule, but its example is a range that's refused, so a curator may expect these to be refused too.
3. **The three ranges that README.md warns of** are read as it says: "480-70 BC" ends in 70 BC, "1890s-1900s" in 1999, and "185- 1872" starts in AD 185. `parse_lines` gives a catalog no way to find such records.
4. **BC centuries are a year off their usual meaning.** "500 BC" conflicts with "5th century BC", and "500-450 BC" isn't certainly in it. Round years are common in BC records.
5. **Combining can make or lose a certain match.** "About 1920" with "about 1930" is certainly in 1925. "1900 to 1950" is certainly in the 20th century, but combined with "1920?" it no longer is. And "1920?" conflicts with "1921".
