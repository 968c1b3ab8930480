# circa
Museum records often give a date that nobody is sure of, such as "early 1700s", "before 1850" or "about 1920?". This Stet package reads such phrases, so that a catalog can sort and search them without claiming more than its records say. It also prints each date in one standard wording, and combines two records of the same event.

A `Date` is one 64-bit integer, called its word. The word holds the date's earliest and latest days, how precise each of those ends is, and any doubt about it. So a search of millions of dates never has to read their text again.

## Read a catalog and search it
Add the package to your project with `stet add DIR museum/circa`, where DIR is this folder. This program then reads a catalog that has one date on each line, says which lines were refused, and searches the rest.

```stet
import museum/circa { Certainty, Period }

fn main() {
  catalog = """
    early 1700s
    the 20s
    before 1850
    c. 1920 (?)
    """

  (dates, refusals) = circa.parse_lines(catalog)
  for refusal in refusals {
    Console.print("Line {refusal.line} is refused: {refusal.problem}.")
  }

  // A refused line has no date, so work out which line each date came from.
  refused_lines = Set.of(refusals.map(refusal => refusal.line))
  var line_of = List<Int>()
  for line in 0..dates.size + refusals.size {
    if not refused_lines.has(line) { line_of.push(line) }
  }

  period = Period.parse("18th century")
  for certainty in Certainty.all {
    for at in circa.find(dates, period, certainty) {
      Console.print("Line {line_of[at]}, {dates[at]}, is {certainty} in the 18th century.")
    }
  }
}
```

It prints this, since lines are counted from 0:

```text
Line 1 is refused: the year at byte 4 needs all of its digits, or AD or BC.
Line 0, early 18th century, is certainly in the 18th century.
Line 0, early 18th century, is possibly in the 18th century.
Line 2, before 1850, is possibly in the 18th century.
```

A phrase is refused if it has an unknown word, or if reading it would take a guess, as "the 20s" would. A date is *possibly* in a period if it allows some day of that period. It's *certainly* in the period if it allows no day outside it, without relying on an end that has a "?".

demo/main.stet is a longer example, which also sorts and combines dates. You can run it with `stet run demo/main.stet`. Read the [warnings](#warnings) before you store words or rely on a search.

## What's proved
The compiler proves that the rules in this section hold for every input. The proofs are about the fast code that really runs.

**Parsing and printing**

These rules start from what the parser finds in a record. That it reads the record as its writer meant is only tested.
- Printing any date and parsing the text gives the same word.
- A date gains no precision in print. Its word and its text both keep the very units, "about"s and "?"s that the parser read, so a half or quarter prints as that half or quarter.
- The shortcuts for common phrases give just what the general parser does, for any text.
- If a phrase has an "about" or a "?", so does at least one end of its date, and "probably" puts a "?" on every end that isn't open. Which end gets an "about" or a "?" is only tested, and so is that "c." counts as "about" and "possibly" as "probably".
- If a date starts BC and its end could be BC too, that end is only taken as AD if the text says "AD" or "CE", or has a year with hyphens. Telling which ends could be BC is only tested.
- By itself, a year with hyphens up to "209-" or "20--" is read, and allows exactly the years that it could stand for. What it means in brackets or in a longer phrase is only tested.
- Every `Date` is one that some phrase gives, and never ends before it starts. `from_word` takes back exactly the words of those dates, unchanged.

**Days**
- Days are numbered with none skipped or repeated, and each unit, third, half and quarter covers the days in the tables of units below.
- The halves of a century or millennium, and the quarters of a century, cover it exactly, with no day missed or shared.
- Without "about", an end is on its unit's edge, or on the next day out for "before" and "after". "About" only ever moves it outward, by its precision's margin.
- `earliest` and `latest` give that day, with the end's own precision and qualifiers, and give none just for an open end.
- `Period.years` runs from 1 January of its first year to 31 December of its last. It refuses only years that are out of order or not in the calendar.

**Searching and combining**
- Every certain match is also a possible match, and both kinds mean just what this page says they do. Widening a period never loses a match.
- `find` lists exactly the dates that match one at a time, each once and in order, on a list of any length. Both counts give their number.
- `combine` fails exactly when two dates have no day in common, and its `Conflict` has those two, with the earlier first. Otherwise its result allows just the days that both do, and each end is one of theirs, unchanged. In a tie it keeps the firmer end, as NOTES.md defines that. The order of the records doesn't matter.

**Catalogs**
- Dates and their words compare by earliest day, and then by latest. `sort` gives that order, and loses and repeats no date.
- `parse_lines` gives each line's date, or its number and the reason for refusing it, once and in order.
- `add_lines` appends each date's text and a newline, once and in order, and nothing else.
- No input makes the package panic, short of running out of memory. `Date.parse` always ends. Neither it nor `count_on_one_core` allocates.

The parser's shortcuts and `from_word` each use a table whose entries are checked when the package is built, and the proofs rely on those checks. An entry that failed would be left out, so its dates would only be slower. The proofs take it that Stet's standard library is right, and that a parallel loop gives a plain loop's result.

The claims are on the public functions, on src/reader.stet's `read_phrase`, in proofs/laws.stet, and at the ends of src/calendar.stet, src/units.stet and src/bounds.stet. The rest of proofs/ and src/proofs/ is steps toward them.

## What's only tested
These rules are checked on examples and on generated phrases, but aren't proved.
- A wording that the package doesn't print means what a person would take it for, as "ca.", "BCE", "1700s", "1851–7", "by 1850" and "ca. 185-" do. That includes the words that a range's ends share, such as the "BC" of "500-450 BC" and the "century" of "4-5th century".
- An unclear phrase is refused with the right reason and offset. That includes the wordings in the table of refusals, and the phrases around those are still read.
- `Period.parse` gives the days of the date that `Date.parse` does.
- The printed wording is the English that's shown here. The proofs only say that it reads back. Every unit of the calendar is tried with every qualifier, except that single days only get qualifiers from 100 BC to AD 2100.
- The margins of "about" have the sizes in the tables of units, and the right years count as rounded.
- Stored words never change. tests/stored_words.tests pins one for each precision, margin, qualifier and open end, and test/every_unit.stet pins a digest of every unit's words.
- No table entry fails the build's checks, so common phrases and words do take the fast paths.
- The calls other than `Date.parse` end. Most of the catalog calls are tried on millions of dates.

## Warnings
**Storing and searching**
- A word mustn't pass through a 64-bit float, as a JSON number does in JavaScript. It can then load as another date: "1850" comes back as "1 January 1850 to 31 December 1850". Store it as a 64-bit integer, or as a string of digits.
- A position from `find` isn't a line number once `parse_lines` has refused a line, since the list of dates has no entry for that line. The example above shows how to find the line.
- A date with an open end is only certainly in a period that's open on that side too, which `Period.years` never is. So "before 1850" isn't certainly in `Period.years(-79_999, 1900)`, but it is in `Period.parse("not after 1900")`.

**Dates before Christ**
- "500 BC" conflicts with "5th century BC", which is 499 to 400 BC. So "500-450 BC" is only possibly in that century.
- "ca. 1070-1000 BC" runs to 500 BC, since the "ca." applies to both ends, and "about 1000 BC" is taken as rounded to a thousand years.

**Phrases that can't be settled from their text**

These may not mean what their writer did, and the package reads them without complaint.
- "150-" is 1500 to 1509, and never AD 150 onward. For that, write "AD 150 or later".
- "480-70 BC" ends in 70 BC, since BC years are never short. Write "480-470 BC".
- "1890s-1900s" runs to 1999, since the 1900s are a century. Write "1890-1909".
- "185- 1872" starts in AD 185, as "185-190" does. Write "185- to 1872".
- "9-1st century BC" starts in the 9th century BC. For the year, write "9 BC-1st century BC".
- "1st-2nd half 2nd century" counts halves, so it starts in AD 100. For the 1st century, write "1st century-2nd half 2nd century".
- "late 3rd-4th quarter 18th century" starts in the 3rd century, since a quarter has no thirds. Write "3rd-4th quarter 18th century", or give the years.
- "24-August AD 79" starts in AD 24. For the day, write "24 August AD 79".
- "AD 150–C3" ends in about AD 153, since the 3 is a short year, as in "1914-c18". For the century, write "AD 150 to 3rd century".

In a range that ends in a half or quarter, a bare first to fourth at the start counts halves or quarters too, so "4th-first half 3rd century BC" is refused. If you mean a century, write "century" after the first ordinal: "4th century-first half 3rd century BC".

## Calls
| Call | What it does |
|-|-|
| `Date.parse(text)` | Reads a phrase, or fails with `Unreadable`, which says why. |
| `date.text()` | Prints its one standard wording. |
| `date.word`, `Date.from_word(n)` | Store and load it as a signed 64-bit integer, which sorts as the dates do. |
| `date.earliest()`, `date.latest()` | Give an end's day, precision and qualifiers, or none if it's open. |
| `a.combine(b)` | Keeps the days that both allow, or fails with a `Conflict` that holds both. |
| `Period.parse(text)`, `Period.years(a, b)`, `date.period()` | Make a period to search for. |
| `date.is_possibly_in(period)` | Says whether the date allows some day of the period. |
| `date.is_certainly_in(period)` | Says whether it allows no other day, without relying on an end that has a "?". |
| `circa.find(dates, period, certainty)`, `circa.count(…)` | Give the positions of the matches, or their number. |
| `circa.count_on_one_core(…)` | Counts without starting threads or allocating. |
| `circa.parse_lines(text)` | Reads a phrase on each line. Gives the dates that it read, and each refused line's index and reason. |
| `circa.sort(edit dates)` | Sorts a list of dates, faster than the list's own `sort`. |
| `circa.add_lines(edit out, dates)` | Prints dates, one on each line. |

## Phrases
| Kind | Examples |
|-|-|
| Units | `12 June 1850`, `June 12, 1850`, `1850-06-12`, `Jun. 1850`, `1850`, `1850s`, `1800s`, `19th century`, `2nd millennium` |
| Years with hyphens for unknown digits | `185-`, `18--`, `[185-?]`, `[ca. 18--]`, `185- to 187-` |
| Thirds | `early 1920`, `mid-1920s`, `late 18th c.` |
| Halves and quarters | `second half of the 19th century`, `1st half 2nd millennium BC`, `last quarter of the 1700s` |
| Spelled ordinals | `fifth century BC`, `mid-nineteenth-century`, and so on up to `twenty-first century` |
| Eras | `44 BC`, `30,000 BCE`, `AD 79`, `79 CE` |
| Doubts | `about 1920`, `c. 1920`, `ca. 1920`, `circa 1920`, `around 1920`, `1920?`, `1920 (?)`, `probably 1920`, `possibly 1920` |
| Ranges | `1850 to 1860`, `1850-60`, `between 1850 and 1860`, `500-450 BC`, `late 17th-early 18th century`, `2nd-3rd quarter 18th century`, `June 12-15, 1850`, `5 June-12 July 1850` |
| Ranges that need an en or em dash | `1905–10`, `1901–05`, `1851–7` |
| Limits | `before 1850`, `after 1850`, `not before 1850`, `not after 1850`, `after 1800 and before 1850`, `pre-1850`, `post-1850`, `by 1850`, `1850 or later`, `1850 or earlier` |
| No date | `undated`, `unknown`, `n.d.`, `no date` |

The calendar runs from 79,999 BC to AD 9999, which is about all that the word has room for. A phrase that could mean two things is refused, as "the 20s" and "1901-05" are. In a range, a leading "about" and a trailing "?" apply to both ends. The 1700s are 1700 to 1799, and print as "18th century" so that nobody takes them for a decade. Square brackets around the whole phrase and a full stop at its end are ignored, and a no-break space is a space.

"185-" is the decade 1850 to 1859, and "18--" is the century 1800 to 1899. Both are always AD, and need "to" or "and" after them at the start of a range. They stop at "209-" and "20--". They print as "1850s" and "19th century", but a century's first decade prints as "180-" does, from "100-" to "190-", since "1800s" is the whole century.

## Refusals
These wordings are refused, since they could be taken for the wrong date. That goes for dates, periods and whole catalogs, and in limits and ranges too. A word that was once stored for one of them still loads.

| Refused | The rule | Write | Still read |
|-|-|-|-|
| `c. 750-?`, `AD 800-` | A year with hyphens after "209-" or "20--" | `c. 750 or later`, `AD 800 or later` | `750- 760`, as a range |
| `C2 AD`, `c4 BC` | A "C" or "c" that touches a year from 1 to 21, in either era | `2nd century AD` or `c. AD 2` | `C 2 AD`, `c12 June 1850`, `c4-5th century` and `1914-c18`, where it means "about" |
| `1st-first half 2nd century` | A bare first to fourth that names the very half or quarter that its range ends in | `1st century-first half 2nd century` | `late 1st-first half 2nd century` |
| `50-late 1st century BC` | A number from 10 to 99, with no ordinal ending and no era of its own, that starts a range to a century from the 1st BC to the 9th AD, or to a part of one. The reason given is that the year needs its era, at the number's first byte | `50 BC-late 1st century BC` | `4-5th century` and `12-14th century`, as centuries, and `79-200s AD`, from AD 79 |
| `AD 14 August 19` | An era, a plain number, a month and a number up to 31 | `19 August AD 14` | `AD 14th August 19` and `AD 14 August 32`, with the day first |
| `185-186-`, `185- ca. 18--` | Three digits and a hyphen that lead to a year with hyphens | `185- to 186-` or `185 to 186-` | `185-190`, `185 - 186-` and `185–186-`, from AD 185 |

## Units
These tables give the years of each part of a unit, and how far "about" reaches around it.

| Unit | Early, mid and late | "About" adds to each side | Or to each side of a third |
|-|-|-|-|
| Day | | 7 days | |
| Month | | 2 months | |
| Year | 4 months each | 5 years | 4 months |
| Decade | 0-3, 4-6, 7-9 | 10 years | 5 years |
| Century | 00-33, 34-66, 67-99 | 25 years | 15 years |
| Millennium | 000-333, 334-666, 667-999 | 250 years | 150 years |

| Part | Years | "About" adds to each side |
|-|-|-|
| Quarter of a century | 00-24, 25-49, 50-74, 75-99 | 10 years |
| Half of a century | 00-49, 50-99 | 20 years |
| Half of a millennium | 000-499, 500-999 | 200 years |

Parts run in order of time, so the first quarter of the 5th century BC is 499 to 475 BC. There's no year 0, so the first half of the 1st century is AD 1 to 49.

Round years BC are taken as rounded: "about 500 BC" adds 50 years, and "about 3000 BC" adds 500.

## Speed
bench/main.stet times a catalog of ten million records in no order. For a whole catalog, use `parse_lines`, `sort` and `add_lines`. The first two share a long list among the cores, and so do `find` and `count`.

| On four cores of a Xeon | Time | Without those three calls |
|-|-|-|
| Parse every phrase | 110 ms | 250 ms |
| Store the words and load them back | 70 ms | |
| Combine a million pairs | 8 ms | |
| Count the matches, 200 times | 150 ms | |
| List the matches, 200 times | 370 ms | |
| Sort | 50 ms | 300 ms |
| Print every date | 40 ms | 300 ms |

That's 0.8 s in all, or 2.3 s on one core. It peaks at about 205 MB, of which the dates are 80 MB and the longest list of matches is nearly as much.

- A search makes two or three comparisons of each word, in vector registers, and is limited by the speed of memory. src/words.stet has the layout.
- The common wordings in src/patterns.stet are parsed by looking up their shape. Any other, such as a half or a quarter, takes about six times as long.
- `from_word` checks dates from about 5200 BC to AD 3000 by table, and takes 20 times as long outside those years.
