// A small catalog that's sorted, searched, and checked against a second source.
import circa { Certainty, Date, Period }

data Object { title: Str, date: Date }

const records = [
  ("Cloche hat", "c. 1920 (?)"),
  ("Delft tulip vase", "early 1700s"),
  ("Whaler's sea chest", "before 1850"),
  ("Red-figure cup", "ca. 480-470 B.C."),
  ("Silver teapot", "1765-70"),
  ("Jazz poster", "the 20s"),
]

fn read_catalog() -> List<Object> {
  var objects = List<Object>()
  for (title, phrase) in records {
    date = Date.parse(phrase) catch problem {
      Console.print("Ask a curator about {title}, \"{phrase}\": {problem}")
      continue
    }

    objects.push(Object { title, date })
  }

  objects
}

fn main() {
  var objects = read_catalog()
  objects.sort_by_int(object => object.date.word)
  Console.print("\nIn order:")
  for object in objects { Console.print("  {object.title}: {object.date}") }

  // Keep the dates in a list of their own, so that a search reads nothing else.
  dates = objects.map(object => object.date)
  period = Period.parse("18th century")
  for certainty in Certainty.all {
    Console.print("\nMade {certainty} in the 18th century:")
    for at in circa.find(dates, period, certainty) { Console.print("  {objects[at].title}") }
  }

  label = Date.parse("before 1850")
  Console.print("\nThe chest's label says {label}.")
  for phrase in ["after 1820", "about 1860"] {
    verdict = label.combine(Date.parse(phrase)).text() catch circa.Conflict(conflict) {
      "{conflict}"
    }

    Console.print("  With a ledger that says {phrase}: {verdict}")
  }
}
