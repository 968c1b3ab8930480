// Tries every day with every tag, and checks that the tables only accept ends that are valid.
import parallel
import /src/bounds { Side }
import /src/calendar { last_day }
import /src/edges
import /src/words { End }

data WronglyAccepted { end: End, side: Side }

fn check_tag(tag: Int, side: Side) {
  for day in 0..=last_day {
    end = End { day, tag }
    if edges.is_known_valid(end, side) and not end.is_valid(side) {
      fail WronglyAccepted { end, side }
    }
  }
}

fn main() {
  for side in Side.all { parallel.each_index(128, tag => check_tag(tag, side)) }
}
