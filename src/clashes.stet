// Finds the new files that can't both exist, since one would have to be a folder above the other.
import ./target { Place }

pub spec fn are_nested(a: Place, b: Place) -> Bool { is_above(a, b) or is_above(b, a) }

spec fn is_above(upper: Place, lower: Place) -> Bool {
  upper.folder == lower.folder
    and upper.names.size < lower.names.size
    and upper.names == lower.names[..upper.names.size]
}

// True if the place has a clash with this line or an earlier one.
spec fn clashes_by(firsts: Map<Place, Size>, place: Place, line: Size) -> Bool {
  firsts.get(place) is some(first) and first <= line
}

// Takes the line of each new file, and returns the first line that each one clashes with, if any.
pub fn find(lines: Map<Place, Size>) -> Map<Place, Size> {
  claim every place, _ in lines {
    every other, line in lines {
      if are_nested(place, other) { clashes_by(result, place, line) }
    }
  }

  claim every place, first in result {
    any other, line in lines { are_nested(place, other) and line == first }
  }

  var firsts = Map<Place, Size>()
  for lower, lower_line in lines {
    invariant every done, done_line in lines {
      every above, line in lines {
        if not _rest.has(done) and is_above(above, done) {
          clashes_by(firsts, above, done_line) and clashes_by(firsts, done, line)
        }
      }
    }

    spec before = firsts
    for depth in 0..lower.names.size {
      invariant every place, line in before { clashes_by(firsts, place, line) }
      invariant every above, line in lines {
        if is_above(above, lower) and above.names.size < depth {
          clashes_by(firsts, above, lower_line) and clashes_by(firsts, lower, line)
        }
      }

      upper = Place { folder: lower.folder, names: lower.names[..depth] }
      upper_line = lines.get(upper) else continue
      keep_least(edit firsts, upper, lower_line)
      keep_least(edit firsts, lower, upper_line)
    }
  }

  firsts
}

fn keep_least(edit firsts: Map<Place, Size>, place: Place, line: Size) {
  firsts[place] = min(firsts.get(place) else line, line)
}
