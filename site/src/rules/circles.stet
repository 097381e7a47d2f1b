// Finds circles of counters, in which each character beats the next and the last beats the first.
import ./arena { Character, cast_size }

// A pair is a character and then the one that it counters.
pub type Counters = List<(Character, Character)>

// Different characters, each of which counters the next. It begins with the one that comes first in
// the cast, so that a circle is only written in one way.
spec fn is_chain(counters: Counters, path: [Character]) -> Bool {
  path.size >= 1
    and (every i in 1..path.size { counters.has((path[i - 1], path[i])) })
    and (every i in 1..path.size { Int(path[0]) < Int(path[i]) })
    and (every i in 0..path.size {
      every j in 0..i { path[j] != path[i] }
    })
}

spec fn is_circle(counters: Counters, path: [Character]) -> Bool {
  3 <= path.size <= cast_size
    and is_chain(counters, path)
    and counters.has((path[path.size - 1], path[0]))
}

// Returns every circle, shortest first.
pub fn find_circles(counters: Counters) -> List<List<Character>> {
  claim every path in result { is_circle(counters, path) }
  claim every path: List<Character> {
    if is_circle(counters, path) { result.has(path) }
  }

  var chains: List<List<Character>> = Character.all.map(first => [first])
  var circles = List<List<Character>>()
  for length in 2..=cast_size {
    invariant every path: List<Character> {
      chains.has(path) == (path.size == length - 1 and is_chain(counters, path))
    }

    invariant every path: List<Character> {
      circles.has(path) == (path.size < length and is_circle(counters, path))
    }

    chains = lengthen(counters, chains)
    if length >= 3 {
      circles += chains.filter(path => counters.has((path[length - 1], path[0])))
    }
  }

  circles
}

fn can_follow(counters: Counters, path: [Character], next: Character) -> Bool {
  [first, ..] = path else return false
  Int(first) < Int(next) and not path.has(next) and counters.has((path[path.size - 1], next))
}

// Returns every way to add one character to one of the chains.
fn lengthen(counters: Counters, chains: [List<Character>]) -> List<List<Character>> {
  claim every path: List<Character> {
    result.has(path)
      == (path.size >= 1
        and chains.has(path[..path.size - 1])
        and can_follow(counters, path[..path.size - 1], path[path.size - 1]))
  }

  chains.flat_map(
    path => Character.all
      .filter(next => can_follow(counters, path, next))
      .map(next => path + [next])
  )
}

// The counters that make up a circle, ending with the one that closes it.
pub fn arrows(circle: [Character]) -> Counters {
  claim result.size == circle.size
  claim every i in 1..circle.size { result[i - 1] == (circle[i - 1], circle[i]) }
  claim if circle.last() is some(last) { result[circle.size - 1] == (last, circle[0]) }

  List.filled_by(circle.size, i => (circle[i], circle[(i + 1) % circle.size]))
}
