// These slots are on both sides of where a word ends, at each of the two levels.
const edges = [0, 1, 62, 63, 64, 65, 4095, 4096, 4097, 8191, 8192, 9999]

type Edge = Int where 0 <= it < 12
type Change = add(Edge) | remove(Edge)

test "nothing is found among empty slots" {
  expect Occupancy.new(10_000).first_from(each(edges)) is none
}

test "a search finds the slot that a list of flags would" (changes: List<Change>) {
  var occupancy = Occupancy.new(10_000), flags = [false; 12]
  for change in changes {
    match change {
      :add(edge) => {
        occupancy.add(edges[edge])
        flags[edge] = true
      }
      :remove(edge) => {
        occupancy.remove(edges[edge])
        flags[edge] = false
      }
    }

    for from, start in edges {
      expected = flags[from..].find(true).map(offset => edges[from + offset])
      expect occupancy.first_from(start) == expected
    }
  }
}
