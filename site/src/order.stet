// Chooses the order of the passes, and which way to fly each. The very shortest order would hop
// between words and lines, so this finds the shortest one that keeps close to the order of writing.

// No pass is flown before one that was written this many places earlier.
const window = 5

pub data Visit { pass: Int, is_backward: Bool = false }

// `turn` gives the length of the turn between two passes, or of the approach to the first.
pub fn choose(count: Size, turn: fn(Visit?, Visit) -> F64) -> List<Visit> {
  // Whatever the search finds, every pass is flown exactly once.
  claim is_permutation(result.map(visit => visit.pass), range_list(0, count))

  var places = List.filled(count, 0), is_backward = List.filled(count, false)
  for place, visit in search(count, turn) {
    places[visit.pass] = place
    is_backward[visit.pass] = visit.is_backward
  }

  passes = List.filled_by(count, pass => pass).sorted_by(pass => places[pass])
  passes.map(pass => Visit { pass, is_backward: is_backward[pass] })
}

// All that matters about the flight so far, for choosing the rest of it. Every pass before
// `waiting` has been flown, and bit n of `flown` is set if pass `waiting + n` has too.
data Progress { waiting: Int = 0, flown: Int = 0, last: Visit? = none }

// The shortest way that's known to some progress.
data Way { length: F64 = 0.0, before: Progress = Progress {} }

fn Progress.choices(self, count: Int) -> List<Visit> {
  var choices = List<Visit>()
  for pass in @waiting..min(@waiting + window, count) {
    if ((@flown >> (pass - @waiting)) & 1) == 1 { continue }
    choices.extend([Visit { pass }, Visit { pass, is_backward: true }])
  }

  choices
}

fn Progress.after(self, visit: Visit) -> Progress {
  var waiting = @waiting, flown = @flown | (1 << (visit.pass - @waiting))
  while (flown & 1) == 1 {
    waiting += 1
    flown >>= 1
  }

  Progress { waiting, flown, last: visit }
}

// Each round adds one pass to every way, and keeps the shortest of those with the same progress.
fn search(count: Size, turn: fn(Visit?, Visit) -> F64) -> List<Visit> {
  var rounds: List<Map<Progress, Way>> = [Map.of([Progress {}], start => (start, Way {}))]
  var known_turns = Map<(Visit?, Visit), F64>()
  for round in 0..count {
    var ways = Map<Progress, Way>()
    for before, way in rounds[round] {
      for visit in before.choices(count) {
        key = (before.last, visit)
        if not known_turns.has(key) { known_turns[key] = turn(before.last, visit) }
        longer = Way { length: way.length + known_turns[key], before }
        edit best = ways.get_or_insert(before.after(visit), longer)
        if longer.length < best.length { best = longer }
      }
    }

    rounds.push(ways)
  }

  retrace(rounds)
}

fn retrace(rounds: [Map<Progress, Way>]) -> List<Visit> {
  ends = rounds[rounds.size - 1]
  var progress = ends.keys().min_by(end => ends[end].length) else panic("there's always a way")
  var visits = List<Visit>()
  while progress.last is some(visit) {
    before = rounds[rounds.size - 1 - visits.size][progress].before
    visits.push(visit)
    progress = before
  }

  visits.reversed()
}
