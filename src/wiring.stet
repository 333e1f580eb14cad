// Matches the samples of one cooldown to mounts and lines.
import ./lab { Fridge, LineCount, Sample }
import ./matching
import ./plan { Held, Hookup, Wire }

// The lines that would do for one need, and how many of them it takes.
pub data LineChoice { lines: List<Size>, count: LineCount }

// What one sample could use in one refrigerator.
pub data Choices { mounts: List<Size>, needs: List<LineChoice> }

// How many pairs of a request and a mount or a line the matcher may have to look at.
pub fn Choices.pairs(self) -> Int {
  @mounts.size + @needs.sum(need => need.count * need.lines.size)
}

fn positions_where<T>(items: [T], test: fn(T) -> Bool) -> List<Size> {
  var positions = List<Size>()
  for at, item in items {
    if test(item) { positions.push(at) }
  }

  positions
}

pub fn choices_for(fridge: Fridge, sample: Sample) -> Choices {
  Choices {
    mounts: positions_where(fridge.mounts, mount => mount.holds(sample)),
    needs: sample.lines.map(need => LineChoice {
      lines: positions_where(fridge.lines, line => line.meets(need)),
      count: need.count,
    }),
  }
}

// Returns a hookup for each of `members`, which are positions in `choices`, or none if the
// refrigerator can't serve them all at once.
pub fn connect(fridge: Fridge, choices: [Choices], members: [Size]) -> List<Hookup>? {
  if members.size > fridge.mounts.size { return none }
  mounts = try matching.assign(members.map(member => choices[member].mounts), fridge.mounts.size)

  var requests = List<List<Size>>()
  for member in members {
    for need in choices[member].needs {
      // This comes first, since a count from the input may be too large to make a list of.
      if need.count > fridge.lines.size - requests.size { return none }
      requests.grow_by(need.count, need.lines)
    }
  }

  lines = try matching.assign(requests, fridge.lines.size)
  var hookups = List<Hookup>(), next = 0
  for at, member in members {
    var wires = List<Wire>()
    for need, choice in choices[member].needs {
      for line in lines[next..next + choice.count].sorted() { wires.push(Wire { need, line }) }
      next += choice.count
    }

    hookups.push(Hookup { mount: mounts[at], wires })
  }

  hookups
}

// This is like `connect`, but the members keep the mounts that they hold unless there's no way to,
// and likewise the lines.
pub fn reconnect(fridge: Fridge, choices: [Choices], held: [Held]) -> List<Hookup>? {
  members = List<Size>.filled_by(choices.size, at => at)
  for (keeps_mounts, keeps_lines) in [(true, true), (true, false), (false, true), (false, false)] {
    var narrowed = copy choices
    for at, own in held {
      if keeps_mounts and own.mount is some(mount) { narrowed[at].mounts = [mount] }
      if keeps_lines and own.wires is some(wires) {
        for edit need in narrowed[at].needs { need.lines.clear() }
        for wire in wires { narrowed[at].needs[wire.need].lines.push(wire.line) }
      }
    }

    var hookups = connect(fridge, narrowed, members) else continue

    // Their order says which of a need's lines goes to which port.
    for at, own in held {
      if keeps_lines and own.wires is some(wires) { hookups[at].wires = wires }
    }

    return hookups
  }

  none
}
