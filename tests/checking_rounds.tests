// Compares reports that have suspects and cleared lines with a model that tries every set of lines.

import clock { FakeClock }
import random
import system { FakeDisk }
import ../imbalance { Options }
import ../src/removal { Remedy }
import ../src/suspects { Suspects }

with Clock = FakeClock { step: 1 }, Fs, Disk, FileInfo, FileControl = FakeDisk.new()

data Posting { line: Int, group: Text, units: Int }
data Answer { remedy: Remedy, other_suspects: Suspects }

fn by_brute_force(legs: [Posting], cleared: [Int]) -> Answer {
  var sets = List<List<Int>>()
  for bits in 0..1 << legs.size {
    var removed = List<Int>(), kept = 0
    for at, leg in legs {
      if ((bits >> at) & 1) == 1 { removed.push(leg.line) } else { kept += leg.units }
    }

    if kept == 0 and not removed.any(line => cleared.has(line)) { sets.push(removed) }
  }

  best = sets.min_by(set => (set.size, set[..]))
    else return Answer { remedy: :stuck, other_suspects: :found([]) }
  others = legs.map(leg => leg.line).filter(line => {
    not best.has(line) and sets.any(set => set.size == best.size and set.has(line))
  })

  Answer { remedy: :remove(best), other_suspects: :found(others) }
}

// Each round clears one of the lines that the last report gave, until every group is stuck.
test "every round of clearing agrees with brute force" (seed: u64) {
  var rng = random.new(seed)
  spread = rng.choice([2, 9, 40]) else panic("there are choices")
  legs = List.filled_by(rng.below(15), at => Posting {
    line: at + 1,
    group: if at < 10 and rng.below(5) > 0 { "a" } else { "b" },
    units: rng.below(2 * spread + 1) - spread,
  })

  Fs.files["batch.csv"] = concat([legs.map(leg => "{leg.group},{leg.units}\n").join("")])
  file = imbalance.BatchFile.read("batch.csv")
  var cleared_lines = List<Int>()
  loop {
    full = file.find_imbalances_with(Options { wants_suspects: true, cleared_lines }).imbalances
    plain = file.find_imbalances_with(Options { cleared_lines }).imbalances
    limited = file.find_imbalances_with(Options {
      wants_suspects: true,
      cleared_lines,
      time_limit: rng.below(8) * 1ms,
    }).imbalances

    var named = List<Int>()
    for at, found in full {
      answer = by_brute_force(legs.filter(leg => leg.group == found.group), cleared_lines)
      expect found.remedy == answer.remedy and found.other_suspects == answer.other_suspects
      expect plain[at].remedy == answer.remedy and plain[at].other_suspects == :not_asked
      expect limited[at].remedy is :undecided or limited[at].remedy == answer.remedy
      expect limited[at].other_suspects is :undecided
        or limited[at].other_suspects == answer.other_suspects

      if found.remedy is :remove(lines) { named.extend(lines) }
      if found.other_suspects is :found(lines) { named.extend(lines) }
    }

    cleared_lines.push(rng.choice(named) else return)
  }
}
