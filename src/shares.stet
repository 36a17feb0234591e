// How many machines each build gets.

// Divides machines among backlogs of steps, and returns each one's share. Earlier backlogs win
// ties, so they're served first when there aren't enough machines to go round.
//
// Each machine in turn goes to the backlog with the most steps per machine, which is Adams's method
// of apportionment. Machines are left over once every step has one.
pub fn divide(machines: Size, backlogs: [Size]) -> List<Size> {
  claim result.size == backlogs.size
  claim result.sum() == min(machines, backlogs.sum())
  claim every i, share in result { share <= backlogs[i] }

  // Nobody goes without while another has two.
  claim every i, share in result {
    if share == 0 and backlogs[i] > 0 {
      every other in result { other <= 1 }
    }
  }

  // Moving a machine from j to i would leave j at least as crowded as i was.
  claim every i in 0..result.size {
    every j in 0..result.size {
      if result[j] > 0 { backlogs[i] * (result[j] - 1) <= backlogs[j] * result[i] }
    }
  }

  var shares = List.filled(backlogs.size, Size(0))
  for _ in 0..machines {
    neediest = most_crowded(backlogs, shares) else break
    shares[neediest] += 1
  }

  shares
}

// The first backlog that has the most steps per machine, of those that could use another.
fn most_crowded(backlogs: [Size], shares: [Size]) -> Size? {
  proved require shares.size == backlogs.size, every i, share in shares { share <= backlogs[i] }
  claim if result is some(best) {
    best < backlogs.size
      and shares[best] < backlogs[best]
      and every i, steps in backlogs { steps * shares[best] <= backlogs[best] * shares[i] }
  }

  var found: Size? = none
  for i, steps in backlogs {
    invariant if found is some(best) {
      best < i
        and shares[best] < backlogs[best]
        and every j in 0..i { backlogs[j] * shares[best] <= backlogs[best] * shares[j] }
    } else {
      every j in 0..i { shares[j] == backlogs[j] }
    }

    if shares[i] >= steps { continue }
    if found is some(best) and steps * shares[best] <= backlogs[best] * shares[i] { continue }
    found = i
  }

  found
}
