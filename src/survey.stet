// Measures one side of the cluster against the truth. Outside a split, that's the whole cluster.
import graph
import math
import sorted
import ./cluster { Cluster }
import ./contacts { Address }
import ./member { Side }
import ./sightings { Estimate }

// How many of the side's lists hold each of its live nodes.
pub data KnownBy { least: Int, mean: F64, most: Int, deviation: F64 }

// A miss is the distance from the number of live nodes, as a fraction of that number.
pub data Accuracy { median: F64, median_miss: F64, ninetieth_miss: F64 }

pub data Survey {
  live: Int,
  islands: Int,  // groups with no contact between them either way, other than those of newcomers
  known_by: KnownBy?,
  contacts: Int,
  dead_contacts: Int,
  contacts_across: Int,  // live, but on the other side, which the report calls cut-off
  estimating: Int,
  accuracy: Accuracy?,
}

// What a live node believes, and whether churn has only just brought it in.
data Beliefs {
  address: Address,
  known: List<Address>,
  estimate: Estimate,
  is_newcomer: Bool = false,
}

pub fn of_side(whole: Cluster, side: Side) -> Survey {
  var nodes = List<Beliefs>()
  for address in whole.live {
    if whole.members[address].side == side {
      running = whole.live_node(address)
      known = running.list.contacts.map(contact => contact.address)
      is_newcomer = whole.is_newcomer(address)
      nodes.push(Beliefs { address, known, estimate: running.estimate(), is_newcomer })
    }
  }

  measure(nodes, address => whole.is_live(address))
}

fn measure(nodes: [Beliefs], is_live: fn(Address) -> Bool) -> Survey {
  var places = Map<Address, Int>()
  for place, beliefs in nodes { places[beliefs.address] = place }

  var holders = List.filled(nodes.size, 0), groups = graph.UnionFind()
  var dead_contacts = 0, contacts_across = 0
  for place, beliefs in nodes {
    for address in beliefs.known {
      if places.get(address) is some(other) {
        holders[other] += 1
        _ = groups.union(place, other)
      } else if is_live(address) {
        contacts_across += 1
      } else {
        dead_contacts += 1
      }
    }
  }

  // Under churn there's nearly always a newcomer that hasn't found the rest yet, and that doesn't
  // mean that the cluster is broken.
  var islands = Set<Size>()
  for place, beliefs in nodes {
    if not beliefs.is_newcomer { islands.add(groups.find(place)) }
  }

  estimates = nodes.filter_map(beliefs => if beliefs.estimate is :about(n) { F64(n) } else { none })
  Survey {
    live: nodes.size,
    islands: islands.size,
    known_by: spread(holders),
    contacts: nodes.sum(beliefs => beliefs.known.size),
    dead_contacts,
    contacts_across,
    estimating: estimates.size,
    accuracy: accuracy(estimates, F64(nodes.size)),
  }
}

fn spread(holders: [Int]) -> KnownBy? {
  least = try holders.min()
  most = try holders.max()
  mean = F64(holders.sum()) / F64(holders.size)
  variance = math.sum_of(holders, count => (F64(count) - mean).powi(2)) / F64(holders.size)
  KnownBy { least, mean, most, deviation: variance.sqrt() }
}

fn accuracy(estimates: [F64], truth: F64) -> Accuracy? {
  middle = try sorted.quantiles(estimates, [0.5])
  misses = try sorted.quantiles(estimates.map(guess => (guess - truth).abs() / truth), [0.5, 0.9])
  Accuracy { median: middle[0], median_miss: misses[0], ninetieth_miss: misses[1] }
}
