// Finds the most buckets that can go back to their target owners together, as a maximum flow from
// the versions that shrink to those that grow. None of this is proved, so the caller checks it.

import graph

// `group` is the versions on the source's side of a minimum cut, which shows that no more can.
pub data Matching { buckets: Set<Int>, group: Set<Text> }

const source = 0
const sink = 1

// `surplus` says how many buckets a version gives up, which is negative if it gets some.
pub fn find(
  previous: [Text],
  target: [Text],
  returnable: [Bool],
  surplus: fn(Text) -> Int,
) -> Matching {
  // Where several choices are best, the order of the nodes decides which one is found.
  var nodes = Map<Text, Int>(), edges = List<(Int, Int)>(), capacities = List<u32>()
  for version in versions_by_first_bucket(previous, target) {
    node = sink + 1 + nodes.size
    nodes[version] = node
    edges.push(if surplus(version) > 0 { (source, node) } else { (node, sink) })
    capacities.push(u32(surplus(version).abs()))
  }

  // After the versions' edges, there's one for each bucket.
  for bucket, is_returnable in returnable {
    edges.push((nodes[previous[bucket]], nodes[target[bucket]]))
    capacities.push(if is_returnable { 1 } else { 0 })
  }

  network = graph.Network.from_edges(sink + 1 + nodes.size, edges) else panic("each node is listed")
  flow = network.max_flow(source, sink, capacities)
  var buckets = Set<Int>()
  for bucket, amount in flow.edge_flows[nodes.size..] {
    if amount > 0 { buckets.add(bucket) }
  }

  Matching { buckets, group: Set.of(nodes.keys().filter(name => flow.is_source_side[nodes[name]])) }
}

fn versions_by_first_bucket(previous: [Text], target: [Text]) -> Set<Text> {
  var versions = Set<Text>()
  for bucket, owner in previous {
    versions.add(owner)
    versions.add(target[bucket])
  }

  versions
}
