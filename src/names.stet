// Gives the model's parts names that the simulator accepts. Tanks, valves and pumps keep their ids
// where they can, and the rest are numbered.
import ./network { Network }

const max_name_bytes = 31  // EPANET's limit.

// Devices and pipes are in the network's order.
pub type Names {
  nodes: Map<Size, Text>,
  pub readonly devices: List<Text>,
  pub readonly pipes: List<Text>,
}

// The simulator has one of these for nodes, and one for links.
type Namespace { taken: Set<Text> = Set(), counters: Map<Text, Int> = Map() }

pub fn Names.of(network: Network) -> Names {
  var node_names = Namespace {}, nodes = Map<Size, Text>()
  for at, name in node_names.adopt(network.tanks.map(placed => placed.tank.id), "T") {
    nodes[network.tanks[at].node] = name
  }

  for node, _ in network.junctions() { nodes[node] = node_names.next("J") }

  var link_names = Namespace {}
  devices = link_names.adopt(network.devices.map(link => link.device.id), "D")
  Names { nodes, devices, pipes: network.pipes.map(_ => link_names.next("P")) }
}

pub fn Names.node(self, node: Size) -> Str {
  @nodes.get(node) else panic("a node in use has a name")
}

// Makes each id a name, and numbers the ones that can't be.
fn Namespace.adopt(edit self, ids: [Text], prefix: Str) -> List<Text> {
  is_kept = ids.map(id => is_acceptable(id) and @taken.add(id.lower_ascii()))
  List.filled_by(ids.size, at => if is_kept[at] { copy ids[at] } else { @next(prefix) })
}

fn Namespace.next(edit self, prefix: Str) -> Text {
  edit counter = @counters.get_or_insert(prefix, 0)
  loop {
    counter += 1
    name = "{prefix}{counter}"
    if @taken.add(name.lower_ascii()) { return name }
  }
}

fn is_acceptable(id: Str) -> Bool {
  id.size <= max_name_bytes
    and id.bytes.all(byte => byte.is_letter() or byte.is_digit() or byte is '_' | '-' | '.')
}
