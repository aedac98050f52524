// A drawing of the evaluators in a ring, with a line between any two who saw the same child.
import ../rules/links { shared_count }
import ../rules/ratings { Ratings }
import ../rules/tryout { Tryout }
import ./words

const ring_radius = 150.0
const label_radius = 172.0
const longest_label = 12

data Node { key id: Int, name: Text, angle: F64, lean: F64? }
data Link { from: Node, to: Node, shared: Int }

// A circle's members are side by side, so that a gap in the chain shows as a gap in the drawing.
fn nodes_of(tryout: Tryout, ratings: Ratings) -> List<Node> {
  in_order = tryout.evaluators.sorted_by(evaluator => {
    ratings.circles.find_where(circle => circle.evaluators.has(evaluator.id))
      else ratings.circles.size
  })

  List.filled_by(in_order.size, at => {
    (id, name) = (in_order[at].id, in_order[at].name)
    angle = (360.0 * F64(at) / F64(in_order.size) - 90.0).to_radians()
    Node { id, name, angle, lean: ratings.lean(id)?.value }
  })
}

fn links_of(tryout: Tryout, nodes: [Node]) -> List<Link> {
  var links = List<Link>()
  for at, from in nodes {
    for to in nodes[at + 1..] {
      shared = shared_count(tryout.players, from.id, to.id)
      if shared > 0 { links.push(Link { from, to, shared }) }
    }
  }

  links
}

fn Node.x(self, radius: F64 = ring_radius) -> F64 { (radius * @angle.cos()).round_to(1) }
fn Node.y(self, radius: F64 = ring_radius) -> F64 { (radius * @angle.sin()).round_to(1) }

fn Link.description(self) -> Text {
  "{@from.name} and {@to.name} share {words.children(@shared)}"
}

pub view Network(tryout: Tryout, ratings: Ratings) {
  live nodes = nodes_of(tryout, ratings)
  live links = links_of(tryout, @nodes)
  live most = @links.map(link => link.shared).max() else 1

  <figure class="card">
    <figcaption>
      <h3>"Who shares children"</h3>
      <p class="muted">
        "A line joins two evaluators who scored the same child. Thicker lines mean more children, and a surer correction."
      </p>
    </figcaption>
    <svg viewBox="-270 -200 540 400" role="img" aria-label="The links between evaluators">
      for link in @links key (link.from.id, link.to.id) {
        <line
          x1={link.from.x()}
          y1={link.from.y()}
          x2={link.to.x()}
          y2={link.to.y()}
          stroke-width={1.0 + 6.0 * F64(link.shared) / F64(@most)}
          data-tip={link.description()}
        />
      }
      for node in @nodes { <Dot node={node}/> }
    </svg>
    if not @links.is_empty() {
      <details>
        <summary>"List the links"</summary>
        <ul>
          for link in @links key (link.from.id, link.to.id) { <li>{link.description()}</li> }
        </ul>
      </details>
    }
  </figure>
}

view Dot(node: Node) {
  <g
    class.compared={node.lean is not none}
    class.high={node.lean is some(lean) and lean > 0.0}
    class.left={node.x() < -20.0}
    class.right={node.x() > 20.0}
  >
    <circle class="halo" cx={node.x()} cy={node.y()} r="13"/>
    <circle
      class="dot"
      cx={node.x()}
      cy={node.y()}
      r="13"
      fill-opacity={node.lean.map(lean => min(1.0, 0.1 + 0.7 * lean.abs())) else 0.0}
    />
    <text x={node.x(radius: label_radius)} y={node.y(radius: label_radius)}>
      {shortened(node.name)}
    </text>
  </g>
}

fn shortened(name: Str) -> Text {
  if name.size <= longest_label { name } else { "{name.first_bytes(longest_label - 1)}…" }
}
