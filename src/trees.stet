// The true conversation trees, which follow the script and never look at a header.
import ./post { MessageId, Relation }
import ./story { Story }

// Deeper rows line up, or a long thread's outline would be mostly spaces. Each names its parent.
const deepest_indent = 40

pub data Node { message: MessageId, depth: Int }

// Returns each conversation's messages, with a parent before its children, and older ones first.
pub fn conversations(played: Story) -> List<List<Node>> {
  var roots = List<MessageId>(), children = List.filled(played.messages.size, List<MessageId>())
  for at in 0..played.messages.size {
    if played.post.link(MessageId(at)) is some(link) {
      children[Int(link.parent)].push(MessageId(at))
    } else {
      roots.push(MessageId(at))
    }
  }

  roots.map(root => walk(root, children))
}

// This isn't recursive, since a script sets the depth.
fn walk(root: MessageId, children: [List<MessageId>]) -> List<Node> {
  var nodes = List<Node>(), pending: List<Node> = [Node { message: root, depth: 0 }]
  while pending.pop() is some(node) {
    for child in reverse children[Int(node.message)] {
      pending.push(Node { message: child, depth: node.depth + 1 })
    }

    nodes.push(node)
  }

  nodes
}

// The trees as an outline, for people to read.
pub fn outline(played: Story) -> Text {
  conversations(played).map(nodes => nodes.map(node => row(played, node)).join("")).join("\n")
}

fn row(played: Story, node: Node) -> Text {
  sent = played.message(node.message)
  action = if played.post.link(node.message) is some(link) {
    "{verb(link.relation)} {played.label(link.parent)}"
  } else {
    "sends"
  }

  indent = "  ".repeat(min(node.depth, deepest_indent))
  "{indent}{played.label(node.message)}: {sent.sender.handle} {action} \"{sent.subject}\"\n"
}

table verb(relation: Relation) -> Str {
  :reply     => "replies to"
  :follow_up => "follows up"
  :forward   => "forwards"
}
