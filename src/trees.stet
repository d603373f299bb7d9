// The true conversation trees, which follow the script and never look at a header.
import ./post { MessageId }
import ./story { Story }

pub data Node { message: MessageId, depth: Int }

// Returns each conversation's messages, with a parent before its children, and older ones first.
pub fn conversations(played: Story) -> List<List<Node>> {
  var roots = List<MessageId>(), children = List.filled(played.messages.size, List<MessageId>())
  for at in 0..played.messages.size {
    if played.post.link(MessageId(at)) is some(link) {
      children[Int(link.parent)].push(MessageId(at))
    } else {
      roots.push(MessageId(at))
    }
  }

  roots.map(root => walk(root, children))
}

// This isn't recursive, since a script sets the depth.
fn walk(root: MessageId, children: [List<MessageId>]) -> List<Node> {
  var nodes = List<Node>(), pending: List<Node> = [Node { message: root, depth: 0 }]
  while pending.pop() is some(node) {
    for child in reverse children[Int(node.message)] {
      pending.push(Node { message: child, depth: node.depth + 1 })
    }

    nodes.push(node)
  }

  nodes
}

// The trees as an outline, for people to read.
pub fn outline(played: Story) -> Text {
  conversations(played).map(nodes => nodes.map(node => row(played, node)).join("")).join("\n")
}

fn row(played: Story, node: Node) -> Text {
  sent = played.message(node.message)
  verb = match played.post.link(node.message)?.relation {
    none => "sends"
    some(:reply) => "replies"
    some(:follow_up) => "follows up"
    some(:forward) => "forwards"
  }

  indent = "  ".repeat(node.depth)
  "{indent}{played.label(node.message)}: {sent.sender.handle} {verb} \"{sent.subject}\"\n"
}
