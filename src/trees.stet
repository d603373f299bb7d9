// The true conversation trees, which follow the script and never look at a header.
import ./post { MessageId, Post, Relation }
import ./story { Story }

// Deeper rows line up, or a long thread's outline would be mostly spaces. Each names its parent.
const deepest_indent = 40

pub data Node { message: MessageId, depth: Int }

spec fn times_in(nodes: [Node], message: MessageId) -> Int {
  nodes.count(node => node.message == message)
}

// Whether `node`, written below the rows in `above`, reads as a child of its true parent. That is
// so if the parent is one level out, and no row between them is less deep than `node`.
spec fn is_under_parent(post: Post, above: [Node], node: Node) -> Bool {
  any at, row in above {
    post.parent(node.message) == row.message
      and row.depth + 1 == node.depth
      and every between in at + 1..above.size { above[between].depth >= node.depth }
  }
}

// Whether `nodes` is the whole conversation that `root` began, and nothing else.
spec fn is_tree_of(post: Post, root: MessageId, nodes: [Node]) -> Bool {
  nodes.first() == Node { message: root, depth: 0 }
    and (every node in nodes { Int(node.message) < post.size() })
    and (every at in 1..nodes.size { is_under_parent(post, nodes[..at], nodes[at]) })
    and every at in 0..post.size() {
      times_in(nodes, MessageId(at)) == Int(post.root(MessageId(at)) == root)
    }
}

// Returns each conversation's messages, with a parent before its children, and older ones first.
pub fn conversations(post: Post) -> List<List<Node>> {
  // Each tree is a whole conversation, and no conversation has two.
  claim every nodes in result {
    nodes.size > 0
      and post.parent(nodes[0].message) is none
      and is_tree_of(post, nodes[0].message, nodes)
  }

  claim every later, nodes in result {
    every earlier in 0..later { Int(result[earlier][0].message) < Int(nodes[0].message) }
  }

  // No message is lost or repeated.
  claim every at in 0..post.size() { result.sum(nodes => times_in(nodes, MessageId(at))) == 1 }

  children = children_of_each(post)
  var trees = List<List<Node>>()
  for at in 0..post.size() {
    invariant every nodes in trees {
      nodes.size > 0
        and Int(nodes[0].message) < at
        and post.parent(nodes[0].message) is none
        and is_tree_of(post, nodes[0].message, nodes)
    }

    invariant every other in 0..post.size() {
      trees.sum(nodes => times_in(nodes, MessageId(other)))
        == Int(Int(post.root(MessageId(other))) < at)
    }

    if post.link(MessageId(at)) is none { trees.push(walk(post, MessageId(at), children)) }
  }

  trees
}

// Whether `children` lists the children of each message before number `limit`, once each.
spec fn lists_children(post: Post, children: [List<MessageId>], limit: Int) -> Bool {
  children.size == post.size() and every at, listed in children {
    every child: MessageId {
      listed.count_of(child) == Int(Int(child) < limit and post.parent(child) == MessageId(at))
    }
  }
}

fn children_of_each(post: Post) -> List<List<MessageId>> {
  claim lists_children(post, result, post.size())

  var children = List.filled(post.size(), List<MessageId>())
  for at in 0..post.size() {
    if post.link(MessageId(at)) is some(link) { children[Int(link.parent)].push(MessageId(at)) }
  }

  children
}

// How often a walk from `root` has reached a message, once it has visited `nodes`.
spec fn times_reached(post: Post, root: MessageId, nodes: [Node], message: MessageId) -> Int {
  if post.parent(message) is some(parent) { times_in(nodes, parent) } else { Int(message == root) }
}

// This isn't recursive, since a script sets the depth.
fn walk(post: Post, root: MessageId, children: [List<MessageId>]) -> List<Node> {
  proved require Int(root) < post.size() and post.parent(root) is none
  proved require lists_children(post, children, post.size())

  claim is_tree_of(post, root, result)

  var nodes = List<Node>(), pending: List<Node> = [Node { message: root, depth: 0 }]
  while pending.pop() is some(node) {
    // Each time that a message is reached, it has been visited or is waiting to be.
    invariant every message: MessageId {
      times_in(nodes, message) + times_in(pending, message)
        == times_reached(post, root, nodes, message)
    }

    invariant if nodes.is_empty() {
      pending == [Node { message: root, depth: 0 }]
    } else {
      nodes[0] == Node { message: root, depth: 0 }
        and every waiting in pending { is_under_parent(post, nodes, waiting) }
    }

    // The deepest is visited first, so no shallower row comes between a node and its parent.
    invariant every later, waiting in pending {
      every earlier in 0..later { pending[earlier].depth <= waiting.depth }
    }

    nodes.push(node)
    spec before = pending
    listed = children[Int(node.message)]
    for done, child in reverse listed {
      invariant pending.size >= before.size and every at, waiting in pending {
        if at < before.size {
          waiting == before[at]
        } else {
          waiting.depth == node.depth + 1 and post.parent(waiting.message) == node.message
        }
      }

      invariant every message: MessageId {
        times_in(pending, message) == times_in(before, message) + listed[done..].count_of(message)
      }

      pending.push(Node { message: child, depth: node.depth + 1 })
    }
  }

  prove every at in 0..post.size() {
    times_in(nodes, MessageId(at)) == Int(post.root(MessageId(at)) == root)
  } by {
    reached_once(post, root, nodes, MessageId(at))
  }

  nodes
}

// A walk that has visited all that it reached has visited each of its root's descendants once.
proof fn reached_once(post: Post, root: MessageId, nodes: [Node], message: MessageId) {
  require every other: MessageId {
    times_in(nodes, other) == times_reached(post, root, nodes, other)
  }

  decreases Int(message)

  claim times_in(nodes, message) == Int(post.root(message) == root)

  if post.parent(message) is some(parent) { reached_once(post, root, nodes, parent) }
}

// The trees as an outline, for people to read.
pub fn outline(played: Story) -> Text {
  conversations(played.post).map(nodes => nodes.map(node => row(played, node)).join("")).join("\n")
}

fn row(played: Story, node: Node) -> Text {
  sent = played.message(node.message)
  action = if played.post.link(node.message) is some(link) {
    "{verb(link.relation)} {played.label(link.parent)}"
  } else {
    "sends"
  }

  indent = "  ".repeat(min(node.depth, deepest_indent))
  "{indent}{played.label(node.message)}: {sent.sender.handle} {action} \"{sent.subject}\"\n"
}

table verb(relation: Relation) -> Str {
  :reply     => "replies to"
  :follow_up => "follows up"
  :forward   => "forwards"
}
