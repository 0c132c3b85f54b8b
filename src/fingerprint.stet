// Recognizes a tree that has been seen before, without keeping a copy of it.
import leb128
import sha256
import ./tree { Node }

pub type Fingerprint = [u8; 32]

// Equal trees have the same fingerprint. Unequal ones only would if SHA-256 had a collision.
pub fn of(root: Node) -> Fingerprint {
  var bytes = List<u8>()
  put_node(edit bytes, root)
  sha256.sha256(bytes)
}

// Each text and list starts with its size, so that no two trees are written alike.
fn put_node(edit bytes: List<u8>, node: Node) {
  put_text(edit bytes, node.kind)
  put_text(edit bytes, node.text)
  put_names(edit bytes, node.defines)
  put_names(edit bytes, node.uses)
  leb128.put(edit bytes, u64(node.slots.size))
  for children in node.slots {
    leb128.put(edit bytes, u64(children.size))
    for child in children { put_node(edit bytes, child) }
  }
}

fn put_names(edit bytes: List<u8>, names: [Text]) {
  leb128.put(edit bytes, u64(names.size))
  for name in names { put_text(edit bytes, name) }
}

fn put_text(edit bytes: List<u8>, text: Str) {
  leb128.put(edit bytes, u64(text.size))
  bytes.extend(text)
}
