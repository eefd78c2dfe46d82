// Writes rules as an image, in the format that image.stet describes.

import ./image { Image }
import ./keys
import ./rule { Fix, Rule }

pub type TooLarge {}

// A rule as the trie sees it. `path` has the newest key first.
type Leaf { path: List<keys.Code>, tail: Size, fix_number: Size }

// No two rules may have the same pattern. Adding a rule at the end always makes the image larger,
// which the search for the most rules that fit relies on. That's why the fixes are numbered in the
// order of their first use: a new rule can't lengthen an earlier one's number.
pub fn encode(rules: [Rule]) -> Image fails TooLarge {
  var numbers = Map<Fix, Size>(), fixes = List<u8>(), leaves = List<Leaf>()
  for rule in rules {
    if not numbers.has(rule.fix) {
      numbers[rule.fix] = numbers.size
      fixes.push(image.high_bit | u8(rule.fix.cut))
      fixes.extend(rule.fix.letters)
    }

    fix_number = numbers.get(rule.fix) else panic("the fix was just numbered")
    leaves.push(Leaf { path: rule.path(), tail: rule.tail, fix_number })
  }

  // A path sorts after the longer ones that it begins, since a leaf has to be its node's last
  // choice.
  leaves.sort_with((a, b) => {
    shared = a.path.common_prefix(b.path).size
    a.key_at(shared) < b.key_at(shared)
  })

  trie = if leaves.is_empty() { List<u8>() } else { subtrie(leaves, 0) }

  var bytes = List<u8>()
  bytes.put_be16(u16.of(image.header_size + fixes.size + trie.size) else fail TooLarge {})
  bytes.put_be16(u16(image.header_size + fixes.size))
  Image.new(bytes + fixes + trie) catch _ { panic("the header was just written") }
}

// Stands for the end of a path, and is larger than any key's code.
const end_of_path = 32

fn Leaf.key_at(self, depth: Int) -> Int {
  if depth < @path.size { @path[depth] } else { end_of_path }
}

// Encodes sorted leaves whose first `start` keys are the same, and have been matched. Every choice
// at a node gets a fork but the last, which needs no skip, and so begins the next chain.
fn subtrie(leaves: [Leaf], start: Int) -> List<u8> fails TooLarge {
  var out = List<u8>(), rest = leaves, depth = start
  loop {
    first = rest[0]
    chain = first.path[depth..].common_prefix(rest[rest.size - 1].path[depth..])
    write_chain(chain, edit out)
    depth += chain.size
    if rest.size == 1 {
      write_leaf(first, edit out)
      return out
    }

    key = first.path.get(depth) else panic("no two rules have the same pattern")
    branch_size = rest.partition_point(leaf => leaf.key_at(depth) == key)
    write_fork(key, subtrie(rest[..branch_size], depth + 1), edit out)
    rest = rest[branch_size..]
  }
}

fn write_chain(chain: [keys.Code], edit out: List<u8>) {
  for part in chain.chunks(3) {
    if part is [first, second, third] {
      out.put_be16(image.triple(first, second, third))
    } else {
      for key in part { out.push(image.chain_tag | key) }
    }
  }
}

fn write_fork(key: keys.Code, branch: [u8], edit out: List<u8>) {
  if u8.of(branch.size) is some(skip) {
    out.extend([image.fork_tag | key, skip])
  } else {
    out.push(image.long_fork_tag | key)
    out.put_be16(u16.of(branch.size) else fail TooLarge {})
  }

  out.extend(branch)
}

fn write_leaf(leaf: Leaf, edit out: List<u8>) {
  out.push(image.leaf_tag | u8(leaf.tail))
  if leaf.fix_number < image.high_bit {
    out.push(u8(leaf.fix_number))
  } else if leaf.fix_number <= image.max_fix_number {
    out.put_be16(u16(image.high_bit) << 8 | u16(leaf.fix_number))
  } else {
    fail TooLarge {}
  }
}
