// A label is a place in the species tree. It carries its whole path, so comparing two needs no
// tree.

pub const max_depth = 12

// The ids from the top of the tree down, as in ["animal", "mammal", "mustelid", "stoat"].
pub data Label { path: List<Text> } where 1 <= path.size <= max_depth

pub fn Label.id(self) -> Str { @path[@path.size - 1] }

// The tops are "animal" and "nothing", which don't say what kind of animal was there.
pub fn Label.is_top(self) -> Bool { @path.size == 1 }

// The group at that depth on the way down to this label, where the top is at depth 1.
pub fn Label.group_at(self, depth: Int) -> Label {
  require 1 <= depth <= @path.size

  Label { path: copy @path[..depth] }
}

// Whether this is `group`, or is somewhere below it.
pub fn Label.is_within(self, group: Label) -> Bool {
  claim result == lies_in(self, group)

  group.path.size <= @path.size and @path[..group.path.size] == group.path[..]
}

// Whether one animal could have both labels, as with "mammal" and "stoat".
pub fn Label.fits_with(self, other: Label) -> Bool { @is_within(other) or other.is_within(self) }

// Whether this label fails to rule out a predator.
pub fn Label.is_possible_predator(self, predators: [Label]) -> Bool {
  claim result == any predator in predators { not conflict(self, predator) }

  predators.any(predator => @fits_with(predator))
}

// ## Terms for claims

pub spec fn lies_in(label: Label, group: Label) -> Bool {
  group.path.size <= label.path.size
    and every i in 0..group.path.size { label.path[i] == group.path[i] }
}

pub spec fn conflict(a: Label, b: Label) -> Bool { not lies_in(a, b) and not lies_in(b, a) }
