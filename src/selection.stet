// The accepted changes to one file, with the two versions that they go between.
import ./document { Document, Key }

pub type Selection {
  pub readonly original: Document,
  pub readonly session: Document,
  pub readonly accepted: Set<Key>,
  groups_above: Set<Key>,
}

pub fn Selection.new(take original: Document, take session: Document, keys: [Key]) -> Selection {
  groups_above = keys.flat_map(key => List.filled_by(key.size, depth => copy key[..depth]))
  Selection { original, session, accepted: Set.of(keys), groups_above: Set.of(groups_above) }
}

// Whether this key was accepted, by itself or with a group that it's in.
pub fn Selection.covers(self, key: Key) -> Bool {
  any depth in 0..=key.size { @accepted.has(key[..depth]) }
}

// Whether any part of the session's entry goes into the original.
pub fn Selection.brings(self, key: Key) -> Bool { @groups_above.has(key) or @covers(key) }

// Whether an entry of the original was accepted, or is a group that has nothing else in it.
pub spec fn Selection.loses(self, key: Key) -> Bool {
  (any accepted in @accepted { accepted.is_prefix_of(key) })
    or (@groups_above.has(key)
      and @original.entries.get(key) is some(group)
      and every member in group.members { @known_action(member) is some(:remove) })
}

// A proof takes this for none if `action` doesn't return.
fn Selection.known_action(self, key: Key) -> Action? { @action(key) }

pub type Action = keep | remove | replace | edit_members

// What happens to an entry of the original. A group that the session doesn't have goes with its
// last member.
pub fn Selection.action(self, key: Key) -> Action {
  // Only what's accepted is replaced or removed, and a group only with all of its members.
  claim if result is :replace { @accepted.has(key) }
  claim if result is :remove { @loses(key) }

  is_in_session = @session.entries.has(key)
  if @accepted.has(key) {
    return if is_in_session { :replace } else { :remove }
  }

  if not @groups_above.has(key) { return :keep }

  is_emptied = @original.entry(key).members.all(member => @action(member) is :remove)
  if is_emptied and not is_in_session { :remove } else { :edit_members }
}

// The members that a group of the original gains, in the session's order.
pub fn Selection.additions(self, group: Key) -> List<Key> {
  (@session.entries.get(group)?.members else []).filter(member => @adds(member))
}

pub fn Selection.adds(self, key: Key) -> Bool { @brings(key) and not @original.entries.has(key) }
