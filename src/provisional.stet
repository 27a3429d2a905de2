// What a blank module runs on while its rebuild waits. It's kept beside the node and not in it,
// since the node decides all that's stored and sent.
import ./node { Node }
import ./revisions { Adoption, find_revised }
import ./voting { Vote }

pub type Provisional {
  pub readonly since: Int,  // when the module was powered on, in milliseconds
  pub readonly values: Map<Text, Text>? = none,
}

pub fn Provisional.new(now: Int) -> Provisional { Provisional { since: now } }

// Takes the node's vote on the answers so far, once the patience is over. Returns none unless that
// changes the values.
pub fn Provisional.update(edit self, node: Node, now: Int, patience: u32) -> Adoption? {
  if now - @since < patience { return none }
  vote = try node.provisional_vote()
  if @values == vote.fields { return none }
  revised = find_revised(node.part.field_names, @values, vote.fields)
  @values = vote.fields
  Adoption { vote, revised }
}

// Gives way to the node's rebuild.
pub fn Provisional.end(edit self, node: Node, take rebuild: Vote) -> Adoption {
  revised = find_revised(node.part.field_names, @values, rebuild.fields)
  @values = none
  Adoption { vote: rebuild, revised }
}
