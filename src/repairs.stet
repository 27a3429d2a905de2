// A module repairs a copy by storing its owner's record over a different one of the same version.
import ./node { Message, Node }
import ./records { Version }

// Returns the version of the node's copy of the sender, if storing the message's record would
// repair it.
pub fn find_repair(node: Node, message: Message) -> Version? {
  sent = match message.body {
    :update(record) => record
    :offer(offer) => try offer.own_record
    :ack(_) | :request(_) => return none
  }

  held = try node.store.held.get(message.from)
  if held.version == sent.version and held != sent { held.version } else { none }
}
