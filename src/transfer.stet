// Moves a bulletin from one node to another, a packet at a time.
//
// The receiver drives it: each ask says how much has arrived, and the answer is the next part. So a
// lost packet is made up for by the next ask, and a repeated one is ignored. A bulletin is known by
// the time at which it was made, which stays unique when its maker restarts.
part proofs/transfer

import ./knowledge { Bulletin }
import ./proofs/views { Views }
import ./times { Time }
import ./wire { Ask, Part }

// The latest bulletin that was made for a peer. It's kept as it is until the peer has it all, so a
// transfer ends however quickly the sketch changes.
pub data Outgoing { stamp: Time, bytes: List<u8> }

// Where the answer to this ask begins, or none if the peer needs a new bulletin.
pub fn Outgoing.offset_for(self, ask: Ask) -> Size? {
  claim if result is some(offset) { offset < @bytes.size }

  offset = if ask.stamp == @stamp { ask.received } else { 0 }
  if ask.stamp <= @stamp and offset < @bytes.size { offset } else { none }
}

// The latest bulletin that a peer has begun to send.
pub type Incoming {
  pub readonly stamp: Time,
  pub readonly received: Size = 0,
  bytes: List<u8> = [],
}
  claim if @received == 0 { @bytes.is_empty() }

// It ignores bulletins from before `started`, which were made for the node's previous life.
pub fn Incoming.new(started: Time) -> Incoming {
  claim result.stamp == started and result.received == 0

  Incoming { stamp: started }
}

pub type Progress = ignored | partial | complete(List<u8>)

pub fn Incoming.accept(edit self, part: Part) -> Progress {
  // It takes the next part of its bulletin or the first of a later one, and nothing else.
  spec is_next = part.stamp == old @stamp and part.offset == old @received
  spec is_later = part.stamp > old @stamp and part.offset == 0
  claim if is_next or is_later {
    result is not :ignored and @stamp == part.stamp and @received == part.offset + part.bytes.size
  } else {
    result is :ignored and self == old self
  }

  // As long as a stamp stands for one bulletin, that's what is delivered, when its end arrives.
  claim every bulletin: List<u8> {
    if part.is_from(bulletin) and (is_later or (is_next and (old self).is_from(bulletin))) {
      @is_from(bulletin)
        and result == if @received == bulletin.size { :complete(bulletin) } else { :partial }
    }
  }

  if part.stamp > @stamp and part.offset == 0 { self = Incoming { stamp: part.stamp } }
  if part.stamp != @stamp or part.offset != @received { return :ignored }

  @bytes.extend(part.bytes)
  @received += part.bytes.size
  if @received < part.total { return :partial }
  :complete(replace(edit @bytes, []))
}
