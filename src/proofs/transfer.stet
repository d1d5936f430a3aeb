// The terms in the claims about which bulletin a transfer is of.
part of transfer

// Whether it's a bulletin that's true to the views, with no news from after it was made.
pub spec fn Outgoing.is_true_to(self, views: Views) -> Bool {
  any bulletin: Bulletin {
    wire.encodes(@bytes, bulletin) and bulletin.is_true_to(views) and bulletin.is_before(@stamp)
  }
}

// Whether what has arrived is all of this bulletin, or the start of it.
pub spec fn Incoming.is_from(self, bulletin: [u8]) -> Bool {
  @received == bulletin.size or (@received < bulletin.size and @bytes == bulletin[..@received])
}

// Whether the part is from this bulletin, as are those with its stamp that have arrived.
pub spec fn Incoming.is_getting(self, sent: Outgoing, part: Part) -> Bool {
  part.is_from(sent.bytes) and (part.stamp != @stamp or @is_from(sent.bytes))
}

// Whether this is `before` with the part added.
pub spec fn Incoming.follows(self, before: Incoming, part: Part) -> Bool {
  @stamp == part.stamp and every sent: Outgoing {
    if before.is_getting(sent, part) { @is_from(sent.bytes) }
  }
}
