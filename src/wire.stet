// The bytes that nodes send. A kind and a node's id take one byte each, and other numbers are
// varints.
//
//     ask       0, sender, stamp, received, news…
//     part      1, sender, stamp, total, offset, some of a bulletin's bytes
//     bulletin  number of news items, news…, base time, entry…
//     news      node, from, length
//     entry     64 × (register - previous register) + rank, seen - base time
import cursor { Cursor }
import leb128
import ./coverage { Span }
import ./knowledge { Bulletin, News, NodeId }
import ./register { Mark, Rank, Time }
import ./sketch { Entry }

// The most bytes in a packet. The smallest budget has room for any header, and for some data.
pub type Budget = Int where it >= 64

// Asks a peer for what's new. The sender has `received` bytes of the peer's bulletin with this
// `stamp`, and doesn't want an older one.
pub data Ask { sender: NodeId, stamp: Time, received: Size, news: List<News> }

// A piece of the bulletin that the sender made at `stamp`, which has `total` bytes.
pub data Part { sender: NodeId, stamp: Time, total: Size, offset: Size, bytes: List<u8> }

pub type Message = ask(Ask) | part(Part)

const ask_kind: u8 = 0
const part_kind: u8 = 1

// News that doesn't fit is left out. The peer then sends more than it had to, which does no harm.
pub fn encode_ask(ask: Ask, budget: Budget) -> List<u8> {
  claim result.size <= budget

  var packet: List<u8> = [ask_kind, u8(ask.sender)]
  put(edit packet, ask.stamp)
  put(edit packet, ask.received)
  for item in ask.news {
    size = packet.size
    put_news(edit packet, item)
    if packet.size > budget {
      packet.truncate(size)
      break
    }
  }

  packet
}

// As much of an encoded bulletin as fits, from `offset` on.
pub fn encode_part(
  sender: NodeId,
  stamp: Time,
  bulletin: [u8],
  offset: Size,
  budget: Budget,
) -> List<u8> {
  require offset < bulletin.size
  claim result.size <= budget

  var packet: List<u8> = [part_kind, u8(sender)]
  put(edit packet, stamp)
  put(edit packet, bulletin.size)
  put(edit packet, offset)
  packet.extend(bulletin[offset..].first_items(budget - packet.size))
  packet
}

pub fn decode_message(packet: [u8]) -> Message? {
  var input = cursor.new(packet)
  read_message(edit input) catch _ { none }
}

// The entries have to be in order of register.
pub fn encode_bulletin(bulletin: Bulletin) -> List<u8> {
  var out = List<u8>()
  put(edit out, bulletin.news.size)
  for item in bulletin.news { put_news(edit out, item) }

  base = bulletin.entries.map(entry => entry.mark.seen).min() else 0
  put(edit out, base)
  var register = 0
  for entry in bulletin.entries {
    put(edit out, 64 * (entry.register - register) + entry.mark.rank)
    put(edit out, entry.mark.seen - base)
    register = entry.register
  }

  out
}

pub fn decode_bulletin(bytes: [u8]) -> Bulletin? {
  var input = cursor.new(bytes)
  read_bulletin(edit input) catch _ { none }
}

fn put(edit out: List<u8>, number: Size) {
  claim out.size <= old out.size + leb128.max_size

  leb128.put(edit out, u64(number))
}

fn put_news(edit out: List<u8>, item: News) {
  out.push(u8(item.node))
  put(edit out, item.span.from)
  put(edit out, item.span.until - item.span.from)
}

type OutOfRange {}

fn read_message(edit input: Cursor) -> Message {
  kind = input.u8()
  sender = NodeId(input.u8())
  stamp = input.varint_size()
  if kind == ask_kind {
    received = input.varint_size()
    var news = List<News>()
    while not input.is_at_end() { news.push(read_news(edit input)) }
    return :ask(Ask { sender, stamp, received, news })
  }

  if kind != part_kind { fail OutOfRange {} }
  total = input.varint_size()
  offset = input.varint_size()
  if input.is_at_end() or offset + input.remaining() > total { fail OutOfRange {} }
  :part(Part { sender, stamp, total, offset, bytes: copy input.rest })
}

fn read_bulletin(edit input: Cursor) -> Bulletin {
  var bulletin = Bulletin {}
  for _ in 0..input.varint_size() { bulletin.news.push(read_news(edit input)) }

  base = input.varint_size()
  var register: Size = 0
  while not input.is_at_end() {
    packed = input.varint_size()
    register = Size.of(register + packed / 64) else fail OutOfRange {}
    rank = Rank.of(packed % 64) else fail OutOfRange {}
    seen = Time.of(base + input.varint_size()) else fail OutOfRange {}
    bulletin.entries.push(Entry { register, mark: Mark { rank, seen } })
  }

  bulletin
}

fn read_news(edit input: Cursor) -> News {
  node = NodeId(input.u8())
  from = input.varint_size()
  until = Time.of(from + input.varint_size()) else fail OutOfRange {}
  if until == from { fail OutOfRange {} }
  News { node, span: Span { from, until } }
}
