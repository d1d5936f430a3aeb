// The bytes that nodes send. A kind and a node's id take one byte each, and other numbers are
// varints.
//
//     ask       0, sender, stamp, received, the news that the sender lacks…
//     part      1, sender, stamp, total, offset, some of a bulletin's bytes
//     bulletin  number of news items, news…, base time, entry…
//     news      node, from, length
//     entry     64 × (register - previous register) + rank, seen - base time
part proofs/wire

import cursor { Cursor }
import leb128
import ./ids { NodeId }
import ./knowledge { Bulletin, News }
import ./register { Mark, Rank }
import ./sketch { Entry }
import ./times { Span, Time }

// The most bytes in a packet. The smallest budget has room for any header, and for some data.
pub type Budget = Int where it >= 64

// Asks a peer for what's new. The sender has `received` bytes of the peer's bulletin with this
// `stamp`, and doesn't want an older one.
pub data Ask { sender: NodeId, stamp: Time, received: Size, lacks: List<News> }

// A piece of the bulletin that the sender made at `stamp`, which has `total` bytes.
pub data Part { sender: NodeId, stamp: Time, total: Size, offset: Size, bytes: List<u8> }

pub spec fn Part.is_from(self, bulletin: [u8]) -> Bool {
  @total == bulletin.size
    and @offset < @offset + @bytes.size <= @total
    and @bytes == bulletin[@offset..@offset + @bytes.size]
}

pub type Message = ask(Ask) | part(Part)

const ask_kind: u8 = 0
const part_kind: u8 = 1

// The end of the list is left out if it doesn't fit. knowledge.wants says what the rest stands for.
pub fn encode_ask(ask: Ask, budget: Budget) -> List<u8> {
  claim result.size <= budget
  claim decode_message(result) is some(:ask(sent))
    and (sent.sender, sent.stamp, sent.received) == (ask.sender, ask.stamp, ask.received)
    and sent.lacks.is_prefix_of(ask.lacks)
    and sent.lacks.is_empty() == ask.lacks.is_empty()

  var packet: List<u8> = [ask_kind, u8(ask.sender)]
  put(edit packet, ask.stamp)
  put(edit packet, ask.received)
  spec header = packet
  spec var fitted = 0
  for done, item in ask.lacks {
    invariant fitted == done and packet == header + ask.lacks[..done].flat_map(news_bytes)

    size = packet.size
    put_news(edit packet, item)
    if packet.size > budget {
      packet.truncate(size)
      break
    }

    spec fitted += 1
  }

  prove packet == header + ask.lacks[..fitted].flat_map(news_bytes)

  packet
}

// As much of an encoded bulletin as fits, from `offset` on.
pub fn encode_part(
  sender: NodeId,
  stamp: Time,
  bulletin: [u8],
  offset: Size,
  budget: Budget,
) -> List<u8> {
  require offset < bulletin.size
  claim result.size <= budget
  claim decode_message(result) is some(:part(part))
    and (part.sender, part.stamp, part.offset) == (sender, stamp, offset)
    and part.is_from(bulletin)

  var packet: List<u8> = [part_kind, u8(sender)]
  put(edit packet, stamp)
  put(edit packet, bulletin.size)
  put(edit packet, offset)
  packet.extend(bulletin[offset..].first_items(budget - packet.size))
  packet
}

pub fn decode_message(packet: [u8]) -> Message? {
  claim never panics
  claim terminates

  var input = cursor.new(packet)
  read_message(edit input) catch _ { none }
}

// Whether these bytes stand for this bulletin. proofs/wire.stet has the pieces.
pub spec fn encodes(bytes: [u8], bulletin: Bulletin) -> Bool {
  opaque

  any base: Time {
    fits(bulletin.entries, 0, base) and bytes == bulletin_bytes(bulletin, base)
  }
}

// The entries have to be in order of register.
pub fn encode_bulletin(bulletin: Bulletin) -> List<u8> {
  claim encodes(result, bulletin) and decode_bulletin(result) == bulletin

  var out = List<u8>()
  put_counted_news(edit out, bulletin.news)
  base = bulletin.entries.map(entry => entry.mark.seen).min() else 0
  put(edit out, base)
  put_entries(edit out, bulletin.entries, base)
  out
}

pub fn decode_bulletin(bytes: [u8]) -> Bulletin? {
  claim never panics
  claim terminates
  claim every bulletin: Bulletin {
    if encodes(bytes, bulletin) { result == bulletin }
  }

  var input = cursor.new(bytes)
  read_bulletin(edit input) catch _ { none }
}

fn put(edit out: List<u8>, number: Size) {
  claim out.size <= old out.size + leb128.max_size
  claim out == old out + leb128.encoding(number)

  leb128.put(edit out, u64(number))
}

fn put_news(edit out: List<u8>, item: News) {
  claim out.size <= old out.size + 1 + 2 * leb128.max_size
  claim out == old out + news_bytes(item)

  out.push(u8(item.node))
  put(edit out, item.span.from)
  put(edit out, item.span.until - item.span.from)
}

fn put_counted_news(edit out: List<u8>, news: [News]) {
  claim out == old out + counted_news_bytes(news)

  put(edit out, news.size)
  for done, item in news {
    invariant out == old out + leb128.encoding(news.size) + news[..done].flat_map(news_bytes)

    put_news(edit out, item)
  }
}

fn put_entries(edit out: List<u8>, entries: [Entry], base: Time) {
  claim fits(entries, 0, base) and out == old out + entries_bytes(entries, 0, base)

  var register = 0
  for done, entry in entries {
    invariant if fits(entries[done..], register, base) { fits(entries, 0, base) }
    invariant out + entries_bytes(entries[done..], register, base)
      == old out + entries_bytes(entries, 0, base)

    put(edit out, 64 * (entry.register - register) + entry.mark.rank)
    put(edit out, entry.mark.seen - base)
    register = entry.register
  }
}

type OutOfRange {}

fn read_message(edit input: Cursor) -> Message {
  kind = input.u8()
  sender = NodeId(input.u8())
  stamp = read_number(edit input)
  if kind == ask_kind {
    received = read_number(edit input)
    return :ask(Ask { sender, stamp, received, lacks: read_remaining_news(edit input) })
  }

  if kind != part_kind { fail OutOfRange {} }
  total = read_number(edit input)
  offset = read_number(edit input)
  if input.is_at_end() or offset + input.remaining() > total { fail OutOfRange {} }
  :part(Part { sender, stamp, total, offset, bytes: copy input.rest })
}

fn read_bulletin(edit input: Cursor) -> Bulletin {
  claim every bulletin: Bulletin {
    every base: Time {
      if fits(bulletin.entries, 0, base) and old input.rest == bulletin_bytes(bulletin, base) {
        succeeds and result == bulletin
      }
    }
  }

  news = read_counted_news(edit input)
  base = read_number(edit input)
  Bulletin { entries: read_entries(edit input, base), news }
}

fn read_number(edit input: Cursor) -> Size {
  claim every number: Size {
    if (old input.rest).starts_with(leb128.encoding(number)) {
      succeeds and result == number and old input.rest == leb128.encoding(number) + input.rest
    }
  }

  input.varint_size()
}

fn read_counted_news(edit input: Cursor) -> List<News> {
  claim every news: List<News> {
    if (old input.rest).starts_with(counted_news_bytes(news)) {
      succeeds and result == news and old input.rest == counted_news_bytes(news) + input.rest
    }
  }

  count = read_number(edit input)
  var found = List<News>()
  for done in 0..count {
    invariant every news: List<News> {
      if (old input.rest).starts_with(counted_news_bytes(news)) {
        count == news.size
          and found == news[..done]
          and old input.rest
            == leb128.encoding(count) + news[..done].flat_map(news_bytes) + input.rest
      }
    }

    found.push(read_news(edit input))
  }

  found
}

fn read_remaining_news(edit input: Cursor) -> List<News> {
  claim every news: List<News> {
    if old input.rest == news.flat_map(news_bytes) { succeeds and result == news }
  }

  var found = List<News>()
  while not input.is_at_end() {
    invariant every news: List<News> {
      if old input.rest == news.flat_map(news_bytes) {
        found.size <= news.size
          and found == news[..found.size]
          and input.rest == news[found.size..].flat_map(news_bytes)
      }
    }

    found.push(read_news(edit input))
  }

  found
}

fn read_news(edit input: Cursor) -> News {
  claim every item: News {
    if (old input.rest).starts_with(news_bytes(item)) {
      succeeds and result == item and old input.rest == news_bytes(item) + input.rest
    }
  }

  node = NodeId(input.u8())
  from = read_number(edit input)
  until = Time.of(from + read_number(edit input)) else fail OutOfRange {}
  if until == from { fail OutOfRange {} }
  News { node, span: Span { from, until } }
}

fn read_entries(edit input: Cursor, base: Time) -> List<Entry> {
  claim every entries: List<Entry> {
    if fits(entries, 0, base) and old input.rest == entries_bytes(entries, 0, base) {
      succeeds and result == entries
    }
  }

  var found = List<Entry>(), register: Size = 0
  while not input.is_at_end() {
    invariant every entries: List<Entry> {
      if fits(entries, 0, base) and old input.rest == entries_bytes(entries, 0, base) {
        found.size <= entries.size
          and found == entries[..found.size]
          and fits(entries[found.size..], register, base)
          and input.rest == entries_bytes(entries[found.size..], register, base)
      }
    }

    entry = read_entry(edit input, register, base)
    register = entry.register
    found.push(entry)
  }

  found
}

fn read_entry(edit input: Cursor, previous: Size, base: Time) -> Entry {
  claim every entry: Entry {
    if entry_fits(entry, previous, base)
        and (old input.rest).starts_with(entry_bytes(entry, previous, base)) {
      succeeds
        and result == entry
        and old input.rest == entry_bytes(entry, previous, base) + input.rest
    }
  }

  packed = read_number(edit input)
  register = Size.of(previous + packed / 64) else fail OutOfRange {}
  rank = Rank.of(packed % 64) else fail OutOfRange {}
  seen = Time.of(base + read_number(edit input)) else fail OutOfRange {}
  Entry { register, mark: Mark { rank, seen } }
}
