// No sketch has more registers than this.
type RealEntry = Entry where it.register < 1 << 16

test "a bulletin's bytes" {
  bulletin = Bulletin {
    entries: [
      Entry { register: 1, mark: Mark { rank: 9, seen: 100 } },
      Entry { register: 1, mark: Mark { rank: 2, seen: 105 } },
    ],
    news: [News { node: 3, span: Span { from: 90, until: 110 } }],
  }

  expect encode_bulletin(bulletin) == [1, 3, 90, 20, 100, 73, 0, 2, 5]
}

test "a bulletin reads back" (entries: List<RealEntry>, news: List<News>) {
  bulletin = Bulletin {
    entries: entries.map(entry => Entry { ..entry }).sorted_by(entry => entry.register),
    news,
  }

  expect decode_bulletin(encode_bulletin(bulletin)) == bulletin
}

test "an ask reads back" (ask: Ask) {
  expect decode_message(encode_ask(ask, Size.largest())) == Message.ask(ask)
}

test "an ask keeps as much news as fits" {
  news = List.filled_by(30, node => News { node, span: Span { from: 1, until: 2 } })
  packet = encode_ask(Ask { sender: 1, stamp: 2, received: 3, lacks: news }, 64)
  expect packet.size == 64
  expect decode_message(packet) is some(:ask(ask)) and ask.lacks == news[..20]
}

test "the parts add up to the whole, at the smallest budget" (sender: NodeId, stamp: Time) {
  whole = List.filled_by(300, at => u8.wrap(at))
  var joined = List<u8>()
  while joined.size < whole.size {
    packet = encode_part(sender, stamp, whole, joined.size, 64)
    some(:part(part)) = decode_message(packet) else panic("it isn't a part")
    expect (part.sender, part.stamp, part.total, part.offset) == (sender, stamp, 300, joined.size)
    joined.extend(part.bytes)
  }

  expect joined == whole
}

test "malformed bytes are refused" {
  expect decode_message([]) is none
  expect decode_message([2, 0, 0, 1, 0, 7]) is none     // an unknown kind
  expect decode_message([1, 0, 0, 1, 0]) is none        // an empty part
  expect decode_message([1, 0, 0, 1, 1, 7]) is none     // a part that runs past the end
  expect decode_message([0, 0, 0, 0, 1, 5, 0]) is none  // an empty span
  expect decode_bulletin([0, 0, 64, 0]) is none         // a rank of 0
  expect decode_bulletin([0, 0, 1]) is none             // half of an entry
}

test "any bytes can be decoded without a panic" (bytes: List<u8>) {
  expect decode_message(bytes) is none or bytes.size >= 4
  expect decode_bulletin(bytes) is none or bytes.size >= 2
}

test "a time that's past the end of the clock is refused" {
  var last = List<u8>()
  put(edit last, Size.largest())
  expect decode_bulletin(concat([[0], last, [1, 0]])) is not none
  expect decode_bulletin(concat([[0], last, [1, 1]])) is none
  expect decode_message(concat([[0, 0, 0, 0, 1], last, [1]])) is none
}
