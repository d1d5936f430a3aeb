// The bytes that stand for each piece of a bulletin. Its writer claims to append those, and its
// reader claims that if they come next, it returns the same value and moves past them.
part of wire

spec fn news_bytes(item: News) -> List<u8> {
  [u8(item.node)]
    + leb128.encoding(item.span.from)
    + leb128.encoding(item.span.until - item.span.from)
}

spec fn counted_news_bytes(news: [News]) -> List<u8> {
  leb128.encoding(news.size) + news.flat_map(news_bytes)
}

spec fn packed(entry: Entry, previous: Int) -> Int {
  64 * (entry.register - previous) + entry.mark.rank
}

// Whether the entry can be written after one for the register `previous`.
spec fn entry_fits(entry: Entry, previous: Int, base: Time) -> Bool {
  0 <= packed(entry, previous) <= Size.largest() and entry.mark.seen >= base
}

spec fn entry_bytes(entry: Entry, previous: Int, base: Time) -> List<u8> {
  if not entry_fits(entry, previous, base) { return [] }
  leb128.encoding(packed(entry, previous)) + leb128.encoding(entry.mark.seen - base)
}

spec fn fits(entries: [Entry], previous: Int, base: Time) -> Bool {
  first = entries.first() else return true
  entry_fits(first, previous, base) and fits(entries[1..], first.register, base)
}

spec fn entries_bytes(entries: [Entry], previous: Int, base: Time) -> List<u8> {
  first = entries.first() else return []
  entry_bytes(first, previous, base) + entries_bytes(entries[1..], first.register, base)
}

spec fn bulletin_bytes(bulletin: Bulletin, base: Time) -> List<u8> {
  counted_news_bytes(bulletin.news)
    + leb128.encoding(base)
    + entries_bytes(bulletin.entries, 0, base)
}
