// Why a key's slot can be found from just its start, escaped.
part of key_texts

proof fn escaping_keeps_order(a: [u8], b: [u8]) {
  decreases a.size
  claim escaped(a).less(escaped(b)) == a.less(b)

  if a.size > 0 { prove escaped(a) == escaped([a[0]]) + escaped(a[1..]) }
  if b.size > 0 { prove escaped(b) == escaped([b[0]]) + escaped(b[1..]) }
  if a.size > 0 and b.size > 0 and a[0] == b[0] {
    escaping_keeps_order(a[1..], b[1..])
    less_past(escaped(a), escaped(b), escaped([a[0]]).size)
  }
}

pub spec fn are_escaped(texts: [List<u8>], keys: [List<u8>]) -> Bool {
  texts.size == keys.size
    and every i, key in keys { key.size <= head_bytes and texts[i] == escaped(key) }
}

pub proof fn keys_are_in_order(texts: [List<u8>], keys: [List<u8>]) {
  require are_escaped(texts, keys), are_in_order(texts)
  claim are_in_order(keys)

  prove every j in 0..keys.size {
    every i in 0..j { keys[i].less(keys[j]) }
  } by {
    escaping_keeps_order(keys[i], keys[j])
  }
}

pub proof fn slot_is_the_keys(
  texts: [List<u8>],
  keys: [List<u8>],
  order: Order,
  line: [u8],
  bytes: [u8],
  at: Int,
  slot: Int,
) {
  require are_escaped(texts, keys), has_key_at(bytes, at, written_for(order, line))
  require is_slot(texts, key_from(bytes, at, '\n'), slot)
  claim is_slot(keys, sort_keys.parts_of(order.fields, line), slot)

  key = sort_keys.parts_of(order.fields, line)
  start = key.first_items(head_bytes + 1)
  prove key_from(bytes, at, '\n') == written_for(order, line)
  prove every i, other in keys {
    escaped(start).less(texts[i]) == key.less(other)
      and texts[i].less(escaped(start)) == other.less(key)
  } by {
    escaping_keeps_order(start, other)
  }
}
