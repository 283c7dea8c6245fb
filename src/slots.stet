// Some n sorted keys make 2n + 1 *slots*: slot 2i is the gap just before key i, and slot 2i + 1 is
// key i itself. A pass finds each record's slot, and all that follows goes by that number alone.
import ./records { is_record }

must not panic

pub fn is_key(slot: Size) -> Bool { slot % 2 == 1 }

pub spec fn are_in_order(keys: [List<u8>]) -> Bool {
  every j in 0..keys.size {
    every i in 0..j { keys[i].less(keys[j]) }
  }
}

// Whether a key sorts after those before keys[first], and before those from keys[end] on.
pub spec fn is_between(keys: [List<u8>], key: [u8], first: Int, end: Int) -> Bool {
  0 <= first <= end <= keys.size
    and (first == 0 or keys[first - 1].less(key))
    and (end == keys.size or key.less(keys[end]))
}

pub spec fn is_slot(keys: [List<u8>], key: [u8], slot: Int) -> Bool {
  0 <= slot <= 2 * keys.size
    and if slot % 2 == 1 {
      keys[slot / 2] == key
    } else {
      is_between(keys, key, slot / 2, slot / 2)
    }
}

// The harm: two records whose slots are in the wrong order, or one key in two slots.
pub proof fn slots_sort_as_keys(keys: [List<u8>], a: [u8], a_slot: Int, b: [u8], b_slot: Int) {
  require are_in_order(keys), is_slot(keys, a, a_slot), is_slot(keys, b, b_slot)
  claim if a_slot < b_slot { a.less(b) }
  claim if a_slot == b_slot and a_slot % 2 == 1 { a == b }
}

// A record, with its line feed, as a pass gives it.
pub spec data Entry { slot: Int, text: List<u8> }

pub spec fn Entry.line(self) -> [u8] { @text[..max(@text.size - 1, 0)] }

pub spec fn Entry.is_one_line(self) -> Bool { is_record(@text, 0, @text.size) }

pub spec fn text_of(records: [Entry]) -> [u8] { records.flat_map(record => record.text) }

// The sizes of one slot's records, in the input's order.
pub spec fn sizes_in(records: [Entry], slot: Int) -> [Int] {
  records.filter(record => record.slot == slot).map(record => record.text.size)
}

pub spec fn bytes_of(records: [Entry]) -> Int { records.sum(record => record.text.size) }

pub spec fn bytes_in(records: [Entry], slot: Int) -> Int {
  records.sum(record => if record.slot == slot { record.text.size } else { 0 })
}

pub spec fn bytes_before(records: [Entry], slot: Int) -> Int {
  records.sum(record => if record.slot < slot { record.text.size } else { 0 })
}
