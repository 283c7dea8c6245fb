import ./orders { Order, SortField }

// The order for the values of several -k options, such as "2nr 1".
pub fn order_of(text: Str, delimiter: u8 = '\t') -> Order {
  Order {
    fields: text.words().map(word => SortField.parse(word, delimiter) else panic("a bad field")),
  }
}

// A key's slot among these distinct keys, found by counting them. It calls none of the program's
// code.
pub fn plain_slot(keys: [List<u8>], key: [u8]) -> Int {
  2 * keys.count(other => other.less(key)) + keys.count(other => other[..] == key)
}
