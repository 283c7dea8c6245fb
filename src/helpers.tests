import ./orders { Order, SortField }

// The order for the values of several -k options, such as "2nr 1".
pub fn order_of(text: Str, delimiter: u8 = '\t') -> Order {
  Order {
    fields: text.words().map(word => SortField.parse(word, delimiter) else panic("a bad field")),
  }
}
