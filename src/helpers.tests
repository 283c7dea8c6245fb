import ./orders { Order, SortField }

// The order for the values of several -k options, such as "2nr 1".
pub fn order_of(text: Str) -> Order {
  Order { fields: text.words().map(word => SortField.parse(word, '\t') else panic("a bad field")) }
}
