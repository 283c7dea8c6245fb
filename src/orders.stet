// The order that the user chose: records are compared by one field, ties by the next, and so on.
import ./numbers
import ./records { KeyField }

must not panic

pub data SortField {
  field: KeyField = KeyField {},
  is_numeric: Bool = false,
  is_reversed: Bool = false,
}

pub data Order { fields: List<SortField> = [SortField {}] } where fields.size > 0

// Whether one value of this field comes before another.
pub spec fn SortField.puts_first(self, a: [u8], b: [u8]) -> Bool {
  (low, high) = if @is_reversed { (b, a) } else { (a, b) }
  if @is_numeric { numbers.is_less(low, high) } else { low.less(high) }
}

// Whether one line comes before another. If neither does, they have the same key.
pub spec fn is_before(fields: [SortField], a: [u8], b: [u8]) -> Bool {
  decreases fields.size

  first = fields.first() else return false
  (ours, theirs) = (first.field.key_of(a), first.field.key_of(b))
  first.puts_first(ours, theirs)
    or (not first.puts_first(theirs, ours) and is_before(fields[1..], a, b))
}

pub const max_field_number = (1 << 32) - 1

// Reads a field's number and its letters, as in "2nr".
pub fn SortField.parse(text: Str, delimiter: u8) -> SortField? {
  claim if result is some(chosen) { chosen.field.number < 1 << 32 }

  digits = text.trim_end_chars(ascii_set("nr"))
  letters = text.bytes[digits.size..]
  (is_numeric, is_reversed) = (letters.has('n'), letters.has('r'))
  if letters.size > Int(is_numeric) + Int(is_reversed) { return none }

  number = try digits.to_int()
  if not (0 <= number <= max_field_number) { return none }
  SortField { field: KeyField { number, delimiter }, is_numeric, is_reversed }
}

// A *plain* order has one field, whose bytes are compared just as they are in the line. Any other
// order compares sort keys, which sort_keys.stet makes.
pub fn Order.plain_field(self) -> KeyField? {
  SortField { field, is_numeric, is_reversed } = @fields[0]
  if @fields.size > 1 or is_numeric or is_reversed { none } else { field }
}

pub fn Order.is_plain(self) -> Bool { @plain_field() is not none }
