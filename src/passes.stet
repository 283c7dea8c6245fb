// The loop that counting and scattering share.
import io
import ./dataset { Dataset }
import ./key_index { KeyIndex }
import ./records { KeyField }

// Visits each record in the input's order, with its offset and its slot among these sorted keys.
pub fn each_record<E>(
  data: Dataset,
  field: KeyField,
  keys: [List<u8>],
  visit: fn([u8], Size, Size) fails E | io.Error,
) {
  index = KeyIndex(keys)
  data.each_block((block, offset) => {
    var start: Size = 0
    while start < block.size {
      end = start + block[start..].find_or_end('\n')
      visit(block[start..end + 1], offset + start, index.slot_of(field.key(block[start..end])))
      start = end + 1
    }
  })
}
