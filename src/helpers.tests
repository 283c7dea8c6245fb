import io
import random { Rng }
import ./boundaries { Goal }
import ./dataset { Dataset }
import ./orders { Order, SortField }
import ./search { Job }

// The order for the values of several -k options, such as "2nr 1".
pub fn order_of(text: Str, delimiter: u8 = '\t') -> Order {
  Order {
    fields: text.words().map(word => SortField.parse(word, delimiter) else panic("a bad field")),
  }
}

// A key's slot among these distinct keys, found by counting them. It calls none of the program's
// code.
pub fn plain_slot(keys: [List<u8>], key: [u8]) -> Int {
  2 * keys.count(other => other.less(key)) + keys.count(other => other[..] == key)
}

// Where a test's shortlists go.
pub fn temp_folder() -> io.Folder { io.Folder.open_or_create("temp") }

// Gives `work` a search for these goals in the default order, and always the same random numbers.
pub fn with_job<T: Owned>(
  data: Dataset,
  goals: [Goal],
  work: fn(Job, edit Rng) -> T fails io.Error,
) -> T {
  folder = temp_folder()
  var rng = random.new(1)
  work(Job { data, order: Order {}, goals, folder }, edit rng)
}
