// The sample yards, and the other small things that many tests need.
import ./description { Description }
import ./yard { Layout }

pub const no_limit = Int.max_value()

pub const inglenook_file: [u8] = embed "../yards/inglenook.yard"
pub const wharf_file: [u8] = embed "../yards/wharf.yard"

pub fn inglenook() -> Description { description.parse(inglenook_file.utf8_lossy()) }
pub fn wharf() -> Description { description.parse(wharf_file.utf8_lossy()) }

pub fn start_of(parsed: Description) -> Layout { parsed.start else panic("it has a start") }

// Returns the lines that declare w0 to w13, which are as many wagons as a yard can have.
pub fn fourteen_wagons(length_of: fn(Int) -> Int) -> Text {
  List.filled_by(14, i => "wagon w{i} length {length_of(i)}\n").join("")
}
