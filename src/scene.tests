// Helpers for the tests that run the real main on a simulated machine.

import io
import server/scenarios { main_host, read_file, write_file }

pub const folders = "--drop drop --shop shop"

// Puts a file in the drop folder.
pub fn put(path: Str, contents: [u8]) { write_file("drop/{path}", contents) }

// Returns the names in one of the shop's folders.
pub fn listing(folder: Str) -> List<Text> {
  main_host()
    .run_function(
      () => {
        io.Folder.open_to_read("shop").list_names(folder) catch io.Error { reason: :missing, .. } {
          []
        }
      } catch e {
        panic("{e}")
      }
    )
}

// Returns every note, one after another.
pub fn all_notes() -> Text {
  listing("waiting")
    .map(name => read_file("shop/waiting/{name}") else panic("it was listed"))
    .join("")
}
