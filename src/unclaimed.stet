// Finds the files that have arrived ahead of their manifest, or whose manifest is misnamed.

import ./names
import ./survey { Survey }

// Returns the folder just below the customer's that a path is in, or "" for a loose file.
fn top_folder(path: Str) -> Str {
  if path.has('/') { path.cut('/').0 } else { "" }
}

// Returns the top folders that have files, none of which any job could be waiting for or using.
// `manifests` are the keys of the manifests' paths.
pub fn folders(survey: Survey, manifests: [Text]) -> List<Text> {
  var claimed = Set<Text>(), occupied = Set<Text>()
  for manifest in manifests { claimed.add(top_folder(manifest)) }
  if claimed.has("") { return [] }  // A loose manifest may mean a file in any folder.

  for path, entry in survey.entries {
    if names.is_hidden(path) { continue }
    folder = names.key(top_folder(path))
    occupied.add(folder)

    // Only a file that a job needs is ever settled, such as one in a folder of shared fonts.
    if entry.state is :settled(_) { claimed.add(folder) }
  }

  occupied.difference(claimed).keys()
}
