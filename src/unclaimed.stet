// Finds the files that have arrived ahead of their manifest, or whose manifest is misnamed.

import ./index { Index }
import ./names
import ./needs
import ./survey { Survey }

// Returns the folder just below the customer's that a path is in, or "" for a loose file.
fn top_folder(path: Str) -> Str {
  if path.has('/') { path.cut('/').0 } else { "" }
}

// Returns the top folders that have files, none of which any job could be waiting for or using.
pub fn folders(survey: Survey, index: Index) -> List<Text> {
  manifests = index.manifests()
  with_manifest = Set.of(manifests.map(manifest => copy top_folder(manifest)))
  if with_manifest.has("") { return [] }  // A loose manifest may mean a file in any folder.

  var occupied = Set<Text>()
  for path, _ in survey.entries {
    if not names.is_hidden(path) { occupied.add(names.key(top_folder(path))) }
  }

  others = occupied.difference(with_manifest)
  if others.is_empty() { return [] }

  // One of those may be a folder of shared fonts.
  used = paths_in_use(manifests, survey, index).map(path => names.key(top_folder(path)))
  others.difference(Set.of(used)).keys()
}

// Returns the files that the manifests lead to now, including those that are still arriving.
fn paths_in_use(manifests: [Text], survey: Survey, index: Index) -> Set<Text> {
  var wanted = manifests.map(needs.manifest), used = Set<Text>()
  while wanted.pop() is some(need) {
    match index.look_up(need) {
      :matches(paths) => for path in paths {
        if not used.add(path) { continue }
        if survey.entries[path].state is :settled(contents) { wanted.extend(contents.needs) }
      }
      :blocked(:temporary_name(path) | :just_removed(path) | :link(path)) => _ = used.add(path)
      :blocked(_) => {}
    }
  }

  used
}
