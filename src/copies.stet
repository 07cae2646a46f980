// Compares a name's matches.

import ./survey { Survey, Unrest }

// Returns a file that has yet to settle. A link or a file that can't be read may never do so, and
// isn't waited for.
pub fn still_arriving(paths: [Text], survey: Survey) -> (Text, Unrest)? {
  for path in paths {
    if survey.entries.get(path) is some(entry)
        and entry.stamp.is_plain_file()
        and entry.state is :unsettled(unrest)
        and unrest is not :unreadable(_) {
      return (path, unrest)
    }
  }

  none
}
