// Remembers every revision that has been released, in a folder for each customer:
//
//     private/history/CUSTOMER/3f.json    the releases with a fingerprint that begins with 3f
//     private/history/CUSTOMER/complete   the customer's older records have been read in
//
// So finding a repeat reads two small files, however many jobs are on record.

import io
import json { Json }
import ./jobs { Job }
import ./names
import ./releases
import ./repeats { Release }
import ./revisions { Revision }
import ./shop { Shop, label_for, name_for }

// The releases are in the order that they were added.
data Page { releases: List<Release> }

Page is Json { is_saved = true }

fn folder_of(customer: Str) -> Text { "private/history/{name_for(customer)}" }

pub spec fn holds_path(path: Str) -> Bool { path.starts_with("private/history/") }

fn pages_for(customer: Str, release: Release) -> Set<Text> {
  claim every path in result { holds_path(path) }

  Set.of(
    [release.own, release.whole].map(hash => "{folder_of(customer)}/{hash.first_bytes(2)}.json")
  )
}

fn load(shop: Shop, path: Str) -> Page {
  shop.load_record<Page>(path, ", so mend it or remove its whole folder") else Page { releases: [] }
}

// Adding a release again does no harm.
pub fn add(shop: Shop, customer: Str, added: [Release]) {
  claim before io.Folder.save(_, path, _, _, _) { holds_path(path) }

  var pages = Map<Text, Page>()
  for release in added {
    invariant every path, _ in pages { holds_path(path) }

    for path in pages_for(customer, release) {
      invariant every other, _ in pages { holds_path(other) }

      if not pages.has(path) { pages[path] = load(shop, path) }
      pages[path].releases.push_unique(release)
    }
  }

  shop.folder.make_folders(folder_of(customer))
  for path, page in pages { shop.folder.save(path, json.encode(page)) }
}

// Returns the customer's releases that this one would repeat.
pub fn repeated_by(shop: Shop, customer: Str, release: Release) -> List<Release> {
  marker = "{folder_of(customer)}/complete"
  if not shop.folder.exists(marker) {
    add(shop, customer, latest_of(shop, customer, releases.on_record(shop)))
    shop.folder.save(marker, "", durable: false)
  }

  var found = List<Release>()
  for path in pages_for(customer, release) { found.append(load(shop, path).releases) }

  // A revision that's stuck in staging will be delivered, but may have yet to be added.
  found.append(latest_of(shop, customer, releases.staged(shop).map(((name, _)) => copy name)))
  found.filter(earlier => release.repeats(earlier))
}

// Returns the revision on record for each of these jobs that's the customer's.
fn latest_of(shop: Shop, customer: Str, job_names: [Text]) -> List<Release> {
  label = label_for("{customer}/")
  job_names.filter_map(name => {
    if not name.starts_with(label) { return none }
    revision = try releases.latest(shop, name)
    Release.of(try job_named(name, customer, revision), revision)
  })
}

// A record may have no `subject` (older.stet), but its name is a hash of the customer's name and
// the path of one of its files.
fn job_named(name: Str, customer: Str, revision: Revision) -> Job? {
  for path, _ in revision.files {
    job = Job.of(customer, names.key(path))
    if job.name == name { return job }
  }

  none
}
