// Keeps the record of which jobs are closed. A job is closed while private/closed/NAME.json exists,
// whatever it holds, so damage never opens one. It holds the job's own files as they were then.

import io
import json
import ./shop { Shop }
import ./sightings { Sighting }

const folder = "private/closed"

fn record_path(name: Str) -> Text { "{folder}/{name}.json" }

pub fn is_closed(shop: Shop, name: Str) -> Bool {
  claim if succeeds and not result { Shop.read_if_there(_, record_path(name)) returned none }

  shop.read_if_there(record_path(name)) is not none
}

// Returns the job's own files as of the last look before it was closed, or none if it's open.
pub fn load(shop: Shop, name: Str) -> Sighting? { shop.load_record<Sighting>(record_path(name)) }

pub fn closed(shop: Shop) -> List<Text> { shop.names_in(folder, ".json") }
pub fn ever_reopened(shop: Shop) -> List<Text> { shop.names_in(folder, ".reopened") }

// This changes when a job is closed or reopened. It only makes a watcher look sooner, so a failure
// is left for the look to report.
pub fn version(shop: Shop) -> io.Stat? {
  shop.folder.stat(folder) catch _ { none }
}

pub fn save(shop: Shop, name: Str, sighting: Sighting) {
  claim if succeeds {
    io.Folder.save(path: record_path(name), durable: true) returned _
  }

  shop.folder.make_folders(folder)
  shop.folder.save(record_path(name), json.encode(sighting))
}

// The record is kept under another name, so that the job is still known if it has no release.
pub fn reopen(shop: Shop, name: Str) {
  shop.folder.rename(record_path(name), "{folder}/{name}.reopened")
}
