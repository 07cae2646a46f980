// Reads the drop folder. A customer's files are only reached through their own open folder, which
// follows no link and which no path can leave.

import codec
import file_details
import io
import sha256 { Sha256 }
import unix
import ./contents { Contents }
import ./index { Index }
import ./jobs { Job, Part }
import ./names
import ./needs { Need }
import ./survey { Scan, Stamp, Survey, Unrest }

fn stamp_of(metadata: unix.Metadata) -> Stamp {
  Stamp {
    kind: metadata.kind,
    size: metadata.size,
    links: metadata.links,
    device: metadata.device,
    inode: metadata.inode,
    modified: metadata.modified,
    changed: metadata.changed,
  }
}

// Lists everything below a customer's folder. It only fails if that folder itself can't be read.
pub fn scan(customer: io.Folder) -> Scan {
  // A folder that it fails to list is reported, unless it has gone.
  claim if succeeds {
    every scan_folder(_, path, _) failed e {
      e.reason is :missing or result.unreadable_folders.has(path)
    }
  }

  // The scan's end is timed after its last listing, so a slow scan doesn't shorten a wait.
  claim if succeeds {
    last Clock.monotonic returned result.ended
      and after scan_folder returned _ { Clock.monotonic called }
  }

  began = Clock.monotonic()
  var files = Map<Text, Stamp>(), unreadable_folders = List<Text>()
  var folders = scan_folder(customer, "", edit files)
  while folders.pop() is some(path) {
    below = scan_folder(customer.subfolder(path), path, edit files) catch e {
      if e.reason is not :missing { unreadable_folders.push(path) }
      continue
    }

    folders.append(below)
  }

  Scan { began, ended: Clock.monotonic(), files, unreadable_folders }
}

// Why a customer's folder can't be found where it was opened.
pub data Withdrawn { reason: Text }

// An open folder can still be read once it has been moved, so this looks for it again by name. The
// drop folder may have been moved too.
pub fn check_in_place(customer: io.Folder, drop: Path, name: Str) {
  {
    found = io.Folder.open_to_read(drop).subfolder(name)
    if identity_of(found) != identity_of(customer) {
      fail Withdrawn { reason: "another has taken its place" }
    }
  } catch io.Error(e) {
    fail Withdrawn { reason: "{e.reason}" }
  }
}

// Tells a folder from any other that has had its name.
pub data Identity { device: Int, inode: Int }

pub fn identity_of(folder: io.Folder) -> Identity {
  metadata = file_details.metadata_of(folder)
  Identity { device: metadata.device, inode: metadata.inode }
}

// Adds a folder's files, and returns the paths of the folders in it.
fn scan_folder(folder: io.Folder, path: Str, edit files: Map<Text, Stamp>) -> List<Text> {
  var folders = List<Text>()
  for name in folder.list_names() {
    metadata = file_details.metadata_in(folder, name) else continue  // It has just gone.
    if metadata.kind is :folder {
      folders.push(names.join(path, name))
    } else {
      files[names.join(path, name)] = stamp_of(metadata)
    }
  }

  folders
}

// Examines each file that the job may need, so that the survey has what `jobs.follow` asks for.
pub fn examine_job(customer: io.Folder, job: Job, edit survey: Survey, index: Index) {
  var wanted: List<Need> = [job.manifest()], seen = Set<Text>()
  while wanted.pop() is some(need) {
    for path in index.arrived(need) {
      if not seen.add(path) { continue }
      examine(customer, path, edit survey) catch e {
        survey.disturb(path, unrest_after(e), Clock.monotonic())
      }

      if survey.entries[path].state is :settled(contents) { wanted.extend(contents.needs) }
    }
  }
}

fn unrest_after(failure: io.Error) -> Unrest {
  match failure.reason {
    :changed | :missing | :link | :not_folder | :is_folder | :not_file | :busy => :changing
    else => :unreadable("{failure.reason}")
  }
}

// Reads a file if it has become quiet. It isn't read again until it changes.
fn examine(customer: io.Folder, path: Str, edit survey: Survey) {
  entry = copy survey.entries[path]
  :unsettled(unrest) = entry.state else return
  if not entry.stamp.is_plain_file() { return }

  if is_being_written(customer, path) {
    survey.disturb(path, :open_for_writing, Clock.monotonic())
  } else if unrest is :open_for_writing {
    // A stalled copy that loses its connection often resumes, so the wait starts at the close.
    survey.disturb(path, :changing, Clock.monotonic())
  } else if survey.is_quiet(path) {
    survey.settle(path, read_contents(customer, path, entry.stamp))
  }
}

// Starts the wait again for a file that some program has open for writing, or that can't be
// reached.
pub fn check_for_writer(customer: io.Folder, path: Str, edit survey: Survey) {
  claim every other, entry in survey.entries {
    (old survey).entries.get(other)?.stamp == entry.stamp
  }

  is_open = is_being_written(customer, path) catch e {
    return survey.disturb(path, unrest_after(e), Clock.monotonic())
  }

  if is_open { survey.disturb(path, :open_for_writing, Clock.monotonic()) }
}

// Linux only tells root and the file's owner, and only on a local disk. Elsewhere this is false,
// and the quiet time has to do.
fn is_being_written(customer: io.Folder, path: Str) -> Bool {
  customer.is_open_for_writing(path) == true
}

fn read_contents(customer: io.Folder, path: Str, stamp: Stamp) -> Contents {
  // The blocks aren't in the stamp, since their number can change as the disk catches up.
  metadata = file_details.metadata_in(customer, path) else fail customer.error(path, :missing)
  var reader = contents.Reader.new(path, is_sparse: metadata.blocks < metadata.size.ceil_div(512))
  file = read_unchanged(customer, path, stamp, chunk => reader.add(chunk))
  found = reader.finish_file(file)
  check_unchanged(file, stamp)
  found
}

// Copies a part to the same path below `target`, and returns whether the copy has exactly the bytes
// that were examined.
pub fn copy_part(customer: io.Folder, path: Str, part: Part, target: io.Folder) -> Bool {
  if path.has('/') { target.make_folders(names.folder_of(path), durable: false) }
  output = target.create_new(path, none)
  var hash = Sha256.new()
  _ = read_unchanged(customer, path, part.stamp, chunk => {
    hash.add(chunk)
    output.add(chunk)
  }) catch e {
    if unrest_after(e) is :changing { return false }
    fail e
  }

  output.close()
  codec.hex(hash.digest()) == part.contents.sha256
}

// Passes on a file's bytes, and returns it still open. It fails with `changed` unless that file has
// this stamp, both before and after, so nothing that was swapped in since the scan is ever read.
fn read_unchanged(
  customer: io.Folder,
  path: Str,
  stamp: Stamp,
  use: fn([u8]) fails io.Error,
) -> io.File {
  claim before io.Folder.open(from, opened) { identical(from, customer) and opened == path }
  claim before io.File.read_with(_, _, _, _) {
    last file_details.metadata_of returned metadata and stamp_of(metadata) == stamp
  }

  file = customer.open(path)
  check_unchanged(file, stamp)
  file.read_with(use)
  check_unchanged(file, stamp)
  file
}

fn check_unchanged(file: io.File, stamp: Stamp) {
  if stamp_of(file_details.metadata_of(file)) != stamp { fail file.error(:changed) }
}
