// The shop's three locks. A process that needs more than one takes them in this order, so none can
// deadlock:
//
//     Lock        Taken by                         For
//     watcher     `watch`                          the whole run
//     answers     `answer`, and a release          saving an answer, or a last check and its commit
//     deliveries  `close`, `reopen` and `watch`    a delivery, or a change to a closure or the notes
//
// Neither of the last two is held while a job is copied, and the system drops each one however its
// process ends.
//
// Each is a lock on a folder, which needs no file of its own, and stays put while the records in it
// are replaced. The watcher has private/ itself, so the other two borrow the folder whose records
// are nearest to their purpose. They don't guard that folder's files. A command and a watcher of
// different builds only take turns if they lock the same folders, so these mustn't change.

import io
import ./choices
import ./releases
import ./shop { Shop }

// Keeps a second watcher out. It fails with `busy` rather than wait.
pub fn watcher(shop: Shop) -> io.Lock { shop.folder.subfolder("private").lock(0s) }

// Makes an answer take turns with a release's last check and its commit.
pub fn answers(shop: Shop) -> io.Lock {
  shop.folder.make_folders(choices.folder, durable: false)
  shop.folder.subfolder(choices.folder).lock()
}

// Makes a delivery take turns with closing and reopening.
pub fn deliveries(shop: Shop) -> io.Lock { shop.folder.subfolder(releases.folder).lock() }
