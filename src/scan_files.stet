// The scans' files. Each is DATA/scans/HASH, where HASH is the SHA-256 of what was uploaded, and is
// checked against that whenever it's read. No file is ever deleted, so a read can't race with a
// correction, and a lost one can be put back from any copy.
//
// This doesn't use server/attachments, which sends a stored file without showing us its bytes.
import error
import file_changes { PendingFile }
import io
import json { Json }
import settings
import system
import unix
import server/http { Request }
import server/slots
import ./hashing { has_hash, sha256_hex }

pub const max_scan_bytes = 64 << 20

// Scans leave this much of the disk to the store, so that an audit can go on when they've filled
// it.
const reserved_bytes = 200 << 20

// What a batch's row remembers of its scan.
pub data Scan { sha256: Text, size: Size }

pub fn Scan.of(contents: [u8]) -> Scan {
  claim has_hash(contents, result.sha256) and result.size == contents.size

  Scan { sha256: sha256_hex(contents), size: contents.size }
}

pub type Reading = intact(List<u8>) | missing | damaged

pub type ScanStatus = intact | missing | damaged
pub ScanStatus is Json

pub fn Reading.status(self) -> ScanStatus {
  match self {
    :intact(_) => :intact
    :missing => :missing
    :damaged => :damaged
  }
}

// main opens this, and gives it to the functions below.
pub type Folder { path: Path }

pub fn Folder.open(data: Path) -> Folder {
  path: Path = "{data}/scans"
  io.make_folders(path)
  Folder { path }
}

fn folder() -> Path { settings.Given<Folder>.get().path }

// The file is on the disk when this returns. It takes the place of any damaged copy of the same
// scan, even one that's read-only or a link, and brings back a lost folder.
pub fn save(scan: Scan, contents: [u8]) {
  // So a good copy is never overwritten with other bytes.
  proved require has_hash(contents, scan.sha256)

  claim if succeeds { PendingFile.commit returned _ }
  claim before PendingFile.commit {
    any Disk.write_at(_, at, written) returned :done { at == 0 and written == contents }
  }

  io.make_folders(folder())
  scans = io.Folder.open_to_edit(folder())
  options = file_changes.SaveOptions { overwrite: :anything }
  file_changes.with_uncommitted_file_in(scans, scan.sha256, options, pending => {
    // Uploads take turns here, so that two can't count on the same room. Their syncs still overlap.
    slots.run_when_free("scan room", () => 1, 20s, () => {
      check_room(contents.size)
      pending.file.write_at(0, contents) catch reason { fail scans.error(scan.sha256, reason) }
    }) else fail error.new(503, "the disk is busy with other scans", code: "busy")

    pending.commit()
  })
}

fn check_room(size: Size) {
  // A file system that doesn't give its size reports 0 for everything.
  if FileInfo.disk_space(folder()) is :ok(space) and space.total > 0 {
    if space.available < size + reserved_bytes {
      fail error.new(507, "there's no room for more scans", code: "full")
    }
  }
}

// Whether a read that failed for this reason has shown that the file has grown, or can't be read.
// `:other` is a failing disk, and `:invalid` a loop of links.
fn shows_damage(reason: system.FsError) -> Bool {
  reason is :too_large | :denied | :is_folder | :not_file | :not_folder | :invalid | :other
}

// `expected` is none for a batch whose scan was never uploaded.
pub fn read(request: Request, expected: Scan?) -> Reading {
  // What's called intact was read from the disk in this call, and has the expected hash.
  claim if succeeds and result is :intact(contents) {
    expected is some(scan) and has_hash(contents, scan.sha256) and io.read returned contents
  }

  // A file that could be read is judged by its bytes alone.
  claim if succeeds and expected is some(scan) {
    every io.read(_, _) returned contents {
      if has_hash(contents, scan.sha256) and contents.size == scan.size {
        result is :intact(_)
      } else {
        result is :damaged
      }
    }
  }

  // Nothing is called damaged without evidence against the file itself.
  claim if succeeds and result is :damaged {
    io.read returned _ or any io.read(_, _) failed e { shows_damage(e.reason) }
  }

  claim if succeeds {
    (result is :missing) == (expected is none or io.read failed io.Error { reason: :missing, .. })
  }

  // It gives no verdict just when the server is busy, or the read has shown nothing about the file.
  claim fails
    == (Request.compute failed _
      or any io.read(_, _) failed e { e.reason is not :missing and not shows_damage(e.reason) })

  // A busy disk, a canceled request and a file that's in use never count against a scan.
  claim every io.read(_, _) failed e {
    if e.reason.is_transient() or e.reason is :canceled | :changed { fails }
  }

  scan = expected else return :missing
  contents = io.read("{folder()}/{scan.sha256}", max_bytes: scan.size) catch e {
    return verdict_on_failed_read(e)
  }

  found = request.compute(() => Scan.of(contents))
  prove found == Scan.of(contents)
  if found == scan { :intact(contents) } else { :damaged }
}

// A failed read shows that the file is missing, that it's damaged, or nothing about it.
fn verdict_on_failed_read(failure: io.Error) -> Reading {
  match failure.reason {
    :missing => :missing
    reason if shows_damage(reason) => {
      log_failed_read(failure)
      :damaged
    }

    else => ask_to_try_again(failure)
  }
}

fn ask_to_try_again(failure: io.Error) -> never {
  // The library has its own replies for a busy disk and a canceled request.
  if failure.reason.is_transient() or failure.reason is :canceled { fail failure }

  // Even a good file fails with `:changed` if it keeps being uploaded again or touched meanwhile.
  log_failed_read(failure)
  fail error.new(503, "a scan's file is in use", code: "busy")
}

fn log_failed_read(failure: io.Error) { Log.line("can't read a scan: {failure}") }

// In a caller's claim, this says that it read that scan, and got that verdict.
pub spec fn was_read_as(scan: Scan?, status: ScanStatus) -> Bool {
  any read(_, expected) returned reading {
    expected == scan
      and (status, reading) is (:intact, :intact(_)) | (:missing, :missing) | (:damaged, :damaged)
  }
}
