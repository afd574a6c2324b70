import file_details
import gzip
import io
import multipart
import tasks
import server/scenarios {
  Reply, TestClient, count_files_containing, main_host, power_loss, remove_file, start, write_file,
}
import ./county {
  add_batch, admin, download_name, hash_of, hire, new_audit, put_size, scan_file, seeded_audit,
  upload_scan, with_server,
}

with scenarios

test "a scan comes back as it was uploaded, after a correction and a power failure" {
  with_server(() => {
    ada = admin()
    audit = new_audit(ada)
    add_batch(ada, audit, "P1", 10)
    expect ada.get("{audit}/batches/P1/scan").text_at("error") == "scan_missing"
    expect upload_scan(ada, audit, "P1", "blurred").status() == 200
    expect upload_scan(ada, audit, "P1", "%PDF sharp").text_at("scan_sha256")
      == hash_of("%PDF sharp")
    expect ada.put("{audit}/batches/P1", `{"ballots":11,"box":2}`).status() == 200

    power_loss()
    start([])
    scan = ada.get("{audit}/batches/P1/scan")
    expect scan.body == "%PDF sharp" and scan.header("content-disposition").contains("P1.pdf")
    expect ada.get("{audit}/batches").text_at("batches.0.scan_sha256") == hash_of("%PDF sharp")
  })
}

test "a download is named for its batch and its format" {
  scans: List<(List<u8>, Text)> = [
    ([0x89, 0x50, 0x4e, 0x47, 0x0d, 0x0a], "P1.png"),
    ([0xff, 0xd8, 0xff, 0xe0], "P1.jpg"),
    ([0x49, 0x49, 0x2a, 0x00], "P1.tif"),
    (copy "sheet one".bytes, "P1.bin"),
  ]

  with_server(() => {
    ada = admin()
    audit = new_audit(ada)
    add_batch(ada, audit, "P1", 10)
    path = "{audit}/batches/P1/scan"
    for (contents, name) in scans {
      expect ada.call_with_bytes("PUT", path, contents).status() == 200
      expect download_name(ada.get(path)) == name
    }
  })
}

test "a refused upload stores nothing" {
  with_server(() => {
    ada = admin()
    audit = new_audit(ada)
    add_batch(ada, audit, "P1", 10)
    expect upload_scan(ada, audit, "P1", "").status() == 400
    expect upload_scan(ada, audit, "P2", "stray sheet").status() == 404
    expect count_files_containing("stray sheet") == 0
  })
}

test "a scan that's altered, cut short, grown or lost is never sent, until it's uploaded again" {
  with_server(() => {
    ada = admin()
    audit = new_audit(ada)
    add_batch(ada, audit, "P1", 10)
    expect upload_scan(ada, audit, "P1", "Yes 6 No 4").status() == 200
    for contents in ["Yes 4 No 6", "Yes 6", "", "Yes 6 No 40"] {
      write_file(scan_file("Yes 6 No 4"), contents)
      reply = ada.get("{audit}/batches/P1/scan")
      expect reply.status() == 409 and reply.text_at("error") == "scan_damaged"
    }

    remove_file(scan_file("Yes 6 No 4"))
    reply = ada.get("{audit}/batches/P1/scan")
    expect reply.status() == 404 and reply.text_at("error") == "scan_missing"

    expect upload_scan(ada, audit, "P1", "Yes 6 No 4").status() == 200
    expect ada.get("{audit}/batches/P1/scan").body == "Yes 6 No 4"
  })
}

test "another batch's good scan isn't sent in a scan's place" {
  with_server(() => {
    ada = admin()
    audit = seeded_audit(ada)
    write_file(scan_file("sheet of P3"), "sheet of P2")
    expect ada.get("{audit}/batches/P3/scan").text_at("error") == "scan_damaged"
    expect ada.get("{audit}/batches/P2/scan").body == "sheet of P2"
  })
}

test "whatever fails, an acknowledged scan is kept, and no batch names a file that isn't there" {
  with_server(() => {
    ada = admin()
    audit = new_audit(ada)
    for i in 0..2 { add_batch(ada, audit, "P{i}", 10) }
    replies = simulate(() => tasks.map_index(2, i => upload_scan(ada, audit, "P{i}", "sheet {i}")))

    power_loss()
    start([])
    for i, reply in replies {
      is_listed = ada.get("{audit}/batches").contains(hash_of("sheet {i}"))
      if reply.end is :status(200) { expect is_listed }
      if is_listed {
        expect ada.get("{audit}/batches/P{i}/scan").body == "sheet {i}"
      }
    }
  })
}

test "an observer gets a scan once it's selected, and only in that audit" {
  with_server(() => {
    ada = admin()
    olga = hire("olga", "observer")
    audit = seeded_audit(ada)
    other_audit = seeded_audit(ada)
    expect olga.get("{audit}/batches/P3/scan").status() == 403

    expect put_size(ada, audit, 1).status() == 200
    expect olga.get("{audit}/batches/P3/scan").body == "sheet of P3"
    expect olga.get("{other_audit}/batches/P3/scan").status() == 403
    for id in ["P0", "P4", "unknown"] {
      expect olga.get("{audit}/batches/{id}/scan").text_at("error") == "not_selected"
    }

    expect hire("cleo", "clerk").get("{audit}/batches/P0/scan").body == "sheet of P0"
    expect put_size(ada, audit, 4).status() == 200
    expect olga.get("{audit}/batches/P0/scan").body == "sheet of P0"
    expect olga.get("{audit}/batches/P4/scan").text_at("error") == "scan_missing"
  })
}

// This is what `curl -C 5 -T` sends, to go on with an upload that was cut off.
test "the rest of a resumed upload doesn't take the whole scan's place" {
  with_server(() => {
    ada = admin()
    audit = new_audit(ada)
    add_batch(ada, audit, "P1", 10)
    expect upload_scan(ada, audit, "P1", "%PDF-1.7 sheet").status() == 200
    resumed =
      upload_scan(ada.with_header("content-range", "bytes 5-13/14"), audit, "P1", "1.7 sheet")
    expect ada.get("{audit}/batches/P1/scan").body == "%PDF-1.7 sheet"
    expect resumed.status() == 400 and resumed.text_at("error") == "partial_scan"
  })
}

test "a form is refused as one, even if it's empty or says that it's a piece" {
  with_server(() => {
    ada = admin()
    audit = new_audit(ada)
    add_batch(ada, audit, "P1", 10)
    path = "{audit}/batches/P1/scan"
    as_form = ada.with_header("content-type", "application/x-www-form-urlencoded")
    expect as_form.put(path, "").status() == 415
    expect as_form.with_header("content-range", "bytes 5-7/8").put(path, "abc").status() == 415
  })
}

test "an upload's refusals come in order, and leave the scan as it was" {
  with_server(() => {
    (cal, audit) = (hire("cal", "clerk"), new_audit(admin()))
    add_batch(cal, audit, "P1", 10)
    expect upload_scan(cal, audit, "P1", "sheet one").status() == 200

    compressed = cal.with_header("content-encoding", "gzip")
    compressed_piece = compressed.with_header("content-range", "bytes 5-7/8")
    all_three = compressed_piece.with_header("content-type", "multipart/mixed")
    expect refusal(upload_scan(all_three, audit, "P1", "")) == "415 wrapped_scan"
    expect refusal(upload_scan(compressed_piece, audit, "P1", "")) == "400 empty_scan"
    expect refusal(upload_scan(compressed_piece, audit, "P1", "abc")) == "400 partial_scan"
    for id in ["P1", "P9"] {
      expect refusal(upload_scan(compressed, audit, id, "abc")) == "415 wrapped_scan"
    }

    expect upload_scan(cal, audit, "P9", "abc").status() == 404
    expect cal.get("{audit}/batches/P1/scan").body == "sheet one"
  })
}

fn refusal(reply: Reply) -> Text { "{reply.status()} {reply.text_at("error")}" }

type Sheet = List<u8> where it.size > 0

// How an HTTP client can send a file.
type Sending =
  | whole(SheetType, Spelling)
  | range(from: u8, size: u8)
  | form(FormType, Spelling)
  | compressed(Coding)

table SheetType | header: Str {
  pdf           | "application/pdf"
  bytes         | "application/octet-stream"
  text          | "text/plain"
  not_multipart | "application/multipart"
  not_a_form    | "application/x-www-form-urlencoded-scan"
}

table FormType | header: Str {
  url_encoded  | "application/x-www-form-urlencoded"
  form_data    | "multipart/form-data"
  mixed        | "multipart/mixed"
  related      | "multipart/related"
  made_up      | "multipart/x-scans"
}

// None of this changes what a `content-type` means.
data Spelling { is_upper: Bool, parameters: Parameters }

table Parameters | text: Str {
  absent         | ""
  boundary       | "; boundary=b"
  several        | " ;charset=UTF-8;boundary=b"
  file_type      | `; type="application/pdf"`
  form_type      | `; type="multipart/mixed"`
  cut_short      | "; boundary"
}

fn Spelling.of(self, media_type: Str) -> Text {
  header = "{media_type}{@parameters.text}"
  if @is_upper { header.upper_ascii() } else { header }
}

type Coding = identity | gzip | gzip_twice

// Returns the reply, and whether the body that was sent is the file itself.
fn send(clerk: TestClient, path: Str, sheet: Sheet, how: Sending) -> (Reply, Bool) {
  (name, value, body): (Text, Text, List<u8>) = match how {
    :whole(sheet_type, spelling) => ("content-type", spelling.of(sheet_type.header), sheet)
    :range(from, size) => {
      first = Int(from) % sheet.size
      last = min(first + size, sheet.size - 1)
      ("content-range", "bytes {first}-{last}/{sheet.size}", copy sheet[first..last + 1])
    }

    :form(form_type, spelling) => {
      wrapped = if form_type is :url_encoded {
        concat(["scan=", sheet.percent_encode()])
      } else {
        multipart.encode([:file("scan", "P1.pdf", "application/pdf", sheet)]).body
      }

      ("content-type", spelling.of(form_type.header), wrapped)
    }

    :compressed(:identity) => ("content-encoding", "identity", sheet)
    :compressed(:gzip) => ("content-encoding", "gzip", gzip.compress(sheet))
    :compressed(:gzip_twice) =>
      ("content-encoding", "gzip, gzip", gzip.compress(gzip.compress(sheet)))
  }

  (clerk.with_header(name, value).call_with_bytes("PUT", path, body), body == sheet)
}

test "however a file is sent, it comes back exactly, or it's refused and the last one stays" (
  uploads: [(Sheet, Sending); 4],
) {
  set_time_limit(120s)
  with_server(() => {
    ada = admin()
    audit = new_audit(ada)
    add_batch(ada, audit, "P1", 10)
    expect upload_scan(ada, audit, "P1", "first").status() == 200
    path = "{audit}/batches/P1/scan"
    var accepted = copy "first".bytes
    for (sheet, how) in uploads {
      (reply, is_the_file) = send(ada, path, sheet, how)
      if reply.status() == 200 { accepted = copy sheet }
      expect ada.get(path).bytes() == accepted
      expect reply.status()
        == if is_the_file { 200 } else if how is :range(_, _) { 400 } else { 415 }
    }
  })
}

test "a scan is mended while the server runs, though the whole folder of scans was lost" {
  with_server(() => {
    ada = admin()
    audit = seeded_audit(ada)
    main_host().run_function(() => io.remove_tree("data/scans"))
    expect ada.get("{audit}/batches/P3/scan").text_at("error") == "scan_missing"
    expect upload_scan(ada, audit, "P3", "sheet of P3").status() == 200
    expect ada.get("{audit}/batches/P3/scan").body == "sheet of P3"
  })
}

// What a failing disk, a slip or a poor restore from a backup can leave in a scan's place.
type Mishap =
  | altered
  | grown
  | lost
  | folder_lost
  | unreadable
  | altered_and_read_only
  | link_to_nothing
  | link_to_another_scan

fn suffer(mishap: Mishap, hash: Str, another_hash: Str) {
  file: Path = "data/scans/{hash}"
  match mishap {
    :altered => io.save(file, "sheet of P9")
    :grown => io.save(file, "sheet of P3 and more")
    :lost => io.remove(file)
    :folder_lost => io.remove_tree("data/scans")
    :unreadable => file_details.chmod(file, 0)
    :altered_and_read_only => {
      io.save(file, "sheet of P9")
      file_details.chmod(file, 0o400)
    }

    :link_to_nothing | :link_to_another_scan => {
      io.remove(file)
      target = if mishap is :link_to_nothing { "nothing" } else { another_hash }
      file_details.make_symlink_below(io.Folder.open_to_edit("data/scans"), hash, target)
    }
  }
}

test "whatever became of a frozen scan, the same file mends it for good, and harms no other" {
  mishap = each(Mishap.all)
  with_server(() => {
    ada = admin()
    audit = seeded_audit(ada)
    main_host().run_function(() => suffer(mishap, hash_of("sheet of P3"), hash_of("sheet of P2")))
    is_gone = mishap is :lost | :folder_lost | :link_to_nothing
    expect ada.get("{audit}/batches/P3/scan").text_at("error")
      == if is_gone { "scan_missing" } else { "scan_damaged" }

    other = ada.get("{audit}/batches/P2/scan").body
    expect upload_scan(ada, audit, "P3", "sheet of P3").status() == 200
    expect ada.get("{audit}/batches/P3/scan").body == "sheet of P3"

    power_loss()
    start([])
    expect ada.get("{audit}/batches/P3/scan").body == "sheet of P3"
    expect ada.get("{audit}/batches/P2/scan").body == other
  })
}

type Obstacle = folder | pipe | loop_of_links | file_for_the_folder

fn obstruct(obstacle: Obstacle, hash: Str) {
  file: Path = "data/scans/{hash}"
  io.remove(file)
  match obstacle {
    :folder => io.make_folders(file)
    :pipe => file_details.make_pipe(file, 0o600)
    :loop_of_links =>
      file_details.make_symlink_below(io.Folder.open_to_edit("data/scans"), hash, hash)
    :file_for_the_folder => {
      io.remove_tree("data/scans")
      io.save("data/scans", "sheet of P3")
    }
  }
}

test "what can never be read as a file is called damaged, and doesn't hold up the list" {
  obstacle = each(Obstacle.all)
  with_server(() => {
    ada = admin()
    audit = county.drawn_audit(ada, 1)
    main_host().run_function(() => obstruct(obstacle, hash_of("sheet of P3")))
    expect ada.get("{audit}/selections").text_at("selections.0.scan") == "damaged"
  })
}

const reserve = 200 << 20

fn set_free_bytes(bytes: Int) {
  main_host().edit_disk(disk => { disk.free_bytes = bytes })
}

fn free_bytes() -> Int { main_host().edit_disk(disk => disk.free_bytes) }

test "two uploads at once don't both get the disk's last room for a scan" {
  with_server(() => {
    ada = admin()
    audit = new_audit(ada)
    for i in 0..2 { add_batch(ada, audit, "P{i}", 10) }
    set_free_bytes(reserve + 150_000)
    statuses = simulate(only: [], () => {
      tasks.map_index(2, i => upload_scan(ada, audit, "P{i}", "{i}".repeat(100_000)).status())
    })

    expect statuses.sorted() == [200, 507] and free_bytes() >= reserve
  })
}

// Sizes are in these units, so that what the store itself writes meanwhile doesn't count.
const unit = 20_000

type ScanUnits = Int where 1 <= it <= 3

test "uploads at once never touch the disk's reserve, and only those that don't fit are refused" (
  sizes: [ScanUnits; 4],
) {
  set_time_limit(120s)
  with_server(() => {
    ada = admin()
    audit = new_audit(ada)
    for i in 0..4 { add_batch(ada, audit, "P{i}", 10) }
    scans = List.filled_by(4, i => "{i}".repeat(sizes[i] * unit))

    // There's room for any one of them, and never for all.
    set_free_bytes(reserve + 3 * unit + unit / 2)
    statuses = simulate(only: [], () => {
      tasks.map_index(4, i => upload_scan(ada, audit, "P{i}", scans[i]).status())
    })

    left = free_bytes() - reserve
    expect left >= 0
    for i, scan in scans {
      if statuses[i] == 200 {
        expect ada.get("{audit}/batches/P{i}/scan").body == scan
      } else {
        expect statuses[i] == 507 and scan.size > left
        expect count_files_containing(scan.first_bytes(unit)) == 0
      }
    }
  })
}
