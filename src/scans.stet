// The routes that upload and download a batch's scan.
import error
import json { Json }
import server/http { Request, Response, SignedIn }
import server/saved_state
import server/verbs { Verbs }
import ./access { Clerk }
import ./hashing { has_hash }
import ./scan_files { Scan, max_scan_bytes }
import ./state { Batch, State, database }

pub fn add_routes(edit router: http.Router<Text>) {
  router.with(http.Options { max_body: max_scan_bytes }, group => {
    group.write("PUT /audits/:audit/batches/:batch/scan", upload)
  })

  router.read("GET /audits/:audit/batches/:batch/scan", download)
}

// `same_scan_as` is only a warning, since one file might cover two batches.
data Receipt { scan_sha256: Text, bytes: Int, same_scan_as: Text? }
Receipt is Json { writes_null = true }

// The file is saved before the row that names it, so a crash between the two only leaves a spare
// file.
fn upload(clerk: Clerk, request: Request, audit: Str, batch: Str, body: http.Body) -> Response {
  // A batch is only given the hash of what was sent, and only once that file has been saved.
  claim before saved_state.Database.write {
    any scan_files.save(_, contents) returned _ { contents == body.bytes }
  }

  claim before with_scan(_, _, _, scan) { has_hash(body.bytes, scan.sha256) }

  check_is_the_file_itself(request, body.bytes.size)
  scan = request.compute(() => Scan.of(body.bytes))
  prove scan == Scan.of(body.bytes)

  // This is checked again in the change. Here it keeps a refused upload off the disk.
  check_accepts_scan(database.state(), audit, batch, scan)
  scan_files.save(scan, body.bytes)
  database.write(request, clerk.caller, (state, _) => {
    check_accepts_scan(state, audit, batch, scan)
    state.batches.put((audit, batch), with_scan(state, audit, batch, scan))
    same_scan_as = state.same_scan_as(audit, batch)
    http.json_of(200, Receipt { scan_sha256: scan.sha256, bytes: scan.size, same_scan_as })
  })
}

// The body is saved as it is, so it can't be a form, nothing, a piece of the file or an encoding of
// it. Keep these in this order, since an upload with several faults is told of the first.
fn check_is_the_file_itself(request: Request, size: Size) {
  // `media_type` itself refuses a `Content-Type` that isn't UTF-8.
  if request.media_type() is some(media_type) and is_form(media_type) {
    fail error.new(
      415,
      "send the file itself and not a form: use curl -T FILE, or give the file's own Content-Type",
      code: "wrapped_scan",
    )
  }

  error.check(size > 0, "the scan is empty", code: "empty_scan")

  if request.header("content-range") is some(range) and range != "bytes 0-{size - 1}/{size}" {
    fail error.bad_request("an upload can't be resumed, so send it all", code: "partial_scan")
  }

  coding = request.header("content-encoding") else "identity"
  if not coding.equals_no_case_ascii("identity") {
    fail error.new(415, "send the file itself, with no form or encoding", code: "wrapped_scan")
  }
}

// This goes by the type alone, since a scan may hold any bytes, even ones that look like a form.
fn is_form(media_type: Str) -> Bool {
  media_type == "application/x-www-form-urlencoded" or media_type.starts_with("multipart/")
}

// The same scan may be uploaded again even after the freeze, which mends a lost or damaged file.
fn check_accepts_scan(state: State, audit: Str, id: Str, scan: Scan) {
  if state.required_batch(audit, id).scan != scan { state.check_not_frozen(audit) }
}

fn with_scan(state: State, audit: Str, id: Str, scan: Scan) -> Batch {
  Batch { ..state.required_batch(audit, id), scan }
}

// Returns none if the batch has no scan.
pub fn scan_to_send(state: State, rank: Int, audit: Text, batch: Text) -> Scan? {
  spec row = state.batches.row((audit, batch))
  claim succeeds == (access.may_see_scan(state, rank, audit, batch) and row is not none)
  claim if succeeds { result == row?.scan }

  if not access.may_see_scan(state, rank, audit, batch) {
    fail error.new(403, "this batch hasn't been selected", code: "not_selected")
  }

  state.required_batch(audit, batch).scan
}

fn download(caller: SignedIn<Text>, request: Request, audit: Str, batch: Str) -> Response {
  // All that it ever sends is a file with the hash that this batch has in the manifest, to a caller
  // who may see it.
  claim if succeeds {
    any scan_to_send(_, rank, in_audit, of_batch) returned some(scan) {
      rank == caller.role
        and in_audit == audit
        and of_batch == batch
        and result.bytes() is some(sent)
        and has_hash(sent, scan.sha256)
    }
  }

  scan = database.read(request, state => scan_to_send(state, caller.role, audit, batch))
  match take scan_files.read(request, scan) {
    :intact(contents) => http.download("{batch}{extension(contents)}", contents)
    :missing => fail error.new(404, "this batch's scan is missing", code: "scan_missing")
    :damaged => fail error.conflict("this batch's scan is damaged", code: "scan_damaged")
  }
}

// A scan may be in any format. This only helps the downloader's computer to open it.
table extension(contents: [u8]) -> Str {
  ['%', 'P', 'D', 'F', ..]  => ".pdf"
  [0x89, 'P', 'N', 'G', ..] => ".png"
  [0xff, 0xd8, 0xff, ..]    => ".jpg"
  ['I', 'I', '*', 0, ..] or ['M', 'M', 0, '*', ..] => ".tif"
  else                      => ".bin"
}

expect extension("%PDF-1.7") == ".pdf"
expect extension([0x89, 'P', 'N', 'G', 13]) == ".png"
expect extension([0xff, 0xd8, 0xff, 0xe0]) == ".jpg"
expect extension(['M', 'M', 0, '*']) == ".tif"
expect extension("%P") == ".bin"
