# Reviews

## 2027-01-08, at 59f7e4c
Three bugs. I found none in the draw, the roles, findings, sign-offs or a box's report.

### What I tried, on the built server
- README.md's example and its script for observers, and slow/largest.py.
- Over 30 ways to write `box`, and odd numbers, ids, names and notes. A stranger and each role on the
  audits' GET routes, repeats under one idempotency key, and three admins removing each other.
- Eight callers at once adding findings, moving boxes, drawing and signing off, with the server killed
  eight times. Nothing acknowledged was lost of the findings or records, and each box's report agreed
  with the whole one.
- Uploads that are slow, cut off, too large or wrapped, or that span a freeze or the clerk's removal.
- A scan's file cut short, grown, lost or linked, or with a folder or a pipe in its place. The store
  cut short, altered, restored, replaced while in use, and opened by a second server.

### Bugs, worst first
**1. A URL-encoded form replaces a good scan, and is then called intact.**
- Input: before the freeze, P1 has the scan P1.pdf, which is `%PDF-1.7\nsheet one\n`. With README.md's
  `call`, a clerk sends `call -X PUT --data-urlencode file@P1.pdf $AUDIT/batches/P1/scan`.
- Right answer: 415, and the scan stays. NOTES.md says that "a form or a `Content-Encoding` gets 415".
- What it did: 200. After the freeze and the draw, the selections say `intact`, an observer downloads
  `file=%25PDF-1.7%0Asheet+one%0A`, and the real file gets 409 `frozen`. Likewise `-d file=@P1.pdf`
  saves the 12 bytes `file=@P1.pdf`, and `-d @P1.pdf` saves the file without its line breaks.
- `--data-binary @P1.pdf` sends the true file under the same `Content-Type`. That works, and a test
  expects it to.

**2. The two lists take minutes when one large file covers many batches.**
- Input: 1,200 batches of 400 ballots share one scan of 64 MiB, as when a county scans all its sheets
  into one PDF. Draw 10,000, and ask for `GET …/selections` or `GET …/retrieval-list`.
- Right answer: the same list in about a second. Sharing a scan is allowed, and there's just one file
  to check, which the download route checks and sends in 0.14 s.
- What it did: each list took 95 s. With five observers and one of the staff asking at once, they
  waited 131 to 207 s. Even with 100 draws, each took 7.5 s. The other routes stayed quick.

**3. An ordinary restart warns that the admin doesn't work.** This one is minor.
- Input: start the server as README.md shows, stop it, and start it again in the same way.
- Right answer: no warning, since ada is a working admin. A build of 3a81b55 gives none.
- What it did: it logged "WARNING: no working admin has the admin's name. … To add an admin, give a new
  name", though ada logs in and manages accounts. The same words come when step 1 of "Replacing an
  admin" really adds nobody, so the log can't tell an operator which has happened.

### For the owner to decide
I saw each of these. README.md and NOTES.md allow them, but they could hurt.
- **A mistyped box looks finished.** `box=70` for 7 has nothing unchecked, as the ticket asks. A
  mistyped name, as in `Box=7`, gets the whole audit's report. Neither reply says what it covers.
- **An observer gets 403 for a box's report.** That's NOTES.md's open question.
- **One supervisor can choose the seed,** and even `1` is accepted. Only those who saw the dice can tell.
- **A store that's restored or cut back to before its seed takes another seed.** The cut is logged.
  Either one also revives accounts that were removed since: a removed supervisor's old token entered
  the new seed. README.md warns of that only under "Replacing an admin".
- **A supervisor can overrule `differs` with `matches`, with no note,** and sign that off alone. The
  report shows both findings, but the record shows only that it's finding 2.
- **A sign-off doesn't mean that the paper matched, or that the scans are intact now.** It's accepted
  with `paper_not_found`, and its record says `intact` of a scan that was damaged after its finding.
- **A removed account's name can be given to someone else,** even an admin's. The two people's findings
  then have the same `by`.
- **Accounts that a removed admin made keep their rights.** One of them entered a seed.
- **A corrected box leaves no history.** The log has the caller's id and the batch, but neither box.
- **A good scan that the server may not read is called `damaged`,** as when its file is a link that
  leads out of `DATA`.
