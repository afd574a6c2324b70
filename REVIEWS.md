# Reviews

## 2027-01-08, at 59f7e4c
Three bugs. I found none in the draw, the roles, findings, sign-offs or a box's report.

### What I tried, on the built server
- README.md's example and its script for observers, and slow/largest.py.
- Over 30 ways to write `box`, and odd numbers, ids, names and notes. A stranger and each role on the
  audits' GET routes, repeats under one idempotency key, and three admins removing each other.
- Eight callers at once adding findings, moving boxes, drawing and signing off, with the server killed
  eight times. Nothing acknowledged was lost of the findings or records, and each box's report agreed
  with the whole one.
- Uploads that are slow, cut off, too large or wrapped, or that span a freeze or the clerk's removal.
- A scan's file cut short, grown, lost or linked, or with a folder or a pipe in its place. The store
  cut short, altered, restored, replaced while in use, and opened by a second server.

### Bugs, worst first
**1. A URL-encoded form replaces a good scan, and is then called intact.**
- Input: before the freeze, P1 has the scan P1.pdf, which is `%PDF-1.7\nsheet one\n`. With README.md's
  `call`, a clerk sends `call -X PUT --data-urlencode file@P1.pdf $AUDIT/batches/P1/scan`.
- Right answer: 415, and the scan stays. NOTES.md says that "a form or a `Content-Encoding` gets 415".
- What it did: 200. After the freeze and the draw, the selections say `intact`, an observer downloads
  `file=%25PDF-1.7%0Asheet+one%0A`, and the real file gets 409 `frozen`. Likewise `-d file=@P1.pdf`
  saves the 12 bytes `file=@P1.pdf`, and `-d @P1.pdf` saves the file without its line breaks.
- `--data-binary @P1.pdf` sends the true file under the same `Content-Type`. That works, and a test
  expects it to.

**2. The two lists take minutes when one large file covers many batches.**
- Input: 1,200 batches of 400 ballots share one scan of 64 MiB, as when a county scans all its sheets
  into one PDF. Draw 10,000, and ask for `GET …/selections` or `GET …/retrieval-list`.
- Right answer: the same list in about a second. Sharing a scan is allowed, and there's just one file
  to check, which the download route checks and sends in 0.14 s.
- What it did: each list took 95 s. With five observers and one of the staff asking at once, they
  waited 131 to 207 s. Even with 100 draws, each took 7.5 s. The other routes stayed quick.

**3. An ordinary restart warns that the admin doesn't work.** This one is minor.
- Input: start the server as README.md shows, stop it, and start it again in the same way.
- Right answer: no warning, since ada is a working admin. A build of 3a81b55 gives none.
- What it did: it logged "WARNING: no working admin has the admin's name. … To add an admin, give a new
  name", though ada logs in and manages accounts. The same words come when step 1 of "Replacing an
  admin" really adds nobody, so the log can't tell an operator which has happened.

### For the owner to decide
I saw each of these. README.md and NOTES.md allow them, but they could hurt.
- **A mistyped box looks finished.** `box=70` for 7 has nothing unchecked, as the ticket asks. A
  mistyped name, as in `Box=7`, gets the whole audit's report. Neither reply says what it covers.
- **An observer gets 403 for a box's report.** That's NOTES.md's open question.
- **One supervisor can choose the seed,** and even `1` is accepted. Only those who saw the dice can tell.
- **A store that's restored or cut back to before its seed takes another seed.** The cut is logged.
  Either one also revives accounts that were removed since: a removed supervisor's old token entered
  the new seed. README.md warns of that only under "Replacing an admin".
- **A supervisor can overrule `differs` with `matches`, with no note,** and sign that off alone. The
  report shows both findings, but the record shows only that it's finding 2.
- **A sign-off doesn't mean that the paper matched, or that the scans are intact now.** It's accepted
  with `paper_not_found`, and its record says `intact` of a scan that was damaged after its finding.
- **A removed account's name can be given to someone else,** even an admin's. The two people's findings
  then have the same `by`.
- **Accounts that a removed admin made keep their rights.** One of them entered a seed.
- **A corrected box leaves no history.** The log has the caller's id and the batch, but neither box.
- **A good scan that the server may not read is called `damaged`,** as when its file is a link that
  leads out of `DATA`.

## 2027-01-08, second review, at ccb7cc6
One new bug. The code hasn't changed since the review above, so its three are still open.

### What I tried, on the built server
- Reading a scan while it's uploaded again, linked or touched. Running out of open files, a disk that
  refuses writes, kills during uploads, and `DATA/scans` linked elsewhere by `MORE_DATA`.
- Freezing, drawing and signing off the largest audit while 40 callers read it, and 100 callers on
  each of six routes for observers. Lists of 4,279 different scans of 1 MiB, for 12 callers at once.
- Up to 40 callers on scans of 64 MiB, with memory limits down to 512 MB. Some got 503 or 507, and
  none got a wrong answer.
- Data from 3a79378 opened by this build, and this build's data by fbe11ed. README.md's steps after a
  restore, and a stranger guessing passwords through a proxy.
- `unchecked`, `after_draw` and `from`, paging while batches are removed, HEAD, ranges, conditional and
  chunked requests, odd JSON, and odd account names and passwords.

### Bugs, worst first
**1. A good scan is called damaged while the same file is being uploaded, and that can be signed off.**
- Input: one PDF of 64 MiB covers all the sheets, and they have two contests. Audit A has it for P1,
  which is drawn. Four to eight clients now add audit B's batches and upload that same file for each,
  one after another. Meanwhile, keep asking for A's selections and P1's scan, and have a supervisor
  send `matches` for P1. Nothing but the server touches `DATA`.
- Right answer: `intact`, the file, and 201, or at worst a 503. NOTES.md calls a scan damaged "if its
  file doesn't match its hash or can't be read", and this one has the right bytes throughout.
- What it did: the selections said `damaged`, the download got 409 `scan_damaged`, and `matches` got
  409 `scan_not_intact`. The log said "can't read a scan: … it has changed since it was read".
- It can last for good. In an audit with 60 batches on that file, a clerk recorded `paper_not_found`
  for each during such uploads. Seven findings were saved with the scan `damaged`, and round 1's record
  has seven lines that end in `paper_not_found,damaged`. The selections then said that all 60 were intact.
- It depends on timing, and my uploads were over the loopback. With eight uploaders, 8 of 54 requests
  were wrong, and with four, 3 of 93. It's rarer with two, or with a file of 10 or 20 MiB. I didn't see
  it with one uploader, or with 5 MiB.
- For a steady way to see it, `touch` the 64 MiB file every 2 ms in place of the uploads. Every check
  then failed, as it did with `chmod` or a new hard link.

### For the owner to decide
I saw each of these, and the first review lists none of them.
- **Following "After a restore" in order can lose a round for good.** Round 1 had 3 draws, and the
  sample was then enlarged to 5. Step 2 says to enter "the announced size". After 5 the sample can't
  shrink, so the new round 1 has 5 draws and never the hash that was read out. Entering 3 first does
  give that hash, but README.md only says so after the steps.
- **Behind a proxy that's set up as README.md says, a stranger can keep a supervisor from logging in.**
  With just `HOSTS`, wrong guesses at her name made her own password get 429 from another address.
  With `STET_BEHIND_PROXY=https` she got in. The log asks for that setting, and README.md doesn't.
- **Nothing ties a freeze or a sign-off to what the supervisor looked at.** Both ignore a body. A freeze
  that was sent a wrong `manifest_sha256` got 200, and a sign-off that was sent `{"size": 3}` signed 5.
- **An upload ignores its own safeguards.** With `If-None-Match: *`, a wrong `If-Match`, or a wrong
  `Content-MD5` or `Content-Digest`, it gets 200 and replaces the scan. So does `multipart/mixed`.
- **Some mistaken queries get a likely-looking 200.** `retrieval-list?box=3` lists every box, though
  the report takes `box`. `after_draw=50` for 5 draws lists nothing to fetch. A `from` that isn't a
  cursor, such as a batch's id, gives the first page.
- **Names can look the same.** Two audits can both be "May primary", and `GET /audits` tells them apart
  only by id. A clerk can be named `аda`, with a Cyrillic first letter, beside the admin `ada`.
- **One observer can hold up others' downloads.** With `STET_MEMORY=2G`, twelve unread downloads of a
  64 MiB scan made staff's download get 503. With no limit set, 110 held 6 GB and the next still worked.
- **An account has at most 20 sessions.** If observers share one, the 21st login signs out the first.
