import system { FakeLog, FakeStdout }

test "the demo tells its story" {
  var stdout = FakeStdout.new()
  code = with Console = edit stdout, Log = FakeLog.new() { main() }
  expect code == 0
  expect stdout.out.utf8_lossy().trim() == """
    The course appears without a byte of it being downloaded.
      unit-1/dialogue.ogg, 400000 bytes
      unit-1/workbook.txt, 13 bytes
      unit-2/dialogue.ogg, 300000 bytes
    Skipping through a dialogue fetches only what's heard.
      present: 0..5000, 100000..105000, 200000..205000
    An answer is written before its workbook is fetched.
      present: 3..7
    Pinning unit 1 fills five gaps with 3 requests.
    Offline, unit 1 is ready: true
      unit-1/workbook.txt: Je suis Anna.
      unit-2/dialogue.ogg: the server can't be reached
    The tutor has revised the workbook, so the student's is set aside.
      unit-1/workbook.txt: Tu __ Paul ?
    Unit 2 can't be pinned yet: the volume needs 188416 more bytes of free space.
    Releasing unit 1 frees 405504 bytes, and keeps the notes.
      unit-1/my-workbook.txt: Je suis Anna.
    Unit 2 is ready: true
    """
}
