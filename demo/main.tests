import system { FakeLog, FakeStdout }

const expected = """
  The family of fifths
    2 notes: 1L 1s, steps of 7 and 5
      3 notes: 2L 1s, steps of 5 and 2
        5 notes: 2L 3s, steps of 3 and 2
          7 notes: 5L 2s, steps of 2 and 1
            8 notes: 4L 4s, steps of 2 and 1, uneven
            9 notes: 3L 6s, steps of 2 and 1, uneven
            10 notes: 2L 8s, steps of 2 and 1, uneven
            11 notes: 1L 10s, steps of 2 and 1

  The modes of 5L 2s on C, brightest first
    LLLsLLs  C4 D4 E4 F#4 G4 A4 B4
    LLsLLLs  C4 D4 E4 F4 G4 A4 B4
    LLsLLsL  C4 D4 E4 F4 G4 A4 Bb4
    LsLLLsL  C4 D4 Eb4 F4 G4 A4 Bb4
    LsLLsLL  C4 D4 Eb4 F4 G4 Ab4 Bb4
    sLLLsLL  C4 Db4 Eb4 F4 G4 Ab4 Bb4
    sLLsLLL  C4 Db4 Eb4 F4 Gb4 Ab4 Bb4

  A tune, and the nearest that five keys can play
    E4 F4 G4 B4 C5
    E4 E4 G4 C5 C5
  """

test "the demo prints the family, the modes and the tune" {
  var stdout = FakeStdout.new()
  code = with Console = edit stdout, Log = FakeLog.new() { main() }
  expect code == 0
  expect stdout.out.utf8_lossy() == "{expected}\n"
}
