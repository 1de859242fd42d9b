test "a WAV file has its header, and then the samples" {
  file = wav([0.0, 1.0, -1.0])
  expect file.size == 50 and file.starts_with("RIFF") and file.le32(4) == 42
  expect file.le32(24) == 24_000 and file.le32(40) == 6
  expect file[8..16] == "WAVEfmt ".bytes and file.le32(16) == 16 and file[36..40] == "data".bytes

  // It's uncompressed, and has one channel of 16 bits.
  expect file.le16(20) == 1 and file.le16(22) == 1 and file.le16(34) == 16
  expect file.le32(28) == 48_000 and file.le16(32) == 2
  expect file[44..] == [0, 0, 0xff, 0x7f, 0x01, 0x80]
}

test "a voice that runs past the end of the tape is cut short" {
  var tape = Tape(100)
  tape.mix(50, 500, _ => 0.5)
  expect tape.samples.size == 2400 and tape.samples[1199] == 0.0 and tape.samples[1500] == 0.5
}
