import random
import ./harness/files { file_of }

test "only missing chunks are asked for again, and they repeat to fill the burst" {
  file = file_of("t1", 40 * 1024)
  var upload = Upload(file.offer)
  for index in upload.wanted() {
    if index != 3 and index != 17 { upload.put(index, file.chunk(index)) }
  }

  expect upload.wanted()[..12] == [3, 17, 32, 33, 34, 35, 36, 37, 38, 39, 3, 17]
  expect upload.assemble() is none
}

test "a file of any size arrives whole, though half of its datagrams are lost" {
  file = file_of("t1", each(0, 1, 1023, 1024, 1025, 32 * 1024, 100_001))
  var upload = Upload(file.offer), rng = random.new(1)
  while not upload.is_complete() {
    for index in upload.wanted() {
      if rng.chance(0.5) { upload.put(index, file.chunk(index)) }
    }
  }

  expect upload.assemble() is some(whole) and whole.bytes == file.bytes
}

test "a file with a damaged chunk isn't whole" {
  file = file_of("t1", 2000)
  var upload = Upload(file.offer)
  upload.put(0, file.chunk(0))
  upload.put(1, file.chunk(0))
  expect upload.is_complete() and upload.assemble() is none
}

test "a name can't lead out of the depot's folder" {
  expect terms.Name.of(each("", ".", "..", ".hidden", "a/b", "a b", "é", "a".repeat(101))) is none
  expect terms.Name.of("T-12_2027.csv") is not none
}
