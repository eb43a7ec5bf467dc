// One file on its way in, and which of its chunks are still missing.
import sha256 { sha256 }
import /share/terms { Chunk, Offer, Percent, burst_size, chunk_size }

pub type Upload { pub readonly offer: Offer, chunks: List<Chunk?> }
  where chunks.size == offer.size.ceil_div(chunk_size)

// A file that's just what its truck offered.
pub type WholeFile { pub readonly offer: Offer, pub readonly bytes: List<u8> }
  claim @bytes.size == @offer.size and sha256(@bytes) == @offer.sha256

pub fn Upload.new(offer: Offer) -> Upload {
  Upload { offer, chunks: List.filled_by(offer.size.ceil_div(chunk_size), _ => none) }
}

pub fn Upload.is_complete(self) -> Bool { @chunks.all(chunk => chunk is not none) }

pub fn Upload.percent_received(self) -> Percent {
  if @chunks.is_empty() {
    0
  } else {
    100 * @chunks.count(chunk => chunk is not none) / @chunks.size
  }
}

pub spec fn Upload.is_missing(self, index: Int) -> Bool {
  0 <= index < @chunks.size and @chunks[index] is none
}

// Returns the chunk to send in each slot of a burst. If too few are missing to fill it, they
// repeat.
pub fn Upload.wanted(self) -> [u16; burst_size] {
  proved require not @is_complete()
  claim every index in result { @is_missing(index) }

  var missing = List<u16>()
  for index, chunk in @chunks {
    invariant every it in missing { @is_missing(it) }

    if missing.size == burst_size { break }
    if chunk is none { missing.push(u16(index)) }
  }

  var wanted = [u16(0); burst_size]
  for slot in 0..burst_size { wanted[slot] = missing[slot % missing.size] }

  wanted
}

pub fn Upload.put(edit self, index: u16, take chunk: Chunk) {
  proved require Int(index) * chunk_size < @offer.size

  @chunks[index] = chunk
}

// Returns none if a chunk is missing, or if they don't add up to the file that was offered.
pub fn Upload.assemble(self) -> WholeFile? {
  claim if result is some(file) { file.offer == @offer }

  var bytes = List<u8>()
  for index, chunk in @chunks {
    invariant bytes.size == index * chunk_size

    bytes.extend(try chunk)
  }

  bytes.truncate(@offer.size)
  if sha256(bytes) == @offer.sha256 { WholeFile { offer: @offer, bytes } } else { none }
}
