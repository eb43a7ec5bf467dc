// The folder of collected files.
import codec
import error
import io
import sha256 { sha256 }
import /share/terms { Offer, max_file_size }
import ./upload { WholeFile }

pub data Archive { folder: Path }

// The name has part of the hash, so that today's records don't replace yesterday's of the same
// name.
fn Archive.path(self, offer: Offer) -> Path {
  "{@folder}/{offer.truck}{hash_part(offer.sha256)}{offer.name}"
}

fn hash_part(hash: [u8; 32]) -> Text { "_{codec.hex(hash[..12])}_" }

pub fn Archive.save(self, file: WholeFile) {
  claim if succeeds {
    io.save(path: @path(file.offer), data: file.bytes, durable: true) returned _
  }

  claim never uses files except [files.read, io.save]
  claim io.save.calls.size <= 1

  if @is_taken(file.offer) { fail error.other("another stored file has the same path") }
  io.save(@path(file.offer), file.bytes)
}

// A name may have a hash in it too, so two offers can spell one path. A file whose own hash is in
// its path was stored whole, and mustn't be replaced as a damaged one is.
fn Archive.is_taken(self, offer: Offer) -> Bool {
  path = @path(offer)
  stat = io.stat(path) else return false
  if stat.size > max_file_size { return false }
  hash = sha256(io.read(path))
  hash != offer.sha256 and path.display().contains(hash_part(hash))
}

// Returns true if the file is safely here already, as when its truck missed being told so.
pub fn Archive.holds(self, offer: Offer) -> Bool {
  claim if succeeds { result == @has_read_back(offer) }
  claim if succeeds and result { io.sync_parent(@path(offer)) returned _ }
  claim never uses files except [files.read, io.sync_parent]

  if not @has_copy(offer) { return false }

  // An earlier run may have been killed before it made the name durable.
  io.sync_parent(@path(offer))
  true
}

// Returns true if the whole file is in the folder, though it may not outlast a power cut.
pub fn Archive.has_copy(self, offer: Offer) -> Bool {
  claim if succeeds { result == @has_read_back(offer) }
  claim never uses files except [files.read]

  path = @path(offer)
  io.stat(path)?.size == offer.size and sha256(io.read(path)) == offer.sha256
}

// The file under this offer's own name was found to have its size and its hash.
spec fn Archive.has_read_back(self, offer: Offer) -> Bool {
  (any io.stat(path) returned some(stat) { path == @path(offer) and stat.size == offer.size })
    and any io.read(path, _) returned bytes {
      path == @path(offer) and sha256(bytes) == offer.sha256
    }
}
