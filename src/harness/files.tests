// Files for tests to upload.
import codec
import random
import sha256 { sha256 }
import /share/terms { Chunk, Name, Offer, chunk_size }

pub data File { offer: Offer, bytes: List<u8> }

pub fn file_of(truck: Name, size: Int) -> File {
  var rng = random.new(size)
  bytes = rng.bytes(size)
  File { offer: Offer { truck, name: "day.csv", size, sha256: sha256(bytes) }, bytes }
}

pub fn named(truck: Name, name: Name, size: Int) -> File {
  file = file_of(truck, size)
  File { ..file, offer: Offer { ..file.offer, name } }
}

pub fn File.chunk(self, index: Int) -> Chunk {
  var chunk = copy @bytes[index * chunk_size..].first_items(chunk_size)
  chunk.grow_to(chunk_size, 0)
  chunk
}

pub fn File.stored_path(self) -> Text {
  "files/{@offer.truck}_{codec.hex(@offer.sha256)[..24]}_{@offer.name}"
}
