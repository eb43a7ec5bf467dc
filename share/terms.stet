// The quantities that the depot and its trucks agree on.

pub const max_bays = 255

pub type Bay = Int where 1 <= it <= max_bays

// In each turn a truck sends exactly this many datagrams, all of one size, so that the losses of
// any two turns can be compared.
pub const burst_size = 32

// A datagram's position in its burst.
pub type Slot = Int where 0 <= it < burst_size

// How many datagrams of one burst didn't arrive.
pub type Loss = Int where 0 <= it <= burst_size

pub fn percent_lost(losses: [Loss]) -> Int? {
  if losses.is_empty() { none } else { 100 * losses.sum() / (losses.size * burst_size) }
}

const weak_percent = 25

// Judges a bay by its latest turns alone.
pub fn is_weak(alone: [Loss]) -> Bool {
  percent_lost(alone) is some(percent) and percent >= weak_percent
}

// What kind of turn it is. In a regular one, every pair of bays is known to be compatible. A trial
// has a pair that's untested or being tested, and a retest is of two bays that conflict.
pub type Mark = regular | trial | retest

pub type TurnMs = Int where 10 <= it <= 2000

// How far into its turn a truck sends this slot. The last quarter is left for the network's delay.
pub fn time_of_slot(slot: Slot, turn: Duration) -> Duration { turn * 3 / 4 * slot / burst_size }

pub const chunk_size = 1024
pub const max_file_size = 16 << 20

// A short last chunk is padded with zeros.
pub type Chunk = List<u8> where it.size == chunk_size

pub type FileSize = Int where 0 <= it <= max_file_size

const name_bytes = ascii_set_where(c => c is 'a'..='z' | 'A'..='Z' | '0'..='9' | '.' | '_' | '-')

// A truck's name or a file's. Both become part of a file name at the depot.
pub type Name = Text
  where 1 <= it.size <= 100 and it[0] != '.' and it.bytes.all(byte => name_bytes.has(byte)),
    "must be 1 to 100 of A-Z a-z 0-9 . _ - and not begin with a dot"

// A file that a truck wants to upload.
pub data Offer { truck: Name, name: Name, size: FileSize, sha256: [u8; 32] }

pub Offer is Ordered

// Why the depot isn't taking a file for now. The truck can offer it again.
pub table Refusal | message: Literal {
  bay_taken       | "another upload is under way in that bay"
  busy            | "the depot has no room for the file"
  damaged         | "what arrived doesn't match the file's hash"
  not_saved       | "the depot couldn't save the file"
}

pub type Percent = Int where 0 <= it <= 100

// How things stand with a file that's owed.
pub type Status = in_line | left_unfinished | refused(Refusal) | out_of_touch

pub data OwedRow { offer: Offer, bay: Bay, leaves: Moment, received: Percent, status: Status }

// How a write-off ended, and how many files it removed.
pub type Outcome = wrote_off(Size) | not_saved
