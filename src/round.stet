// One round's turn as it happens: what each bay was asked for, and what has been heard from it.
import /share/terms { Bay, Chunk, Loss, Mark, Slot, burst_size }
import ./radio_map { Measurement }

pub data Round { number: Size, mark: Mark, bursts: List<Burst> }

// A bay that isn't heard may have been drowned, or may never have got its grant. Only its truck's
// answer to a roll call tells which.
pub type Activity = unknown | sent | did_not_send

pub data Burst {
  bay: Bay,
  wanted: [u16; burst_size],
  arrived: [Chunk?; burst_size] = [none; burst_size],
  activity: Activity = :unknown,
}

pub fn Burst.hear_chunk(edit self, slot: Slot, take chunk: Chunk) {
  @arrived[slot] = chunk
  @activity = :sent
}

pub fn Burst.hear_answer(edit self, did_send: Bool) {
  if @activity is :unknown {
    @activity = if did_send { :sent } else { :did_not_send }
  }
}

pub fn Burst.loss(self) -> Loss { @arrived.count(chunk => chunk is none) }

// Returns the losses of the bays that sent. If it isn't known who they were, the turn shows
// nothing: a bay that seems to have been alone, or with one partner, may have had more company.
pub fn Round.measurements(self) -> List<Measurement> {
  if @bursts.any(burst => burst.activity is :unknown) { return [] }

  senders = @bursts.filter(burst => burst.activity is :sent)
  senders.map(burst => Measurement { bay: burst.bay, loss: burst.loss() })
}
