// What one bay has lost lately, and when a loss in company is more than the bay's own weakness.
import /share/terms { Loss, burst_size, is_weak }

// How many of a bay's latest turns are remembered, of those alone and of those in company.
pub const window = 8

// A loss is marked if it's this much more than another: a quarter of a burst.
pub const margin = burst_size / 4

// A bay that keeps losing in company is measured alone again after this many such turns.
const lossy_turns_between_checks = 8

// So is a weak one, after this many turns in a row without a marked loss. With fewer, a radio that
// fades would often lose its fades from its record, and then get its neighbors blamed for the next.
const good_turns_to_seem_mended = 32

// Of a bay's last eight turns in company. With fewer, a radio that just fades would often be kept
// from everyone.
const bad_turns_to_keep_losing = 6

// Oldest first.
pub type Recent = List<Loss> where it.size <= window

pub data History {
  alone: Recent = [],
  in_company: Recent = [],
  lossy_turns_since_alone: Size = 0,
  missed: u32 = 0,  // a bit for each of the latest 32 turns, set if it went unused or unconfirmed
  good_turns_in_a_row: Size = 0,  // alone or in company
}

// Compares with the worst turn alone and not with the average, since a radio that fades now and
// then has turns that are far worse than its average without anyone's help.
pub fn History.is_drowned(self, loss: Loss) -> Bool {
  claim result == (loss >= margin and every own in @alone { loss >= own + margin })

  loss >= margin and @alone.all(own => loss >= own + margin)
}

// Compares with the usual turn alone, so that one fade doesn't excuse any loss.
pub fn History.is_far_above_usual(self, loss: Loss) -> Bool {
  claim result == @is_8_above_usual(loss)

  proof count_when_sorted(@alone.sorted(), (@alone.size - 1) / 2, loss)
  loss >= @usual_loss() + margin
}

// Whether this loss in company is far above the usual, and is one of many that have been lately.
pub fn History.keeps_losing(self, loss: Loss) -> Bool {
  bad_turns = with_latest(@in_company, loss).count(it => @is_far_above_usual(it))
  @is_far_above_usual(loss) and bad_turns >= bad_turns_to_keep_losing
}

// The middle one by size, or the lower of two.
fn History.usual_loss(self) -> Loss {
  if @alone.is_empty() { 0 } else { @alone.sorted()[(@alone.size - 1) / 2] }
}

// A loss is 8 or more above the lower middle one just when it's that far above half of them.
pub spec fn History.is_8_above_usual(self, loss: Int) -> Bool {
  loss >= 8 and 2 * @alone.count(own => loss >= own + 8) >= @alone.size
}

// In a sorted list, those that a loss is 8 or more above come first.
proof fn count_when_sorted(losses: [Loss], at: Int, loss: Int) {
  require losses.is_sorted()
  claim if 0 <= at < losses.size {
    (loss >= losses[at] + 8) == (losses.count(own => loss >= own + 8) > at)
  }
}

// Without this, a radio that had been mended would be excused by its old losses, and called weak,
// forever.
pub fn History.is_due_a_turn_alone(self) -> Bool {
  @lossy_turns_since_alone >= lossy_turns_between_checks
    or (@good_turns_in_a_row >= good_turns_to_seem_mended and is_weak(@alone))
}

// The newest loss follows the seven before it, or as many as there were.
pub spec fn is_last_eight(losses: [Loss], earlier: [Loss], newest: Loss) -> Bool {
  losses == earlier[max(earlier.size - 7, 0)..] + [newest]
}

pub fn History.add_alone(edit self, loss: Loss) {
  claim is_last_eight(@alone, old @alone, loss)

  @alone = with_latest(@alone, loss)
  @lossy_turns_since_alone = 0
  @count_good_turns(loss)
}

pub fn History.add_in_company(edit self, loss: Loss) {
  claim @alone == old @alone

  @in_company = with_latest(@in_company, loss)
  if loss >= margin { @lossy_turns_since_alone += 1 }
  @count_good_turns(loss)
}

fn History.count_good_turns(edit self, loss: Loss) {
  if loss < margin { @good_turns_in_a_row += 1 } else { @good_turns_in_a_row = 0 }
}

pub fn History.add_turn(edit self, was_missed: Bool) {
  claim @alone == old @alone

  @missed = (@missed <<% 1) | u32(was_missed)
}

fn with_latest(recent: Recent, loss: Loss) -> Recent { recent.last_items(window - 1) + [loss] }
