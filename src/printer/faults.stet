// Chooses what goes wrong with each frame.
import random

pub type Fault =
  | lose_command
  | damage_command
  | repeat_command
  | delay_command  // The printer gets it ten seconds late.
  | lose_reply
  | damage_reply
  | repeat_reply
  | hang_up  // The printer acts on the command, and closes the connection without a reply.
  | jam      // The loaded blank is spoiled, and nothing comes out.
  | forget   // The label comes out, but the printer loses its record and doesn't reply.

pub type Percent = Int where 0 <= it <= 100

pub shared port Faults = Plan { choose, damage }

pub type Plan {
  scripted: List<(Size, Fault)>,  // Each hits the PRINT with that number, counting from 1.
  noise: Percent,                 // The share of other frames that get a fault of the link.
  rng: random.Rng,
  prints_seen: Size = 0,
}

pub fn Plan.new(scripted: List<(Size, Fault)>, noise: Percent, seed: u64) -> Plan {
  Plan { scripted, noise, rng: random.new(seed) }
}

pub fn Plan.choose(edit self, is_print: Bool) -> Fault? {
  if is_print {
    @prints_seen += 1
    for (number, fault) in @scripted {
      if number == @prints_seen { return fault }
    }
  }

  if @rng.below(100) >= @noise { return none }
  @rng.choice(Fault.all.filter(fault => fault is not :jam | :forget))
}

// Flips one bit, which may be in the newline.
pub fn Plan.damage(edit self, take line: List<u8>) -> List<u8> {
  require not line.is_empty()

  at = @rng.below(line.size)
  line[at] ^= u8(1 << @rng.below(8))
  line
}
