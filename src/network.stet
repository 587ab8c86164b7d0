// A simulated network that loses, delays and repeats messages. The same seed gives the same run.
import random
import sorted { SortedMap }
import ./disk { Percent }
import ./edits { Relative }
import ./node { Envelope, Wire }

pub type Delay = u32 where it >= 1

// Each copy of a message takes from 1 to `max_delay` ticks, so messages overtake each other.
pub data Faults { loss: Percent = 0, repeat: Percent = 0, max_delay: Delay = 1 }

pub data Traffic { sent: Int = 0, repeated: Int = 0, lost: Int = 0, delivered: Int = 0 }

pub fn Traffic.text(self) -> Text {
  "{@sent} messages sent, {@repeated} repeated, {@lost} lost, {@delivered} delivered"
}

pub type Network {
  pub faults: Faults = Faults {},
  pub readonly now: Int = 0,
  pub readonly traffic: Traffic = Traffic {},
  offline: Set<Relative> = Set(),
  in_flight: SortedMap<Int, List<Envelope>> = SortedMap(),  // By the tick when they arrive.
  rng: random.Rng,
}

pub fn Network.new(seed: Int) -> Network { Network { rng: random.new(seed) } }

pub fn Network.is_online(self, relative: Str) -> Bool { not @offline.has(relative) }

pub fn Network.set_online(edit self, relative: Relative, is_online: Bool) {
  if is_online { _ = @offline.swap_remove(relative) } else { _ = @offline.add(relative) }
}

// Whether nothing can arrive until its faults are changed.
pub fn Network.is_dead(self) -> Bool { @faults.loss == 100 and @in_flight.is_empty() }

fn Network.happens(edit self, chance: Percent) -> Bool { @rng.below(100) < chance }

pub Network is Wire {
  fn send(edit self, envelope: Envelope) {
    @traffic.sent += 1
    if not @is_online(envelope.from) or @happens(@faults.loss) {
      @traffic.lost += 1
      return
    }

    @schedule(envelope)
    if @happens(@faults.repeat) {
      @traffic.repeated += 1
      @schedule(envelope)
    }
  }
}

fn Network.schedule(edit self, take envelope: Envelope) {
  due = @now + @rng.between(1, @faults.max_delay)
  @in_flight.get_or_insert(due, []).push(envelope)
}

// Moves on by one tick, and returns the messages that are due. Pass each of them to `hand_over`.
pub fn Network.advance(edit self) -> List<Envelope> {
  @now += 1
  @in_flight.remove(@now) else []
}

// Counts a message that's due, and says whether its receiver gets it.
pub fn Network.hand_over(edit self, envelope: Envelope, is_running: Bool) -> Bool {
  is_received = is_running and @is_online(envelope.to)
  if is_received { @traffic.delivered += 1 } else { @traffic.lost += 1 }
  is_received
}
