// A simulated network that loses, duplicates and delays messages. Times are in milliseconds.
import random
import ./node { Message }

// If every message were lost, the modules would resend them forever.
pub type LossPercent = Int where 0 <= it <= 99
pub type Percent = Int where 0 <= it <= 100

pub data Conditions { loss: LossPercent = 0, duplicates: Percent = 0, max_delay: u32 = 0 }

pub data Traffic { sent: Int = 0, lost: Int = 0, duplicated: Int = 0 }

// `number` puts messages that arrive together in the order that they were sent.
pub data InFlight { arrival: Int, number: Int, message: Message }

pub type Network {
  pub readonly conditions: Conditions,
  rng: random.Rng,
  queue: Heap<InFlight> = Heap(),
  pub readonly traffic: Traffic = Traffic {},
}

pub fn Network.new(conditions: Conditions, take rng: random.Rng) -> Network {
  Network { conditions, rng }
}

fn arrives_before(a: InFlight, b: InFlight) -> Bool {
  (a.arrival, a.number) < (b.arrival, b.number)
}

pub fn Network.send(edit self, now: Int, take message: Message) {
  @traffic.sent += 1
  if @rng.below(100) < @conditions.loss {
    @traffic.lost += 1
    return
  }

  if @rng.below(100) < @conditions.duplicates {
    @traffic.duplicated += 1
    @enqueue(now, message)
  }

  @enqueue(now, message)
}

fn Network.enqueue(edit self, now: Int, take message: Message) {
  arrival = now + @rng.below(Int(@conditions.max_delay) + 1)
  @queue.push(InFlight { arrival, number: @traffic.sent, message }, arrives_before)
}

pub fn Network.in_flight(self) -> [InFlight] { @queue.unordered() }

pub fn Network.next_arrival(self) -> Int? { @queue.peek()?.arrival }

// Removes and returns the message that arrives next.
pub fn Network.deliver(edit self) -> Message? { @queue.pop(arrives_before)?.message }
