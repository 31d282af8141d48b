// A simulated network, which loses, delays and repeats messages. A seed decides which.
import random
import ./protocol { Gangway, Poll, Report }

pub type Message = poll(Gangway, Poll) | report(Report, Postmark)

// What had really happened at a report's gangway when it was sent. It's for the audit, and the
// coordinator never sees it.
pub data Postmark {
  scan_count: Size,
  is_after_jump: Bool,  // whether the device had saved a jump of its clock
}

pub type Percent = Int where 0 <= it <= 100
pub type Span = Duration where it >= 0s, "can't be negative"

pub data Faults {
  loss: Percent = 0,
  repeat: Percent = 0,
  delay: Span = 0s,  // the most that's added to a message's trip
}

// The state of the link between one device and the coordinator. While it's `holding`, polls get
// through, and the device's reports are kept back until they're released.
pub type Link = connected | disconnected | holding

pub data Traffic { sent: Int = 0, lost: Int = 0, repeated: Int = 0 }

const shortest_trip = 10ms

data Packet { due: Moment, order: Int, message: Message }

pub type Network {
  pub faults: Faults = Faults {},
  pub links: List<Link>,
  pub readonly traffic: Traffic = Traffic {},
  rng: random.Rng,
  in_flight: Heap<Packet> = Heap(),
  packet_count: Int = 0,
  held: List<List<Message>>,
}

pub fn Network.new(gangway_count: Size, seed: Int) -> Network {
  Network {
    links: List.filled(gangway_count, Link.connected),
    rng: random.new(seed),
    held: List.filled(gangway_count, List<Message>()),
  }
}

pub fn Network.send(edit self, message: Message, now: Moment) {
  gangway = match message {
    :poll(to, _) => to
    :report(report, _) => report.gangway
  }

  @traffic.sent += 1
  if @links[gangway] is :holding and message is :report(_, _) {
    @held[gangway].push(message)
  } else if @links[gangway] is :disconnected or @happens(@faults.loss) {
    @traffic.lost += 1
  } else {
    @launch(message, now + @random_delay())
    if @happens(@faults.repeat) {
      @traffic.repeated += 1
      @launch(message, now + @random_delay())
    }
  }
}

// Lets a device's held reports go. They arrive newest first, which is the most confusing order.
pub fn Network.release(edit self, gangway: Gangway, now: Moment) {
  while @held[gangway].pop() is some(message) { @launch(message, now) }
}

// Removes the next message that arrives by `deadline`, and returns it with its time of arrival.
pub fn Network.next_arrival(edit self, deadline: Moment) -> (Moment, Message)? {
  if (try @in_flight.peek()).due > deadline { return none }
  packet = try @in_flight.pop(arrives_before)
  (packet.due, packet.message)
}

fn Network.launch(edit self, message: Message, at: Moment) {
  @packet_count += 1
  @in_flight.push(Packet { due: at + shortest_trip, order: @packet_count, message }, arrives_before)
}

fn arrives_before(a: Packet, b: Packet) -> Bool { (a.due, a.order) < (b.due, b.order) }

fn Network.happens(edit self, chance: Percent) -> Bool { @rng.below(100) < chance }

fn Network.random_delay(edit self) -> Duration { @rng.below(@faults.delay.ms() + 1) * 1ms }
