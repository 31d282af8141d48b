// Makes up voyages, which are random scripts full of faults, and adds up how they went.
import random
import ./audit { Breach }
import ./device
import ./machine { CrashPoint }
import ./manifest { Side }
import ./network { Faults }
import ./protocol { Gangway, Person, clock_tolerance }
import ./script { Script }
import ./ship { Ship, Step }

pub type Count = u32 where it >= 1
pub type GangwayCount = u32 where 1 <= it <= 1000

pub data Plan { gangways: GangwayCount, people: Count, crossings: Size, faults: Faults }

type Author {
  plan: Plan,
  rng: random.Rng,
  aboard: Set<Person> = Set(),
  caught_clocks: Set<Gangway> = Set(),
  steps: List<Step> = [],
  unrepaired: List<Step> = [],
}

pub fn make_up(plan: Plan, seed: Int) -> Script {
  // The network has its own stream of this seed.
  var author = Author { plan, rng: random.stream(seed, 1) }
  author.steps.push(:set_faults(plan.faults))
  for _ in 0..plan.crossings {
    // A caught clock orders nothing ever again, so this happens in only about a third of voyages.
    if author.one_in(plan.crossings * 3) { author.add_wrong_clock() }
    author.add_episode()
  }

  author.add_calm_ending()
  Script {
    gangways: List.filled_by(plan.gangways, at => "g{at + 1}"),
    seed,
    commands: author.steps.map(step => script.Command.step(step)) + [:show],
  }
}

// One crossing, and whatever else happens before the next.
fn Author.add_episode(edit self) {
  @add_crossing()
  if @one_in(4) { @add_trouble() }
  if @one_in(8) { @repair_all() }
  @add_wait(up_to: 10s)
  if @one_in(12) { @add_confirmation() }
  if @one_in(24) { @steps.push(:retract(@any_people())) }
  if @one_in(12) {
    @steps.push(:ask_for_seal)

    // Sometimes everyone waits for the seal, and sometimes they don't.
    if @one_in(2) { @add_wait(up_to: 3m) }
    if @one_in(4) { @add_confirmation() }
  }
}

fn Author.add_crossing(edit self) {
  person = @any_person()

  // Now and then someone is scanned twice the same way, as if they'd slipped back unscanned.
  is_repeat = @one_in(20)
  is_boarding = @aboard.has(person) == is_repeat
  @move(person, if is_boarding { :aboard } else { :ashore })
  gangway = @any_gangway()
  @steps.push(:cross(person, if is_boarding { :boarding } else { :leaving }, gangway))
}

// Anyone here who was on the other side has slipped past the scanners.
fn Author.add_confirmation(edit self) {
  side: Side = if @one_in(2) { :aboard } else { :ashore }
  people = @any_people()
  for person in people { @move(person, side) }
  @steps.push(:confirm(people, side))

  // Sometimes the officer soon thinks better of one name.
  if @one_in(4) {
    @add_wait(up_to: 10s)
    @steps.push(:retract([people[0]]))
  }
}

fn Author.move(edit self, person: Person, side: Side) {
  if side is :aboard { @aboard.add(person) } else { @aboard.swap_remove(person) }
}

fn Author.add_trouble(edit self) {
  gangway = @any_gangway()
  point = CrashPoint.all[@rng.below(CrashPoint.all.size)]
  step: Step = match @rng.below(6) {
    0 => :set_link(gangway, :disconnected)
    1 => :set_link(gangway, :holding)
    2 => :release(gangway)
    3 => :crash(:device(gangway), point)
    4 => :crash(:coordinator, point)
    else => :set_clock(gangway, @any_clock_error(gangway))
  }

  @steps.push(step)
  if step is not :release(_) | :set_clock(_, _) { @unrepaired.push(step) }
}

// A clock goes wrong, and may be caught in the middle of other trouble. Until it is, it could put
// someone on the wrong side with no node at fault, so nobody crosses before a calm spell has made
// sure of it. From then on, that clock may say anything.
fn Author.add_wrong_clock(edit self) {
  gangway = @any_gangway()
  error = clock_tolerance + if @one_in(2) { 1s } else { @rng.between(1, 3600) * 1s }
  set_wrong: Step = :set_clock(gangway, if @one_in(2) { error } else { -error })
  for _ in 0..3 {
    @add_trouble()
    @steps.push(set_wrong)  // The trouble may have been to correct it.
    @add_wait(up_to: 10s)
  }

  @repair_all()
  @steps.push(:set_faults(Faults {}))
  @steps.push(:wait(ship.poll_interval * 2))
  @steps.push(:set_faults(@plan.faults))
  @caught_clocks.add(gangway)
}

fn Author.any_clock_error(edit self, gangway: Gangway) -> Duration {
  limit = if @caught_clocks.has(gangway) and @one_in(2) { 1h } else { clock_tolerance }
  limit * @rng.between(-5, 5) / 5
}

// Held reports stay held, so that they can turn up much later.
fn Author.repair_all(edit self) {
  for trouble in replace(edit @unrepaired, []) {
    if trouble is :set_link(gangway, _) { @steps.push(:set_link(gangway, :connected)) }
    if trouble is :crash(node, _) { @steps.push(:restart(node)) }
  }
}

// Everything is mended and the officer asks once more, so every voyage should end with a seal.
fn Author.add_calm_ending(edit self) {
  @repair_all()
  @steps.push(:set_faults(Faults {}))
  @steps.push(:ask_for_seal)
  for gangway in 0..@plan.gangways { @steps.push(:release(gangway)) }

  // This is long enough even if one device has every scan still to send.
  @steps.push(:wait(ship.poll_interval * (@plan.crossings / device.scans_per_reply + 2)))
}

fn Author.add_wait(edit self, up_to: Duration) {
  span = @rng.between(0, up_to.seconds()) * 1s
  @steps.push(:wait(span))
}

fn Author.any_person(edit self) -> Person { "p{@rng.below(@plan.people) + 1}" }

fn Author.any_people(edit self) -> List<Person> {
  List.filled_by(@rng.between(1, 3), _ => @any_person())
}

fn Author.any_gangway(edit self) -> Gangway { @rng.below(@plan.gangways) }

fn Author.one_in(edit self, n: Int) -> Bool { @rng.below(n) == 0 }

pub data Totals {
  voyages: Int = 0,
  scans: Int = 0,
  messages: Int = 0,
  lost: Int = 0,
  repeated: Int = 0,
  crashes: Int = 0,
  caught_clocks: Int = 0,
  granted: Int = 0,
  voided: Int = 0,
  people: Int = 0,                     // on the voyages' last manifests
  flagged: Int = 0,                    // of those
  breaches: List<(Int, Breach)> = [],  // each with its voyage's seed
}

pub fn Totals.add_voyage(edit self, plan: Plan, seed: Int) {
  var ship = Ship.new(plan.gangways, seed)
  for command in make_up(plan, seed).commands {
    :step(step) = command else continue
    for (_, notice) in ship.run(step) {
      match notice {
        :seal_became(:sealed, _) => @granted += 1
        :seal_became(:void, _) => @voided += 1
        :crashed(_) => @crashes += 1
        :breached(breach) => @breaches.push((seed, breach))
        else => {}
      }
    }
  }

  coordinator = ship.running_coordinator() else panic("the calm ending restarts every node")
  if coordinator.seal() is not :sealed { @breaches.push((seed, :seal_withheld)) }
  @voyages += 1
  @scans += coordinator.accounts.sum(account => account.scans.size)
  @messages += ship.network.traffic.sent
  @lost += ship.network.traffic.lost
  @repeated += ship.network.traffic.repeated
  @caught_clocks += coordinator.manifest.wrong_clocks.size
  @people += manifest.Presence.all.sum(presence => coordinator.manifest.people(presence).size)
  @flagged += coordinator.manifest.people(:flagged).size
}

pub fn Totals.summary(self) -> Text {
  var text = """
    voyages:  {@voyages}
    scans:    {@scans}
    messages: {@messages} sent, {@lost} lost, {@repeated} repeated
    crashes:  {@crashes}
    clocks:   {@caught_clocks} caught out of tolerance
    seals:    {@granted} granted, {@voided} seals or requests voided
    people:   {@people} on the last manifests, {@flagged} flagged

    """
  for (seed, breach) in @breaches {
    text.add("RULE BROKEN with --seed {seed}: {breach.description}\n")
  }

  if @breaches.is_empty() {
    text.add("Every rule held, and every voyage ended with a seal.\n")
  }

  text
}
