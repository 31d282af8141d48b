// The rule for who counts among the later leavings of one request.
//
// Someone counts if a scan of them leaving has arrived that's above its device's final number. They
// also count if they were confirmed ashore while shown aboard, until that's retracted.
import ./account { Account }
import ./manifest { Presence, Side }
import ./protocol { News, Person, Scan }

// What shows that someone has a later leaving. If both do, it's the scan, which can't be retracted.
pub type Evidence = scan | confirmation

pub type LaterLeavings { pub readonly people: Map<Person, Evidence> = Map() }

pub fn LaterLeavings.new() -> LaterLeavings { LaterLeavings {} }

// Whether a scan has arrived of this person leaving after the device gave its final number.
pub spec fn has_later_leaving(account: Account, person: Person) -> Bool {
  account.final is some(final) and any number, scan in account.scans {
    number > final and scan.direction == :leaving and scan.person == person
  }
}

// The account has just taken in this news, which it didn't have before.
pub fn LaterLeavings.note_news(edit self, news: News, account: Account) {
  final = account.final else return
  match news {
    :scan(scan) => if scan.number > final { @note_later_scan(scan) }
    :answer(_) => @note_scans_after(final, account)  // They overtook the answer.
    :nothing => {}
  }
}

// This goes by number, so that a request doesn't take a pass over every scan.
fn LaterLeavings.note_scans_after(edit self, final: Size, account: Account) {
  claim every person: Person {
    @people.get(person)
      == if has_leaving_in(account, person, final, account.highest) {
        Evidence.scan
      } else {
        (old @people).get(person)
      }
  }

  for before in final..account.highest {
    if account.scans.get(before + 1) is some(scan) { @note_later_scan(scan) }
  }
}

spec fn has_leaving_in(account: Account, person: Person, above: Int, up_to: Int) -> Bool {
  any number, scan in account.scans {
    above < number <= up_to and scan.direction == :leaving and scan.person == person
  }
}

fn LaterLeavings.note_later_scan(edit self, scan: Scan) {
  if scan.direction is :leaving { @people[scan.person] = :scan }
}

pub fn LaterLeavings.note_confirmation(edit self, person: Person, shown: Presence, found: Side) {
  if shown is :aboard and found is :ashore and not @people.has(person) {
    @people[person] = :confirmation
  }
}

// Returns whether this takes them off.
pub fn LaterLeavings.note_retraction(edit self, person: Person) -> Bool {
  is_taken_off = @people.get(person) == :confirmation
  if is_taken_off { @people.swap_remove(person) }
  is_taken_off
}
