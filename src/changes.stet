// What has changed on the manifest since one of the officer's requests. Anyone who is found aboard
// voids its seal, and the rest is only warned of.
import ./account { Account }
import ./later_leavings { LaterLeavings }
import ./manifest { Manifest, Presence, Side }
import ./protocol { News, Person }

pub type Changes {
  pub readonly found_aboard: Set<Person> = Set(),  // by a confirmation, when they were shown ashore
  pub readonly later_leavings: LaterLeavings = LaterLeavings.new(),
  pub readonly moved_by_retraction: Set<Person> = Set(),  // while the seal stood
}

pub fn Changes.new() -> Changes { Changes {} }

// The account has just taken in this news, which it didn't have before.
pub fn Changes.note_news(edit self, news: News, account: Account) {
  @later_leavings.note_news(news, account)
}

pub fn Changes.note_confirmation(edit self, person: Person, shown: Presence, found: Side) {
  if shown is :ashore and found is :aboard { @found_aboard.add(person) }
  @later_leavings.note_confirmation(person, shown, found)
}

// This person, who was shown as `before`, has just lost their confirmations from the manifest.
// They stay in `found_aboard`, since nothing may revive a void seal.
pub fn Changes.note_retraction(
  edit self,
  person: Person,
  before: Presence,
  manifest: Manifest,
  is_sealed: Bool,
) {
  is_leaving_undone = @later_leavings.note_retraction(person)

  // Only a seal that stands has given the officer a headcount, which a move would make wrong.
  if not is_sealed { return }
  judged_before: Presence = if is_leaving_undone { :aboard } else { before }
  if are_opposite(judged_before, manifest.presence(person)) { @moved_by_retraction.add(person) }
}

fn are_opposite(a: Presence, b: Presence) -> Bool {
  a != b and a is not :flagged and b is not :flagged
}
