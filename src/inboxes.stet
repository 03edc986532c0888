// One inbox is one member, since a tip's verdict counts members.
import smtp
import unicode
import server/members { Members }
import ./labels

// Two addresses are the same inbox if they have the same key.
pub fn key(address: Str) -> Text {
  (mailbox, domain) = address.cut('@')
  unicode.fold_simple("{mailbox.cut('+').0}@{in_ascii(domain else "")}")
}

// An older release took any domain. One that can't be converted is left as it is.
fn in_ascii(domain: Str) -> Text {
  if domain.is_ascii() { return domain }
  address = smtp.Address.parse_international("a@{unicode.nfkc(domain)}") else return domain
  address.with_ascii_domain().as_str().cut('@').1 else never
}

// Any other domain has many spellings, and which of them reach one inbox is up to the mail relay.
pub fn has_ascii_domain(address: Str) -> Bool { (address.cut('@').1 else "").is_ascii() }

pub fn check_ascii_domain(address: Str) {
  if not has_ascii_domain(address) {
    fail labels.refusal("email", "Use the plain ASCII spelling of the domain, after the @.")
  }
}

// Whether another account or invitation has this member's inbox. Disabled accounts count.
pub fn is_shared(accounts: Members, member_id: Str) -> Bool {
  member = accounts.get(member_id) else return false
  own = key(member.name)
  accounts.list().items.any(other => other.id != member_id and key(other.name) == own)
}
