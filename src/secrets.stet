// The only ways to the tables of saved lists, mail and flags. Even a count of their rows would
// tell something, so main.stet limits each function that reads them to one or two callers.
part of state

pub fn State.stored_list(self, member_id: Str) -> Private<SavedList>? {
  @saved_lists.get(member_id)
}

pub fn State.members_with_lists(self) -> List<Text> { @saved_lists.all().keys() }

pub fn State.put_list(edit self, member_id: Str, take list: SavedList) {
  @saved_lists.put(member_id, Private(member_id, list))
}

pub fn State.death_mail(self, member_id: Str, tip_id: Str) -> DeathMail? {
  claim result == @death_mail_of(member_id, tip_id)

  @death_mails.get((member_id, tip_id))
}

pub fn State.put_death_mail(edit self, member_id: Str, tip_id: Str, record: DeathMail) {
  @death_mails.put((member_id, tip_id), record)
}

// This leaves alone the record of a mail about any other death.
pub fn State.forget_death_mail(edit self, member_id: Str, tip_id: Str, death: Int) {
  if @death_mails.get((member_id, tip_id))?.death == death {
    @death_mails.remove((member_id, tip_id))
  }
}

pub fn State.recovery_mail(self, member_id: Str, tip_id: Str) -> RecoveryMail {
  claim result == @recovery_mail_of(member_id, tip_id)

  @recovery_mails.get((member_id, tip_id)) else RecoveryMail {}
}

pub fn State.put_recovery_mail(edit self, member_id: Str, tip_id: Str, record: RecoveryMail) {
  @recovery_mails.put((member_id, tip_id), record)
}

pub fn State.has_flag(self, report_id: Str, member_id: Str) -> Bool {
  @flags.has((report_id, member_id))
}

pub fn State.flagged_ids(self) -> List<Text> {
  var ids = Set<Text>()
  for (report_id, _) in @flags.all().keys() { ids.add(report_id) }
  ids.keys()
}

// Returns each flag's member id and reason.
pub fn State.flags_on(self, report_id: Str) -> List<(Text, Reason)> {
  @flags.all().under(report_id).map(row => (row.key().1, row.value()))
}

pub fn State.put_flag(edit self, report_id: Str, member_id: Str, reason: Reason) {
  @flags.put((report_id, member_id), reason)
}

pub fn State.clear_flags(edit self, report_id: Str) {
  claim identical(self, State { ..old self, flags: @flags })
  claim @flags.has_same_origin((old self).flags)
  claim every key: (Text, Text) {
    identical(@flags.row(key), if key.0 == report_id { none } else { (old self).flags.row(key) })
  }

  keys = @flags.keys_in(:under(report_id))
  for done, key in keys {
    invariant every other: (Text, Text) {
      identical(
        @flags.row(other),
        if keys[..done].has(other) { none } else { (old self).flags.row(other) },
      )
    }

    @flags.remove(key)
  }
}
