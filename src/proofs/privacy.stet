// What each list in a reply is made from doesn't depend on the secrets.
part of privacy

proof fn lines_agree(user: User, now: Moment, zone: ServerZone, first: State, second: State) {
  require differ_only_in_secrets(user, first, second)
  claim if access.viewer(user) returns viewer {
    every number: Int {
      if chart.line_for(first, viewer, number, now, zone) returns one {
        if chart.line_for(second, viewer, number, now, zone) returns other { identical(one, other) }
      }
    }
  }
}

proof fn own_claims_agree(user: User, first: State, second: State) {
  require differ_only_in_secrets(user, first, second)
  claim identical(access.claimed_by(first, user.id), access.claimed_by(second, user.id))

  same_members_sorted(
    access.claimed_by(first, user.id),
    access.claimed_by(second, user.id),
    (a, b) => a < b,
  )
}

proof fn parcels_agree(user: User, first: State, second: State) {
  require differ_only_in_secrets(user, first, second)
  claim if access.viewer(user) returns viewer {
    every number: Int {
      if handovers.parcel_waiting(first, viewer, number) returns one {
        if handovers.parcel_waiting(second, viewer, number) returns other { identical(one, other) }
      }
    }
  }
}
