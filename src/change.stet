// What a sale or a deal changed. Most sales change little of a large register, so the losses and
// the groups visit just that, and get the same figures as if they'd visited every owner.
import ./look_through { have_renewed }
import ./rational
import ./stakes { Stakes, add_up_to_one, has_less, value_of }
import ./totals { are_distinct }

// The stakes that a sale or a deal may have changed.
internal data Change {
  owners: Set<Text> = Set(),  // The final owners who sold or bought, even through companies.
  former: Map<Text, Stakes> = Map(),  // What they had in each affected company.
}

// Each company that was sold, and all that those hold at any depth.
internal fn Change.affected_companies(self) -> List<Text> { @former.keys() }

internal spec fn Change.leads_to(self, now: Map<Text, Stakes>, before: Map<Text, Stakes>) -> Bool {
  have_renewed(now, before, @owners, @former)
}

// One company's stakes just after a sale or a deal, and the owners whose stakes it took down.
internal type Shift { internal readonly now: read Stakes, internal readonly fallen: List<Text> }
  claim add_up_to_one(@now) and are_distinct(@fallen)

// `former` need only have the owners whose stakes may have changed.
internal fn Shift.new(former: Stakes, now: Stakes) -> Shift {
  from now

  proved require add_up_to_one(now)
  claim identical(result.now, now)
  claim every owner: Text {
    result.fallen.has(owner) == value_of(now, owner).is_below(value_of(former, owner))
  }

  var fallen = List<Text>()
  for at in 0..former.size {
    invariant fallen
      == former.keys()[..at].filter(owner => value_of(now, owner).is_below(value_of(former, owner)))

    if has_less(former.key_at(at), now, former) { fallen.push(former.key_at(at)) }
  }

  proof rational.none_is_below_zero()
  Shift { now, fallen }
}

// Whether only the fallen owners can now hold less than they do in `stakes`.
internal spec fn Shift.covers(self, stakes: Stakes) -> Bool {
  opaque
  every owner, stake in stakes {
    @fallen.has(owner) or not value_of(@now, owner).is_below(stake.value())
  }
}

internal proof fn covers_its_own_stakes(shift: Shift) { claim shift.covers(shift.now) }
