// The rule for conflicts: how the needs that find a field of the input narrow its type. A need
// that's passed over here stays unmet, and faults.stet then reports it as a conflict.
import ./kinds { Kinds }
import ./pipeline { Site }
import ./slot { Slot }
import ./types { Type }

const anything = Type.anything()

// One field's type so far, and the last site to narrow it.
pub type Narrowing { pub readonly type: Type, pub readonly site: Site, is_last_resort: Bool }

pub fn Narrowing.new(take site: Site) -> Narrowing {
  Narrowing { type: Type.anything(), site, is_last_resort: false }
}

// What the next need has to agree with. A last resort gives way to any other limit.
fn Narrowing.firm_type(self) -> read Type {
  if @is_last_resort { anything } else { @type }
}

// Narrows the type for one need, which may only rule out the `open` kinds. Those reach it from this
// field untested, or by arms that take anything. The `fixed` ones reach it too. Returns whether
// the need is now met for good.
pub fn Narrowing.apply(edit self, accepted: Type, open: Kinds, fixed: Kinds, site: Site) -> Bool {
  // Only an open kind is ruled out, and the site is then blamed.
  claim self == old self or every kind: Text {
    if (old self).firm_type().allows(kind) and not @type.allows(kind) {
      open.has(kind) and @site == site
    }
  }

  // A site is never blamed if it accepts all that was allowed.
  claim if (old self).firm_type().fits(accepted) { self == old self }

  allowed = @firm_type()
  if allowed.fits(accepted) { return true }
  suitable = allowed.intersection(accepted)
  can_be_met = suitable is some(type) and (open.meets(type) or fixed.meets(type))

  // If nothing suitable can reach the need, narrowing would leave just the kinds that go elsewhere,
  // and hide a conflict. So that's a last resort, for when there's no limit to conflict with.
  if not can_be_met and not @type.is_anything() { return false }

  narrowed = match open.complement().to_type() {
    some(elsewhere) => allowed.intersection(elsewhere.union(accepted))
    none => suitable
  }

  if take narrowed is some(type) and type != allowed {
    self = Narrowing { type, site, is_last_resort: not can_be_met }
  }

  can_be_met
}

// The kinds of the tested values that no need can rule out, since an arm expects them or a step
// wrote them.
pub fn fixed_kinds(slot: Slot) -> Kinds {
  var fixed = Kinds()
  for origin in slot.origins {
    if origin is :tested(:expected(_) | :written(_), kinds) { fixed.add_all(kinds) }
  }

  fixed
}
