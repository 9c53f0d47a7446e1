// Who may register and revise bands, open rounds and start cutovers. The setting COORDINATORS says.
import settings

// `listed` has accounts' ids.
pub type Approved = everybody | listed(List<Text>)

pub fn read_setting() -> Approved {
  // A list that's empty approves nobody, but `settings` would take it for one that isn't set.
  if Env.get("COORDINATORS") is none { return :everybody }
  :listed(settings.list("COORDINATORS") else [])
}

// The routes and the rules both call this, so only its own claim would notice a slip.
pub fn Approved.has(self, user_id: Str) -> Bool {
  claim result == (self is :everybody or (self is :listed(ids) and any id in ids { id == user_id }))

  match self {
    :everybody => true
    :listed(ids) => ids.has(user_id)
  }
}

pub fn is_approved(user_id: Str) -> Bool { settings.Given<Approved>.get().value.has(user_id) }
