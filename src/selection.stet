// Which tenants a statement or a run is for.
import ./names { key_of }
import ./tenants { Tenant }

pub type Selection {
  pub readonly tenants: [Tenant],
  pub readonly name: Str?,  // as the file spells it, if one tenant was asked for
}

pub data UnknownTenant { name: Text }

// Selects the tenant who has this name, or everyone if there's no name.
pub fn Selection.new(everyone: [Tenant], wanted: Str?) -> Selection {
  name = wanted else return Selection { tenants: everyone, name: none }
  key = key_of(name)
  at = everyone.find_where(tenant => key_of(tenant.name) == key) else fail UnknownTenant { name }
  Selection { tenants: everyone[at..at + 1], name: everyone[at].name }
}
