// The fields in which a new default or a package's value is entered, alone or for a release.
import editing { Draft }
import ../../share/values { Kind }
import ../../src/proposals { PackageValue, Proposal }
import ./value_views { ValueField }

// With no package, they're for the default.
pub view ProposalFields(
  kind: Kind,
  package_id: Text?,
  edit follows_default: Bool,
  edit typed: Draft<Text>,
) {
  if package_id is not none {
    <label><input type="checkbox" checked={edit @follows_default}/> "Follow the default"</label>
  }
  if package_id is none or not @follows_default {
    <ValueField label="New value" kind={kind} typed={edit @typed}/>
  }
}

// What those fields say. It's none if they need a value, and what's typed isn't one of this kind.
pub fn proposal_in(kind: Kind, package_id: Text?, follows_default: Bool, typed: Str) -> Proposal? {
  id = package_id else return :default(try kind.parse(typed))
  value = if follows_default { none } else { some(try kind.parse(typed)) }
  :package(PackageValue { package_id: id, value })
}
