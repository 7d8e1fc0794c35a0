// The register of growers. Each has one vote, whether or not they have an account.
import calls
import fields
import unicode
import extra/text_order
import server/backend { Staff, Tx, User }
import ./access
import ./state { GrowerDetails, State }

pub data Grower { key id: Text, details: GrowerDetails }

pub Grower is fields.Fields

export query list(user: User, db: State) -> List<Grower> {
  _ = access.viewer(user)
  var growers = db.growers.all().map(row => Grower { id: row.key(), details: row.value().details })
  text_order.sort_by(edit growers, grower => grower.details.name)
  growers
}

export mutation add(_: Staff, edit db: State, edit tx: Tx, details: GrowerDetails) -> Text {
  id = tx.new_id()
  check_name_is_free(db, details.name, id)
  db.growers.insert(id, state.Grower { details })
  id
}

// A roll lists people by name, so two growers can't share one.
fn check_name_is_free(db: State, name: Str, grower_id: Str) {
  (holder_id, holder) = db.growers.find(it => it.name, unicode.name_key(name)) else return
  if holder_id != grower_id {
    fail calls.invalid(
      "{holder.details.name} is already on the register. For a namesake, add “fils” or a middle name."
    )
  }
}
