// The rules on who may change a garden, and on how one starts.
import server/saved_state { Tx }
import /src/garden { max_lettuces, starting_seeds }
import /src/layout { Layout }
import /src/state { State }

pub inline fn enforce(before: State, after: State, edit tx: Tx) {
  // A change that's made for nobody is a night's work, which may take lettuces and give seeds.
  only_own = after.gardens.all_changes(before.gardens, (owner, old_garden, new_garden) => {
    now = new_garden else return false
    if owner == tx.user_id { return true }
    was = old_garden else return false
    tx.user_id == ""
      and now.name == was.name
      and now.layout == was.layout
      and now.seeds >= was.seeds
  })

  kept_only_own = tx.keeps_rule("only its owner can change a layout or spend seeds", only_own)
  proved require kept_only_own

  starts_alike = after.gardens.all_changes(before.gardens, (_, old_garden, new_garden) => {
    (none, some(now)) = (old_garden, new_garden) else return true
    now.seeds == starting_seeds and now.lettuces == max_lettuces and now.layout == Layout.bare()
  })

  kept_starts_alike = tx.keeps_rule("every garden starts alike", starts_alike)
  proved require kept_starts_alike
}
