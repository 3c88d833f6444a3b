// The rules on who may change what, which every change has to pass.
import server/saved_state { Tx }
import ./state { commander_role, State }

pub fn check_caller(before: State, after: State, edit tx: Tx) {
  is_commander = tx.role >= commander_role
  kept_policy =
    tx.keeps_rule("only a commander sets the policy", is_commander or after.policy == before.policy)
  proved require kept_policy

  kept_districts = tx.keeps_rule(
    "only a commander draws a district",
    after.districts.all_changes(before.districts, (_, _, _) => is_commander),
  )
  proved require kept_districts

  kept_patrols = tx.keeps_rule(
    "only a commander assigns a patrol",
    after.patrols.all_changes(before.patrols, (_, _, _) => is_commander),
  )
  proved require kept_patrols
}
