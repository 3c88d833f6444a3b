// Commanders and their ranks. A rank is the account's role, which server/members keeps.
import error
import json { Json }
import settings
import server/http { Request, Response, Staff }
import server/members { Member }
import server/verbs { Verbs }
import ./limits
import ./paging { PageQuery }
import ./state { commander_role, database }
import ./writes

const highest_rank = 100

pub fn rank_from_settings() -> Int {
  // `settings` takes a blank for "not set", but a rank that's given by mistake can't be put right.
  if Env.get("COMMANDER_RANK") is some(given) and given.is_blank() {
    fail settings.invalid("COMMANDER_RANK", "is blank, and has to be from 1 to 100")
  }

  settings.int("COMMANDER_RANK", commander_role, highest_rank) else commander_role
}

pub fn add_routes(edit router: http.Router<Text>) {
  router.read("GET /commanders", list)
  router.with(limits.small_write, group => group.write("DELETE /commanders/:id", dismiss))
}

fn is_serving_commander(member: Member) -> Bool {
  member.role >= commander_role and not member.disabled
}

data CommanderView { id: Text, name: Text, rank: Int }
data CommanderPage { commanders: List<CommanderView>, next: Text? }
CommanderPage is Json { writes_null = true }

// Accounts are listed along with the patrols', so this takes them one at a time, to have the cursor
// at each.
fn list(_: Staff<Text>, query: PageQuery) -> CommanderPage {
  accounts = database.members()
  var commanders = List<CommanderView>(), from = copy query.from
  loop {
    page = accounts.list(from, 1)
    if page.items.first_where(is_serving_commander) is some(member) {
      if commanders.size == query.limit { return CommanderPage { commanders, next: from } }
      commanders.push(CommanderView { id: member.id, name: member.name, rank: member.role })
    }

    from = page.next else return CommanderPage { commanders, next: none }
  }
}

// `as_staff` refuses an equal or higher rank with 403. The account is disabled and not removed, so
// the name on its observations can't pass to another.
fn dismiss(commander: Staff<Text>, request: Request, id: Str) -> Response {
  writes.change(request, commander, (_, tx) => {
    if not is_serving_commander(error.found(tx.members.get(id))) { fail error.not_found() }
    members.disable(edit tx, id, members.as_staff(commander), database)
    http.empty(204)
  })
}
