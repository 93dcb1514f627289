// A copy desk for print night. story.stet, page.stet and editor.stet have the things on the desk,
// desk.stet hands out tasks, and plan.stet leads to the planner.
//
// What must never happen (see NOTES.md), and what stops it:
// - Someone reads a story that they wrote or co-wrote, or does both its readings. The claims on
//   Story, and `credits_filer` in valid_state.stet.
// - A byline has too many people or someone twice, or the wrong person changes it. The claims on
//   Story, `State.rules`, and `changes_own_bylines` in valid_state.stet.
// - A task is handed out before its story is filed, or a page closes with work to do or changes
//   afterward. The claims on Story and Page, and `State.rules`.
// - An editor is given more than their shift has time for. The claims on `Story.give` and
//   `Editor.estimate`, and `keeps_shifts` in valid_state.stet.
// - An editor has two tasks, or finished work is undone. `State.rules`, and valid_state.stet.
// - The plan promises a page that can't be done, leaves an editor no time to ask, or books a story
//   before it should arrive. The claim on `Schedule.new`, whose terms are in true_schedule.stet.
// - The plan gives up a page that it promised, and gains nothing. Each plan that's shown or
//   followed is saved for the next to start from, and desk.tests plays nights out.
// - A page is called hopeless because of work that's held for others. `PageWork.new` finds its
//   obstacle from that page alone, and forecast.tests releases the rest to compare.
// - Spare work makes a page late while the chief could still save it. The claim on `choose_job`,
//   through `Night.can_start`.
// - An editor who finishes on time is then taken to be slower. The claims on `desk.finish`, through
//   `Editor.time_task`.
// - An outsider sees a story, or someone takes the chief's decisions. Each handler's caller, from
//   access.stet, the `only` lines in package.stet, and `State.rules`.
// - There are two chiefs, or a promoted account opens to its old password. succession.stet does it
//   all in one change, package.stet lets no other module, and main.tests draws restarts.

import cores
import settings
import system
import server/auth
import server/config
import server/http
import server/members
import server/saved_state
import ./access { Role }
import ./accounts
import ./desk_routes
import ./editor_routes
import ./page_routes
import ./people_routes
import ./plan_routes
import ./state { database }
import ./story_routes
import ./succession

fn add_routes(edit router: http.Router<Text>) {
  accounts.add_routes(edit router)
  people_routes.add_routes(edit router)
  page_routes.add_routes(edit router)
  story_routes.add_routes(edit router)
  editor_routes.add_routes(edit router)
  desk_routes.add_routes(edit router)
  plan_routes.add_routes(edit router)
  router.health("/healthz", () => true)
}

fn sign_in(request: http.SignInRequest) -> auth.SignIn<Text> {
  members.identify_caller(request, database.members())
}

fn main() {
  system.private_file_modes()  // so that this machine's other users can't read what it saves
  host = settings.host("HOST") else "127.0.0.1"
  port = settings.port("PORT") else 8080
  http_config = http.Config {
    max_body: 65_536,
    staff_role: Role.chief.rank,
    logged_params: ["id"],  // The log shows each write's :id, so it mustn't be a secret.
  }

  // Check the settings first, since opening the data may upgrade it, and that can't be undone.
  http_config.validate(host)
  with saved_state.Store = database.open() {
    succession.appoint_chief()
    cores.each(config.core_count(port), _ => {
      http.serve(
        host,
        port,
        http_config,
        sign_in,
        http.coded_errors,
        add_routes,
        store: database.upkeep(),
      )
    })
  }
}
