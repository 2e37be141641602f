// The stored data, and the rules that it follows. Rows are kept in memory, and each change is
// synced to a log on disk before its response is sent.
import json { Json }
import server/saved_state { Tx }
import server/store
import ./cliff { Allowances, Cliff, Closure, Ledge, placeholder_allowances }
import ./line { Line }
import ./replay
import ./route { Route, Step }
import ./signature { Name, Signature }

// A `bolter` is an experienced bolter, and `village` is the village's representative.
pub type Role = volunteer | bolter | village
pub Role is Json

// The account library's role for the club's admin, who has no `Role`.
pub const admin_level = 1

// A route that was on the cliff before this service. It's drawn only so that new ones can avoid it.
pub data OldRoute is Json { name: Name, line: Line }

// A step that was taken on a route, and the revision that it left the route at.
pub data Event is Json { step: Step, revision: Int, by: Signature }

// Days are counted in UTC, from 1970.
fn Event.author_and_day(self) -> (Text, Int) { (@by.member, @by.at.seconds().floor_div(86_400)) }

pub data EventIndexes { author_and_day: store.Index<(Text, Int)> }

pub EventIndexes is store.Indexes<(Text, Text), Event> {
  fn add_keys(edit self, _key: (Text, Text), event: Event) {
    @author_and_day.add(event.author_and_day())
  }
}

pub data RouteIndexes { proposer: store.Index<Text> }

pub RouteIndexes is store.Indexes<Text, Route> {
  fn add_keys(edit self, _id: Text, route: Route) { @proposer.add(route.proposer.member) }
}

pub type State {
  pub roles: store.Table<Text, Role> = store.Table(),  // by member
  pub closures: store.Table<Text, Closure> = store.Table(),
  pub allowances: Allowances = placeholder_allowances,
  pub ledges: store.Table<Text, Ledge> = store.Table(),
  pub old_routes: store.Table<Text, OldRoute> = store.Table(),
  pub routes: store.Table<Text, Route, store.InMemory, RouteIndexes> = store.Table(),

  // By route, oldest first.
  pub history: store.Table<(Text, Text), Event, store.InMemory, EventIndexes> = store.Table(),
}

pub State is store.Tables

pub const database = saved_state.Database<State>.new()

pub fn State.cliff(self) -> Cliff {
  claim result.allowances == @allowances
  claim every id: Text { result.ledges.get(id) == @ledges.row(id) }
  claim every id: Text { result.closures.get(id) == @closures.row(id) }

  Cliff {
    allowances: @allowances,
    ledges: @ledges.all().to_map(),
    closures: @closures.all().to_map(),
  }
}

pub fn State.save_route(edit self, edit tx: Tx, id: Str, route: Route, step: Step, by: Signature) {
  // The proof of `replay.follows_history` needs this.
  claim every key: (Text, Text) {
    if @history.row(key) is not none and (old @history).row(key) is none {
      key.0 == id and @history.count_in(:under(key.0)) == (old @history).count_in(:under(key.0)) + 1
    }
  }

  @routes.put(id, route)
  @history.insert((id, tx.new_id()), Event { step, revision: route.revision, by })
}

pub State is saved_state.Stored {
  keeps_members = true

  // This runs after every change, whichever handler made it. If a rule is broken, nothing is saved.
  fn rules(before: State, after: State, edit tx: Tx) {
    // A new table won't compile until it's listed here.
    State { roles, closures, allowances, ledges, old_routes, routes, history } = after
    is_admin = tx.role >= admin_level
    is_village = before.roles.get(tx.user_id) is some(:village)
    is_bolter = before.roles.get(tx.user_id) is some(:bolter)

    admin_appoints = roles.all_changes(before.roles, (id, _, _) => is_admin and id != tx.user_id)
    tx.guard_rule("only an admin gives roles, and only to others", admin_appoints)

    village_closes = closures.all_changes(before.closures, (_, _, _) => is_village)
    kept_village_closes =
      tx.keeps_rule("only the village closes or reopens an area", village_closes)
    proved require kept_village_closes

    village_consents = routes.all_changes(before.routes, (_, earlier, later) => {
      is_village or not gains_consent(earlier, later)
    })

    kept_village_consents = tx.keeps_rule("only the village consents", village_consents)
    proved require kept_village_consents

    bolters_review = routes.all_changes(before.routes, (_, earlier, later) => {
      is_bolter or not gains_review_or_ruling(earlier, later)
    })

    kept_bolters_review = tx.keeps_rule("only a bolter reviews or rules", bolters_review)
    proved require kept_bolters_review

    admin_eases_checks = is_admin
      or (allowances == before.allowances
        and ledges.all_old_rows(before.ledges, _ => false)
        and old_routes.all_old_rows(before.old_routes, _ => false))

    tx.guard_rule("only an admin sets the allowances or erases a drawing", admin_eases_checks)

    is_recorded = routes.all_changes(before.routes, (id, _, route) => {
      route is not none and history.count_under(id) > before.history.count_under(id)
    })

    kept_is_recorded = tx.keeps_rule("each change to a route is in its history", is_recorded)
    proved require kept_is_recorded

    history_is_fixed = history.all_old_rows(before.history, _ => false)
    kept_history_is_fixed = tx.keeps_rule("history is never rewritten", history_is_fixed)
    proved require kept_history_is_fixed

    // These are only proved, since checking the first would take each step a second time.
    if not tx.skips_proof {
      proved require replay.follows_history(before, after)
      proved require replay.is_signed_by(tx.user_id, before, after)
      proved require replay.opens_with_known_neighbors(before, after)
    }

    tx.guard_rule("ledge quota", ledges.size() <= 1_000, message: "There are too many ledges.")
    tx.guard_rule(
      "old route quota",
      old_routes.size() <= 1_000,
      message: "There are too many old routes.",
    )
    tx.guard_rule("route quota", routes.size() <= 2_000, message: "There are too many routes.")
    tx.guard_rule(
      "closure quota",
      closures.size() <= 1_000,
      message: "There are too many closures.",
    )

    // Routes and events are never removed, so no one member may use up the room for them.
    within_share = routes.all_new_values(
      before.routes,
      route => route.proposer.member,
      member => { routes.count_by(it => it.proposer, member) <= 500 },
    )

    tx.guard_rule("proposer quota", within_share, message: "You have proposed too many routes.")

    within_day = history.all_changes(before.history, (key, _, added) => {
      event = added else return true
      history.count_by(it => it.author_and_day, event.author_and_day()) <= 1_000
        or (before.routes.get(key.0) is some(route) and route.is_stopped_by(event.step, event.by))
    })

    tx.guard_rule("daily step quota", within_day, message: "You have taken too many steps today.")
  }
}

fn gains_consent(earlier: Route?, later: Route?) -> Bool {
  later?.consent is not none and later?.consent != earlier?.consent
}

fn gains_review_or_ruling(earlier: Route?, later: Route?) -> Bool {
  now = later else return false
  was = earlier else return not now.reviews.is_empty() or not now.rulings.is_empty()
  now.reviews.any((member, review) => was.reviews.get(member) != review)
    or now.rulings.any(ruling => not was.rulings.has(ruling))
}
