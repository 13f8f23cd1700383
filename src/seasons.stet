// The routes for the basin as a whole: the authority's rules, and what it does to every account in
// the course of a season.
import error
import json { Json }
import server/http { Anyone, Created, Reply, Request, Response, Staff }
import server/saved_state { Tx }
import server/verbs { Verbs }
import ./basin
import ./inputs { Mode, NoBody, NoQuery }
import ./paging { PageQuery }
import ./policy { Policy, Reading }
import ./state { Event, Notice, State, database }
import ./water { Megalitres, Percentages }

pub fn add_routes(edit router: http.Router<Text>) {
  router.read("GET /season", show_season)
  router.read("GET /notices", list_notices)

  // allow(mass-assignment): the authority sets every one of its rules.
  router.write("PUT /rules", put_rules)

  // These edit every account. In a full basin that takes over half of the second that a change
  // usually gets.
  router.with(http.Options { cpu: 10s }, group => {
    group.write("POST /announcements", post_announcement)
    group.write("POST /spills", record_spill)
    group.write("POST /low-spill-risk", declare_low_spill_risk)
    group.write("POST /seasons/:season/close", close_season)
  })
}

data SeasonView is Json { season: Int, announced: Percentages, rules: Policy? }

fn show_season(_: Anyone) -> SeasonView {
  state = database.state()
  SeasonView { season: state.season, announced: state.announced, rules: state.policy }
}

data NoticeList is Json { notices: List<Notice>, next: Text? }

fn list_notices(_: Anyone, request: Request, query: PageQuery) -> NoticeList {
  database.read(request, state => {
    page = state.notices.all().reversed().page(query.from, query.limit, (_, notice) => notice)
    NoticeList { notices: page.items, next: page.next }
  })
}

fn put_rules(caller: Staff<Text>, request: Request, _: NoQuery, policy: Policy) -> Response {
  database.write(request, caller, (state, tx) => {
    state.policy = policy
    state.notices.insert(tx.new_id(), Notice {
      season: state.season,
      at: tx.now,
      event: :rules(policy),
    })

    http.json_of(200, policy)
  })
}

// Does something that can't be undone, and publishes a notice of it in the same change.
fn publish(
  edit state: State,
  edit tx: Tx,
  mode: Mode,
  act: fn(edit State) -> Event fails error.Error,
) -> Response {
  season = state.season
  notice = Notice { season, at: tx.now, event: act(edit state) }
  state.notices.insert(tx.new_id(), notice)
  if not mode.preview { return Created(notice).respond() }

  tx.dry_run()
  http.json_of(200, notice)
}

fn post_announcement(
  caller: Staff<Text>,
  request: Request,
  mode: Mode,
  reading: Reading,
) -> Response {
  database.write(request, caller, (state, tx) => {
    publish(edit state, edit tx, mode, draft => basin.announce(edit draft, reading))
  })
}

data NewSpill is Json { volume: Megalitres }

fn record_spill(caller: Staff<Text>, request: Request, mode: Mode, new: NewSpill) -> Response {
  database.write(request, caller, (state, tx) => {
    publish(edit state, edit tx, mode, draft => basin.record_spill(edit draft, new.volume))
  })
}

fn declare_low_spill_risk(
  caller: Staff<Text>,
  request: Request,
  mode: Mode,
  _: NoBody,
) -> Response {
  database.write(request, caller, (state, tx) => {
    publish(edit state, edit tx, mode, basin.declare_low_spill_risk)
  })
}

fn close_season(
  caller: Staff<Text>,
  request: Request,
  season: Int,
  mode: Mode,
  _: NoBody,
) -> Response {
  database.write(request, caller, (state, tx) => {
    publish(edit state, edit tx, mode, draft => basin.close_season(edit draft, season))
  })
}
