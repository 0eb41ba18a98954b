// The routes that take a solution from a request, through a draft, to its publication.
import error
import json { Json }
import server/http { Request, Response, Staff }
import server/jobs { Queue }
import server/verbs { Verbs }
import ./access { Reader }
import ./solving
import ./state { Name, Solution, State, Status, database }

const max_solutions = 10_000

pub fn add_routes(edit router: http.Router<Text>) {
  router.read("GET /solutions", list)
  router.read("GET /solutions/:id", show)
  router.write("POST /solutions", request_one)
  router.write("POST /solutions/:id/publish", publish)
  router.write("DELETE /solutions/:id", delete)
}

// Returns a solution and its real id, since "current" stands for the one that was published last.
// One that this role may not see gets 404, as if it didn't exist.
fn find(state: State, role: Int?, id: Str) -> (Text, Solution) {
  claim if succeeds and role != access.staff_role { state.is_published(result.0) }

  real_id: Text = if id == "current" { error.found(state.current) } else { id }
  solution = error.found(state.solutions.get(real_id))
  if not access.may_see(role, solution) { fail error.not_found() }
  (real_id, solution)
}

type Outcome = found(Text, Solution) | refused(error.Error)

fn outcome_of_find(state: State, role: Int?, id: Str) -> Outcome {
  (real_id, solution) = find(state, role, id) catch failure { return :refused(failure) }
  :found(real_id, solution)
}

// Only staff can tell a solution that isn't published from one that doesn't exist, whichever id
// they ask for. Nothing calls this, which is here to be proved.
pub fn hides_drafts(edit state: State, role: Int?, asked_id: Str, id: Str) -> ProofOnly<Bool>
    fails nothing {
  claim result

  if role == access.staff_role or state.is_published(id) { return proof_only(true) }
  before = outcome_of_find(state, role, asked_id)
  state.solutions.remove(id)
  after = outcome_of_find(state, role, asked_id)
  proof_only(identical(before, after))
}

// Returns the real id of a solution whose results this role may have.
pub fn find_computed(state: State, role: Int?, id: Str) -> Text {
  claim if succeeds and role != access.staff_role { state.is_published(result) }

  (real_id, solution) = find(state, role, id)
  if solution.status is :computing | :failed {
    fail error.conflict("this solution has no results", code: "not_computed")
  }

  real_id
}

data SolutionReply is Json {
  id: Text,
  title: Text,
  status: Status,
  requested_at: Moment,
  published_at: Moment?,
}

fn solution_reply(id: Str, solution: Solution) -> SolutionReply {
  Solution { title, status, requested_at, published_at, .. } = solution
  SolutionReply { id, title, status, requested_at, published_at }
}

data SolutionsReply is Json { solutions: List<SolutionReply> }

fn list(reader: Reader, request: Request) -> SolutionsReply {
  database.read(request, state => SolutionsReply {
    solutions: visible_to(state, reader.caller?.role),
  })
}

fn visible_to(state: State, role: Int?) -> List<SolutionReply> {
  claim if role != access.staff_role {
    every listed in result { listed.status is :published }
  }

  state.solutions.all()
    .reversed()
    .to_list()
    .filter(((_, it)) => access.may_see(role, it))
    .map(((id, solution)) => solution_reply(id, solution))
}

fn show(reader: Reader, request: Request, id: Str) -> SolutionReply {
  database.read(request, state => {
    (real_id, solution) = find(state, reader.caller?.role, id)
    solution_reply(real_id, solution)
  })
}

data NewSolution is Json { title: Name }

fn request_one(caller: Staff<Text>, request: Request, new: NewSolution) -> Response {
  database.write(request, caller, (state, tx) => {
    if state.solutions.size() >= max_solutions { fail error.conflict(code: "too_many_solutions") }
    id = tx.new_id()
    solution = Solution { title: new.title, requested_at: tx.now }
    state.solutions.insert(id, solution)
    solving.Queue {}.add(edit tx, id, id)
    http.json_of(202, solution_reply(id, solution))
  })
}

fn publish(caller: Staff<Text>, request: Request, id: Str) -> Response {
  database.write(request, caller, (state, tx) => {
    var solution = error.found(state.solutions.get(id))
    if solution.status is not :draft {
      fail error.conflict("only a draft can be published", code: "not_a_draft")
    }

    if solution.events_version != state.events_version {
      fail error.conflict(
        "events or stations have changed since this draft, so request a new one",
        code: "stale_draft",
      )
    }

    if state.results.count_under(id) == 0 {
      fail error.conflict("no station had any positions", code: "empty_draft")
    }

    solution.status = :published
    solution.published_at = tx.now
    state.solutions.put(id, solution)
    state.current = id
    http.json_of(200, solution_reply(id, solution))
  })
}

fn delete(caller: Staff<Text>, request: Request, id: Str) -> Response {
  database.write(request, caller, (state, tx) => {
    if error.found(state.solutions.get(id)).status is :published {
      fail error.conflict("a published solution is kept for good", code: "published")
    }

    state.solutions.remove(id)
    _ = state.results.remove_range(:under(id))
    solving.Queue {}.remove_for(edit tx, id)
    http.empty(204)
  })
}
