// Rehouses all of the stranded meetings at once.
//
// One task plans, and hands each chain to a task of its own. Whenever a chain ends, it reads the
// calendar and plans again, so an organizer who's slow to answer holds up only that chain. Once no
// chain is left to try, it offers other times in the same way.
import cores
import queue
import tasks
import ./attempt { carry_out }
import ./booking { Booking, HoldId, until_answered }
import ./campus { Calendar, Meeting }
import ./moves { Chain }
import ./offers { Leeway }
import ./planner { Swaps }
import ./progress { Attempt, Progress }

// The chains share one core. If they had more work than it could do, their calls would time out and
// their holds would expire through no fault of the service. So they start in batches, and only so
// many run at once, since each has a hold to renew.
const batch_size = 100
const batch_pause = 5ms

pub data Policy {
  max_swaps: Swaps,
  patience: Duration,
  leeway: Leeway = Leeway {},
  max_running: Int = 10_000,
}

pub type Stop = finished | interrupted | service_down

pub data Run { before: Calendar, progress: Progress, stop: Stop }

// The calendar couldn't be read even once, so nothing was done.
pub data NeverStarted {}

pub NeverStarted is Shown {
  fn text(self) -> LogLine { "the calendars couldn't be read, so nothing was moved" }
}

data Job { id: HoldId, chain: Chain }

shared port Jobs = queue.Queue<Job> { handle }
shared port Ended = queue.Queue<Attempt> { handle }

fn jobs(take request: queue.Request<Job>) -> queue.Response<Job> { Jobs.handle(request) }

fn ended(take request: queue.Request<Attempt>) -> queue.Response<Attempt> { Ended.handle(request) }

pub fn rehouse_all(policy: Policy) -> Run {
  // The claims on carry_out cover every change that the worker makes.
  claim never uses Booking except [Booking.calendar, carry_out]

  before = read_calendar() else fail NeverStarted {}
  with Jobs = queue.Queue<Job>.new(batch_size), Ended = queue.Queue<Attempt>.new(tasks.unlimited) {
    var progress = Progress()
    (stop, _) = tasks.all(
      () => {
        reason = dispatch(edit progress, before, policy)
        queue.close(jobs)
        reason
      },
      () => tasks.each_index(
        min(before.stranded().size, policy.max_running),
        _ => work(policy.patience),
      ),
    )

    // These were still running when planning stopped.
    progress.finish_all(queue.drain(ended))
    Run { before, progress, stop }
  }
}

fn read_calendar() -> Calendar? {
  until_answered(() => if Booking.calendar() is :ok(calendar) { calendar } else { none })
}

// Each round plans from one calendar, starts what it planned, and waits for some chain to end.
type Round =
  | own_times              // free rooms and swaps
  | offers(List<Meeting>)  // other times, for these meetings in this order

fn dispatch(edit progress: Progress, first: Calendar, policy: Policy) -> Stop {
  var calendar = copy first, round = Round.own_times
  loop {
    next = run_round(edit progress, round, calendar, policy) catch stop { return stop }
    round = next else return :finished
    if progress.is_service_down { return :service_down }
    calendar = read_calendar() else return why_stopped()
  }
}

// Returns the next round, if anything is left to try. If the run has to end early, this fails with
// the Stop that says why.
fn run_round(
  edit progress: Progress,
  take round: Round,
  calendar: Calendar,
  policy: Policy,
) -> Round? {
  match take round {
    :own_times => try_own_times(edit progress, calendar, policy)
    :offers(in_order) => try_offers(edit progress, calendar, in_order, policy)
  }
}

fn try_own_times(edit progress: Progress, calendar: Calendar, policy: Policy) -> Round? {
  // Free rooms are handed out first, so no swap uses them up and no search keeps them waiting.
  free = cores.compute(() => progress.plan_free_rooms(calendar)) else fail Stop.interrupted
  start_all(edit progress, free)

  // A long search on this core would let holds expire, and make prompt answers look late.
  (swaps, ended_meanwhile) = tasks.race(
    () => cores.compute(() => progress.plan_swaps(calendar, policy.max_swaps)),
    () => collect_until_rooms_change(),
  )
  is_out_of_date = not ended_meanwhile.is_empty()
  progress.finish_all(ended_meanwhile)
  if swaps is some(chains) { start_all(edit progress, chains) }
  if is_out_of_date { return :own_times }
  if swaps is none { fail Stop.interrupted }

  // Every chain ended before this calendar was read, so none of our holds hides a free room.
  if progress.is_idle() { return begin_offers(edit progress, calendar, policy) }
  progress.finish_all(next_to_end())
  :own_times
}

fn begin_offers(edit progress: Progress, calendar: Calendar, policy: Policy) -> Round? {
  if policy.leeway.max_shift == 0s { return none }

  // The order never changes, and there can be a round for every meeting.
  in_order = cores.compute(() => progress.stranded_in_order(calendar)) else fail Stop.interrupted
  try_offers(edit progress, calendar, in_order, policy)
}

fn try_offers(
  edit progress: Progress,
  calendar: Calendar,
  take in_order: List<Meeting>,
  policy: Policy,
) -> Round? {
  offers = cores.compute(() => progress.plan_offers(calendar, in_order, policy.leeway))
    else fail Stop.interrupted
  start_all(edit progress, offers)
  if progress.is_idle() { return none }

  // The search for chains is slow, so it's repeated only after an offer that could change it.
  attempts = next_to_end()
  may_help_others = attempts.any(it => it.may_help_others(calendar, policy.max_swaps))
  progress.finish_all(attempts)
  if may_help_others { :own_times } else { :offers(in_order) }
}

fn why_stopped() -> Stop {
  if tasks.is_canceled() { :interrupted } else { :service_down }
}

fn start_all(edit progress: Progress, chains: [Chain]) {
  for at, chain in chains {
    if at > 0 and at % batch_size == 0 and tasks.sleep(batch_pause) is not :woke {
      fail why_stopped()
    }

    if not queue.put(jobs, Job { id: progress.start(chain), chain }) { fail why_stopped() }
  }
}

// Waits until at least one attempt has ended.
fn next_to_end() -> List<Attempt> {
  :ok(attempts) = queue.pop_many(ended, tasks.unlimited) else fail Stop.interrupted
  attempts
}

// Collects the attempts that end, until it's canceled or there may be free rooms to hand out again.
// That's after swaps, after a chain that fell through, and after an overrunning meeting has moved.
fn collect_until_rooms_change() -> List<Attempt> {
  var attempts = List<Attempt>()
  while queue.pop_many(ended, tasks.unlimited) is :ok(batch) {
    attempts.extend(batch)
    if batch.any(it => it.chain.kind() is :swaps or it.outcome.ending is not :completed) { break }
    if batch.any(it => it.overrunning_move() is not none) { break }
  }

  attempts
}

fn work(patience: Duration) {
  while queue.pop(jobs) is :ok(job) {
    attempt = Attempt {
      id: job.id,
      chain: job.chain,
      outcome: carry_out(job.id, job.chain, patience),
    }

    // There may be thousands more to start, and each would wait for the service in vain.
    if attempt.outcome.is_unanswered() { queue.close(jobs) }
    if not tasks.uncanceled(forever, () => queue.put(ended, attempt)) {
      panic("this queue is never full or closed")
    }
  }
}
