// Rules 5, 7 and 8. A story is a set of labels, scans, check-ins, corrections and rulings. One
// server is told it promptly, and another late, out of order, and with repeats and with mistakes
// that are put right. Each server's labels have origins of their own, which mustn't matter either.
import json { Json }
import keys
import random { Rng }
import server/scenarios { TestClient, day }
import ./clocks { Period }
import ./hours { hour }
import ./labels { Label }
import ./matching { Match }
import ./scans { Kind, Ruling, Scan, Timing }
import ./scenes {
  ListedScan, Sent, Site, add_account, add_site, admin, assign, events, hold, listed_scans,
  recipient_of, register, set_clock, set_travel_time, with_server,
}
import ./travel { Network }

with scenarios, Keys, keys.KeyChecks = scenes.fake_keys()

const numbers: List<Text> = ["A1", "B2"]
const depot_names: List<Text> = ["Leeds", "York", "Paris"]

// A story has three eras, and every number is free by the start of each. An era's labels come
// first, its parcels move in the next twelve hours, and the server is told the rest two days later.
const eras = 3
const era_hours = 24 * 100

fn uploaded_in(era: Int) -> Moment { hour(era * era_hours + 48) }

data Upload { key: Int, number: Text, depot_id: Int, kind: Kind, reading: Moment? }

type Step =
  | label(number: Text, label: Label, origin_id: Int)
  | upload(Upload)
  | rule(key: Int, ruling: Ruling?)
  | add_period(depot_id: Int, period: Period)
  | remove_period(depot_id: Int, period: Period)
  | travel(low_id: Int, high_id: Int, length: Duration)
  | check_in(depot_id: Int, at: Moment)
  | withdraw(depot_id: Int, from: Moment, until: Moment)

// ## Drawing a story

// Steps are taken in order of era, and then of turn.
data Planned { era: Int, turn: Int, step: Step }

data Story { rng: Rng, prompt: List<Planned> = [], muddled: List<Planned> = [] }

fn Story.pick<T: Copy>(edit self, choices: [T]) -> T { copy choices[@rng.below(choices.size)] }

// Tells the second server these steps in order, at any times from that era on.
fn Story.scatter(edit self, from_era: Int, steps: [Step]) {
  var times = List<(Int, Int)>()
  for _ in steps {
    times.push((from_era + @rng.below(eras - from_era), @rng.below(1000)))
  }

  for i, (era, turn) in times.sorted() { @muddled.push(Planned { era, turn, step: steps[i] }) }
}

fn Story.add_labels(edit self) {
  var id = 0
  for era in 0..eras {
    for number in numbers {
      if @rng.below(5) == 0 { continue }
      id += 1
      at = hour(era * era_hours) - 30m
      label = Label { id, registered_at: at, expires_at: at + day * 30, quiet_period: day * 45 }
      (origin_id, other_id) = (@pick([1, 2, 3]), @pick([1, 2, 3]))
      @prompt.push(Planned { era, turn: -1, step: :label(number, label, origin_id) })
      @muddled.push(Planned { era, turn: -1, step: :label(number, label, other_id) })
    }
  }
}

// The first server knows every correction before anything else.
fn Story.add_correction(edit self, mistakes: List<Step>, right: List<Step>) {
  for step in right { @prompt.push(Planned { era: -1, turn: 0, step }) }
  @scatter(0, if @rng.below(3) == 0 { mistakes + right } else { right })
}

fn Story.draw_period(edit self, era: Int) -> Period {
  from = hour(era * era_hours + @rng.below(9) - 1)
  Period { from, until: from + 5h, ahead_by: 1h * @pick([-2, 2, -era_hours, era_hours]) }
}

fn Story.add_corrections(edit self) {
  for (low, high) in [(1, 2), (1, 3), (2, 3)] {
    (wrong, right) = (1h * @rng.below(9), 1h * @rng.below(5))
    @add_correction([:travel(low, high, wrong)], [:travel(low, high, right)])
  }

  for depot_id in 1..=3 {
    era = @rng.below(2)
    (wrong, right) = (@draw_period(era), @draw_period(era))
    @add_correction(
      [:add_period(depot_id, wrong), :remove_period(depot_id, wrong)],
      [:add_period(depot_id, right)],
    )
  }
}

// A check-in that stands is ahead of its era's uploads. The second server also gets some false
// ones, among its uploads, and they're withdrawn.
fn Story.add_check_ins(edit self) {
  for depot_id in 1..=3 {
    for era in 0..eras {
      if @rng.below(4) > 0 { continue }
      step: Step = :check_in(depot_id, hour(era * era_hours + @rng.below(6)) + 20m)
      @prompt.push(Planned { era, turn: -1, step })
      @muddled.push(Planned { era, turn: -1, step })
    }

    era = @rng.below(2)
    from = hour(era * era_hours + 6)
    var mistakes = List<Step>()
    for _ in 0..@rng.below(4) {
      mistakes.push(:check_in(depot_id, from + 1h * @rng.below(6) + 20m))
    }

    @scatter(0, mistakes + [:withdraw(depot_id, from, from + 6h)])
  }
}

// Some readings are just inside or outside a label's grace, or are once they're corrected.
fn Story.draw_reading(edit self, era: Int) -> Moment {
  if @rng.below(3) > 0 { return hour(era * era_hours + @rng.below(12)) }
  hour(era * era_hours + @pick([0, 0, 0, -2, 2])) - 30m - @pick([1m, 4m, 6m])
}

fn Story.add_scan(edit self, key: Int) {
  era = @pick([0, 1, 1])
  read_in = @rng.below(era + 1)
  at = @draw_reading(read_in)
  upload = Upload {
    key,
    number: @pick(numbers),
    depot_id: @pick([1, 2, 3]),
    kind: @pick([Kind.arrived, :departed, :delivered]),
    reading: if @rng.below(5) == 0 { none } else { at },
  }

  var rulings: List<Ruling> = [:held], periods = List<Period>()
  for planned in @prompt {
    if planned.step is :label(number, label, _) and number == upload.number and planned.era <= era {
      rulings.push(:assigned(label.id))
    }

    if planned.step is :add_period(depot_id, period) and depot_id == upload.depot_id {
      periods.push(period)
    }
  }

  // An upload's time is itself evidence, since the scan came before it. So a scan only moves to a
  // later era if that leaves it with the same possible times, and behind the same check-ins.
  times = clocks.possible_times(upload.reading, uploaded_in(era), periods)
  may_wait = not times.is_empty()
    and times == clocks.possible_times(upload.reading, uploaded_in(eras), periods)
    and not @prompt.any(planned => {
      planned.era > era and planned.step is :check_in(depot_id, _) and depot_id == upload.depot_id
    })

  late_era = if may_wait { era + @rng.below(eras - era) } else { era }
  @prompt.push(Planned { era, turn: key, step: :upload(upload) })
  @muddled.push(Planned { era: late_era, turn: @rng.below(1000), step: :upload(upload) })
  if @rng.below(3) > 0 { return }

  wrong = @pick(rulings)
  right: Ruling? = if @rng.below(3) == 0 { none } else { @pick(rulings) }
  if right is not none {
    @prompt.push(Planned { era, turn: key, step: :rule(key, right) })
  }

  // After a reuse, an entry with no reading would be another scan. uploads.tests draws those.
  is_labeled_later = @prompt.any(planned => {
    planned.era > era and planned.step is :label(number, ..) and number == upload.number
  })

  if upload.reading is none and is_labeled_later {
    @muddled.push(Planned { era, turn: 0, step: :upload(upload) })
    @scatter(era, [:rule(key, wrong), :rule(key, right)])
  } else {
    @scatter(late_era, [:upload(upload), :rule(key, wrong), :rule(key, right)])
  }
}

fn Story.new(seed: u64) -> Story {
  var story = Story { rng: random.new(seed) }
  story.add_labels()
  story.add_corrections()
  story.add_check_ins()

  // With few scans, a correction that misses one isn't saved by another of the same number.
  for key in 0..story.pick([3, 6, 12]) { story.add_scan(key) }
  story
}

// ## Telling a server

data Shipment { number: Text, label: Label, recipient: TestClient }
data Saved { upload: Upload, received_at: Moment, ruling: Ruling? = none }
data Recorded { id: Int, depot_id: Int, period: Period }

// `after` has the keys of the scans that were saved before it.
data CheckIn { depot_id: Int, at: Moment, after: List<Int> }

// A server, and plain lists of what it has been told.
data Listener {
  sites: List<Site>,
  shipper: TestClient,
  shipments: List<Shipment> = [],
  saved: List<Saved> = [],
  periods: List<Recorded> = [],
  check_ins: List<CheckIn> = [],
  network: Network = Network {},
}

fn Listener.saved_of(self, number: Str) -> List<Saved> {
  @saved.filter(each => each.upload.number == number)
}

fn Listener.rule(edit self, key: Int, ruling: Ruling?) {
  at = @saved.find_where(each => each.upload.key == key) else panic("a ruling follows its upload")
  @saved[at].ruling = ruling
  number = @saved[at].upload.number
  position = @saved[..at].count(each => each.upload.number == number)
  id = admin().get("/numbers/{number}/scans").int_at("items.{position}.id")
  reply = match ruling {
    some(:assigned(shipment_id)) => assign(id, shipment_id)
    some(:held) => hold(id)
    none => admin().delete("/scans/{id}/ruling")
  }

  expect reply.status() == 204
}

fn Listener.tell(edit self, era: Int, step: Step) {
  set_clock(if step is :label(_, label, _) { label.registered_at } else { uploaded_in(era) })
  match step {
    :label(number, label, origin_id) => {
      expect register(@shipper, number, origin_id).int_at("id") == label.id
      @shipments.push(Shipment { number, label, recipient: recipient_of(@shipper, label.id) })
    }
    :upload(upload) => {
      is_new = not @saved.any(each => each.upload == upload)
      sent = Sent {
        key: "{upload.key}",
        number: upload.number,
        kind: upload.kind.name,
        scanned_at: upload.reading,
      }

      result = @sites[upload.depot_id - 1].upload([sent]).text_at("results.0")
      expect result == if is_new { "saved" } else { "repeat" }
      if is_new { @saved.push(Saved { upload, received_at: uploaded_in(era) }) }
    }
    :rule(key, ruling) => @rule(key, ruling)
    :add_period(depot_id, period) => {
      id = @sites[depot_id - 1].add_period(period.from, period.until, period.ahead_by).int_at("id")
      @periods.push(Recorded { id, depot_id, period })
    }
    :remove_period(depot_id, period) => {
      at = @periods.find_where(each => each.depot_id == depot_id and each.period == period)
        else panic("it was added first")
      expect admin().delete("/clock-periods/{@periods.remove(at).id}").status() == 204
    }
    :travel(low_id, high_id, length) => {
      expect set_travel_time(high_id, low_id, length).status() == 204
      @network.least_times[(low_id, high_id)] = length
    }
    :check_in(depot_id, at) => {
      _ = @sites[depot_id - 1].check_in(at)
      @check_ins.push(CheckIn { depot_id, at, after: @saved.map(each => each.upload.key) })
    }
    :withdraw(depot_id, from, until) => {
      before = @check_ins.size
      @check_ins.retain(each => each.depot_id != depot_id or not (from <= each.at < until))
      expect @sites[depot_id - 1].withdraw(from, until).int_at("withdrawn")
        == before - @check_ins.size
    }
  }
}

// What supervisors see of each scan, by its key, and what each shipment's recipient sees.
data View { scans: Map<Int, ListedScan> = Map(), histories: Map<Int, List<Text>> = Map() }

fn Listener.view(self) -> View {
  var view = View {}
  for number in numbers {
    listed = listed_scans("/numbers/{number}/scans")
    saved = @saved_of(number)
    expect listed.size == saved.size
    for i, placed in listed {
      // A check-in's time is a moment after the story's.
      not_before = placed.not_before.map(at => Moment.from_seconds(at.seconds()))
      view.scans[saved[i].upload.key] = ListedScan { ..placed, not_before }
    }
  }

  // Events at the same time are listed in order of upload, so they're sorted here.
  for shipment in @shipments {
    view.histories[shipment.label.id] = events(shipment.recipient.get("/parcel")).sorted()
  }

  view
}

// Tells a new server, and returns what it shows at the end.
fn play(plan: [Planned], after_each_step: fn(Listener)) -> View {
  var view = View {}
  with_server(() => {
    var listener = Listener {
      sites: depot_names.map(name => add_site(name)),
      shipper: add_account("acme", "shipper"),
    }

    for planned in plan.sorted_by(each => (each.era, each.turn)) {
      listener.tell(planned.era, planned.step)
      after_each_step(listener)
    }

    view = listener.view()
  })

  view
}

test "the same story gives the same matches and histories, whatever its order and origins" (
  seed: u64,
) {
  set_time_limit(5m)
  story = Story(seed)
  expect play(story.muddled, _ => {}) == play(story.prompt, _ => {})
}

// ## Against plain lists
// Two orders could both be wrong, or a later step could repair an earlier one's damage. So this
// works out each answer from the listener's lists, with the proved rules and none of the ledger.

fn Listener.scan_of(self, saved: Saved) -> Scan {
  Upload { key, depot_id, kind, reading, .. } = saved.upload
  periods = @periods.filter(each => each.depot_id == depot_id).map(each => each.period)
  corrected = clocks.possible_times(reading, saved.received_at, periods)
  ahead = @check_ins.filter(each => each.depot_id == depot_id and not each.after.has(key))
  not_before = ahead.last().map(last => last.at - 1h)
  times = corrected.filter(at => at >= (not_before else at))
  timing: Timing = if corrected.is_empty() {
    :undated
  } else if times.is_empty() {
    :before_check_in
  } else {
    :dated(times)
  }

  Scan { depot_id, kind, timing, received_at: saved.received_at, ruling: saved.ruling, not_before }
}

fn Listener.labels_of(self, number: Str) -> List<Label> {
  @shipments.filter(each => each.number == number).map(each => each.label)
}

fn Listener.matches_of(self, number: Str) -> List<(Saved, Match)> {
  saved = @saved_of(number)
  matches = matching.match_all(@labels_of(number), saved.map(each => @scan_of(each)), @network)
  List.filled_by(saved.size, i => (saved[i], matches[i]))
}

fn Listener.expected_view(self) -> View {
  var view = View {}
  for shipment in @shipments { view.histories[shipment.label.id] = [] }
  for (saved, found) in numbers.flat_map(number => @matches_of(number)) {
    view.scans[saved.upload.key] = ListedScan {
      number: saved.upload.number,
      kind: saved.upload.kind.name,
      scanner_id: @sites[saved.upload.depot_id - 1].scanner_id,
      scanned_at: saved.upload.reading,
      not_before: @scan_of(saved).not_before,
      possible_times: @scan_of(saved).times(),
      candidate_ids: found.candidate_ids,
      shipment_id: if found.outcome is :shipment(id) { id } else { none },
      review_reason: if found.outcome is :review(reason) { reason.name } else { none },
    }

    :shipment(id) = found.outcome else continue
    at = if found.happened_at is some(time) { "{(time - hour(0)) / 1h}" } else { "an unknown hour" }
    edit history = view.histories.get(id) else panic("each shipment has a history")
    history.push("{saved.upload.kind.name} in {depot_names[saved.upload.depot_id - 1]} at {at}")
    history.sort()
  }

  view
}

fn Listener.expected_free_at(self, number: Str) -> Moment? {
  latest = try @labels_of(number).last()
  matches = @matches_of(number)
  is_delivered = matches.any(
    ((saved, found)) => saved.upload.kind == :delivered and found.outcome == :shipment(latest.id)
  )
  var quiet_from = if is_delivered { latest.registered_at } else { latest.expires_at }
  for (saved, _) in matches { quiet_from = max(quiet_from, saved.received_at) }
  quiet_from + day * 45
}

data Unsafe is Json { number: Text, free_at: Moment }

test "after each step of a story, the server shows just what the facts so far give" (seed: u64) {
  set_time_limit(5m)
  _ = play(Story(seed).muddled, listener => {
    expect listener.view() == listener.expected_view()

    // A request takes a moment, so the server's times are a little after the story's.
    listed = json.decode<List<Unsafe>>(admin().get("/unsafe-numbers").json_at("items"))
    for number in numbers {
      shown = listed.first_where(each => each.number == number)?.free_at
      if listener.expected_free_at(number) is some(at) and at > scenes.now() {
        expect shown is some(free_at) and at <= free_at < at + 1s
      } else {
        expect shown is none
      }
    }
  })
}
