// Compares the server with a plain model of one shelf. It's the only model that knows the time, so
// it's the one that says which dated counts are out of date, after any restocks and undos.
import server/scenarios { Reply, move_clock }
import ../scenes {
  Store, listed, now, open_store, put_out, restart, save_product, send_count, send_dated_count,
  undo, with_server,
}

type Few = Int where 0 <= it <= 40
type Pack = Int where 1 <= it <= 12
type Load = Int where 1 <= it <= 4
type Age = Int where -1 <= it <= 4  // in minutes, and negative if the scanner's clock is fast

type Step =
  | count(Few)
  | dated_count(Few, Age)
  | restock(Load)
  | undo(Load?)
  | resize(Few, Pack)
  | lose_power

data ModelRestock { level_before: Int, time_before: Moment, cases: Int, pack_size: Int }

data Model {
  capacity: Int = 30,
  pack_size: Int = 12,
  level: Int? = none,
  counted_at: Moment = Moment.epoch(),
  restocked_at: Moment = Moment.epoch(),
  last_restock: ModelRestock? = none,
}

fn Model.count(edit self, units: Int, at: Moment) {
  @level = units
  @counted_at = at
  @last_restock = none
}

// Returns the status that the server should answer with, if the step is a request.
fn Model.take_step(edit self, step: Step, minute: Moment, arrival: Moment) -> Int? {
  match step {
    :count(units) => @count(units, arrival)
    :dated_count(units, age) => {
      at = minute - 1m * age
      if at < @counted_at or at < @restocked_at { return 409 }
      @count(units, if age < 0 { arrival } else { at })
    }
    :restock(cases) => {
      units = @level else return 409
      if units + cases * @pack_size > @capacity { return 409 }
      @last_restock = ModelRestock {
        level_before: units,
        time_before: @restocked_at,
        cases,
        pack_size: @pack_size,
      }

      @level = units + cases * @pack_size
      @restocked_at = arrival
    }
    :undo(cases) => {
      restock = @last_restock else return 409
      staying = restock.cases - (cases else restock.cases)
      if staying < 0 { return 409 }
      @level = restock.level_before + staying * restock.pack_size
      if staying == 0 { @restocked_at = restock.time_before }
      @last_restock = none
    }
    :resize(capacity, pack_size) => {
      @capacity = capacity
      @pack_size = pack_size
    }
    :lose_power => return none
  }

  200
}

fn Model.picks(self) -> Text {
  var wanted = 0
  while @level is some(units) and units + (wanted + 1) * @pack_size <= @capacity { wanted += 1 }
  if wanted > 0 { "beans:{wanted}" } else { "" }
}

fn Model.flags(self) -> Str {
  if @level is some(units) and units > @capacity { "beans:0" } else { "" }
}

fn run_on_server(step: Step, minute: Moment, store: Store) -> Reply? {
  match step {
    :count(units) => send_count(store.scanner, "beans", units)
    :dated_count(units, age) => send_dated_count(store.scanner, "beans", units, minute - 1m * age)
    :restock(cases) => put_out(store.boss, "beans", cases)
    :undo(cases) => undo(store.boss, "beans", cases)
    :resize(capacity, pack_size) => save_product(store.boss, "beans", capacity, pack_size)
    :lose_power => {
      restart()
      none
    }
  }
}

test "the lists follow a plain model of a shelf" (steps: [Step; 8]) with scenarios {
  with_server(() => {
    store = open_store()
    var model = Model {}
    for step in steps {
      // Each step is taken half way through a minute of its own, and scanners give whole minutes.
      // So two counts can tie, and how long a request takes doesn't matter.
      minute = now().round_down(1m) + 1m
      move_clock(minute + 30s - now())
      reply = run_on_server(step, minute, store)
      expect reply?.status() == model.take_step(step, minute, arrival: now())
      expect listed(store.boss, "/picks") == model.picks()
      expect listed(store.boss, "/flags") == model.flags()
    }
  })
}
