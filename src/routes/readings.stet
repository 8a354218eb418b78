// The routes for the sensor's readings.
import error
import json { Json }
import server/http { Later, Request, Response, SignedIn, Staff }
import server/verbs { Verbs }
import /src/core/reading { Celsius, Mm, Reading }
import /src/state { database }
import ./inputs { Paging, SentHeight, SentTemperature }

pub fn add_routes(edit router: http.Router<Text>) {
  router.read("GET /readings", list)

  // A sensor may not wait for its reply, or try again.
  router.with(http.Options { max_body: 1 << 20, slow: :finish }, group => {
    group.write("POST /readings", add_one)
    group.write("POST /readings/batch", add_batch)
  })
}

data NewReading is Json { at: Moment?, height_mm: SentHeight, temperature_c: SentTemperature }

fn NewReading.reading(self) -> Reading {
  Reading { height: inputs.height(@height_mm), temperature: inputs.temperature(@temperature_c) }
}

type NewReadings = List<NewReading> where it.size <= 5_000, "can't have more than 5,000"
data Batch is Json { readings: NewReadings }

data Receipt is Json { saved: Int, repeated: Int }

fn add_one(caller: SignedIn<Text>, request: Request, new: NewReading) -> Response {
  save(caller, request, [new])
}

fn add_batch(caller: SignedIn<Text>, request: Request, batch: Batch) -> Response {
  error.check(
    batch.readings.all(new => new.at is not none),
    "each reading in a batch needs its time",
  )
  save(caller, request, batch.readings)
}

// Saves all of them or none.
fn save(caller: SignedIn<Text>, request: Request, sent: [NewReading]) -> Response {
  database.write(request, caller, (state, tx) => {
    saved = state.add_readings(sent.map(new => (inputs.entry_time(new.at, tx.now), new.reading())))
    http.json_of(200, Receipt { saved, repeated: sent.size - saved })
  })
}

data ReadingView { at: Moment, height_mm: Mm, temperature_c: Celsius }
data Readings { readings: List<ReadingView>, next: Text? }
Readings is Json { writes_null = true }

fn list(_: Staff<Text>, request: Request, query: Later<Paging>) -> Readings {
  paging = inputs.read_query(request, query)
  database.read(request, state => {
    page = state.readings.all().reversed().page(paging.from, paging.limit, (at, measured) => {
      some(ReadingView { at, height_mm: measured.height, temperature_c: measured.temperature })
    })

    Readings { readings: page.items, next: page.next }
  })
}
