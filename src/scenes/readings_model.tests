// Uploads, removals, moves and restarts in any order, against a plain model of two plots.
import server/scenarios { kill, start }
import /src/main { with_server }
import ./helpers { between, create, move_to, on, saved_readings, short_log, sign_up, stretches }

type HalfHour = Int where 0 <= it < 30

// What can happen to the first hour of 2 March. Two numbers give a start and a length.
type Step =
  | upload(HalfHour, HalfHour)
  | remove(HalfHour, HalfHour)
  | forget(HalfHour, HalfHour)
  | move(HalfHour, HalfHour)
  | restart

// Each step is for one of two plots.
type Side = Int where 0 <= it <= 1

type Steps = List<(Side, Step)> where it.size <= 24

// The minutes that a plot should have readings at, and those that it should remember.
data ModelPlot { path: Text, held: Set<Int> = Set(), removed: Set<Int> = Set() }

// Each unbroken run of these minutes, as `stretches` shows it.
fn runs_of(minutes: Set<Int>) -> List<Text> {
  minutes.keys().sorted().filter(minute => not minutes.has(minute - 1)).map(first => {
    var length = 1
    while minutes.has(first + length) { length += 1 }
    "00:{first.zero_pad(2)} {length}"
  })
}

test "a plot holds just what was uploaded or moved there and not removed, in any order" (
  steps: Steps,
) with scenarios {
  with_server(() => {
    asha = sign_up("asha")
    farm = create(asha, "/farms", "Paje")
    var plots = ["Reef", "Flat"].map(name => ModelPlot { path: create(asha, "{farm}/plots", name) })
    for (side, step) in steps {
      plot = copy plots[side].path
      var held = plots[side].held, removed = plots[side].removed
      match step {
        :upload(first, length) => {
          minutes = List.filled_by(2 + length / 5, i => 5 * (first / 5 + i))
          reply = asha.post("{plot}/readings", short_log(minutes), :text)
          new = minutes.filter(minute => not held.has(minute) and not removed.has(minute))
          expect reply.int_at("added") == new.size
          expect reply.int_at("already_saved") == minutes.count(minute => held.has(minute))
          expect reply.int_at("left_out") == minutes.count(minute => removed.has(minute))
          held.extend(new)
        }
        :remove(first, length) => {
          stretch = between(on(2) + first, on(2) + first + length + 1)
          reply = asha.delete("{plot}/readings?{stretch}")
          for minute in first..=first + length { removed.add(minute) }
          expect reply.int_at("removed") == held.intersection(removed).size
          held = held.difference(removed)
        }
        :forget(first, length) => {
          stretch = between(on(2) + first, on(2) + first + length + 1)
          expect asha.delete("{plot}/removals?{stretch}").status() == 204
          removed.retain(minute => not (first <= minute <= first + length))
        }
        :move(first, length) => {
          edit other = plots[1 - side]
          body = move_to(other.path, on(2) + first, on(2) + first + length + 1)
          reply = asha.post("{plot}/readings/move", body)
          moving = Set.of(held.keys().filter(minute => first <= minute <= first + length))
          if not moving.intersection(other.removed).is_empty() {
            expect reply.status() == 409
          } else {
            expect reply.int_at("moved") == moving.size
            expect reply.int_at("already_saved") == moving.intersection(other.held).size
            other.held.add_all(moving)
            held = held.difference(moving)
            for minute in first..=first + length { removed.add(minute) }
          }
        }
        :restart => {
          kill()
          start([])
        }
      }

      plots[side] = ModelPlot { path: plot, held, removed }
      for model in plots {
        expect saved_readings(asha, "{model.path}/readings")
          == model.held.keys().sorted().map(minute => "00:{minute.zero_pad(2)} 28")
        expect stretches(asha, model.path) == runs_of(model.removed)
      }
    }
  })
}
