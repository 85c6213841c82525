// The routes that show a plot's depth and its drying times.
import error
import format { Flat }
import json { Json }
import server/http { Request, SignedIn }
import server/verbs { Verbs }
import /src/access { is_no_farm }
import /src/depth { Depth }
import /src/load
import /src/state { database }
import /src/tides { Metres, TideTable }
import ./inputs { Days }
import ./replies { PeriodReply }

pub fn add_routes(edit router: http.Router<Text>) {
  router.read("GET /farms/:farm/plots/:plot/depth", show_depth)
  router.read("GET /farms/:farm/plots/:plot/drying", list_drying)
}

data DepthReply is Json { finding: Flat<Finding>, tide_delay_minutes: Int, disputed: Bool }

type Finding = dries(Dries) | stays_wet(StaysWet) | unknown
Finding is Json { tag = :member("finding") }

data Dries { height_m: Metres, min_height_m: Metres, max_height_m: Metres, mean_depth_m: Metres }
data StaysWet { below_height_m: Metres, min_mean_depth_m: Metres }

fn show_depth(caller: SignedIn<Text>, request: Request, farm: Str, plot: Str) -> DepthReply {
  database.read(request, state => {
    claim if state.role(farm, caller.id) is none { fails error.Error(e) and is_no_farm(e) }

    (judgment, table) = load.judged(state, access.viewer_for(state, caller, farm), farm, plot)
    DepthReply {
      finding: Flat(Finding.of(judgment.depth, table)),
      tide_delay_minutes: judgment.tide_delay,
      disputed: judgment.depth is :disputed,
    }
  })
}

fn Finding.of(found: Depth, table: TideTable) -> Finding {
  mean_level = table.mean_level() else return :unknown
  match found {
    :dries(band) => :dries(Dries {
      height_m: band.middle(),
      min_height_m: band.bottom,
      max_height_m: band.top,
      mean_depth_m: mean_level - band.middle(),
    })
    :stays_wet(height) =>
      :stays_wet(StaysWet { below_height_m: height, min_mean_depth_m: mean_level - height })
    :disputed | :unknown => :unknown
  }
}

// `dry` is null if the plot's height isn't known. An empty list would say that it doesn't dry.
data DryingReply { dry: List<PeriodReply>?, minutes_without_tides: Int }
DryingReply is Json { writes_null = true }

fn list_drying(
  caller: SignedIn<Text>,
  request: Request,
  farm: Str,
  plot: Str,
  days: Days,
) -> DryingReply {
  window = days.period_of_at_most(366)
  database.read(request, state => {
    claim if state.role(farm, caller.id) is none { fails error.Error(e) and is_no_farm(e) }

    (judgment, table) = load.judged(state, access.viewer_for(state, caller, farm), farm, plot)
    own_tide = table.later_by(judgment.tide_delay)
    DryingReply {
      dry: if judgment.depth is :dries(band) {
        own_tide.times_below(band.middle(), window).list.map(PeriodReply.of)
      } else {
        none
      },
      minutes_without_tides: window.minutes() - own_tide.coverage(window).minutes(),
    }
  })
}
