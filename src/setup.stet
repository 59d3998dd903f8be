// Reads all that the operator supplies, so that a mistake stops the keeper before it starts.
import cli
import io
import settings
import system
import web
import zone { Zone }
import ./devices { Fleet, Meter, Station }
import ./site { Site, SiteFile }
import ./contributions

// Keeps a mine within the noise limits that it has promised its neighbors. FLEET_URL is the address
// of its fleet system, and FLEET_TOKEN is the token for that, if it needs one.
pub data Options {
  site: cli.File,           // the households and machines, as JSON
  contributions: cli.File,  // how loud each machine is at each household, as CSV
  out: cli.File,            // the folder for the liaison's record, and the keeper's state
}

pub Options is cli.Cli {
  site as "--site FILE", contributions as "--table FILE", out as "--out FOLDER"
}

// There's a meter for each of the mine's households.
pub data Setup { mine: Site, meters: List<Meter>, station: Station, fleet: Fleet, local: Zone }

pub data BadSetup { reason: Text }

pub fn load(options: Options) -> Setup {
  file = settings.load(() => settings.read_json<SiteFile>(cli.given<Options>().site.path()))
  table_text = io.read_text(options.contributions.path())
  local = zone.local(system.time_zone())
  mine = Site(file, table_text, local) catch e {
    reason = match e {
      contributions.BadTable(bad) => "{options.contributions}: {bad.reason}"
      site.BadPassingLevel(bad) => "{options.site}: {bad.reason}"
    }

    fail BadSetup { reason }
  }

  Setup {
    mine,
    meters: file.households.map(entry => Meter(address(entry.meter, "the meter at {entry.name}"))),
    station: Station(address(file.weather_station, "weather_station")),
    fleet: connect_fleet(),
    local,
  }
}

fn address(setting: system.Setting, what: Str) -> Url {
  settings.parse_url(setting) else fail BadSetup { reason: "{what} needs an http or https URL" }
}

fn connect_fleet() -> Fleet {
  url = settings.url("FLEET_URL") else fail BadSetup { reason: "FLEET_URL isn't set" }
  Fleet(
    url,
    if settings.has("FLEET_TOKEN") { web.bearer_from_env("FLEET_TOKEN", url) } else { none },
  )
}
