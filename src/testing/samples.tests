// A small mine that several modules' tests share.
import ../site { HouseholdEntry, MachineEntry, Site, SiteFile }
import ./times

// With everything at full speed in calm air, Ridge hears 32.3 dB. In a west wind it hears 37.9, and
// slowing the dozer brings that to 33.2. Creek hears only the crusher, which never troubles it.
pub const table_text = """
  machine,household,wind,full_db,slow_db
  dozer,Ridge,,30,22
  dozer,Ridge,w,37,29
  truck,Ridge,,26,23
  truck,Ridge,w,30,27
  crusher,Creek,,33,
  """

pub fn site_file() -> SiteFile {
  SiteFile {
    weather_station: "http://weather.example",
    households: [
      HouseholdEntry {
        name: "Ridge",
        meter: "http://a.example",
        limit_db: 35.0,
        background_db: 24.0,
      },
      HouseholdEntry {
        name: "Creek",
        meter: "http://b.example",
        limit_db: 38.0,
        background_db: 24.0,
      },
    ],
    machines: [
      MachineEntry { name: "dozer", production: 200, slow_production: 120 },
      MachineEntry { name: "truck", production: 400, slow_production: 250 },
      MachineEntry { name: "crusher", production: 900 },
    ],
  }
}

pub fn small_mine() -> Site { Site(site_file(), table_text, times.local()) }
