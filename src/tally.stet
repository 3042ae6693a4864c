// How many of an event's reports are of each kind.
import ./report { NamedReport }

pub data Tally { blink: Size, miss: Size, clouded_out: Size }

pub fn of(reports: [NamedReport]) -> Tally {
  Tally {
    blink: reports.count(named => named.report.sighting is :blink(_)),
    miss: reports.count(named => named.report.sighting is :miss),
    clouded_out: reports.count(named => named.report.sighting is :clouded_out),
  }
}

pub type Kind = blink | miss | clouded_out

pub fn Tally.has(self, kind: Kind) -> Bool {
  match kind {
    :blink => @blink > 0
    :miss => @miss > 0
    :clouded_out => @clouded_out > 0
  }
}
