// Which reports a revision or a trial uses. Observers are known here by their names, which are
// unique within an event.
import json { Json }
import ./mending { ShownAmendment }
import ./refusals { bad_field }
import ./report { NamedReport, Report }

// The observers who are set aside, and the numbers of the amendments that are put in.
pub data Selection { set_aside: List<Text> = [], amendments: List<Int> = [] }
pub Selection is Json

pub type Use = as_sealed | amended | set_aside

// `report` is always the one that was sealed.
pub data ListedReport { observer: Text, report: Report, use: Use, amendment: ShownAmendment? }
pub ListedReport is Json { writes_null = true }

// Fails with 400 for a name with no sealed report, an unknown number, or an observer who comes up
// twice. `authors` has the observer of each amendment that was asked for, if there is one.
pub fn check_observers(sealed: [NamedReport], set_aside: [Text], authors: [Text?]) {
  claim succeeds == (are_sealed_and_distinct(sealed, set_aside) and are_free(set_aside, authors))

  for index, name in set_aside {
    field = "set_aside[{index}]"
    if not sealed.any(it => it.observer == name) {
      fail bad_field(field, "Nobody of that name sealed a report.")
    }

    if set_aside[..index].has(name) { fail bad_field(field, "That observer comes up twice.") }
  }

  for index, author in authors {
    field = "amendments[{index}]"
    name = author else fail bad_field(field, "No amendment has that number.")
    if set_aside.has(name) or authors[..index].has(author) {
      fail bad_field(field, "That amendment's observer comes up twice.")
    }
  }
}

spec fn are_sealed_and_distinct(sealed: [NamedReport], names: [Text]) -> Bool {
  every i, name in names {
    sealed.any(it => it.observer == name) and not names[..i].has(name)
  }
}

spec fn are_free(set_aside: [Text], authors: [Text?]) -> Bool {
  every i, author in authors {
    author is some(name) and not set_aside.has(name) and not authors[..i].has(author)
  }
}

pub fn list_uses(
  sealed: [NamedReport],
  set_aside: [Text],
  chosen: [ShownAmendment],
) -> List<ListedReport> {
  // Every sealed report is listed as it was sealed, whatever was done with it.
  claim result.size == sealed.size and every i, listed in result {
    listed.observer == sealed[i].observer and identical(listed.report, sealed[i].report)
  }

  claim every listed in result {
    (listed.use is :set_aside) == set_aside.has(listed.observer)
      and (listed.use is :amended) == (listed.amendment is not none)
  }

  // Only an observer's own amendment is ever put under their name.
  claim every listed in result {
    if listed.amendment is some(amendment) {
      amendment.observer == listed.observer and any it in chosen { identical(it, amendment) }
    }
  }

  claim every listed in result {
    if listed.use is :as_sealed {
      every it in chosen { it.observer != listed.observer }
    }
  }

  sealed.map(named => {
    NamedReport { observer, report } = named
    if set_aside.has(observer) {
      ListedReport { observer, report, use: :set_aside, amendment: none }
    } else if chosen.first_where(it => it.observer == observer) is some(amendment) {
      ListedReport { observer, report, use: :amended, amendment }
    } else {
      ListedReport { observer, report, use: :as_sealed, amendment: none }
    }
  })
}

// The reports that go into the fit. They're read off the list that's published, so that it can't
// tell another story.
pub fn used_reports(listed: [ListedReport]) -> List<NamedReport> {
  claim identical(result, listed.filter(it => it.use is not :set_aside).map(it => NamedReport {
    observer: it.observer,
    report: if it.amendment is some(amendment) { amendment.report } else { it.report },
  }))

  listed.filter_map(it => {
    if it.use is :set_aside { return none }
    NamedReport { observer: it.observer, report: it.amendment?.report else it.report }
  })
}
