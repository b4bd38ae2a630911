// The report of the latest trace.

import ./counts { Counts }
import ./ranking { Ranking, Tally }
import ./vacancies { Vacancies }

// What a trace found. It describes that moment, so an object in it may have been freed since.
pub data Report {
  free_before: Size,  // How many objects were free when it started, of all kinds.
  freed: Size,        // How many stranded objects it freed, of all kinds.
  stuck: Size,        // How many counts it left stuck, for want of a place in the table.
  // The objects that got the table's places, most referenced first. A tie goes to the lower index.
  placed: [Tally],
  started_by: Size = 0,      // The kind that was below its reserve.
  kinds: [KindReport] = [],  // One for each kind, in order.
  // How many counts were stuck when it started, whether or not it then freed their objects.
  stuck_before: Size = 0,
}

// One kind's share of a report's totals.
pub data KindReport { free_before: Size, freed: Size }

pub const kind_report_bytes = 2 * 8

// A Report borrows its lists, so that asking for one takes no memory. This is their owner, which a
// trace fills in by calling `begin` and `finish`.
pub type LatestReport {
  free_before: Size = 0,
  freed: Size = 0,
  stuck_before: Size = 0,
  stuck: Size = 0,
  started_by: Size = 0,
  kinds: List<KindReport>,
  pub ranking: Ranking,  // The trace ranks the objects here, in between.
}

pub fn LatestReport.new(kinds: Size, table_places: Size) -> LatestReport {
  LatestReport {
    kinds: List.filled(kinds, KindReport { free_before: 0, freed: 0 }),
    ranking: Ranking.new(table_places),
  }
}

pub fn LatestReport.begin(
  edit self,
  started_by: Size,
  free: Size,
  counts: Counts,
  vacancies: Vacancies,
) {
  proved require @kinds.size == vacancies.kinds()

  @started_by = started_by
  @free_before = free
  @stuck_before = counts.stuck
  for kind, edit share in @kinds { share.free_before = vacancies.free(kind) }
}

pub fn LatestReport.finish(edit self, free: Size, counts: Counts, vacancies: Vacancies) {
  proved require @kinds.size == vacancies.kinds() and free >= @free_before
  proved require every kind, share in @kinds { vacancies.room(kind) >= share.free_before }

  @freed = free - @free_before
  @stuck = counts.stuck
  for kind, edit share in @kinds { share.freed = vacancies.free(kind) - share.free_before }
}

pub fn LatestReport.read(self) -> Report {
  claim never panics

  Report {
    free_before: @free_before,
    freed: @freed,
    stuck: @stuck,
    placed: @ranking.winners(),
    started_by: @started_by,
    kinds: @kinds,
    stuck_before: @stuck_before,
  }
}
