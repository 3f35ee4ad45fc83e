// What an employer says that one worker worked in one pay period.
import time
import ./months { Month }
import ./periods { Period }
import ./plan { Hours }

// What a report is about. A correction has the same subject, and a higher revision.
pub data Subject { employer: Text, start: time.Date, end: time.Date }

pub type Report {
  pub readonly subject: Subject,
  pub readonly revision: Int,
  pub readonly hours: Hours,
  pub readonly first_month: Month,
  pub readonly shares: List<Hours>,  // the hours in each month, from the first
}
  claim @shares.sum() == @hours and every share in @shares { share >= 0 }
  claim @subject.start <= @subject.end and @first_month == months.of(@subject.start)
  claim periods.is_shared_by_days(@subject.start, @subject.end, @hours, @shares)

pub fn Report.new(employer: Str, period: Period, revision: Int, hours: Hours) -> Report {
  proved require hours >= 0

  claim result.hours == hours and result.revision == revision
  claim result.subject == Subject { employer, start: period.start, end: period.end }
  claim result.ends_by(months.of(period.end))

  Report {
    subject: Subject { employer, start: period.start, end: period.end },
    revision,
    hours,
    first_month: period.first_month(),
    shares: period.shares(hours),
  }
}

pub spec fn Report.hours_in(self, month: Int) -> Hours {
  if 0 <= month - @first_month < @shares.size { @shares[month - @first_month] } else { 0 }
}

pub spec fn Report.is_within(self, first_month: Int, month_count: Int) -> Bool {
  first_month <= @first_month and @first_month + @shares.size <= first_month + month_count
}

pub spec fn Report.ends_by(self, month: Int) -> Bool { @first_month + @shares.size <= month + 1 }
