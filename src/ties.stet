// Works out when equally good rules stop agreeing.
import ./calendar { Instant, years_per_cycle }
import ./rule { Rule }
import ./timeline { Span, first_disagreement }

pub data Tie { rival: Rule, differs_at: Instant }

// The two rules agree from `from` until the tie's instant, and differ at it.
pub spec fn Tie.is_first_difference(self, best: Rule, from: Int) -> Bool {
  from <= @differs_at
    and best.shows(@differs_at) != @rival.shows(@differs_at)
    and every instant in from..@differs_at { best.shows(instant) == @rival.shows(instant) }
}

// Returns each rival with the first instant, from `from` on, at which it would set the clock
// differently from `best`. The soonest comes first.
pub fn ties(best: Rule, rivals: [Rule], from: Instant) -> List<Tie> {
  claim result.size == rivals.size
  claim every rival in rivals {
    any tie in result { tie.rival == rival }
  }

  claim every tie in result {
    rivals.has(tie.rival) and tie.is_first_difference(best, from)
  }

  claim every tie in result { from <= result[0].differs_at <= tie.differs_at }
  claim every i in 1..result.size { result[i - 1].differs_at <= result[i].differs_at }

  // The calendar repeats after this span, so rules that agree on it are the same rule.
  span = Span { from, until: calendar.start_of_year(calendar.year_of(from) + years_per_cycle + 1) }
  predicted = best.timeline(span)
  var found = rivals.map(rival => {
    first = first_disagreement(predicted, rival.timeline(span), span)
      else panic("the search lists each rule under one name")
    Tie { rival, differs_at: first.at }
  })

  found.sort_by(tie => tie.differs_at)
  found
}
