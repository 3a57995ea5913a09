// One outage's schedule, and its page of invoices.
part of report

pub data OutageResponse is Json {
  carrier: Text,
  start: Int,
  intervals: Int,
  failover_order: List<Text>,
  total: Money,
  invoices: List<InvoiceResponse>,
}

pub fn Chosen.has_outage(self, asked: Outage) -> Bool {
  asked.down < @carriers.size and asked.start + asked.intervals <= @traffic.size
}

// This and `outage_page` return none if the others lack the room.
pub fn Chosen.outage_schedule(self, asked: Outage) -> ScheduleResponse? {
  require @has_outage(asked)
  claim (result is not none) == every at, mbps in @traffic {
    if asked.covers(at) {
      mbps <= @tariffs.without(asked.down).sum(it => it.capacity_mbps)
    }
  }

  claim if result is some(shown) {
    shown.carriers == @carriers
      and shown.loads_mbps.size == @traffic.size
      and every at, loads in shown.loads_mbps {
        replay.serves(loads, @traffic[at], @tariffs)
          and if asked.covers(at) {
            every i, load in loads {
              if i == asked.down { load == 0 } else { load >= @schedule().loads_mbps[at][i] }
            }
          } else {
            loads == @schedule().loads_mbps[at]
          }
      }
  }

  failover = try outage.run(@tariffs, @replay(), asked)
  ScheduleResponse { carriers: @carriers, loads_mbps: failover.month.loads }
}

pub fn Chosen.outage_page(self, asked: Outage) -> OutageResponse? {
  require @has_outage(asked)
  claim (result is none) == (@outage_schedule(asked) is none)
  claim outage.is_total_of(result?.total, asked, @tariffs, @replay())

  // Each invoice is its own carrier's, for the loads that the outage's schedule shows.
  claim if result is some(page) and @outage_schedule(asked) is some(shown) {
    page.invoices.size == @carriers.size
      and every i, it in page.invoices {
        it.carrier == @carriers[i]
          and follows(it.invoice.value, @tariffs[i], replay.loads_of(shown.loads_mbps, i))
      }
      and page.total.units == page.invoices.sum(it => it.invoice.value.total.units)
  }

  failover = try outage.run(@tariffs, @replay(), asked)
  OutageResponse {
    carrier: @carriers[asked.down],
    start: asked.start,
    intervals: asked.intervals,
    failover_order: failover.order.map(i => @carriers[i]),
    total: failover.month.total,
    invoices: @named(failover.month.invoices),
  }
}
