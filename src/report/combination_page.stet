// One combination's schedule, and its page of invoices and forecasts.
part of report

// `loads_mbps` has a row for each interval, with a number for each of `carriers`.
pub data ScheduleResponse is Json { carriers: List<Text>, loads_mbps: List<List<Mbps>> }

pub fn Chosen.schedule(self) -> ScheduleResponse {
  claim result.carriers == @carriers and result.loads_mbps.size == @traffic.size
  claim every at, mbps in @traffic { replay.serves(result.loads_mbps[at], mbps, @tariffs) }

  ScheduleResponse { carriers: @carriers, loads_mbps: @replay().loads }
}

pub data InvoiceResponse is Json { carrier: Text, invoice: Flat<Invoice> }

fn Chosen.named(self, invoices: [Invoice]) -> List<InvoiceResponse> {
  List.filled_by(@carriers.size, i => {
    InvoiceResponse { carrier: @carriers[i], invoice: Flat(invoices[i]) }
  })
}

pub data CombinationResponse is Json {
  rank: Int,
  recommended: Bool,
  total: Money,
  invoices: List<InvoiceResponse>,
  forecasts: List<Forecast>,
}

pub fn Chosen.page(self, growths: [Growth]) -> CombinationResponse {
  claim result.rank == @rank and result.recommended == @combination.is_recommended

  // Each invoice is its own carrier's, for the loads that the schedule shows.
  claim result.invoices.size == @carriers.size
  claim every i, it in result.invoices {
    it.carrier == @carriers[i]
      and follows(
        it.invoice.value,
        @tariffs[i],
        @schedule().loads_mbps.map(row => row.get(i) else 0),
      )
  }

  claim result.total.units == result.invoices.sum(it => it.invoice.value.total.units)
  claim result.total == replay.run(@tariffs, Month.new(@traffic), @combination.plan).total

  claim result.forecasts.size == growths.size
  claim every i, percent in growths {
    result.forecasts[i] == growth.forecast(@tariffs, @traffic, percent)
  }

  replayed = @replay()
  CombinationResponse {
    rank: @rank,
    recommended: @combination.is_recommended,
    total: replayed.total,
    invoices: @named(replayed.invoices),
    forecasts: growths.map(percent => growth.forecast(@tariffs, @traffic, percent)),
  }
}
