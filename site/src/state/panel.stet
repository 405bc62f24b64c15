// The figures that the panel and the Ledger show, as they were last read.
import ../figures/accounts { Account, accounts_of }
import ../figures/cell_watch { CellWatch }
import ../figures/readings { Reading, Tally }
import ../sim/world { World }

pub var census: List<Tally> = []
pub var accounts: List<Account> = []
pub var reading: Reading? = none

// How full the watched cell has been, oldest first.
pub var history: List<Int> = []

pub live has_unbroken_cell = @census.any(tally => tally.condition != :broken and tally.count > 0)

pub fn refresh(world: World, watch: CellWatch) {
  @census = readings.census(world.slide.cells)
  @accounts = accounts_of(world.slide)
  @reading = Reading(world, watch.watched)
  @history = watch.history()
}
