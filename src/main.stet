// lab-order LIST CATALOG SUPPLIERS [--date DATE] [--effort N] [--share] [--together]
//
// Splits a lab's shopping list among suppliers, and compares the bill with the old rule's.
import cli
import io
import system
import time { Date }
import zone
import ./bill
import ./filter
import ./lab { Lab, Purchase, Shortlist }
import ./old_module
import ./old_rule
import ./plan { Plan }
import ./pools
import ./report
import ./search
import ./sheets
import ./ties/ties
import ./validity

// Splits a lab's shopping list among suppliers, for the lowest total with shipping.
data Options {
  list: cli.File,
  catalog: cli.File,
  suppliers: cli.File,
  date: Date?,        // the day of the order, such as 2027-01-07 (default: today)
  effort: u32 = 500,  // the most steps to search for, in millions
  share: Bool,        // let rows share packs, and say who gets what
  together: Bool,     // have each supplier hold its order until all of it is ready
}

Options is cli.Cli {
  list as "LIST",
  catalog as "CATALOG",
  suppliers as "SUPPLIERS",
  date as "--date DATE",
  effort as "--effort N",
  share as "--share",
  together as "--together"
}

const some_unavailable: u8 = 1
const bad_input: u8 = 2
const no_order: u8 = 3

type Failure { exit_code: u8, message: Text }

fn refusal(message: Str) -> Failure { Failure { exit_code: bad_input, message } }

fn failed_check(what: Str) -> Failure {
  Failure {
    exit_code: no_order,
    message: "{what} failed its check, so no order is shown. This is a bug",
  }
}

fn read_sheet(file: cli.File) -> Text {
  io.read_text(file.path()) catch e { fail refusal("{e}") }
}

fn today() -> Date {
  local = zone.local(system.time_zone()) catch e { fail refusal("{e}") }
  local.to_local(Clock.now()).date
}

type Outcome { plan: Plan, is_cheapest: Bool }

// What a run without --share comes to, and its order before any sooner entry won a tie.
type Unshared { outcome: Outcome, before_sooner_entries: List<Purchase> }

// Gives each row packs of its own. Returns none if the list is too costly.
fn order_apart(
  lab: Lab,
  shortlists: List<Shortlist>,
  old_order: List<Purchase>,
  steps: Int,
) -> Unshared? {
  proved require filter.is_right(lab, shortlists), old_rule.is_old_order(lab, old_order)

  proposal = search.propose(lab, shortlists, steps) catch _ { return none }
  chosen = Plan.choose(lab, shortlists, proposal.purchases, old_order)
    else fail failed_check("the new order")
  named = chosen.revise(ties.favor_named_products(lab, shortlists, chosen.purchases))
    else fail failed_check("the new order")
  plan = named.revise(ties.settle(lab, shortlists, named.purchases))
    else fail failed_check("the new order")
  Unshared {
    outcome: Outcome { plan, is_cheapest: proposal.is_cheapest },
    before_sooner_entries: named.purchases,
  }
}

// Returns the orders that a shared one competes with. A search that's cut short may do worse than
// one that shares nothing, so each is shared out and the cheapest wins, or the first in a tie.
fn rivals_for_sharing(
  lab: Lab,
  shortlists: List<Shortlist>,
  proposed: List<Purchase>,
  unshared: Unshared?,
  old_order: List<Purchase>,
) -> List<List<Purchase>> {
  claim result.has(proposed)
  claim if unshared is some(apart) { result.has(apart.outcome.plan.purchases) }

  var rivals: List<List<Purchase>> = [proposed]
  if unshared is some(apart) {
    // Sharing mustn't cost more than not sharing, which costs no more than a valid old order.
    settled = apart.outcome.plan.purchases
    rivals.push(settled)

    // A sooner entry that cost the same for each row may cost more once they share.
    if apart.before_sooner_entries != settled { rivals.push(apart.before_sooner_entries) }
  } else if validity.accepts(lab, shortlists, old_order) {
    // The list is too costly without sharing, so a valid old order has to compete by itself.
    rivals.push(old_order)
  }

  rivals
}

// Lets rows share packs. Returns none if the list is too costly even so.
fn order_sharing(
  lab: Lab,
  shortlists: List<Shortlist>,
  old_order: List<Purchase>,
  steps: Int,
) -> Outcome? {
  proved require filter.is_right(lab, shortlists), old_rule.is_old_order(lab, old_order)

  // The cheapest order that shares nothing isn't enough to call this one the cheapest.
  claim if succeeds and result is some(outcome) {
    any pools.find(_, _) returned found_pools {
      any search.propose(pools: searched) returned found {
        searched == found_pools and outcome.is_cheapest == found.is_cheapest
      }
    }
  }

  pools = pools.find(lab, shortlists)
  proposal = search.propose(lab, shortlists, steps, pools: pools) catch _ { return none }
  unshared = order_apart(lab, shortlists, old_order, steps)
  rivals = rivals_for_sharing(lab, shortlists, proposal.purchases, unshared, old_order)
  orders = rivals.map(purchases => ties.share_out(lab, shortlists, pools, purchases))
  best = orders.min_by(order => bill.from_all(lab, order.purchases).total())
    else panic("there's the proposal")
  plan = Plan.share(lab, shortlists, best.purchases, best.shares, old_order, rivals)
    else fail failed_check("the new order")
  Outcome { plan, is_cheapest: proposal.is_cheapest }
}

fn run(options: Options) -> u8 {
  // The order is for the lab that was read, and is only called the cheapest if the search says so.
  claim before report.text(shown, is_cheapest, _) {
    (any sheets.read_lab(_, _, _, _) returned given { shown.lab == given })
      and any search.propose(searched, _, _) returned found {
        searched == shown.lab
          and is_cheapest == found.is_cheapest
          and bill.exact_total(searched, shown.purchases)
            <= bill.exact_total(searched, found.purchases)
      }
  }

  // Breaking ties never raises the total.
  claim before report.text(shown, _, _) {
    options.share
      or any Plan.choose(_, _, _, _) returned some(first) {
        bill.exact_total(shown.lab, shown.purchases) <= bill.exact_total(first.lab, first.purchases)
      }
  }

  // Rows only share if I ask. I then pay no more than I would without sharing, at the same effort.
  claim before report.text(shown, _, _) {
    (shown.shares is not none) == options.share
      and any order_apart(given, _, _, allowed) returned apart {
        given == shown.lab
          and allowed == options.effort * 1_000_000
          and if apart is some(rival) {
            bill.exact_total(given, shown.purchases)
              <= bill.exact_total(given, rival.outcome.plan.purchases)
          }
      }
  }

  list = read_sheet(options.list)
  catalog = read_sheet(options.catalog)
  suppliers = read_sheet(options.suppliers)
  ordered_on = options.date else today()
  lab = sheets.read_lab(list, catalog, suppliers, ordered_on, options.share) catch e {
    file = match e.sheet {
      :list => options.list
      :catalog => options.catalog
      :suppliers => options.suppliers
    }

    fail refusal("{file}: {e.message}")
  }

  shortlists = old_module.shortlists(lab) catch _ { fail failed_check("the old filter") }
  old_order = old_module.order(lab, shortlists) catch _ { fail failed_check("the old order") }
  steps = Int(options.effort) * 1_000_000
  answer = if options.share {
    order_sharing(lab, shortlists, old_order, steps)
  } else {
    order_apart(lab, shortlists, old_order, steps)?.outcome
  }

  outcome =
    answer else fail refusal("the list costs ten billion or more, so check its amounts and units")
  printed = report.text(outcome.plan, outcome.is_cheapest, options.together)
  io.with_stdout(add => add(printed)) catch e {
    fail Failure { exit_code: no_order, message: "the output is incomplete: {e}" }
  }

  if shortlists.any(each => each.rejection is not none) { some_unavailable } else { 0 }
}

fn main() -> u8 {
  options = cli.read<Options>("lab-order") catch e { return cli.report(e) }
  run(options) catch failure {
    io.report(failure.exit_code, "lab-order: {system.unquoted_line(failure.message)}")
  }
}
