// lab-order LIST CATALOG SUPPLIERS [--date DATE] [--effort N]
//
// Splits a lab's shopping list among suppliers, and compares the bill with the old rule's.
import cli
import io
import system
import time { Date }
import zone
import ./bill
import ./old_module
import ./plan { Plan }
import ./report
import ./search
import ./sheets
import ./ties

// Splits a lab's shopping list among suppliers, for the lowest total with shipping.
data Options {
  list: cli.File,
  catalog: cli.File,
  suppliers: cli.File,
  date: Date?,        // the day of the order, such as 2027-01-07 (default: today)
  effort: u32 = 500,  // the most steps to search for, in millions
}

Options is cli.Cli {
  list as "LIST",
  catalog as "CATALOG",
  suppliers as "SUPPLIERS",
  date as "--date DATE",
  effort as "--effort N"
}

const some_unavailable: u8 = 1
const bad_input: u8 = 2
const no_order: u8 = 3

type Failure { exit_code: u8, message: Text }

fn refusal(message: Str) -> Failure { Failure { exit_code: bad_input, message } }

fn failed_check(what: Str) -> Failure {
  Failure {
    exit_code: no_order,
    message: "{what} failed its check, so no order is shown. This is a bug",
  }
}

fn read_sheet(file: cli.File) -> Text {
  io.read_text(file.path()) catch e { fail refusal("{e}") }
}

fn today() -> Date {
  local = zone.local(system.time_zone()) catch e { fail refusal("{e}") }
  local.to_local(Clock.now()).date
}

fn run(options: Options) -> u8 {
  // The order is for the lab that was read, and is only called the cheapest if the search says so.
  claim before report.text(shown, is_cheapest) {
    (any sheets.read_lab(_, _, _, _) returned given { shown.lab == given })
      and any search.propose(searched, _, _) returned found {
        searched == shown.lab
          and is_cheapest == found.is_cheapest
          and bill.exact_total(searched, shown.purchases)
            <= bill.exact_total(searched, found.purchases)
      }
  }

  // Breaking ties never raises the total.
  claim before report.text(shown, _) {
    any Plan.choose(_, _, _, _) returned some(first) {
      bill.exact_total(shown.lab, shown.purchases) <= bill.exact_total(first.lab, first.purchases)
    }
  }

  list = read_sheet(options.list)
  catalog = read_sheet(options.catalog)
  suppliers = read_sheet(options.suppliers)
  ordered_on = options.date else today()
  lab = sheets.read_lab(list, catalog, suppliers, ordered_on) catch e {
    file = match e.sheet {
      :list => options.list
      :catalog => options.catalog
      :suppliers => options.suppliers
    }

    fail refusal("{file}: {e.message}")
  }

  shortlists = old_module.shortlists(lab) catch _ { fail failed_check("the old filter") }
  old_order = old_module.order(lab, shortlists) catch _ { fail failed_check("the old order") }
  proposal = search.propose(lab, shortlists, Int(options.effort) * 1_000_000) catch _ {
    fail refusal("the list costs ten billion or more, so check its amounts and units")
  }

  chosen = Plan.choose(lab, shortlists, proposal.purchases, old_order)
    else fail failed_check("the new order")
  plan = chosen.revise(ties.favor_named_products(lab, shortlists, chosen.purchases))
    else fail failed_check("the new order")

  io.with_stdout(add => add(report.text(plan, proposal.is_cheapest))) catch e {
    fail Failure { exit_code: no_order, message: "the output is incomplete: {e}" }
  }

  if shortlists.any(each => each.rejection is not none) { some_unavailable } else { 0 }
}

fn main() -> u8 {
  options = cli.read<Options>("lab-order") catch e { return cli.report(e) }
  run(options) catch failure {
    io.report(failure.exit_code, "lab-order: {system.unquoted_line(failure.message)}")
  }
}
