// flood TABLES POLICY ITEMS [--payments FILE] [--close]
//
// Reads the files, has the library in flood/ settle the claim, and prints the statement.
import cli
import io
import system
import ./flood/damage { read_items }
import ./flood/ledger { Ledger, read_payments }
import ./flood/policy { read_policy }
import ./flood/settlement { Refusal, settle }
import ./flood/statement { statement }
import ./flood/tables { Flaw, read_tables }

// Settles a flood claim, and shows what's payable now and what's held until repairs are finished.
data Options {
  tables: cli.File,     // the pool's tables, in JSON
  policy: cli.File,     // the policy, in JSON
  items: cli.File,      // the damaged items, in CSV
  payments: cli.File?,  // the earlier payments and refunds, in CSV
  close: Bool,          // close the claim, so that whatever is still held lapses
}

Options is cli.Cli { tables as "TABLES", policy as "POLICY", items as "ITEMS" }

type BadInput { file: Text, problem: Text }

fn load<T: Owned, E: Shown>(file: cli.File, parse: fn(Str) -> T fails E) -> T {
  text = io.read_text(file.path())
  parse(text) catch e { fail BadInput { file: file.text(), problem: "{e}" } }
}

fn run(options: Options) -> Text {
  tables = load(options.tables, text => read_tables(text))
  policy = load(options.policy, text => read_policy(text))
  items = load(options.items, read_items)
  ledger: Ledger? = if options.payments is some(file) { load(file, read_payments) } else { none }
  var settlement = settle(items, policy, tables) catch e {
    at_fault = match e {
      Flaw(_) => options.tables
      Refusal(:building_limit_too_high(_, _)) => options.policy
      Refusal(:unknown_category(_, _) | :too_large) => options.items
    }

    fail BadInput { file: at_fault.text(), problem: "{e}" }
  }

  if options.close { settlement.close() }
  statement(settlement, ledger)
}

fn report(exit_code: u8, message: Str) -> u8 {
  io.report(exit_code, "flood: {system.unquoted_line(message)}")
}

fn main() -> u8 {
  // A second --payments would replace the first, whose checks would then be written again.
  options = cli.read<Options>("flood", reject_repeats: true) catch e { return cli.report(e) }
  output = run(options) catch e {
    return match e {
      BadInput(bad) => report(1, "{bad.file}: {bad.problem}")
      io.Error(unreadable) => report(2, unreadable.unquoted())
    }
  }

  io.with_stdout(add => add(output)) catch e { return report(3, "the output is incomplete: {e}") }
  0
}
