// keep-waiting [--exact] [FILE]
//
// Reads the description of a sale from the file, or from standard input, and prints the advice.
import cli
import io
import system
import ./input
import ./plan { Plan }
import ./report

// No code relies on these proofs. They're imported so that they count among the program's claims.
import ./proofs/commission_is_paid_once
import ./proofs/more_offers_never_hurt
import ./proofs/no_sale_closes_late
import ./proofs/no_worse_than_fallback
import ./proofs/refused_offers_are_gone

// Works out the lowest house offer worth accepting each week. FILE describes the sale:
//
//   offer: 300,000                        one line for each of today's offers
//   deadline: 12 weeks                    when a sale has to have closed
//   fallback: 270,000                     a certain sale at the deadline
//   chance: 10% of 310,000 in weeks 1-4   one line for each price
//   cost: 450                             paid each week until a sale closes
//   closing: 4 weeks                      from accepting to closing
//   collapse: 15%                         the chance that a deal collapses
//   lost: 2 weeks                         the time that a collapse loses
//   returns: 1/4                          the chance that last week's refused offer is back
//   commission: 1.5%                      the agent's share of the price
//
// Closing, collapse and lost are the terms of the buyer "usual". A price may name another buyer:
//
//   buyer: cash, closing 2 weeks, collapse 3%, lost 1 week
//   offer: 292,000 from cash
//   chance: 5% of 280,000 from cash in weeks 1-4
//
// A buyer's terms come in that order. If lost is left out, it's that buyer's closing time.
//
// Every price is what the buyer pays. One that reaches a target may pay another rate on all of it:
//
//   commission: 1.5% or 2% from 320,000
data Options {
  file: cli.FileOrDash?,
  exact: Bool,  // list every amount of net proceeds, with its chance as a fraction
}

Options is cli.Cli { file as "FILE" }

fn main() -> u8 {
  options = cli.read<Options>("keep-waiting") catch e { return cli.report(e) }
  bytes = io.reader_or_stdin(options.file?.path()).read_all() catch e { return complain(2, "{e}") }

  // Only a comment can rightly hold anything but ASCII, so bytes that aren't UTF-8 don't matter.
  sale = input.read_sale(bytes.utf8_lossy()) catch mistake {
    place = if mistake.line is some(line) { "line {line}: " } else { "" }
    return complain(1, place + mistake.message)
  }

  text = report.write(Plan(sale), options.exact)
  io.with_stdout(print => print(text)) catch e {
    return complain(3, "the output is incomplete: {e}")
  }

  0
}

fn complain(exit_code: u8, message: Str) -> u8 {
  io.report(exit_code, "keep-waiting: {system.unquoted_line(message)}")
}
