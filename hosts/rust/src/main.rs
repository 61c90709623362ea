//! Reads a contract from standard input, and prints its outline as the clauses are settled.

use std::error::Error;
use std::io::{self, BufRead, Write};
use std::process::ExitCode;

use stet_outliner::{Options, Outliner, Piece};

const USAGE: &str = "usage: outline [--no-definitions] [LOOKAHEAD] < contract.txt";

fn main() -> ExitCode {
    match run() {
        Ok(()) => ExitCode::SUCCESS,
        Err(error) => {
            eprintln!("outline: {error}");
            ExitCode::FAILURE
        }
    }
}

fn run() -> Result<(), Box<dyn Error>> {
    let mut options = Options::with_defaults();
    let mut args: Vec<String> = std::env::args().skip(1).collect();
    options.cites_definitions = !args.iter().any(|arg| arg == "--no-definitions");
    args.retain(|arg| arg != "--no-definitions");
    match args.as_slice() {
        [] => {}
        [lookahead] => options.lookahead = lookahead.parse().map_err(|_| USAGE)?,
        _ => return Err(USAGE.into()),
    }

    let mut outliner = Outliner::new(&options)?;
    let (mut input, mut output) = (io::stdin().lock(), io::stdout().lock());
    let mut line = String::new();
    while input.read_line(&mut line)? > 0 {
        print(&outliner.push(&line)?, &mut output)?;
        line.clear();
    }

    print(&outliner.finish()?, &mut output)
}

fn print(pieces: &[Piece], output: &mut impl Write) -> Result<(), Box<dyn Error>> {
    for piece in pieces {
        let indent = "  ".repeat(piece.path.len().saturating_sub(1));
        let name = if piece.path.is_empty() { "preamble".into() } else { piece.citation()? };
        let doubt = if piece.is_uncertain { " (uncertain)" } else { "" };
        writeln!(output, "{:>4}  {indent}{name}{doubt}", piece.line)?;
        for warning in &piece.warnings {
            writeln!(output, "      {indent}warning: {warning}")?;
        }
    }

    Ok(())
}
