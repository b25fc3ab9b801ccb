//! Prints the lines to remove from a batch file, and those that couldn't be read.
//!
//! Exits with 0 if the batch is clean, 1 if there's something to mend, and 2 if there's no answer.
mod arguments;
mod quoted;

use arguments::Arguments;
use quoted::Quoted;
use std::io::{self, BufWriter, Write};
use std::sync::mpsc::{self, RecvTimeoutError};
use std::time::{Duration, Instant};
use std::{env, error::Error, process::ExitCode, thread};
use stet_imbalance::{stet, BatchFile, Options, Remedy, Report, Suspects};

// `env::args` and `println!` panic on a bad argument or a failed write, which would exit with 101.
fn main() -> ExitCode {
    run().unwrap_or_else(|error| {
        let _ = writeln!(io::stderr(), "reconcile: {error}");
        ExitCode::from(2)
    })
}

fn run() -> Result<ExitCode, Box<dyn Error>> {
    let args: Vec<String> = env::args_os()
        .skip(1)
        .map(|arg| arg.into_string().map_err(|arg| format!("{arg:?} isn't UTF-8")))
        .collect::<Result<_, _>>()?;
    let report = reconcile(&Arguments::parse(&args)?)?;
    if report.imbalances.is_empty() && report.unparsed.is_empty() {
        writeln!(io::stdout(), "every group balances")?;
        return Ok(ExitCode::SUCCESS);
    }

    print_report(&report)?;
    Ok(ExitCode::from(1))
}

fn reconcile(args: &Arguments) -> Result<Report, Box<dyn Error>> {
    let start = Instant::now();
    let file = match args.time_limit {
        Some(limit) => read_within(args.path.into(), limit)?,
        None => stet::block_on(BatchFile::read(args.path))?,
    };
    let options = Options {
        wants_suspects: args.wants_suspects,
        cleared_lines: args.cleared_lines(),
        time_limit: args.time_limit.map(|limit| limit.saturating_sub(start.elapsed()).into()),
    };
    file.find_imbalances_with(&options).map_err(|error| match error {
        stet::Error::Failed(refusal) => {
            let number = args.cleared_as(refusal.line).expect("only a cleared number is refused");
            format!("line {number} can't be cleared, since it isn't a leg").into()
        }
        stopped => stopped.into(),
    })
}

/// `stet::Limits` stops a read that never ends, but not one that's blocked. So the call gets a
/// thread of its own, which is left behind if it's late.
fn read_within(path: String, limit: Duration) -> Result<BatchFile, Box<dyn Error>> {
    const TIMED_OUT: &str = "the call was stopped at its limit of time";

    // A small file could otherwise be read before this thread starts to wait for it.
    if limit.is_zero() {
        return Err(TIMED_OUT.into());
    }

    let (sender, receiver) = mpsc::channel();
    thread::Builder::new().spawn(move || {
        let limits = stet::Limits::new().time(limit);
        let _ = sender.send(stet::block_on(limits.over(BatchFile::read(&path))));
    })?;
    match receiver.recv_timeout(limit) {
        Ok(file) => Ok(file?),
        Err(RecvTimeoutError::Timeout) => Err(TIMED_OUT.into()),
        Err(RecvTimeoutError::Disconnected) => Err("the call ended without an answer".into()),
    }
}

fn print_report(report: &Report) -> io::Result<()> {
    let mut out = BufWriter::new(io::stdout().lock());
    for bad in &report.unparsed {
        writeln!(out, "line {} {}: {}", bad.line, Quoted(&bad.text), bad.reason)?;
    }
    for imbalance in &report.imbalances {
        let net = decimal(imbalance.net_cents);
        write!(out, "group {} nets to {net}: ", Quoted(&imbalance.group))?;
        match &imbalance.remedy {
            Remedy::Remove(lines) => {
                write!(out, "remove {}", numbered(lines))?;
                print_suspects(&mut out, &imbalance.other_suspects)?
            }
            Remedy::Stuck => write!(out, "can't balance without removing a cleared line")?,
            Remedy::Undecided => write!(out, "undecided at the time limit")?,
        }
        if !imbalance.unparsed_lines.is_empty() {
            write!(out, " (mend unparsed {} first)", numbered(&imbalance.unparsed_lines))?;
        }
        writeln!(out)?;
    }
    out.flush()
}

fn print_suspects(out: &mut impl Write, suspects: &Suspects) -> io::Result<()> {
    match suspects {
        Suspects::NotAsked => Ok(()),
        Suspects::Found(lines) if lines.is_empty() => write!(out, " (no other suspects)"),
        Suspects::Found(lines) => write!(out, " (other suspects: {})", numbered(lines)),
        Suspects::Undecided => write!(out, " (other suspects undecided at the time limit)"),
    }
}

/// Returns "line 3", or "lines 3, 6".
fn numbered(lines: &[i64]) -> String {
    let numbers: Vec<String> = lines.iter().map(i64::to_string).collect();
    format!("{} {}", if lines.len() == 1 { "line" } else { "lines" }, numbers.join(", "))
}

fn decimal(cents: i128) -> String {
    let sign = if cents < 0 { "-" } else { "" };
    format!("{sign}{}.{:02}", cents.abs() / 100, cents.abs() % 100)
}
