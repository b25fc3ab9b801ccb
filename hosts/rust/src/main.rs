//! Prints the lines to remove from a batch file, and those that couldn't be read.
//!
//! Exits with 0 if the batch is clean, 1 if there's something to mend, and 2 if there's no answer.
use std::io::{self, Write};
use std::sync::mpsc::{self, RecvTimeoutError};
use std::{env, error::Error, process::ExitCode, thread, time::Duration};
use stet_imbalance::{find_imbalances, stet, Remedy, Report};

// `env::args` and `println!` panic on a bad argument or a failed write, which would exit with 101.
fn main() -> ExitCode {
    run().unwrap_or_else(|error| {
        let _ = writeln!(io::stderr(), "reconcile: {error}");
        ExitCode::from(2)
    })
}

fn run() -> Result<ExitCode, Box<dyn Error>> {
    let args: Vec<String> = env::args_os()
        .skip(1)
        .map(|arg| arg.into_string().map_err(|arg| format!("{arg:?} isn't UTF-8")))
        .collect::<Result<_, _>>()?;
    let report = reconcile(&args)?;
    if report.imbalances.is_empty() && report.unparsed.is_empty() {
        writeln!(io::stdout(), "every group balances")?;
        return Ok(ExitCode::SUCCESS);
    }

    print_report(&report)?;
    Ok(ExitCode::from(1))
}

fn reconcile(args: &[String]) -> Result<Report, Box<dyn Error>> {
    match args {
        [path] => Ok(stet::block_on(find_imbalances(path))?),
        [path, seconds] => {
            let seconds = seconds
                .parse()
                .map_err(|_| format!("{seconds:?} isn't a time limit in whole seconds"))?;
            find_within(path.clone(), Duration::from_secs(seconds))
        }
        _ => Err("usage: reconcile BATCH_FILE [TIME_LIMIT_IN_SECONDS]".into()),
    }
}

/// The library's own limit stops a search, but not a read that's blocked. So the call gets a thread
/// of its own, which is left behind if it's late.
fn find_within(path: String, limit: Duration) -> Result<Report, Box<dyn Error>> {
    let (sender, receiver) = mpsc::channel();
    thread::Builder::new().spawn(move || {
        let limits = stet::Limits::new().time(limit);
        let _ = sender.send(stet::block_on(limits.over(find_imbalances(&path))));
    })?;
    match receiver.recv_timeout(limit) {
        Ok(report) => Ok(report?),
        Err(RecvTimeoutError::Timeout) => Err("the call was stopped at its limit of time".into()),
        Err(RecvTimeoutError::Disconnected) => Err("the call ended without an answer".into()),
    }
}

fn print_report(report: &Report) -> io::Result<()> {
    let mut out = io::stdout().lock();
    for bad in &report.unparsed {
        writeln!(out, "line {} {:?}: {}", bad.line, bad.text, bad.reason)?;
    }
    for imbalance in &report.imbalances {
        let net = decimal(imbalance.net_cents);
        write!(out, "group {:?} nets to {net}: ", imbalance.group)?;
        match &imbalance.remedy {
            Remedy::Remove(lines) => write!(out, "remove {}", numbered(lines))?,
            Remedy::Undecided => write!(out, "undecided at the time limit")?,
        }
        if !imbalance.unparsed_lines.is_empty() {
            write!(out, " (mend unparsed {} first)", numbered(&imbalance.unparsed_lines))?;
        }
        writeln!(out)?;
    }
    Ok(())
}

/// Returns "line 3", or "lines 3, 6".
fn numbered(lines: &[i64]) -> String {
    let numbers: Vec<String> = lines.iter().map(i64::to_string).collect();
    format!("{} {}", if lines.len() == 1 { "line" } else { "lines" }, numbers.join(", "))
}

fn decimal(cents: i128) -> String {
    let sign = if cents < 0 { "-" } else { "" };
    format!("{sign}{}.{:02}", cents.abs() / 100, cents.abs() % 100)
}
