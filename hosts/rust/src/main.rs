//! Prints the lines to remove from a batch file, and those that couldn't be read.
//!
//! Exits with 0 if the batch is clean, 1 if there's something to mend, and 2 if there's no answer.
use std::{env, error::Error, process::ExitCode, time::Duration};
use stet_imbalance::{find_imbalances, stet, Report};

fn main() -> ExitCode {
    let args: Vec<String> = env::args().skip(1).collect();
    match stet::block_on(run(&args)) {
        Ok(report) if report.imbalances.is_empty() && report.unparsed.is_empty() => {
            println!("every group balances");
            ExitCode::SUCCESS
        }
        Ok(report) => {
            print_report(&report);
            ExitCode::from(1)
        }
        Err(error) => {
            eprintln!("reconcile: {error}");
            ExitCode::from(2)
        }
    }
}

async fn run(args: &[String]) -> Result<Report, Box<dyn Error>> {
    match args {
        [path] => Ok(find_imbalances(path).await?),
        [path, seconds] => {
            let limits = stet::Limits::new().time(Duration::from_secs(seconds.parse()?));
            Ok(limits.over(find_imbalances(path)).await?)
        }
        _ => Err("usage: reconcile BATCH_FILE [TIME_LIMIT_IN_SECONDS]".into()),
    }
}

fn print_report(report: &Report) {
    for bad in &report.unparsed {
        println!("line {} {:?}: {}", bad.line, bad.text, bad.reason);
    }
    for imbalance in &report.imbalances {
        let lines: Vec<String> = imbalance.lines_to_remove.iter().map(i64::to_string).collect();
        println!(
            "group {:?} nets to {}: remove {} {}",
            imbalance.group,
            decimal(imbalance.net_cents),
            if lines.len() == 1 { "line" } else { "lines" },
            lines.join(", "),
        );
    }
}

fn decimal(cents: i128) -> String {
    let sign = if cents < 0 { "-" } else { "" };
    format!("{sign}{}.{:02}", cents.abs() / 100, cents.abs() % 100)
}
