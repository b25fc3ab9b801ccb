//! Reads the command's arguments.
use crate::quoted::Quoted;
use std::time::Duration;

const USAGE: &str =
    "usage: reconcile [--suspects] [--clear LINES] BATCH_FILE [TIME_LIMIT_IN_SECONDS]";

/// A century is as good as no limit, and the library refuses the longest Durations.
const LONGEST_LIMIT: Duration = Duration::from_secs(100 * 365 * 24 * 60 * 60);

pub struct Arguments<'a> {
    pub path: &'a str,
    pub time_limit: Option<Duration>,
    pub wants_suspects: bool,
    /// The digits of each cleared number, lowest first. A number may be too large for any integer.
    cleared: Vec<&'a str>,
}

impl<'a> Arguments<'a> {
    pub fn parse(mut args: &'a [String]) -> Result<Self, String> {
        let mut wants_suspects = false;
        let mut cleared = vec![];
        loop {
            args = match args {
                [option, rest @ ..] if option == "--suspects" => {
                    wants_suspects = true;
                    rest
                }
                [option, list, rest @ ..] if option == "--clear" => {
                    cleared.extend(numbers_in(list)?);
                    rest
                }
                [option] if option == "--clear" => {
                    return Err("--clear needs a list of line numbers".into())
                }
                [option, ..] if option.starts_with("--") => {
                    return Err(format!("{} isn't an option", Quoted(option)))
                }
                _ => break,
            }
        }
        cleared.sort_by_key(|&digits| (digits.len(), digits));

        match args {
            [path] => Ok(Self { path, time_limit: None, wants_suspects, cleared }),
            [path, seconds] => {
                Ok(Self { path, time_limit: Some(time_limit(seconds)?), wants_suspects, cleared })
            }
            _ => Err(USAGE.into()),
        }
    }

    pub fn cleared_lines(&self) -> Vec<i64> {
        self.cleared.iter().map(|digits| line_number(digits)).collect()
    }

    /// Returns the lowest cleared number that was passed to the library as `line`.
    pub fn cleared_as(&self, line: i64) -> Option<&str> {
        self.cleared.iter().copied().find(|digits| line_number(digits) == line)
    }
}

/// A number that doesn't fit is outside any file, and so is the largest that does.
fn line_number(digits: &str) -> i64 {
    digits.parse().unwrap_or(i64::MAX)
}

/// Splits a list such as "6,011" into its numbers, without their leading zeros.
fn numbers_in(list: &str) -> Result<Vec<&str>, String> {
    list.split(',')
        .map(|digits| {
            if digits.is_empty() || !digits.bytes().all(|byte| byte.is_ascii_digit()) {
                return Err(format!("{} isn't a list of line numbers, such as 6,11", Quoted(list)));
            }
            let significant = digits.trim_start_matches('0');
            Ok(if significant.is_empty() { "0" } else { significant })
        })
        .collect()
}

fn time_limit(seconds: &str) -> Result<Duration, String> {
    let seconds = seconds
        .parse()
        .map_err(|_| format!("{} isn't a time limit in whole seconds", Quoted(seconds)))?;
    Ok(Duration::from_secs(seconds).min(LONGEST_LIMIT))
}
