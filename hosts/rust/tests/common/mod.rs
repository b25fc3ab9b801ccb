use std::fs;

/// Writes a batch file, and returns its path. Tests run side by side, so each needs its own name.
pub fn batch_file(name: &str, contents: impl AsRef<[u8]>) -> String {
    let path = format!("{}/{name}.csv", env!("CARGO_TARGET_TMPDIR"));
    fs::write(&path, contents).unwrap();
    path
}

/// Repeatable amounts, in cents from `low` up to but not including `high`.
#[allow(dead_code)] // Each test file compiles this module, and not all of them call this.
pub fn amounts(count: usize, low: i64, high: i64) -> Vec<i64> {
    let mut state = count as u64;
    let mut next = || {
        state = state.wrapping_mul(6364136223846793005).wrapping_add(1442695040888963407);
        low + (state >> 16) as i64 % (high - low)
    };
    (0..count).map(|_| next()).collect()
}
