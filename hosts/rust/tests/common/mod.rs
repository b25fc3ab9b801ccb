use std::fs;

/// Writes a batch file, and returns its path. Tests run side by side, so each needs its own name.
pub fn batch_file(name: &str, contents: impl AsRef<[u8]>) -> String {
    let path = format!("{}/{name}.csv", env!("CARGO_TARGET_TMPDIR"));
    fs::write(&path, contents).unwrap();
    path
}
